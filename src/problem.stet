// A mistake in the notebook. The message is for the grower.
pub data Problem { line: Int, message: Text }
