// A mistake in the notebook, which stops the edit. The message is for the grower.
pub data Problem { line: Int, message: Text }
