// chili-labels [--dry-run] NOTEBOOK
import cli
import io
import system
import ./problem { Problem }
import ./relabel { Outcome }
import ./report

// Writes generation labels and ancestry shares into a chili breeder's Markdown notebook.
data Options {
  notebook: cli.File,
  dry_run: Bool,  // show what would change, and save nothing
}

Options is cli.Cli { notebook as "NOTEBOOK", dry_run as "-n --dry-run" }

claim never uses files except [relabel_file]

fn relabel_file(path: Path, is_dry_run: Bool) -> Outcome {
  claim never uses files except [io.read_text, io.update]
  claim if is_dry_run { io.update never called }
  claim if succeeds and not is_dry_run { io.update returned _ }

  if is_dry_run { return relabel.run(io.read_text(path)) }

  var saved: Outcome? = none
  io.update(path, contents => {
    // What's saved is the relabeled notebook, and nothing is if it has a mistake.
    claim if succeeds {
      contents is some(had)
        and had.utf8() is some(text)
        and relabel.run(text) returns relabeled
        and result == relabeled.document.bytes
    }

    bytes = contents else fail io.error(path, :missing)
    outcome = relabel.run(bytes.utf8() else fail io.error(path, :not_utf8))
    saved = outcome
    copy outcome.document.bytes
  })

  saved else panic("an update that succeeds has run its closure")
}

fn complain(exit_code: u8, message: Str) -> u8 {
  io.report(exit_code, "chili-labels: {system.unquoted_line(message)}")
}

fn main() -> u8 {
  // A run is dry exactly when the grower asked for that.
  claim before relabel_file(_, is_dry_run) {
    any cli.read<Options>(_, _, _, _, _) returned asked { is_dry_run == asked.dry_run }
  }

  options = cli.read<Options>("chili-labels") catch e { return cli.report(e) }
  file = options.notebook.text()
  outcome = relabel_file(options.notebook.path(), options.dry_run) catch failure {
    return match failure {
      Problem(found) => complain(1, "{file}:{found.line}: {found.message}. Nothing was changed.")
      io.Error(e) => complain(2, "{e}")
    }
  }

  for warning in outcome.warnings {
    io.print_error("chili-labels: {file}:{warning.line}: warning: {warning.message}")
  }

  Console.print(report.text(outcome, options.dry_run))
  0
}
