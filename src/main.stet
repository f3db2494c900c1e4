// chili-labels [--dry-run] [--done PACKET]... NOTEBOOK
import cli
import io
import system
import ./problem { Problem }
import ./relabel { Outcome }
import ./reminders { WrongNames }
import ./report

// Writes generation labels and ancestry shares into a chili breeder's Markdown notebook.
data Options {
  notebook: cli.File,
  dry_run: Bool,     // show what would change, and save nothing
  done: List<Text>,  // tick off a packet that's been rewritten
}

Options is cli.Cli {
  notebook as "NOTEBOOK", dry_run as "-n --dry-run", done as "--done PACKET"
}

claim never uses files except [relabel_file]

fn relabel_file(path: Path, is_dry_run: Bool, done: [Text]) -> Outcome {
  claim never uses files except [io.read_text, io.update]
  claim if is_dry_run { io.update never called }
  claim if succeeds and not is_dry_run { io.update returned _ }

  if is_dry_run {
    return reminders.tick_off_and_relabel(io.read_text(path), done)
  }

  var saved: Outcome? = none
  io.update(path, contents => {
    // What's saved is the relabeled notebook, and nothing is if it has a mistake or a name is
    // wrong.
    claim if succeeds {
      contents is some(had)
        and had.utf8() is some(text)
        and reminders.tick_off_and_relabel(text, done) returns relabeled
        and result == relabeled.document.bytes
    }

    bytes = contents else fail io.error(path, :missing)
    document = bytes.utf8() else fail io.error(path, :not_utf8)
    outcome = reminders.tick_off_and_relabel(document, done)
    saved = outcome
    copy outcome.document.bytes
  })

  saved else panic("an update that succeeds has run its closure")
}

fn complain(exit_code: u8, message: Str) -> u8 {
  io.report(exit_code, "chili-labels: {system.unquoted_line(message)}")
}

fn main() -> u8 {
  // A run is dry exactly when the grower asked for that, and has just the names that were given.
  claim before relabel_file(_, is_dry_run, done) {
    any cli.read<Options>(_, _, _, _, _) returned asked {
      is_dry_run == asked.dry_run and done == asked.done
    }
  }

  options = cli.read<Options>("chili-labels") catch e { return cli.report(e) }
  file = options.notebook.text()
  outcome = relabel_file(options.notebook.path(), options.dry_run, options.done) catch failure {
    return match failure {
      Problem(found) => complain(1, "{file}:{found.line}: {found.message}. Nothing was changed.")
      WrongNames(wrong) => {
        names = wrong.names.map(name => "\"{name}\"").join(" or ")
        complain(2, "{file}: there's no packet named {names}. Nothing was changed.")
      }
      io.Error(e) => complain(2, "{e}")
    }
  }

  for warning in outcome.warnings {
    io.print_error("chili-labels: {file}:{warning.line}: warning: {warning.message}")
  }

  Console.print(report.text(outcome, options.dry_run))
  0
}
