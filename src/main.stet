// The command that drives the library: it reads one case, and prints its report.
import cli
import io
import json
import ./cases { Case }
import ./printing
import ./references

// Compares a candidate's stated jobs with employers' replies.
data Options {
  file: cli.FileOrDash?,  // the case, as JSON (default: standard input)
  json: Bool,             // print the report as JSON
}

Options is cli.Cli { file as "FILE" }

fn read_case(file: cli.FileOrDash?) -> Case {
  reader = io.reader_or_stdin(if file is some(named) { named.path() } else { none })
  Case.from_json(reader.read_all())
}

fn main() -> u8 {
  options = cli.read<Options>("references") catch e { return cli.report(e) }
  case = read_case(options.file) catch e { return io.report(2, "references: {e}") }
  report = references.compare(case)
  output = if options.json {
    json.pretty(json.encode(report)) + "\n"
  } else {
    printing.to_text(report)
  }

  io.with_stdout(add => add(output)) catch e {
    return io.report(3, "references: the output is incomplete: {e}")
  }

  0
}
