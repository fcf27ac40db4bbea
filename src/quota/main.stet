// quota [--json] [FILE]
//
// Reads a request in JSON from the file or from standard input, and prints its settlement.
import cli
import io
import json { Json }
import quota
import system
import quota/storage { Storage }
import quota/uploads { Upload }
import ./report

// Decides who pays for each shared folder, and which uploads there's room for.
data Options {
  file: cli.FileOrDash?,  // the request, in JSON
  as_json: Bool,          // print the settlement as JSON
}

Options is cli.Cli { file as "FILE", as_json as "--json" }

data Request { storage: Storage, uploads: List<Upload> = [] }

Request is Json

fn read_input(file: cli.FileOrDash?) -> List<u8> {
  reader = io.reader_or_stdin(if file is some(named) { named.path() } else { none })
  reader.read_all()
}

// Prints the message on standard error, with any control characters escaped, and returns the code.
fn report_error(exit_code: u8, message: Str) -> u8 {
  io.report(exit_code, "quota: {system.unquoted_line(message)}")
}

fn main() -> u8 {
  options = cli.read<Options>("quota") catch e { return cli.report(e) }
  input = read_input(options.file) catch e { return report_error(2, "{e}") }

  // Unknown fields are refused, since a misspelled limit would otherwise be no limit.
  request = json.decode_strict<Request>(input) catch e { return report_error(1, "{e}") }
  settled = quota.settle(request.storage, request.uploads) catch e { return report_error(1, "{e}") }

  output = if options.as_json {
    json.encode(settled) + "\n"
  } else {
    report.text(request.storage, settled)
  }

  io.with_stdout(add => add(output)) catch e {
    return report_error(3, "the output is incomplete: {e}")
  }

  0
}
