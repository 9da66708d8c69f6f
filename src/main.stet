must only panic explicitly

import cli
import io
import json
import ./audit { audit_of }
import ./catalog
import ./catalog/refusals { Refusal }
import ./json_report { json_report }
import ./text_report { text_report }

// Tests a pharmacy's advertised savings against its checkout, and prints honest labels.
// Exits with 0 if every claim is true, 1 if any is false, and 2 if it couldn't do the job.
data Options {
  catalog: cli.FileOrDash,  // a JSON file, or - for standard input
  as_json: Bool,            // print JSON for the website
}

Options is cli.Cli { catalog as "CATALOG", as_json as "--json" }

fn run(options: Options) -> u8 {
  // It prints the whole report on the catalog that it read, and its code says if a claim is false.
  claim if succeeds {
    any catalog.read(_) returned listed {
      whole = audit_of(listed)
      report = if options.as_json { json_report(whole) } else { text_report(whole) }
      io.printed() == report.bytes and result == if whole.tally().untrue == 0 { 0 } else { 1 }
    }
  }

  audit = audit_of(catalog.read(io.reader_or_stdin(options.catalog.path()).read_all()))
  io.write_stdout(if options.as_json { json_report(audit) } else { text_report(audit) })
  if audit.tally().untrue == 0 { 0 } else { 1 }
}

fn main() -> u8 {
  claim every run(_) returned code { result == code }
  claim if run failed _ { result == 2 }
  claim cli.read failed _ or run called

  options = cli.read<Options>("honest-labels") catch e { return cli.report(e) }
  run(options) catch e {
    message: LogLine = match e {
      io.Error(cause) => "{cause}"
      json.Error(cause) => "{cause}"
      Refusal(refusal) => refusal.message()
    }

    io.report(2, "honest-labels: {message}")
  }
}
