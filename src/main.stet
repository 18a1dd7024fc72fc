// sitefiles LISTING
//
// Reads the arguments and the files, and prints the report. No other module uses a port.
import cli
import io
import system
import ./checksums { EntryReader, Fingerprint, Problem }

// Explains a site's file listing as known software releases plus leftovers.
data Options {
  listing: cli.FileOrDash,  // the site's fingerprints and paths, or - for standard input
}

Options is cli.Cli { listing as "LISTING" }

// The ways that a run can fail. Each one holds the message for the user.
type Failure = bad_input(Text) | write_failed(Text)

// Passes on each line that has content, and says where any problem was.
fn read_lines(path: Path?, handle: fn([u8]) fails Problem) {
  var line_number = 0
  io.reader_or_stdin(path).each_line(line => {
    line_number += 1
    if not checksums.is_blank_or_comment(line) { handle(line) }
  }) catch e {
    source = if path is some(named) { "{named}" } else { "standard input" }
    fail Failure.bad_input(match e {
      Problem(problem) => "{source}:{line_number}: {problem.message}"
      io.Error(reason) => "{reason.unquoted()}"
    })
  }
}

fn read_listing(source: cli.FileOrDash, edit entries: EntryReader) -> Map<Text, Fingerprint> {
  var files = Map<Text, Fingerprint>()
  read_lines(source.path(), line => checksums.add_entry(edit files, entries.read(line)))
  files
}

fn run(options: Options) {
  var entries = EntryReader.new()
  files = read_listing(options.listing, edit entries)
  io.with_stdout(add => add("{files.size.with_noun("file", "files")}\n")) catch e {
    fail Failure.write_failed("the report is incomplete: {e.text()}")
  }
}

fn report_error(exit_code: u8, message: Str) -> u8 {
  io.report(exit_code, "sitefiles: {system.unquoted_line(message)}")
}

fn main() -> u8 {
  options = cli.read<Options>("sitefiles") catch e { return cli.report(e) }
  run(options) catch failure {
    return match failure {
      :bad_input(message) => report_error(2, message)
      :write_failed(message) => report_error(3, message)
    }
  }

  0
}
