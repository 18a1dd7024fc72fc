// sitefiles [--all] [--uploads FOLDER]... [--ignore FOLDER]... [--to RELEASE]...
//   LISTING RELEASES...
//
// Reads the arguments and the files, and prints the report. No other module uses a port.
import cli
import io
import system
import ./catalog { Catalog }
import ./checksums { EntryReader, Listing, Problem }
import ./explain
import ./release_lists { ListReader }
import ./report
import ./site_path { Folder }
import ./targets { Targets }

// Explains a site's file listing as known software releases plus leftovers.
data Options {
  listing: cli.FileOrDash,   // the site's fingerprints and paths, or - for standard input
  releases: ReleaseSources,  // release lists, or folders of them
  uploads: List<Text>,       // another upload folder, spelled as in the listing
  ignore: List<Text>,        // only count this folder's files, unless an upgrade needs them
  to: List<Text>,            // plan the way to a release, as in "Quill 3.0", or to latest
  all: Bool,                 // list intact files, uploads and ignored files too
}

type ReleaseSources = List<cli.File> where it.size > 0

Options is cli.Cli {
  listing as "LISTING",
  releases as "RELEASES",
  uploads as "--uploads FOLDER",
  ignore as "--ignore FOLDER",
  to as "--to RELEASE"
}

// The ways that a run can fail. Each one holds the message for the user.
type Failure = bad_input(Text) | write_failed(Text)

// No report follows an `uploads` line with a pattern, or any other line of a list that's refused.
claim before report.render(_, _, _) {
  ListReader.read_line never failed
    and every ListReader.read_line(_, line, _) returned _ {
      not release_lists.is_uploads_pattern(line)
    }
}

// Passes on each line that has content, and says where any problem was.
fn read_lines(path: Path?, handle: fn([u8]) fails Problem) {
  var line_number = 0
  io.reader_or_stdin(path).each_line(line => {
    line_number += 1
    if line.has(0) { fail Problem.nul_byte }  // No name has one, so it stands for a lost line end.
    if not checksums.is_blank_or_comment(line) { handle(line) }
  }) catch e {
    source = if path is some(named) { "{named}" } else { "standard input" }
    fail Failure.bad_input(match e {
      Problem(problem) => "{source}:{line_number}: {problem.message}"
      io.Error(reason) => "{reason.unquoted()}"
    })
  }
}

fn read_listing(source: cli.FileOrDash, edit entries: EntryReader) -> Listing {
  var files: Listing = Map()
  read_lines(source.path(), line => checksums.add_entry(edit files, entries.read(line)))
  files
}

// Returns the file itself, or all that are below the folder, apart from hidden ones such as .git.
fn release_list_paths(source: Path) -> List<Path> {
  if io.stat(source)?.kind != :folder { return [source] }
  io
    .walk(source, below => not is_hidden(below))
    .filter(entry => entry.stat.kind != :folder and not is_hidden(entry.name))
    .map(entry => entry.path)
}

fn is_hidden(below: Str) -> Bool { below.starts_with(".") or below.contains("/.") }

fn read_catalog(sources: [cli.File], edit entries: EntryReader) -> Catalog {
  var reader = ListReader.new()
  for source in sources {
    paths = release_list_paths(source.path()) catch e { fail Failure.bad_input("{e.unquoted()}") }
    for path in paths {
      read_lines(path, line => reader.read_line(line, edit entries))
      reader.end_section() catch _ {
        fail Failure.bad_input("{path}: the last release has no files")
      }
    }
  }

  known = reader.into_catalog()
  if known.products.is_empty() { fail Failure.bad_input("no releases were given") }
  for product in known.products {
    for path in product.optional_files {
      if product.history.has(path) { continue }
      fail Failure.bad_input("optional {path}: no release of {product.name} has such a file")
    }
  }

  known
}

// A misspelled folder would cover nothing, so it has to be one that the listing has.
fn listed_folder(option: Str, name: Str, listing: Listing) -> Folder {
  if site_path.normalize(system.raw_name_bytes(name)) is some(path) {
    folder = "{path}/"
    if listing.any((file, _) => file.starts_with(folder)) { return folder }
  }

  fail Failure.bad_input("{option} {name}: the listing has no such folder")
}

fn read_targets(values: [Text], known: Catalog) -> Targets {
  spelled = values.map(value => site_path.printable(system.raw_name_bytes(value)))
  targets.choose(spelled, known) catch e {
    fail Failure.bad_input("--to \"{e.value}\": {e.reason.message}")
  }
}

fn run(options: Options) {
  var entries = EntryReader.new()
  known = read_catalog(options.releases, edit entries)
  chosen = read_targets(options.to, known)
  listing = read_listing(options.listing, edit entries)
  uploads = options.uploads.map(name => listed_folder("--uploads", name, listing))
  ignored = options.ignore.map(name => listed_folder("--ignore", name, listing))
  explanation = explain.explain(listing, known, uploads, chosen, ignored)
  text = report.render(explanation, known, options.all)
  io.with_stdout(add => add(text)) catch e {
    fail Failure.write_failed("the report is incomplete: {e.text()}")
  }
}

fn report_error(exit_code: u8, message: Str) -> u8 {
  io.report(exit_code, "sitefiles: {system.unquoted_line(message)}")
}

fn main() -> u8 {
  options = cli.read<Options>("sitefiles") catch e { return cli.report(e) }
  run(options) catch failure {
    return match failure {
      :bad_input(message) => report_error(2, message)
      :write_failed(message) => report_error(3, message)
    }
  }

  0
}
