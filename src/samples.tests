// Short ways for tests to write their input, and to get its report.
import ./catalog { Catalog }
import ./checksums { EntryReader, Listing }
import ./explain
import ./release_lists { ListReader }
import ./report
import ./site_path { Folder }
import ./targets

pub fn parse_catalog(text: Str) -> Catalog {
  var reader = ListReader.new(), entries = EntryReader.new()
  for line in text.lines() { reader.read_line(line, edit entries) }
  reader.end_section()
  reader.into_catalog()
}

// Reads words such as "index.php=a1", each a path and its fingerprint.
pub fn files_of(words: Str) -> Listing {
  var files: Listing = Map()
  for word in words.words() {
    (path, fingerprint) = word.cut('=')
    files[path] = fingerprint else panic("a file needs a fingerprint")
  }

  files
}

// The reverse of `files_of`.
pub fn as_words(files: Listing) -> Text {
  files.map((path, fingerprint) => "{path}={fingerprint}").join(" ")
}

// Returns files such as "code0" and "code1". Each `series` has contents of its own.
pub fn file_series(prefix: Str, count: Int, series: Int) -> Listing {
  Map.of_pairs(List.filled_by(count, at => ("{prefix}{at}", "{series.hex(4)}{at.hex(2)}")))
}

// A later part's file replaces an earlier one's.
pub fn joined(parts: [Listing]) -> Listing {
  var all: Listing = Map()
  for part in parts {
    for path, contents in part { all[path] = contents }
  }

  all
}

// Reads releases such as "Quill 1.0: setup=a1 media/ setup?", where media/ is an upload folder, and
// setup is optional.
pub fn catalog_of(releases: [Str]) -> Catalog {
  var text = ""
  for release in releases {
    (heading, some(words)) = release.cut(':') else panic("a release needs a colon")
    text.add("release {heading}\n")
    for word in words.words() {
      text.add(match word.cut('=') {
        (path, some(fingerprint)) => "{fingerprint}  {path}\n"
        (file, none) if file.ends_with("?") => "optional {file.trim_suffix("?")}\n"
        (folder, none) => "uploads {folder}\n"
      })
    }
  }

  parse_catalog(text)
}

// What the program prints for releases and a site that are written in those ways.
pub fn reported(
  releases: [Str],
  site: Str,
  to: List<Text> = [],
  ignore: List<Folder> = [],
  all: Bool = false,
) -> Text {
  known = catalog_of(releases)
  chosen = targets.choose(to, known)
  report.render(explain.explain(files_of(site), known, [], chosen, ignore), known, all).trim_end()
}

// The words that a label may have, earliest first, in all their spellings. One stage has no label.
pub const stage_words: List<List<Text>> = [
  ["dev"],
  ["alpha"],
  ["beta"],
  ["rc"],
  [],
  ["patch", "p", "pl"],
]

// Versions of every kind, each in all its spellings. They rise by how they're built, and nothing
// here compares them.
pub fn rising_versions() -> List<List<Text>> {
  rising_numbers: List<List<Text>> = [["1.9"], ["1.10"], ["2", "2.0", "2.0.0"], ["2.0.1"]]
  var versions = List<List<Text>>()
  for numbers in rising_numbers {
    for words in stage_words {
      if words.is_empty() {
        versions.push(numbers)
        continue
      }

      for count in [0, 1, 2, 10] {
        labels = spellings_of(words, count)
        versions.push(numbers.flat_map(dotted => labels.map(label => "{dotted}-{label}")))
      }
    }
  }

  versions
}

fn spellings_of(words: [Text], count: Int) -> List<Text> {
  var endings: List<Text> = ["{count}", ".{count}", "-{count}"]
  if count == 0 { endings.push("") }
  (words + words.map(word => word.upper_ascii())).flat_map(
    word => endings.map(ending => word + ending)
  )
}
