// Short ways for tests to write their input.
import ./catalog { Catalog }
import ./checksums { EntryReader, Fingerprint }
import ./release_lists { ListReader }

pub fn parse_catalog(text: Str) -> Catalog {
  var reader = ListReader.new(), entries = EntryReader.new()
  for line in text.lines() { reader.read_line(line, edit entries) }
  reader.end_section()
  reader.into_catalog()
}

// Reads words such as "index.php=a1", each a path and its fingerprint.
pub fn files_of(words: Str) -> Map<Text, Fingerprint> {
  var files = Map<Text, Fingerprint>()
  for word in words.words() {
    (path, fingerprint) = word.cut('=')
    files[path] = fingerprint else panic("a file needs a fingerprint")
  }

  files
}

// Reads releases such as "Quill 1.0: index.php=a1 media/", where media/ is an upload folder.
pub fn catalog_of(releases: [Str]) -> Catalog {
  var text = ""
  for release in releases {
    (heading, some(words)) = release.cut(':') else panic("a release needs a colon")
    text.add("release {heading}\n")
    for word in words.words() {
      text.add(match word.cut('=') {
        (path, some(fingerprint)) => "{fingerprint}  {path}\n"
        (folder, none) => "uploads {folder}\n"
      })
    }
  }

  parse_catalog(text)
}
