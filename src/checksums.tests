fn read_one(line: [u8]) -> Entry {
  var reader = EntryReader.new()
  reader.read(line)
}

test "the text, binary and single-space forms all read alike" {
  line = each("0aF3  ./a b.php", "0af3 *a b.php", "0af3 a b.php")
  expect read_one(line) == Entry { path: "a b.php", fingerprint: "0af3" }
}

test "a path is unescaped only if its line begins with a backslash" {
  expect read_one(`\0a  a\nb\\c\r`).path == `a\x0ab\\c\x0d`
  expect read_one(`0a  a\nb`).path == `a\\nb`
  expect read_one(each(`\0a  a\tb`, `\0a  a\`)) fails :bad_escape
}

test "a line that isn't an entry is refused" {
  line = each("sha256sum: ./a: Permission denied", "0a", " a", "index.php 0a")
  expect read_one(line) fails :not_an_entry
  expect read_one(each("0a  ", "0a  ../a")) fails :bad_path
}

test "fingerprints from two hashes are refused" {
  var reader = EntryReader.new()
  _ = reader.read("0a  a")
  expect reader.read("0a0a  b") fails :mixed_hashes
}

test "a path may be repeated only with the same fingerprint" {
  var files = Map<Text, Fingerprint>()
  add_entry(edit files, read_one("0a  a"))
  add_entry(edit files, read_one("0A  ./a"))
  expect files.size == 1
  expect add_entry(edit files, read_one("0b  a")) fails :two_fingerprints
}

test "any bytes give an entry or a problem" (name: List<u8>) {
  entry = read_one(concat([each("", "0a  ", `\0a  `), name])) catch _ { return }
  expect not entry.path.is_empty() and not entry.path.has_controls()
}
