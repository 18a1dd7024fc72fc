// The lines that sha256sum, md5sum and their kin print, which make up both kinds of input.
import ./site_path

// Hexadecimal digits, in lower case.
pub type Fingerprint = Text

pub data Entry { path: Text, fingerprint: Fingerprint }

// The site's files, by path.
pub type Listing = Map<Text, Fingerprint>

// What can be wrong with a line of input.
pub table Problem  | message: Str {
  not_an_entry     | "expected a hexadecimal fingerprint, a space and a path"
  nul_byte         | "a line can't have a NUL byte: is this damaged, or from --zero?"
  bad_escape       | "a backslash in an escaped path must come before n, r or another backslash"
  bad_path         | "a path can't be empty or contain \"..\""
  two_fingerprints | "this path was already listed with another fingerprint"
  mixed_hashes     | "this fingerprint's length differs from the others: use one hash for all input"
  no_heading       | "expected \"release NAME VERSION\" before any files"
  bad_heading      | "a release needs a name and a version"
  bad_version
    | "a version must look like 2, 2.0.1 or 2.0-rc1, "
      + "and a label's word must be dev, alpha, beta, rc, patch, p or pl"
  repeated_release | "this release was already listed"
  empty_release    | "the release that ends here has no files"
  absolute_path    | "a release's paths must be relative to the folder that it's installed in"
  uploads_pattern  | "an upload folder can't have * or ?: name the folder itself"
}

const hex_digits = ascii_set("0123456789abcdefABCDEF")

// Use one reader for all of a run's input. Fingerprints from different hashes would never match,
// and every file would look unknown.
pub type EntryReader { fingerprint_size: Size? }

pub fn EntryReader.new() -> EntryReader { EntryReader { fingerprint_size: none } }

pub fn EntryReader.read(edit self, line: [u8]) -> Entry {
  is_escaped = line.starts_with("\\")
  (digits, some(rest)) =
    line[if is_escaped { 1 } else { 0 }..].cut(' ') else fail Problem.not_an_entry
  if digits.is_empty() or digits.skip(0, hex_digits) < digits.size { fail Problem.not_an_entry }
  if @fingerprint_size is some(size) and size != digits.size { fail Problem.mixed_hashes }
  @fingerprint_size = digits.size

  // A second space or a star says in which mode the file was read.
  name = rest.strip_prefix(" ") else rest.strip_prefix("*") else rest
  path = if is_escaped { site_path.normalize(unescape(name)) } else { site_path.normalize(name) }
  Entry { path: path else fail Problem.bad_path, fingerprint: digits.lower_ascii().utf8_lossy() }
}

fn unescape(name: [u8]) -> List<u8> {
  var plain = List<u8>(), at = 0
  while at < name.size {
    if name[at] == '\\' {
      plain.push(match name.get(at + 1) {
        some('n') => '\n'
        some('r') => '\r'
        some('\\') => '\\'
        else => fail Problem.bad_escape
      })

      at += 2
    } else {
      plain.push(name[at])
      at += 1
    }
  }

  plain
}

pub fn is_blank_or_comment(line: [u8]) -> Bool { line.trim().is_empty() or line.starts_with("#") }

// Adds a file to a list. Repeating a line is harmless, but contradicting one isn't.
pub fn add_entry(edit files: Map<Text, Fingerprint>, take entry: Entry) {
  if files.get(entry.path) is some(known) and known != entry.fingerprint {
    fail Problem.two_fingerprints
  }

  files.put(entry.path, entry.fingerprint)
}
