// Paths on the hosted site, which are only ever text: none of them is opened.
//
// Each path has one spelling, so equal texts mean the same file. A folder is spelled with a
// trailing slash and the top of the listing as "", so that `folder + relative` is a path.

// Any folder but the top one.
pub type Folder = Text where it.ends_with("/")

// Any folder, including the top one.
pub type Root = Text where it.is_empty() or it.ends_with("/")

// Returns the path's one spelling, or none if it names nothing or has a ".." that would hide which
// file it is.
pub fn normalize(raw: [u8]) -> Text? {
  var path = if raw.starts_with("/") { "/" } else { "" }
  for name in raw.split('/') {
    if name == "..".bytes { return none }
    if name.is_empty() or name == ".".bytes { continue }
    path.add(printable(name))
    path.push('/')
  }

  _ = path.pop()
  if path.is_empty() { none } else { path }
}

// Old accounts have names in other encodings, and hacked ones have names with control characters.
// Escaping the backslash too keeps different names different.
pub fn printable(name: [u8]) -> Text {
  var text = "", at = 0
  while at < name.size {
    if name.decode_char(at) is some((char, size)) and not char.is_unsafe_to_print() {
      if char == '\\' { text.push('\\') }
      text.push_char(char)
      at += size
    } else {
      text.add("\\x{Int(name[at]).hex(2)}")
      at += 1
    }
  }

  text
}

// Returns the folders that hold the path, from the innermost out to "".
pub fn folders_above(path: Str) -> List<Str> {
  claim every root: Root {
    if path.starts_with(root) { result.has(root) }
  }

  claim every folder in result { path.starts_with(folder) }

  var folders = List<Str>()
  for at in reverse 0..path.size {
    if path[at] == '/' { folders.push(path[..at + 1]) }
  }

  prove every end in 0..path.size {
    if path[end] == '/' { folders.has(path[..end + 1]) }
  }

  folders.push("")
  folders
}

pub fn is_inside_any(path: Str, folders: Set<Text>) -> Bool {
  claim every folder in folders {
    if folder.ends_with("/") and path.starts_with(folder) { result }
  }

  claim if result {
    any folder in folders { path.starts_with(folder) }
  }

  folders_above(path).any(folder => folders.has(folder))
}

// True if a disk couldn't hold files at both paths, since one needs a folder where the other is.
pub spec fn clash(a: Str, b: Str) -> Bool { a.starts_with(b + "/") or b.starts_with(a + "/") }

// Some files' paths, and all the folders that hold them.
pub type Footprint { pub readonly files: Set<Str>, pub readonly folders: Set<Str> }
  claim every file in @files {
    every folder: Root {
      if file.starts_with(folder) { @folders.has(folder) }
    }
  }

  claim every folder in @folders {
    any file in @files { file.starts_with(folder) }
  }

pub fn Footprint.new(paths: [Str]) -> Footprint {
  claim every path: Text { result.files.has(path) == paths.has(path) }

  files = Set.of(paths)
  var folders = Set<Str>()
  for path in files {
    for folder in folders_above(path) { folders.add(folder) }
  }

  Footprint { files, folders }
}

pub fn Footprint.clashes_with(self, path: Str) -> Bool {
  claim result == any file in @files { clash(file, path) }

  @folders.has("{path}/")
    or folders_above(path)
      .any(folder => folder.strip_suffix("/") is some(file) and @files.has(file))
}

expect normalize("./a//b/./c.php") == "a/b/c.php"
expect normalize("/home/ann/x") == "/home/ann/x"
expect normalize("a/../b") == none
expect normalize(each("", ".", "/", "./")) == none
expect normalize("café") == "café"
expect normalize(['c', 'a', 'f', 0xe9, '\n']) == `caf\xe9\x0a`
expect normalize(`caf\xe9`) == `caf\\xe9`
expect folders_above("a/b/c.php") == ["a/b/", "a/", ""]
expect folders_above("c.php") == [""]

test "a name is safe to print, and can't be taken for another" (a: List<u8>, b: List<u8>) {
  expect not printable(a).has_controls()
  expect (printable(a) == printable(b)) == (a == b)
}
