import ./samples { parse_catalog }

test "releases are grouped by product, and ordered by version" {
  known = parse_catalog("""
    release Quill Press 1.10
    uploads ./media/
    a2  index.php
    release Almanac 1
    b1  almanac.php
    release Quill Press 1.9
    uploads files
    a1  index.php
    """)

  expect known.products.map(product => product.name).join(", ") == "Almanac, Quill Press"
  quill = known.products[1]
  expect quill.releases.map(release => release.version).join(" ") == "1.9 1.10"
  expect quill.upload_folders.join(" ") == "files/ media/"
  expect quill.history["index.php"]["a2"] == [1]
  expect known.sources["b1"]["almanac.php"] == [0]
}

test "an optional file holds for all of its product's releases, and for no other product" {
  known = parse_catalog("""
    release Q 2
    optional  ./setup//read me.txt
    a2  install.php
    release P 1
    a2  install.php
    release Q 1
    b1  setup/read me.txt
    optional install.php
    """)

  expect known.products[0].optional_files.is_empty()
  expect known.products[1].optional_files.keys().join(", ") == "install.php, setup/read me.txt"
}

test "a list that would be misread is refused" {
  expect parse_catalog(each("a1  a", "uploads a", "optional a")) fails :no_heading
  expect parse_catalog("release Quill") fails :bad_heading
  expect parse_catalog("release Quill latest") fails :bad_version
  expect parse_catalog(each("release Q 1", "release Q 1\nrelease Q 2\na1  a")) fails :empty_release
  expect parse_catalog("release Q 1\na1  a\nrelease Q 1.0\na1  a") fails :repeated_release
  expect parse_catalog("release Q 1\n" + each("a1  /a", "uploads /a")) fails :absolute_path
  expect parse_catalog("release Q 1\nuploads ../a") fails :bad_path
  expect parse_catalog("release Q 1\na1  a\na2  a") fails :two_fingerprints
}

test "a damaged list is read or refused, with no panic" (position: u8, new_byte: u8) {
  var bytes = copy "release Q 1.0-rc1\nuploads up\n\\a1  a\\nb\nrelease Q 2\na2 *a".bytes
  bytes[Int(position) % bytes.size] = new_byte
  known = parse_catalog(bytes.utf8_lossy()) catch _ { return }
  expect known.products.all(product => product.releases.all(release => release.files.size > 0))
}
