// Reads release lists into a catalog. A list has one or more sections like this one:
//
//   release Quillpress 2.0
//   uploads content/uploads
//   9f86d081  index.php
import ./catalog { Catalog, Product, Release }
import ./checksums { EntryReader, Problem }
import ./site_path { Folder }
import ./version

type Draft { product: Text, order: version.Order, release: Release, upload_folders: List<Folder> }

pub type ListReader {
  drafts: List<Draft>,
  seen: Set<(Text, version.Order)>,
  is_in_section: Bool,  // Whether the last draft is still being read.
}

pub fn ListReader.new() -> ListReader {
  ListReader { drafts: [], seen: Set(), is_in_section: false }
}

pub fn ListReader.read_line(edit self, line: [u8], edit entries: EntryReader) {
  if line.strip_prefix("release ") is some(heading) {
    @end_section()
    return @begin_section(site_path.printable(heading.trim()))
  }

  if not @is_in_section { fail Problem.no_heading }
  edit draft = @drafts[@drafts.size - 1]
  if line.strip_prefix("uploads ") is some(folder) {
    path = site_path.normalize(folder.trim()) else fail Problem.bad_path
    require_relative(path)
    draft.upload_folders.push("{path}/")
  } else {
    entry = entries.read(line)
    require_relative(entry.path)
    checksums.add_entry(edit draft.release.files, entry)
  }
}

fn require_relative(path: Str) {
  if path.starts_with("/") { fail Problem.absolute_path }
}

fn ListReader.begin_section(edit self, heading: Str) {
  (name, some(number)) = heading.cut_last(' ') else fail Problem.bad_heading
  order = version.order_of(number) else fail Problem.bad_version
  product: Text = name.trim()
  if not @seen.add((product, order)) { fail Problem.repeated_release }
  release = Release { version: number, files: Map() }
  @drafts.push(Draft { product, order, release, upload_folders: [] })
  @is_in_section = true
}

// Call this at the end of each file too, so that a file with no heading can't add to another's.
pub fn ListReader.end_section(edit self) {
  if @drafts.last() is some(draft) and draft.release.files.is_empty() { fail Problem.empty_release }
  @is_in_section = false
}

pub fn ListReader.into_catalog(take self) -> Catalog {
  var by_product = Map<Text, List<Draft>>()
  for draft in take @drafts {
    name = copy draft.product
    by_product.get_or_insert(name, []).push(draft)
  }

  var products = List<Product>()
  for (name, drafts) in take by_product.into_list() { products.push(into_product(name, drafts)) }
  products.sort_with((a, b) => a.name < b.name)
  Catalog(products)
}

fn into_product(name: Str, take drafts: List<Draft>) -> Product {
  drafts.sort_with((a, b) => a.order < b.order)
  var releases = List<Release>(), upload_folders = List<Folder>()
  for draft in take drafts {
    for folder in draft.upload_folders { upload_folders.push_unique(folder) }
    releases.push(take draft.release)
  }

  Product(name, releases, upload_folders)
}
