// Reads release lists into a catalog. A list has one or more sections like this one:
//
//   release Quillpress 2.0
//   uploads content/uploads
//   optional install.php
//   9f86d081  index.php
//   60303ae2  install.php
import ./catalog { Catalog, Product, Release }
import ./checksums { EntryReader, Problem }
import ./site_path { Folder }
import ./version

type Draft {
  product: Text,
  order: version.Order,
  release: Release,
  upload_folders: List<Folder>,
  optional_files: List<Text>,
}
  claim version.order_of(@release.version) == @order

pub type ListReader {
  drafts: List<Draft>,
  seen: Set<(Text, version.Order)>,
  is_in_section: Bool,  // Whether the last draft is still being read.
}

pub fn ListReader.new() -> ListReader {
  ListReader { drafts: [], seen: Set(), is_in_section: false }
}

// True if one of the product's sections has named this upload folder.
pub spec fn ListReader.declares(self, product: Str, folder: Str) -> Bool {
  any draft in @drafts {
    draft.product == product and any declared in draft.upload_folders { declared == folder }
  }
}

pub spec fn is_uploads_pattern(line: [u8]) -> Bool {
  line.starts_with("uploads ") and any byte in line { byte is '*' | '?' }
}

pub fn ListReader.read_line(edit self, line: [u8], edit entries: EntryReader) {
  // An `uploads` line is refused, or its folder is noted for the section's product.
  claim if succeeds and line.strip_prefix("uploads ") is some(folder) {
    site_path.normalize(folder.trim()) is some(path)
      and (old @drafts).last() is some(section)
      and @declares(section.product, path + "/")
  }

  // No later line undoes that.
  claim every product: Text, folder: Text {
    if (old self).declares(product, folder) { @declares(product, folder) }
  }

  // A pattern would be taken for one folder's name, and would protect nothing.
  claim if is_uploads_pattern(line) { fails }

  if line.strip_prefix("release ") is some(heading) {
    @end_section()
    return @begin_section(site_path.printable(heading.trim()))
  }

  if not @is_in_section { fail Problem.no_heading }
  edit draft = @drafts[@drafts.size - 1]
  if line.strip_prefix("uploads ") is some(folder) {
    if folder.has('*') or folder.has('?') { fail Problem.uploads_pattern }
    path = site_path.normalize(folder.trim()) else fail Problem.bad_path
    require_relative(path)
    draft.upload_folders.push("{path}/")
  } else if line.strip_prefix("optional ") is some(file) {
    // A bad path is kept as it's written, and is refused by name like any that no release ships.
    name = file.trim()
    draft.optional_files.push(site_path.normalize(name) else site_path.printable(name))
  } else {
    entry = entries.read(line)
    require_relative(entry.path)
    checksums.add_entry(edit draft.release.files, entry)
  }
}

fn require_relative(path: Str) {
  if path.starts_with("/") { fail Problem.absolute_path }
}

fn ListReader.begin_section(edit self, heading: Str) {
  (name, some(number)) = heading.cut_last(' ') else fail Problem.bad_heading
  order = version.order_of(number) else fail Problem.bad_version
  product: Text = name.trim()
  if not @seen.add((product, order)) { fail Problem.repeated_release }
  release = Release { version: number, files: Map() }
  @drafts.push(Draft { product, order, release, upload_folders: [], optional_files: [] })
  @is_in_section = true
}

// Call this at the end of each file too, so that a file with no heading can't add to another's.
pub fn ListReader.end_section(edit self) {
  claim identical(@drafts, old @drafts)

  if @drafts.last() is some(draft) and draft.release.files.is_empty() { fail Problem.empty_release }
  @is_in_section = false
}

pub fn ListReader.into_catalog(take self) -> Catalog {
  // Every section's product is in the catalog, with the upload folders of all its sections.
  claim every draft in old @drafts {
    any product in result.products { product.name == draft.product }
  }

  claim every product in result.products {
    every folder: Folder {
      if (old self).declares(product.name, folder) { product.upload_folders.has(folder) }
    }
  }

  // Each product's releases are oldest first, whatever order their sections came in.
  claim every product in result.products { are_in_order(product.releases) }

  spec all = @drafts
  groups = by_product(take @drafts).into_list()
  spec grouped = groups

  var products = List<Product>()
  for at, (name, drafts) in take groups {
    invariant products.size == at and every done in 0..at { products[done].name == grouped[done].0 }
    invariant every product in products { has_folders_of(product, all) }
    invariant every product in products { are_in_order(product.releases) }

    products.push(into_product(name, drafts))
  }

  products.sort_with((a, b) => a.name < b.name)
  Catalog(products)
}

spec fn are_in_order(releases: [Release]) -> Bool {
  every later in 0..releases.size {
    every earlier in 0..later {
      version.order_of(releases[earlier].version) is some(a)
        and version.order_of(releases[later].version) is some(b)
        and a <= b
    }
  }
}

spec fn has_folders_of(product: Product, drafts: [Draft]) -> Bool {
  every draft in drafts {
    if draft.product == product.name {
      every folder in draft.upload_folders { product.upload_folders.has(folder) }
    }
  }
}

fn by_product(take drafts: List<Draft>) -> Map<Text, List<Draft>> {
  claim every draft in old drafts {
    result.get(draft.product) is some(group) and any kept in group { identical(kept, draft) }
  }

  var groups = Map<Text, List<Draft>>()
  for draft in take drafts {
    name = copy draft.product
    groups.get_or_insert(name, []).push(draft)
  }

  groups
}

fn into_product(name: Str, take drafts: List<Draft>) -> Product {
  claim result.name == name and are_in_order(result.releases)
  claim every draft in old drafts {
    every folder in draft.upload_folders { result.upload_folders.has(folder) }
  }

  // The sort needs to know that `<` is a true order.
  prove every a in drafts {
    every b in drafts {
      not (a.order < b.order and b.order < a.order) and every c in drafts {
        not (a.order < c.order) or a.order < b.order or b.order < c.order
      }
    }
  }

  drafts.sort_with((a, b) => a.order < b.order)
  upload_folders = declared_in(drafts)
  optional_files = Set.of(drafts.flat_map(draft => copy draft.optional_files))
  spec sorted = drafts
  prove every later in 0..sorted.size {
    every earlier in 0..later { sorted[earlier].order <= sorted[later].order }
  }

  var releases = List<Release>()
  for at, draft in take drafts {
    invariant releases.size == at and every done in 0..at {
      version.order_of(releases[done].version) == sorted[done].order
    }

    releases.push(take draft.release)
  }

  Product(name, releases, upload_folders, optional_files)
}

fn declared_in(drafts: [Draft]) -> List<Folder> {
  claim every draft in drafts {
    every folder in draft.upload_folders { result.has(folder) }
  }

  var folders = List<Folder>()
  for draft in drafts {
    for folder in draft.upload_folders { folders.push_unique(folder) }
  }

  folders
}
