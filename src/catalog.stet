// The known releases, and indexes for finding them by their files.
import ./checksums { Fingerprint }
import ./outline { Outline }
import ./site_path { Folder }

part proofs/catalog

pub data Release { version: Text, files: Map<Text, Fingerprint> }

pub fn Release.ships(self, path: Str, fingerprint: Str) -> Bool {
  claim result == (@files.get(path) == fingerprint)

  @files.get(path) is some(shipped) and shipped == fingerprint
}

// A program or a plugin. Its paths are relative to the folder that it's installed in.
pub type Product {
  pub readonly name: Text,
  // Oldest first. Other modules refer to a release by its position here.
  pub readonly releases: List<Release>,
  // What any release declares, since customers' files stay put when a release moves the folder.
  pub readonly upload_folders: List<Folder>,
  // Files that a site may do without, such as an installer. Any release may name one.
  pub readonly optional_files: Set<Text>,
  // For each path and fingerprint, the releases that ship them.
  pub readonly history: History,
  pub readonly outline: Outline,
}
  // The history has all the releases' files, and no others.
  claim every release in @releases { is_indexed(release, @history) }
  claim is_history_of(@history, @releases)

pub type History = Map<Text, Map<Fingerprint, List<Size>>>

pub type Catalog {
  // In order of name. Other modules refer to a product by its position here.
  pub readonly products: List<Product>,
  // For each fingerprint and path, the products that ship them.
  pub readonly sources: Sources,
}
  // The index has all the products' files, and no others, and has each of them once.
  claim is_sources_of(@sources, @products)

pub type Sources = Map<Fingerprint, Map<Text, List<Size>>>

// True if the index says that the product ships these contents at this path.
pub spec fn lists(sources: Sources, fingerprint: Str, path: Str, product: Size) -> Bool {
  sources.get(fingerprint) is some(paths)
    and paths.get(path) is some(products)
    and products.has(product)
}

pub fn Product.new(
  name: Str,
  take releases: List<Release>,
  upload_folders: [Folder],
  take optional_files: Set<Text>,
) -> Product {
  claim result.name == name and result.upload_folders == upload_folders
  claim identical(result.releases, old releases)

  var history: History = Map()
  for at, release in releases {
    for path, fingerprint in release.files {
      history.get_or_insert(path, Map()).get_or_insert(fingerprint, []).push(at)
    }
  }

  outline = Outline(releases)
  Product { name, releases, upload_folders: copy upload_folders, optional_files, history, outline }
}

pub fn Catalog.new(take products: List<Product>) -> Catalog {
  claim identical(result.products, old products)

  var sources: Sources = Map()
  for at, product in products {
    invariant is_sources_of(sources, products[..at])

    add_sources(edit sources, at, product)
  }

  Catalog { products, sources }
}

fn add_sources(edit sources: Sources, at: Size, product: Product) {
  proved require is_tidy(sources)
  proved require every fingerprint: Text, path: Text { not lists(sources, fingerprint, path, at) }
  claim is_tidy(sources)
  claim every fingerprint: Text, path: Text, other: Size {
    lists(sources, fingerprint, path, other)
      == if other == at {
        product.ever_ships(path, fingerprint)
      } else {
        lists(old sources, fingerprint, path, other)
      }
  }

  for path, variants in product.history {
    invariant is_tidy(sources)
    invariant every f: Text, p: Text, other: Size {
      lists(sources, f, p, other)
        == if other == at {
          not _rest.has(p) and product.history.get(p) is some(shipped) and shipped.has(f)
        } else {
          lists(old sources, f, p, other)
        }
    }

    spec before = sources
    for fingerprint, _ in variants {
      invariant is_tidy(sources)
      invariant every f: Text, p: Text, other: Size {
        lists(sources, f, p, other)
          == (lists(before, f, p, other)
            or (other == at and p == path and variants.has(f) and not _rest.has(f)))
      }

      add_source(edit sources, fingerprint, path, at)
    }
  }
}

fn add_source(edit sources: Sources, fingerprint: Str, path: Str, at: Size) {
  proved require is_tidy(sources) and not lists(sources, fingerprint, path, at)
  claim is_tidy(sources)
  claim every f: Text, p: Text, other: Size {
    lists(sources, f, p, other)
      == (lists(old sources, f, p, other) or (f == fingerprint and p == path and other == at))
  }

  sources.get_or_insert(fingerprint, Map()).get_or_insert(path, []).push(at)
}

// True if the release at this position has a file at this path, whatever its contents.
pub spec fn Product.has_path(self, at: Int, path: Str) -> Bool {
  @releases.get(at) is some(release) and release.files.has(path)
}

// True if the release at this position has this very file.
pub spec fn Product.has_file(self, at: Int, path: Str, fingerprint: Str) -> Bool {
  @releases.get(at) is some(release) and release.files.get(path) == fingerprint
}

pub spec fn Product.ever_ships(self, path: Str, fingerprint: Str) -> Bool {
  any release in @releases { release.files.get(path) == fingerprint }
}

pub fn Product.recognizes(self, path: Str, fingerprint: Str) -> Bool {
  claim result == @ever_ships(path, fingerprint)

  @history.get(path) is some(variants) and variants.has(fingerprint)
}

// True if the product ships this file, and no release of any product has its contents elsewhere.
pub spec fn Catalog.is_only_source(self, product: Int, path: Str, fingerprint: Str) -> Bool {
  @products.get(product) is some(shipper)
    and shipper.ever_ships(path, fingerprint)
    and every at, other in @products {
      every release in other.releases {
        every elsewhere, shipped in release.files {
          if shipped == fingerprint { at == product and elsewhere == path }
        }
      }
    }
}

// True if some release has a file with this fingerprint. It reads the releases and not the indexes.
pub spec fn Catalog.has_fingerprint(self, fingerprint: Str) -> Bool {
  any product in @products { product.has_fingerprint(fingerprint) }
}

pub spec fn Product.has_fingerprint(self, fingerprint: Str) -> Bool {
  any release in @releases {
    any _, shipped in release.files { shipped == fingerprint }
  }
}

// True if only one product has a file with this fingerprint, and only at one path.
pub fn Catalog.is_unique(self, fingerprint: Str) -> Bool {
  claim every product: Size, path: Text {
    if @is_only_source(product, path, fingerprint) { result }
  } by {
    has_one_source(self, product, path, fingerprint)
  }

  @sources.get(fingerprint) is some(paths) and paths.size == 1 and paths.value_at(0).size == 1
}
