// The known releases, and indexes for finding them by their files.
import ./checksums { Fingerprint }
import ./site_path { Folder }

pub data Release { version: Text, files: Map<Text, Fingerprint> }

pub fn Release.ships(self, path: Str, fingerprint: Str) -> Bool {
  claim result == (@files.get(path) == fingerprint)

  @files.get(path) is some(shipped) and shipped == fingerprint
}

// A program or a plugin. Its paths are relative to the folder that it's installed in.
pub type Product {
  pub readonly name: Text,
  // Oldest first. Other modules refer to a release by its position here.
  pub readonly releases: List<Release>,
  // What any release declares, since customers' files stay put when a release moves the folder.
  pub readonly upload_folders: List<Folder>,
  // For each path and fingerprint, the releases that ship them.
  pub readonly history: Map<Text, Map<Fingerprint, List<Size>>>,
}
  // The history has all the releases' files, and no others.
  claim every release in @releases { is_indexed(release, @history) }
  claim is_history_of(@history, @releases)

type History = Map<Text, Map<Fingerprint, List<Size>>>

spec fn is_indexed(release: Release, history: History) -> Bool {
  every path, fingerprint in release.files {
    history.get(path) is some(variants) and variants.has(fingerprint)
  }
}

spec fn is_history_of(history: History, releases: [Release]) -> Bool {
  every path, variants in history {
    (any release in releases { release.files.has(path) }) and every fingerprint, _ in variants {
      any release in releases { release.files.get(path) == fingerprint }
    }
  }
}

pub type Catalog {
  // In order of name. Other modules refer to a product by its position here.
  pub readonly products: List<Product>,
  // For each fingerprint and path, the products that ship them.
  pub readonly sources: Map<Fingerprint, Map<Text, List<Size>>>,
}

pub fn Product.new(name: Str, take releases: List<Release>, upload_folders: [Folder]) -> Product {
  var history = Map<Text, Map<Fingerprint, List<Size>>>()
  for at, release in releases {
    for path, fingerprint in release.files {
      history.get_or_insert(path, Map()).get_or_insert(fingerprint, []).push(at)
    }
  }

  Product { name, releases, upload_folders: copy upload_folders, history }
}

pub fn Catalog.new(take products: List<Product>) -> Catalog {
  var sources = Map<Fingerprint, Map<Text, List<Size>>>()
  for at, product in products {
    for path, variants in product.history {
      for fingerprint, _ in variants {
        sources.get_or_insert(fingerprint, Map()).get_or_insert(path, []).push(at)
      }
    }
  }

  Catalog { products, sources }
}

// True if the release at this position has a file at this path, whatever its contents.
pub spec fn Product.has_path(self, at: Int, path: Str) -> Bool {
  @releases.get(at) is some(release) and release.files.has(path)
}

// True if the release at this position has this very file.
pub spec fn Product.has_file(self, at: Int, path: Str, fingerprint: Str) -> Bool {
  @releases.get(at) is some(release) and release.files.get(path) == fingerprint
}

// True if some release has a file with this fingerprint. It reads the releases and not the indexes.
pub spec fn Catalog.has_fingerprint(self, fingerprint: Str) -> Bool {
  any product in @products { product.has_fingerprint(fingerprint) }
}

pub spec fn Product.has_fingerprint(self, fingerprint: Str) -> Bool {
  any release in @releases {
    any _, shipped in release.files { shipped == fingerprint }
  }
}

// True if only one product has a file with this fingerprint, and only at one path.
pub fn Catalog.is_unique(self, fingerprint: Str) -> Bool {
  @sources.get(fingerprint) is some(paths) and paths.size == 1 and paths.value_at(0).size == 1
}
