// Finds the folders that hold enough of a product's files to count as an installation of it.
import ./catalog { Catalog, Product, Release }
import ./checksums { Fingerprint, Listing }
import ./site_path { Root }

part proofs/sightings

// The listing's files that some release of `product` ships, unchanged, if it's installed at `root`.
pub data Sighting { root: Str, product: Size, paths: List<Str> }

// True if the listed file is unchanged and unique to the product, were that installed at `root`.
pub spec fn is_unique_file(
  path: Str,
  root: Str,
  product: Size,
  listing: Listing,
  known: Catalog,
) -> Bool {
  opaque
  path.starts_with(root)
    and listing.get(path) is some(fingerprint)
    and known.is_only_source(product, path[root.size..], fingerprint)
}

// The condition of rule 7. It has its own ten, so that a change to the code's limit is noticed.
pub spec fn has_ten_unique(root: Str, product: Size, listing: Listing, known: Catalog) -> Bool {
  opaque
  listing.keys().count(path => is_unique_file(path, root, product, listing, known)) >= 10
}

// True if the listed file is unchanged from some release of the product, were that at `root`.
pub spec fn is_evidence(
  path: Str,
  root: Str,
  product: Size,
  listing: Listing,
  known: Catalog,
) -> Bool {
  opaque
  path.starts_with(root)
    and listing.get(path) is some(fingerprint)
    and product < known.products.size
    and known.products[product].ever_ships(path[root.size..], fingerprint)
}

pub spec fn Sighting.is_genuine(self, listing: Listing, known: Catalog) -> Bool {
  every path in @paths { is_evidence(path, @root, @product, listing, known) }
}

// True if the folder has ten unique files of the product, and the sighting holds them all.
pub spec fn Sighting.is_certain(self, listing: Listing, known: Catalog) -> Bool {
  has_ten_unique(@root, @product, listing, known) and every path, _ in listing {
    if is_unique_file(path, @root, @product, listing, known) { @paths.has(path) }
  }
}

// Returns the convincing sightings, in order of product for each root. Their files may overlap.
pub fn find(listing: Listing, known: Catalog) -> List<Sighting> {
  claim every sighting in result { sighting.is_genuine(listing, known) }
  claim every root: Root, product: Size {
    if has_ten_unique(root, product, listing, known) {
      any sighting in result {
        sighting.root == root
          and sighting.product == product
          and sighting.is_certain(listing, known)
      }
    }
  }

  var found = gather(listing, known)
  prove every root: Root, product: Size {
    if has_ten_unique(root, product, listing, known) {
      found.get((root, product)) is some(sighting) and sighting.is_certain(listing, known)
    }
  } by {
    has_a_unique_file(root, product, listing, known)
  }

  found.retain((_, sighting) => sighting.is_convincing(listing, known))
  prove are_genuine(found, listing, known)
  prove every root: Root, product: Size {
    if has_ten_unique(root, product, listing, known) {
      found.get((root, product)) is some(sighting) and sighting.is_certain(listing, known)
    }
  }

  prove every _, sighting in found {
    if sighting.is_certain(listing, known) { not is_moved_part(sighting, found) }
  } by {
    has_a_unique_file(sighting.root, sighting.product, listing, known)
  }

  found.values()
    .filter(sighting => not is_moved_part(sighting, found))
    .sorted_by(sighting => sighting.product)
}

// Sightings, by their root and product.
type Found = Map<(Str, Size), Sighting>

// Returns every sighting, however slight.
fn gather(listing: Listing, known: Catalog) -> Found {
  from listing

  claim are_genuine(result, listing, known)
  claim every path, _ in listing { has_noted(result, path, listing, known) }

  var found: Found = Map()
  for path, fingerprint in listing {
    invariant are_genuine(found, listing, known)
    invariant every done, _ in listing { _rest.has(done) or has_noted(found, done, listing, known) }

    spec before_path = found
    prove every root: Root, product: Size {
      is_evidence(path, root, product, listing, known)
        == (path.starts_with(root)
          and catalog.lists(known.sources, fingerprint, path[root.size..], product))
    }

    shipped_at = known.sources.get(fingerprint) else continue
    roots = site_path.folders_above(path)
    for depth, root in roots {
      invariant are_genuine(found, listing, known) and extends(found, before_path)
      invariant every done in roots[..depth] {
        every product: Size {
          if is_evidence(path, done, product, listing, known) { holds(found, done, product, path) }
        }
      }

      spec before_root = found
      products = shipped_at.get(path[root.size..]) else continue
      for at, product in products {
        invariant are_genuine(found, listing, known) and extends(found, before_root)
        invariant every done in products[..at] { holds(found, root, done, path) }

        found.get_or_insert((root, product), Sighting { root, product, paths: [] }).paths.push(path)
      }
    }
  }

  found
}

// Files that aren't unique to the product, such as a license or a blank index.php, turn up in many
// folders by chance. With nothing else to go on, it takes this many to outweigh one missing file.
const common_files_per_missing = 3

// This many files that are unique to the product are an installation, however many are missing.
const enough_unique_files = 10

// True if the sighting has enough unique files, or if its files outnumber the files that are
// missing from a release that ships one of them. Edited files count on neither side.
pub fn Sighting.is_convincing(self, listing: Listing, known: Catalog) -> Bool {
  claim if @is_certain(listing, known) { result }

  fingerprints = Set.of(@paths.map(path => listing[path][..]))
  unique_files = fingerprints.count(fingerprint => known.is_unique(fingerprint))
  prove if @is_certain(listing, known) { unique_files >= 10 } by {
    ten_are_counted(self, fingerprints.keys(), listing, known)
  }

  if unique_files >= enough_unique_files { return true }

  too_many = if unique_files > 0 {
    @paths.size
  } else {
    fingerprints.size.ceil_div(common_files_per_missing)
  }

  known.products[@product].releases.any(release => {
    @paths.any(path => release.ships(path[@root.size..], listing[path]))
      and not is_missing_at_least(too_many, release, @root, listing)
  })
}

// This stops early, because nearly every chance sighting fails at its first few files.
fn is_missing_at_least(count: Int, release: Release, root: Str, listing: Listing) -> Bool {
  var missing = 0
  for path, _ in release.files {
    if not listing.has(root + path) { missing += 1 }
    if missing >= count { return true }
  }

  false
}

// When a release moves its files into a subfolder, that folder looks like an older release.
fn is_moved_part(inner: Sighting, found: Found) -> Bool {
  claim if result {
    any _, outer in found {
      outer.paths.size > inner.paths.size and every path in inner.paths { outer.paths.has(path) }
    }
  }

  site_path.folders_above(inner.root).any(root => {
    outer = found.get((root, inner.product)) else return false
    outer.paths.size > inner.paths.size and Set.of(outer.paths).has_all(Set.of(inner.paths))
  })
}
