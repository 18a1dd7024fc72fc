// Finds the folders that hold enough of a product's files to count as an installation of it.
import ./catalog { Catalog, Product, Release }
import ./checksums { Fingerprint, Listing }
import ./site_path

// The listing's files that some release of `product` ships, unchanged, if it's installed at `root`.
pub data Sighting { root: Str, product: Size, paths: List<Str> }

// Returns the convincing sightings, in order of product for each root. Their files may overlap.
pub fn find(listing: Listing, known: Catalog) -> List<Sighting> {
  var found = Map<(Str, Size), Sighting>()
  for path, fingerprint in listing {
    shipped_at = known.sources.get(fingerprint) else continue
    for root in site_path.folders_above(path) {
      for product in shipped_at.get(path[root.size..]) else continue {
        found.get_or_insert((root, product), Sighting { root, product, paths: [] }).paths.push(path)
      }
    }
  }

  found.retain((_, sighting) => sighting.is_convincing(listing, known))
  found.values()
    .filter(sighting => not is_moved_part(sighting, found))
    .sorted_by(sighting => sighting.product)
}

// Files that aren't unique to the product, such as a license or a blank index.php, turn up in many
// folders by chance. With nothing else to go on, it takes this many to outweigh one missing file.
const common_files_per_missing = 3

// This many files that are unique to the product are an installation, however many are missing.
const enough_unique_files = 10

// True if the sighting has enough unique files, or if its files outnumber the files that are
// missing from a release that ships one of them. Edited files count on neither side.
pub fn Sighting.is_convincing(self, listing: Listing, known: Catalog) -> Bool {
  fingerprints = Set.of(@paths.map(path => listing[path][..]))
  unique_files = fingerprints.count(fingerprint => known.is_unique(fingerprint))
  if unique_files >= enough_unique_files { return true }

  too_many = if unique_files > 0 {
    @paths.size
  } else {
    fingerprints.size.ceil_div(common_files_per_missing)
  }

  known.products[@product].releases.any(release => {
    @paths.any(path => release.ships(path[@root.size..], listing[path]))
      and not is_missing_at_least(too_many, release, @root, listing)
  })
}

// This stops early, because nearly every chance sighting fails at its first few files.
fn is_missing_at_least(count: Int, release: Release, root: Str, listing: Listing) -> Bool {
  var missing = 0
  for path, _ in release.files {
    if not listing.has(root + path) { missing += 1 }
    if missing >= count { return true }
  }

  false
}

// When a release moves its files into a subfolder, that folder looks like an older release.
fn is_moved_part(inner: Sighting, found: Map<(Str, Size), Sighting>) -> Bool {
  site_path.folders_above(inner.root).any(root => {
    outer = found.get((root, inner.product)) else return false
    outer.paths.size > inner.paths.size and Set.of(outer.paths).has_all(Set.of(inner.paths))
  })
}
