// Finds the folders that hold enough of a product's files to count as an installation of it.
import ./catalog { Catalog, Product, Release }
import ./checksums { Fingerprint, Listing }
import ./roster { Roster }
import ./site_path { Root }

part proofs/sightings

// The listing's files that some release of `product` ships, unchanged, if it's installed at `root`.
// Once nested installations have taken theirs, `shared` has those of them that may still count.
pub data Sighting { root: Str, product: Size, paths: List<Str>, shared: List<Str> = [] }

// True if the listed file is unchanged and unique to the product, were that installed at `root`.
pub spec fn is_unique_file(
  path: Str,
  root: Str,
  product: Size,
  listing: Listing,
  known: Catalog,
) -> Bool {
  opaque
  path.starts_with(root)
    and listing.get(path) is some(fingerprint)
    and known.is_only_source(product, path[root.size..], fingerprint)
}

// The condition of rule 6. It has its own ten, so that a change to the code's limit is noticed.
pub spec fn has_ten_unique(root: Str, product: Size, listing: Listing, known: Catalog) -> Bool {
  opaque
  listing.keys().count(path => is_unique_file(path, root, product, listing, known)) >= 10
}

// True if the listed file is unchanged from some release of the product, were that at `root`.
pub spec fn is_evidence(
  path: Str,
  root: Str,
  product: Size,
  listing: Listing,
  known: Catalog,
) -> Bool {
  opaque
  path.starts_with(root)
    and listing.get(path) is some(fingerprint)
    and product < known.products.size
    and known.products[product].ever_ships(path[root.size..], fingerprint)
}

pub spec fn Sighting.is_genuine(self, listing: Listing, known: Catalog) -> Bool {
  every path in @paths { is_evidence(path, @root, @product, listing, known) }
}

// True if the folder has ten unique files of the product, and the sighting holds them all.
pub spec fn Sighting.is_certain(self, listing: Listing, known: Catalog) -> Bool {
  has_ten_unique(@root, @product, listing, known) and every path, _ in listing {
    if is_unique_file(path, @root, @product, listing, known) { @paths.has(path) }
  }
}

pub spec fn Sighting.is_subset_of(self, whole: Sighting) -> Bool {
  @root == whole.root
    and @product == whole.product
    and every path in @paths { whole.paths.has(path) }
}

pub spec fn has_certain(
  found: [Sighting],
  root: Str,
  product: Size,
  listing: Listing,
  known: Catalog,
) -> Bool {
  any sighting in found {
    sighting.root == root and sighting.product == product and sighting.is_certain(listing, known)
  }
}

// Returns the sightings that would be convincing if all those further in were installations. They
// come innermost first, and in order of product for each root. Their files may overlap.
//
// Each folder is weighed before the next is gathered. A blank index.php makes a slight sighting of
// every product that ships one, in every folder that has one, and those wouldn't fit in memory.
pub fn find(listing: Listing, known: Catalog) -> List<Sighting> {
  from listing

  claim every sighting in result { sighting.is_genuine(listing, known) }
  claim every root: Root, product: Size {
    if has_ten_unique(root, product, listing, known) {
      has_certain(result, root, product, listing, known)
    }
  }

  roots = possible_roots(listing, known)
  innermost_first = roots.keys().sorted_by(root => (-root.size, root))
  prove every root: Root, product: Size {
    if has_ten_unique(root, product, listing, known) { innermost_first.has(root) }
  } by {
    has_a_unique_file(root, product, listing, known)
  }

  var found = List<Sighting>(), sighted = Roster()
  for at, root in innermost_first {
    invariant every done: Root, product: Size {
      if innermost_first[..at].has(done) and has_ten_unique(done, product, listing, known) {
        has_certain(found, done, product, listing, known)
      }
    }

    var here = gather(root, roots[root], listing, known)
    prove every product: Size {
      if (root.is_empty() or root.ends_with("/"))
          and has_ten_unique(root, product, listing, known) {
        here.get(product) is some(sighting) and sighting.is_certain(listing, known)
      }
    } by {
      has_a_unique_file(root, product, listing, known)
    }

    here.retain((_, sighting) => {
      sighting.is_convincing(listing, known, path => sighted.answers_for(known, root, path))
    })

    sighted.add(root, here.keys())
    found.append(here.values().sorted_by(sighting => sighting.product))
  }

  found
}

// Each folder that some product may be installed in, with the files that suggest it.
type Roots = Map<Str, List<Str>>

fn possible_roots(listing: Listing, known: Catalog) -> Roots {
  from listing

  claim are_inside(result)
  claim every path, _ in listing { has_noted(result, path, listing, known) }

  var roots: Roots = Map()
  for path, fingerprint in listing {
    invariant are_inside(roots)
    invariant every done, _ in listing { _rest.has(done) or has_noted(roots, done, listing, known) }

    spec before = roots
    prove every root: Root, product: Size {
      is_evidence(path, root, product, listing, known)
        == (path.starts_with(root)
          and catalog.lists(known.sources, fingerprint, path[root.size..], product))
    }

    shipped_at = known.sources.get(fingerprint) else continue
    folders = site_path.folders_above(path)
    for depth, root in folders {
      invariant are_inside(roots) and extends(roots, before)
      invariant every done in folders[..depth] {
        if shipped_at.has(path[done.size..]) { holds(roots, done, path) }
      }

      if shipped_at.has(path[root.size..]) { roots.get_or_insert(root, []).push(path) }
    }
  }

  roots
}

// Returns the folder's sighting of each product, however slight.
fn gather(root: Str, paths: [Str], listing: Listing, known: Catalog) -> Map<Size, Sighting> {
  from root, paths

  proved require every path in paths { path.starts_with(root) }
  claim are_genuine(result, root, listing, known)
  claim every path in paths { is_gathered(result, path, root, listing, known) }

  var found = Map<Size, Sighting>()
  for at, path in paths {
    invariant are_genuine(found, root, listing, known)
    invariant every done in paths[..at] { is_gathered(found, done, root, listing, known) }

    spec before = found
    products = known.sources[listing[path]][path[root.size..]]
    prove every product: Size {
      is_evidence(path, root, product, listing, known)
        == catalog.lists(known.sources, listing[path], path[root.size..], product)
    }

    for next, product in products {
      invariant are_genuine(found, root, listing, known)
      invariant every other: Size, held: Text {
        if has_file(before, other, held) { has_file(found, other, held) }
      }

      invariant every done in products[..next] { has_file(found, done, path) }

      found.get_or_insert(product, Sighting { root, product, paths: [] }).paths.push(path)
    }
  }

  found
}

// Files that aren't unique to the product, such as a license or a blank index.php, turn up in many
// folders by chance. With nothing else to go on, it takes this many to outweigh one missing file.
const common_files_per_missing = 3

// This many files that are unique to the product are an installation, however many are missing.
const enough_unique_files = 10

// True if the sighting has enough unique files, or if its files outnumber the files that are
// missing from a release that ships one of them. Edited files count on neither side, and nor do
// absent ones that something further in answers for. `shared` files count only beside a unique one.
pub fn Sighting.is_convincing(
  self,
  listing: Listing,
  known: Catalog,
  is_answered_for: fn(Str) -> Bool,
) -> Bool {
  claim if @is_certain(listing, known) { result }

  fingerprints = Set.of(@paths.map(path => listing[path][..]))
  unique_files = fingerprints.count(fingerprint => known.is_unique(fingerprint))
  prove if @is_certain(listing, known) { unique_files >= 10 } by {
    ten_are_counted(self, fingerprints.keys(), listing, known)
  }

  if unique_files >= enough_unique_files { return true }

  too_many = if unique_files > 0 {
    @paths.size + @shared.size
  } else {
    fingerprints.size.ceil_div(common_files_per_missing)
  }

  product = known.products[@product]
  product.outline.has_release(
    too_many,
    relative => {
      path = @root + relative
      not listing.has(path) and not is_answered_for(path)
    },
    at => {
      release = product.releases[at]
      ships_any(release, @root, @paths, listing)
        or (unique_files > 0 and ships_any(release, @root, @shared, listing))
    },
  )
}

fn ships_any(release: Release, root: Str, paths: [Str], listing: Listing) -> Bool {
  paths.any(path => release.ships(path[root.size..], listing[path]))
}

// True if the folder has every file of one release, unchanged.
pub fn Sighting.has_intact_release(self, listing: Listing, known: Catalog) -> Bool {
  known.products[@product].releases.any(release => {
    release.files.size <= @paths.size
      and release.files.all((relative, fingerprint) => listing.get(@root + relative) == fingerprint)
  })
}
