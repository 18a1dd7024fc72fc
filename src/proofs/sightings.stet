// Why ten unique files always make a sighting.
part of sightings

spec fn holds(roots: Roots, root: Str, path: Str) -> Bool {
  roots.get(root) is some(paths) and paths.has(path)
}

spec fn are_inside(roots: Roots) -> Bool {
  every root, paths in roots {
    every path in paths { path.starts_with(root) }
  }
}

spec fn extends(roots: Roots, earlier: Roots) -> Bool {
  every root: Text, path: Text {
    if holds(earlier, root, path) { holds(roots, root, path) }
  }
}

spec fn has_noted(roots: Roots, path: Str, listing: Listing, known: Catalog) -> Bool {
  every root: Root, product: Size {
    if is_evidence(path, root, product, listing, known) { holds(roots, root, path) }
  }
}

spec fn are_genuine(
  found: Map<Size, Sighting>,
  root: Str,
  listing: Listing,
  known: Catalog,
) -> Bool {
  every product, sighting in found {
    sighting.root == root and sighting.product == product and sighting.is_genuine(listing, known)
  }
}

spec fn has_file(found: Map<Size, Sighting>, product: Size, path: Str) -> Bool {
  found.get(product) is some(sighting) and sighting.paths.has(path)
}

spec fn is_gathered(
  found: Map<Size, Sighting>,
  path: Str,
  root: Str,
  listing: Listing,
  known: Catalog,
) -> Bool {
  every product: Size {
    if is_evidence(path, root, product, listing, known) { has_file(found, product, path) }
  }
}

// Nothing else can take a unique file, which is why ten of them are always enough.
pub proof fn is_evidence_once(
  path: Str,
  root: Str,
  product: Size,
  listing: Listing,
  known: Catalog,
) {
  about is_unique_file(path, root, product, listing, known)
  claim if is_unique_file(path, root, product, listing, known) {
    is_evidence(path, root, product, listing, known) and every other_root: Text, other: Size {
      if is_evidence(path, other_root, other, listing, known) {
        other_root == root and other == product
      }
    }
  }
}

pub proof fn has_a_unique_file(root: Str, product: Size, listing: Listing, known: Catalog) {
  claim if has_ten_unique(root, product, listing, known) {
    any path, _ in listing { is_unique_file(path, root, product, listing, known) }
  }
}

proof fn ten_are_counted(
  sighting: Sighting,
  fingerprints: [Str],
  listing: Listing,
  known: Catalog,
) {
  require sighting.is_certain(listing, known)
  require every path in sighting.paths {
    listing.get(path) is some(fingerprint) and fingerprints.has(fingerprint)
  }

  claim fingerprints.count(fingerprint => known.is_unique(fingerprint)) >= 10

  unique = listing.keys()
    .filter(path => is_unique_file(path, sighting.root, sighting.product, listing, known))
  counted = fingerprints.filter(fingerprint => known.is_unique(fingerprint))
  prove every path in unique {
    listing.has(path) and sighting.paths.has(path) and known.is_unique(listing[path])
  }

  prove every a in unique {
    every b in unique {
      if listing[a] == listing[b] { a == b }
    }
  }

  pigeonhole(unique, path => listing.get(path) else "", counted)
}
