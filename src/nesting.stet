// Decides whether a folder gives way to one further out, because it's only a part of that one.
// `gives_way` is the rule, in the words and the order of NOTES.md.
import ./catalog { Catalog, Product }
import ./checksums { Listing }
import ./sightings { Sighting }
import ./site_path { Footprint }

// All that a folder is weighed against.
pub type Surroundings {
  pub readonly listing: read Listing,
  pub readonly known: read Catalog,
  occupied: Footprint,
  outers: Map<Str, Map<Size, Outer>>,  // By root and product.
}

// A sighting that a folder further in may give way to. A library that many products ship brings as
// many sightings to its folder, so whether one is a whole release isn't worked out for each pair.
type Outer { sighting: read Sighting, is_whole: Bool }

// A folder can only give way to a sighting that `is_found`.
pub fn Surroundings.new(
  found: [Sighting],
  listing: Listing,
  known: Catalog,
  is_found: fn(Sighting) -> Bool,
) -> Surroundings {
  from found, listing, known

  claim identical(result.listing, listing) and identical(result.known, known)

  var outers = Map<Str, Map<Size, Outer>>()
  for sighting in found {
    if not is_found(sighting) { continue }
    is_whole = is_whole_release(known.products[sighting.product], sighting.root, listing)
    outers.get_or_insert(sighting.root, Map()).put(sighting.product, Outer { sighting, is_whole })
  }

  Surroundings { listing, known, occupied: Footprint(listing.map((path, _) => path[..])), outers }
}

// Returns those of one folder's sightings that don't give way. `is_found` says whether some of a
// sighting's files would be enough for an installation.
pub fn Surroundings.separate(
  self,
  root: Str,
  rivals: [Sighting],
  is_found: fn(Sighting) -> Bool,
) -> List<Sighting> {
  from rivals

  claim every kept in result { rivals.has(kept) }
  claim every inner in rivals {
    if inner.is_certain(@listing, @known) { result.has(inner) or @has_lost_ten(inner, is_found) }
  }

  groups = @outers_sharing(root, rivals)
  rivals.filter(inner => groups.is_empty() or not @gives_way(inner, groups, is_found))
}

// True if one of the outer sightings meets all three conditions.
fn Surroundings.gives_way(
  self,
  inner: Sighting,
  groups: [List<Outer>],
  is_found: fn(Sighting) -> Bool,
) -> Bool {
  claim if result and inner.is_certain(@listing, @known) { @has_lost_ten(inner, is_found) }

  stands_alone = @is_whole(inner) or @has_uploads(inner)
  groups.any(group => {
    // The outer one is stronger. When a release moves its files into a subfolder, that looks like
    // an older release, and may be a whole one. So even then, more of the same product wins.
    stronger = group.filter(outer => if stands_alone {
      outer.has_more(inner) and outer.sighting.product == inner.product
    } else {
      outer.has_more(inner) or outer.is_whole
    })

    // Little is left over. All of a group lack the same files, so the first speaks for the rest.
    first = stronger.first() else return false
    strays = @strays_of(inner, first.sighting)
    has_strays = not strays.paths.is_empty()
    if has_strays and (stands_alone or is_found(strays)) { return false }

    // It isn't a bundled plugin, or the two have just the same files. In that case the outer one is
    // a whole release and the plugin isn't, and the plugin would leave it no file to be found by.
    stronger.any(outer => {
      has_same_files = not has_strays and not outer.has_more(inner)
      has_same_files or not @is_bundled(inner, outer.sighting)
    })
  })
}

// True if `is_found` refuses a subset of the sighting that has all its ten or more unique files.
pub spec fn Surroundings.has_lost_ten(
  self,
  inner: Sighting,
  is_found: fn(Sighting) -> Bool,
) -> Bool {
  any strays: Sighting {
    strays.is_subset_of(inner) and strays.is_certain(@listing, @known) and not is_found(strays)
  }
}

// Returns the outer sightings that have any of the rivals' files. Those in one group have just the
// same ones, so a library that many of them ship is compared with each rival only once.
fn Surroundings.outers_sharing(self, root: Str, rivals: [Sighting]) -> List<List<Outer>> {
  from self, rivals

  var files = Set<Str>(), groups = Map<List<Str>, List<Outer>>()
  for rival in rivals { files.extend(rival.paths) }
  for above in site_path.folders_above(root).filter(folder => folder != root) {
    outers = @outers.get(above) else continue
    var common = Map<Size, List<Str>>()
    for path in files {
      for product in @known.sources[@listing[path]].get(path[above.size..]) else continue {
        if outers.has(product) { common.get_or_insert(product, []).push(path) }
      }
    }

    for product, paths in common { groups.get_or_insert(paths, []).push(outers[product]) }
  }

  groups.values()
}

fn Outer.has_more(self, inner: Sighting) -> Bool { @sighting.paths.size > inner.paths.size }

// Returns the inner sighting's files that the outer one lacks.
fn Surroundings.strays_of(self, inner: Sighting, outer: Sighting) -> Sighting {
  from inner

  require outer.root != inner.root
  claim result.is_subset_of(inner)
  claim if inner.is_certain(@listing, @known) {
    result.is_certain(@listing, @known) and not result.paths.is_empty()
  } by {
    sightings.has_a_unique_file(inner.root, inner.product, @listing, @known)
  }

  Sighting { ..inner, paths: inner.paths.filter(path => not @has(outer, path)) }
}

// True if the listed file is one of the outer sighting's.
fn Surroundings.has(self, outer: Sighting, path: Str) -> Bool {
  claim if result {
    sightings.is_evidence(path, outer.root, outer.product, @listing, @known)
  }

  relative = path.strip_prefix(outer.root) else return false
  @known.products[outer.product].recognizes(relative, @listing[path])
}

fn Surroundings.is_whole(self, sighting: Sighting) -> Bool {
  is_whole_release(@known.products[sighting.product], sighting.root, @listing)
}

// An upload folder shows that its product is installed, and is protected only if that's reported.
fn Surroundings.has_uploads(self, sighting: Sighting) -> Bool {
  @known.products[sighting.product].upload_folders.any(
    folder => @occupied.folders.has(sighting.root + folder)
  )
}

// True if the outer one is another product, which ships some of their common files only along with
// a whole release of the inner one. So it's false if the two merely include one library.
fn Surroundings.is_bundled(self, inner: Sighting, outer: Sighting) -> Bool {
  if outer.product == inner.product { return false }
  subfolder = inner.root[outer.root.size..]
  var left = inner.paths.filter(path => @has(outer, path))
  for release in @known.products[outer.product].releases {
    rest = left.filter(path => not release.ships(path[outer.root.size..], @listing[path]))
    if rest.size == left.size { continue }
    if is_whole_release(@known.products[inner.product], subfolder, release.files) { continue }
    if rest.is_empty() { return false }
    left = rest
  }

  true
}

// True if the folder has a file at each of one release's paths, edited or not, and no file that's
// only another release's.
fn is_whole_release(product: Product, folder: Str, files: Listing) -> Bool {
  // Nearly every folder fails here, at a cost that doesn't grow with the number of releases.
  if not product.outline.has_release(1, path => not files.has(folder + path), _ => true) {
    return false
  }

  unchanged = product.history.filter_map((path, variants) => {
    fingerprint = try files.get(folder + path)
    if variants.has(fingerprint) { (path[..], fingerprint[..]) } else { none }
  })

  product.releases.any(release => {
    unchanged.all(((path, fingerprint)) => release.ships(path, fingerprint))
      and release.files.all((path, _) => files.has(folder + path))
  })
}
