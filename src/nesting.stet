// Tells an installation that's inside another from a folder that's only a part of the other.
import ./catalog { Catalog, Product }
import ./checksums { Listing }
import ./sightings { Sighting }
import ./site_path { Footprint }

pub type Site {
  pub readonly listing: read Listing,
  pub readonly known: read Catalog,
  occupied: Footprint,
  // The sightings that a folder further in may give way to, by root and product.
  hosts: Map<Str, Map<Size, Host>>,
}

// A library that many products ship brings as many sightings to its folder, so whether one is a
// whole release isn't worked out for each pair.
type Host { sighting: read Sighting, is_whole: Bool }

pub fn Site.new(
  found: [Sighting],
  listing: Listing,
  known: Catalog,
  is_host: fn(Sighting) -> Bool,
) -> Site {
  from found, listing, known

  claim identical(result.listing, listing) and identical(result.known, known)

  var hosts = Map<Str, Map<Size, Host>>()
  for sighting in found {
    if not is_host(sighting) { continue }
    is_whole = is_whole_release(known.products[sighting.product], sighting.root, listing)
    hosts.get_or_insert(sighting.root, Map()).put(sighting.product, Host { sighting, is_whole })
  }

  Site { listing, known, occupied: Footprint(listing.map((path, _) => path[..])), hosts }
}

// Returns those of one folder's sightings that aren't a part of one further out. `is_found` says
// whether some of a sighting's files would be enough for an installation.
pub fn Site.separate(
  self,
  root: Str,
  rivals: [Sighting],
  is_found: fn(Sighting) -> Bool,
) -> List<Sighting> {
  from rivals

  claim every kept in result { rivals.has(kept) }
  claim every inner in rivals {
    if inner.is_certain(@listing, @known) { result.has(inner) or @has_lost_ten(inner, is_found) }
  }

  groups = @hosts_sharing(root, rivals)
  rivals.filter(inner => {
    stands_alone = not groups.is_empty() and (@is_whole(inner) or @has_uploads(inner))
    not groups.any(hosts => @is_part_of_any(inner, stands_alone, hosts, is_found))
  })
}

// True if `is_found` refuses a part of the sighting that has all its ten or more unique files.
pub spec fn Site.has_lost_ten(self, inner: Sighting, is_found: fn(Sighting) -> Bool) -> Bool {
  any strays: Sighting {
    strays.is_part_of(inner) and strays.is_certain(@listing, @known) and not is_found(strays)
  }
}

// Returns the hosts further out that have any of the rivals' files. Those in one group have just
// the same ones, so a library that many hosts ship is compared with each rival only once.
fn Site.hosts_sharing(self, root: Str, rivals: [Sighting]) -> List<List<Host>> {
  from self, rivals

  var files = Set<Str>(), groups = Map<List<Str>, List<Host>>()
  for rival in rivals { files.extend(rival.paths) }
  for outer in site_path.folders_above(root).filter(folder => folder != root) {
    hosts = @hosts.get(outer) else continue
    var common = Map<Size, List<Str>>()
    for path in files {
      for product in @known.sources[@listing[path]].get(path[outer.size..]) else continue {
        if hosts.has(product) { common.get_or_insert(product, []).push(path) }
      }
    }

    for product, paths in common { groups.get_or_insert(paths, []).push(hosts[product]) }
  }

  groups.values()
}

// `hosts` all have the same ones of the inner sighting's files.
fn Site.is_part_of_any(
  self,
  inner: Sighting,
  stands_alone: Bool,
  hosts: [Host],
  is_found: fn(Sighting) -> Bool,
) -> Bool {
  claim if result and inner.is_certain(@listing, @known) { @has_lost_ten(inner, is_found) }

  stronger = hosts.filter(host => host.outweighs(inner, stands_alone))
  first = stronger.first() else return false
  strays = @strays_of(inner, first.sighting)
  is_covered = strays.paths.is_empty()
  if not is_covered and (stands_alone or is_found(strays)) { return false }

  stronger.any(host => {
    host.sighting.product == inner.product
      or (is_covered and not host.has_more(inner))
      or @is_shared_code(host.sighting, inner)
  })
}

// Returns the inner sighting's files that the outer one lacks.
fn Site.strays_of(self, inner: Sighting, outer: Sighting) -> Sighting {
  from inner

  require outer.root != inner.root
  claim result.is_part_of(inner)
  claim if inner.is_certain(@listing, @known) {
    result.is_certain(@listing, @known) and not result.paths.is_empty()
  } by {
    sightings.has_a_unique_file(inner.root, inner.product, @listing, @known)
  }

  Sighting { ..inner, paths: inner.paths.filter(path => not @has(outer, path)) }
}

fn Host.has_more(self, inner: Sighting) -> Bool { @sighting.paths.size > inner.paths.size }

// When a release moves its files into a subfolder, that folder looks like an older release, and may
// be a whole one. So even a sighting that stands alone can give way to more of the same product.
fn Host.outweighs(self, inner: Sighting, stands_alone: Bool) -> Bool {
  if stands_alone {
    return @has_more(inner) and @sighting.product == inner.product
  }

  @has_more(inner) or @is_whole
}

// True if the listed file is one of the outer sighting's.
fn Site.has(self, outer: Sighting, path: Str) -> Bool {
  claim if result {
    sightings.is_evidence(path, outer.root, outer.product, @listing, @known)
  }

  relative = path.strip_prefix(outer.root) else return false
  @known.products[outer.product].recognizes(relative, @listing[path])
}

fn Site.is_whole(self, sighting: Sighting) -> Bool {
  is_whole_release(@known.products[sighting.product], sighting.root, @listing)
}

// An upload folder shows that its product is installed, and is protected only if that's reported.
fn Site.has_uploads(self, sighting: Sighting) -> Bool {
  @known.products[sighting.product].upload_folders.any(
    folder => @occupied.folders.has(sighting.root + folder)
  )
}

// True if the outer product ships all the files that the two have in common in releases that don't
// bundle the inner one, as when both include one library.
fn Site.is_shared_code(self, outer: Sighting, inner: Sighting) -> Bool {
  subfolder = inner.root[outer.root.size..]
  var left = inner.paths.filter(path => @has(outer, path))
  for release in @known.products[outer.product].releases {
    rest = left.filter(path => not release.ships(path[outer.root.size..], @listing[path]))
    if rest.size == left.size { continue }
    if is_whole_release(@known.products[inner.product], subfolder, release.files) { continue }
    if rest.is_empty() { return true }
    left = rest
  }

  false
}

// True if the folder has a file at each of one release's paths, edited or not, and no file that's
// only another release's.
fn is_whole_release(product: Product, folder: Str, files: Listing) -> Bool {
  // Nearly every folder fails here, at a cost that doesn't grow with the number of releases.
  if not product.outline.has_release(1, path => not files.has(folder + path), _ => true) {
    return false
  }

  unchanged = product.history.filter_map((path, variants) => {
    fingerprint = try files.get(folder + path)
    if variants.has(fingerprint) { (path[..], fingerprint[..]) } else { none }
  })

  product.releases.any(release => {
    unchanged.all(((path, fingerprint)) => release.ships(path, fingerprint))
      and release.files.all((path, _) => files.has(folder + path))
  })
}
