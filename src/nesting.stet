// Tells an installation that's inside another from a folder that's only a part of the other.
import ./catalog { Catalog, Product }
import ./checksums { Listing }
import ./sightings { Sighting }
import ./site_path { Footprint }

pub type Site {
  pub readonly listing: read Listing,
  pub readonly known: read Catalog,
  occupied: Footprint,
  // The sightings that a folder further in may give way to, by root.
  hosts: Map<Str, List<Host>>,
}

// A library that many products ship brings as many sightings to its folder, so whether one is a
// whole release isn't worked out for each pair.
type Host { sighting: read Sighting, is_whole: Bool }

pub fn Site.new(
  found: [Sighting],
  listing: Listing,
  known: Catalog,
  is_host: fn(Sighting) -> Bool,
) -> Site {
  from found, listing, known

  claim identical(result.listing, listing) and identical(result.known, known)

  var hosts = Map<Str, List<Host>>()
  for sighting in found {
    if not is_host(sighting) { continue }
    is_whole = is_whole_release(known.products[sighting.product], sighting.root, listing)
    hosts.get_or_insert(sighting.root, []).push(Host { sighting, is_whole })
  }

  Site { listing, known, occupied: Footprint(listing.map((path, _) => path[..])), hosts }
}

// True if the sighting is only a part of one further out.
pub fn Site.is_part_of_any(self, inner: Sighting) -> Bool {
  claim if inner.is_certain(@listing, @known) { not result } by {
    sightings.has_a_unique_file(inner.root, inner.product, @listing, @known)
  }

  stands_alone = @is_whole(inner) or @has_uploads(inner)
  for root in site_path.folders_above(inner.root) {
    for host in @hosts.get(root) else continue {
      if @takes_in(host, inner, stands_alone) { return true }
    }
  }

  false
}

// True if the outer sighting has all of the inner one's files.
fn Site.covers(self, outer: Sighting, inner: Sighting) -> Bool {
  claim if result {
    outer.root != inner.root and every path in inner.paths {
      sightings.is_evidence(path, outer.root, outer.product, @listing, @known)
    }
  }

  outer.root != inner.root and inner.paths.all(path => {
    relative = path.strip_prefix(outer.root) else return false
    @known.products[outer.product].recognizes(relative, @listing[path])
  })
}

fn Site.takes_in(self, host: Host, inner: Sighting, stands_alone: Bool) -> Bool {
  outer = host.sighting
  has_more = outer.paths.size > inner.paths.size

  // When a release moves its files into a subfolder, that folder looks like an older release.
  if has_more and outer.product == inner.product { return @covers(outer, inner) }
  if stands_alone { return false }
  if not has_more { return host.is_whole and @covers(outer, inner) }
  @covers(outer, inner) and @is_shared_code(outer, inner)
}

fn Site.is_whole(self, sighting: Sighting) -> Bool {
  is_whole_release(@known.products[sighting.product], sighting.root, @listing)
}

// An upload folder shows that its product is installed, and is protected only if that's reported.
fn Site.has_uploads(self, sighting: Sighting) -> Bool {
  @known.products[sighting.product].upload_folders.any(
    folder => @occupied.folders.has(sighting.root + folder)
  )
}

// True if the outer product ships all the inner one's files in releases that don't bundle it, as
// when both include one library.
fn Site.is_shared_code(self, outer: Sighting, inner: Sighting) -> Bool {
  subfolder = inner.root[outer.root.size..]
  var left = copy inner.paths
  for release in @known.products[outer.product].releases {
    rest = left.filter(path => not release.ships(path[outer.root.size..], @listing[path]))
    if rest.size == left.size { continue }
    if is_whole_release(@known.products[inner.product], subfolder, release.files) { continue }
    if rest.is_empty() { return true }
    left = rest
  }

  false
}

// True if the folder has a file at each of one release's paths, edited or not, and no file that's
// only another release's.
fn is_whole_release(product: Product, folder: Str, files: Listing) -> Bool {
  // Nearly every folder fails here, at a cost that doesn't grow with the number of releases.
  if not product.outline.has_release(1, path => not files.has(folder + path), _ => true) {
    return false
  }

  unchanged = product.history.filter_map((path, variants) => {
    fingerprint = try files.get(folder + path)
    if variants.has(fingerprint) { (path[..], fingerprint[..]) } else { none }
  })

  product.releases.any(release => {
    unchanged.all(((path, fingerprint)) => release.ships(path, fingerprint))
      and release.files.all((path, _) => files.has(folder + path))
  })
}
