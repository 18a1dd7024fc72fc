// A product's paths, arranged so that one look for a path serves a whole run of releases.
//
// A blank index.php suggests thousands of products in thousands of folders. Each of those is ruled
// out by a file that all its releases have, however many releases there are.
import ./catalog { Release }

// A run of releases, which is split in halves until one release is left.
pub type Outline {
  first: Size,
  // The paths that every release in the run has, apart from those that a run around it holds.
  paths: Set<Text>,
  halves: List<Outline>,
}

// `first` is the position of the first of these among the product's releases.
pub fn Outline.new(releases: [Release], first: Size = 0) -> Outline {
  require not releases.is_empty()

  if releases is [only] {
    return Outline { first, paths: Set.of(only.files.keys()), halves: [] }
  }

  middle = releases.size / 2
  var halves: List<Outline> = [
    Outline(releases[..middle], first),
    Outline(releases[middle..], first + middle),
  ]
  paths = halves[0].paths.intersection(halves[1].paths)
  for edit half in halves { half.paths = half.paths.difference(paths) }
  Outline { first, paths, halves }
}

// True if fewer than `too_many` files are missing from some release whose position `suits`.
pub fn Outline.has_release(
  self,
  too_many: Int,
  is_missing: fn(Str) -> Bool,
  suits: fn(Size) -> Bool,
) -> Bool {
  var room = too_many
  for path in @paths {
    if room <= 0 { break }
    if is_missing(path) { room -= 1 }
  }

  if room <= 0 { return false }
  if @halves.is_empty() { return suits(@first) }
  @halves.any(half => half.has_release(room, is_missing, suits))
}
