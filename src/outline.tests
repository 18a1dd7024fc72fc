type Name = a | b | c | d
type Releases = List<List<Name>> where 1 <= it.size <= 9
type Limit = Int where 0 <= it <= 4

test "an outline counts each release's missing files" (
  shipped: Releases,
  absent: List<Name>,
  too_many: Limit,
) {
  releases = shipped.map(names => {
    Release { version: "1", files: Map.of(names, name => ("{name.name}", "00")) }
  })

  missing = absent.map(name => name.name)
  for at, release in releases {
    expect Outline(releases).has_release(too_many, path => missing.has(path), each => each == at)
      == (release.files.count((path, _) => missing.has(path)) < too_many)
  }
}
