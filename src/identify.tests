import ./samples { catalog_of, files_of }

// Identifies the site among releases 1, 2 and so on of one product.
fn identify(releases: [Str], site: Str) -> Text {
  var numbered = List<Text>()
  for at, release in releases { numbered.push("Q {at + 1}: {release}") }
  known = catalog_of(numbered.map(release => release[..]))
  files = files_of(site)
  best_candidates(known.products[0], path => if files.get(path) is some(fingerprint) {
    :file(fingerprint)
  } else {
    :absent
  })
    .map(candidate => "{candidate.release + 1}")
    .join(" or ")
}

test "the release with the site's fingerprints wins, despite edited and missing files" {
  releases = ["a=1 b=1 c=1", "a=2 b=1 c=1", "a=3 b=3 c=1"]
  expect identify(releases, each("a=2 b=1 c=1", "a=2 b=e c=1", "a=2 b=1")) == "2"
}

test "releases are reported together when the file that differs is edited or gone" {
  releases = ["a=1 b=1", "a=2 b=1", "a=3 b=3"]
  expect identify(releases, each("a=e b=1", "b=1")) == "1 or 2"
  expect identify(["a=1", "a=1", "a=2"], "a=1") == "1 or 2"
}

test "a release that only adds or only drops files is told apart" {
  expect identify(["a=1", "a=1 b=1"], "a=1") == "1"
  expect identify(["a=1", "a=1 b=1"], "a=1 b=1") == "2"
  expect identify(["a=1 b=1", "a=1"], "a=1") == "2"
  expect identify(["a=1 b=1", "a=1"], "a=1 b=1") == "1"
}

test "many leftovers don't hide a small finished upgrade" {
  expect identify(["a=1 x=1 y=1 z=1", "a=2"], "a=2 x=1 y=1 z=1") == "2"
}

test "deleting files that a later release drops doesn't make it that release" {
  expect identify(["a=1 x=1 y=1 z=1", "a=2"], "a=1") == "1"
  expect identify(["a=1 x=1 y=1", "a=1"], "a=1 x=1") == "1"
}
