import ./samples { catalog_of, files_of }

fn describe(candidate: Candidate) -> Text {
  target = "{candidate.release + 1}"
  if candidate.upgraded_from is some(origin) { "{origin + 1} to {target}" } else { target }
}

// Identifies the site among releases 1, 2 and so on of one product.
fn identify(releases: [Str], site: Str) -> Text {
  var numbered = List<Text>()
  for at, release in releases { numbered.push("Q {at + 1}: {release}") }
  known = catalog_of(numbered.map(release => release[..]))
  files = files_of(site)
  best_candidates(known, 0, path => if files.get(path) is some(fingerprint) {
    :file(fingerprint)
  } else {
    :absent
  })
    .map(candidate => describe(candidate))
    .join(" or ")
}

test "the release with the site's fingerprints wins, despite edited and missing files" {
  releases = ["a=1 b=1 c=1", "a=2 b=1 c=1", "a=3 b=3 c=1"]
  expect identify(releases, each("a=2 b=1 c=1", "a=2 b=e c=1", "a=2 b=1")) == "2"
}

test "releases are reported together when the file that differs is edited or gone" {
  releases = ["a=1 b=1", "a=2 b=1", "a=3 b=3"]
  expect identify(releases, each("a=e b=1", "b=1")) == "1 or 2"
  expect identify(["a=1", "a=1", "a=2"], "a=1") == "1 or 2"
}

test "a release that only adds or only drops files is told apart" {
  expect identify(["a=1", "a=1 b=1"], "a=1") == "1"
  expect identify(["a=1", "a=1 b=1"], "a=1 b=1") == "2"
  expect identify(["a=1 b=1", "a=1"], "a=1") == "2"
  expect identify(["a=1 b=1", "a=1"], "a=1 b=1") == "1"
}

test "many leftovers don't hide a small finished upgrade" {
  expect identify(["a=1 x=1 y=1 z=1", "a=2"], "a=2 x=1 y=1 z=1") == "2"
}

test "deleting files that a later release drops doesn't make it that release" {
  expect identify(["a=1 x=1 y=1 z=1", "a=2"], "a=1") == "1"
  expect identify(["a=1 x=1 y=1", "a=1"], "a=1 x=1") == "1"
}

test "old and new versions side by side are an unfinished upgrade" {
  expect identify(["a=1 b=1", "a=2 b=2", "a=3 b=3"], "a=2 b=1") == "1 to 2"
  expect identify(["a=1 b=1", "a=2 b=2", "a=3 b=3"], "a=3 b=1") == "1 to 3"
  expect identify(["a=1", "a=2 n=1"], "a=1 n=1") == "1 to 2"
}

test "an upgrade is unfinished while old files remain and new ones haven't come" {
  expect identify(["a=1 x=1", "a=2 n=1"], "a=2 x=1") == "1 to 2"
  expect identify(["a=1 x=1", "a=2 n=1"], "a=2 x=1 n=1") == "2"
  expect identify(["a=1 x=1", "a=2 n=1"], "a=2") == "2"
}

test "a release isn't mistaken for a mixture of its neighbors" {
  releases = ["a=1 b=1 x=1", "a=2 b=1 n=1", "a=2 b=2"]
  expect identify(releases, each("a=2 b=1 n=1", "a=2 b=1 n=1 x=1", "a=2 b=1")) == "2"
}

test "an edited file isn't a sign of an upgrade" {
  expect identify(["a=1 b=1", "a=2 b=2"], "a=e b=1") == "1"
}

test "upgrades that haven't reached the files that differ are reported together" {
  expect identify(["a=1 b=1 c=1", "a=2 b=2 c=1", "a=2 b=2 c=3"], "a=2 b=1 c=1")
    == "1 to 2 or 1 to 3"
  expect identify(["a=1 b=1", "a=2 b=1", "a=3 b=3"], "a=3 b=1") == "1 to 3 or 2 to 3"
}

test "leftovers from an earlier upgrade don't hide the current one" {
  expect identify(["a=1 b=1 x=1 y=1 z=1", "a=2 b=2", "a=3 b=3"], "a=3 b=2 x=1 y=1 z=1") == "2 to 3"
}

test "a later rewrite doesn't turn a working site into its leftovers" {
  expect identify(["a=1 b=1 k=1", "a=2 b=2 k=1", "k=1 n=1"], "a=2 b=1 k=1") == "1 to 2"
  expect identify(["a=1 b=1", "m=1 n=1"], "a=1 b=1 m=1") == "1 to 2"
}
