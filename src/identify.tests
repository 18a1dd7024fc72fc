import ./samples { catalog_of, files_of }

fn describe(candidate: Candidate) -> Text {
  target = "{candidate.release + 1}"
  if candidate.upgraded_from is some(origin) { "{origin + 1} to {target}" } else { target }
}

// Identifies the site among releases 1, 2 and so on of one product.
fn identify(releases: [Str], site: Str) -> Text {
  var numbered = List<Text>()
  for at, release in releases { numbered.push("Q {at + 1}: {release}") }
  known = catalog_of(numbered)
  files = files_of(site)
  best_candidates(known, 0, path => if files.get(path) is some(fingerprint) {
    :file(fingerprint)
  } else {
    :absent
  })
    .map(candidate => describe(candidate))
    .join(" or ")
}

test "the release with the site's fingerprints wins, despite edited and missing files" {
  releases = ["a=1 b=1 c=1", "a=2 b=1 c=1", "a=3 b=3 c=1"]
  expect identify(releases, each("a=2 b=1 c=1", "a=2 b=e c=1", "a=2 b=1")) == "2"
}

test "releases are reported together when the file that differs is edited or gone" {
  releases = ["a=1 b=1", "a=2 b=1", "a=3 b=3"]
  expect identify(releases, each("a=e b=1", "b=1")) == "1 or 2"
  expect identify(["a=1", "a=1", "a=2"], "a=1") == "1 or 2"
}

test "a release that only adds or only drops files is told apart" {
  expect identify(["a=1", "a=1 b=1"], "a=1") == "1"
  expect identify(["a=1", "a=1 b=1"], "a=1 b=1") == "2"
  expect identify(["a=1 b=1", "a=1"], "a=1") == "2"
  expect identify(["a=1 b=1", "a=1"], "a=1 b=1") == "1"
}

test "many leftovers don't hide a small finished upgrade" {
  expect identify(["a=1 x=1 y=1 z=1", "a=2"], "a=2 x=1 y=1 z=1") == "2"
}

test "deleting files that a later release drops doesn't make it that release" {
  expect identify(["a=1 x=1 y=1 z=1", "a=2"], "a=1") == "1"
  expect identify(["a=1 x=1 y=1", "a=1"], "a=1 x=1") == "1"
}

test "old and new versions side by side are an unfinished upgrade" {
  expect identify(["a=1 b=1", "a=2 b=2", "a=3 b=3"], "a=2 b=1") == "1 to 2"
  expect identify(["a=1 b=1", "a=2 b=2", "a=3 b=3"], "a=3 b=1") == "1 to 3"
  expect identify(["a=1", "a=2 n=1"], "a=1 n=1") == "1 to 2"
}

test "an upgrade is unfinished while old files remain and new ones haven't come" {
  expect identify(["a=1 x=1", "a=2 n=1"], "a=2 x=1") == "1 to 2"
  expect identify(["a=1 x=1", "a=2 n=1"], "a=2 x=1 n=1") == "2"
  expect identify(["a=1 x=1", "a=2 n=1"], "a=2") == "2"
}

test "a release isn't mistaken for a mixture of its neighbors" {
  releases = ["a=1 b=1 x=1", "a=2 b=1 n=1", "a=2 b=2"]
  expect identify(releases, each("a=2 b=1 n=1", "a=2 b=1 n=1 x=1", "a=2 b=1")) == "2"
}

test "an edited file isn't a sign of an upgrade" {
  expect identify(["a=1 b=1", "a=2 b=2"], "a=e b=1") == "1"
}

test "upgrades that haven't reached the files that differ are reported together" {
  expect identify(["a=1 b=1 c=1", "a=2 b=2 c=1", "a=2 b=2 c=3"], "a=2 b=1 c=1")
    == "1 to 2 or 1 to 3"
  expect identify(["a=1 b=1", "a=2 b=1", "a=3 b=3"], "a=3 b=1") == "1 to 3 or 2 to 3"
}

test "leftovers from an earlier upgrade don't hide the current one" {
  expect identify(["a=1 b=1 x=1 y=1 z=1", "a=2 b=2", "a=3 b=3"], "a=3 b=2 x=1 y=1 z=1") == "2 to 3"
}

test "a later rewrite doesn't turn a working site into its leftovers" {
  expect identify(["a=1 b=1 k=1", "a=2 b=2 k=1", "k=1 n=1"], "a=2 b=1 k=1") == "1 to 2"
  expect identify(["a=1 b=1", "m=1 n=1"], "a=1 b=1 m=1") == "1 to 2"
}

// The site is halfway from 1 to 2, and has 3's j.
fn identify_with_rewrite(rewrite: Str, more: Str = "") -> Text {
  releases = ["a=1 b=1 c=1 d=1 j=1", "a=2 b=2 c=2 d=2 j=1", "j=3 {rewrite}"]
  identify(releases, "a=2 b=2 c=1 d=1 j=3 {more}")
}

test "a rewrite is passed over only if more than half of it is missing" {
  expect identify_with_rewrite("m=3") == "3"
  expect identify_with_rewrite("m=3 n=3") == "1 to 2"
  expect identify_with_rewrite("m=3 n=3 o=3", "o=e") == "3"
}

test "a rewrite is passed over only if it has more obsolete files than intact ones" {
  rewrite = "k=3 l=3 m=3 n=3 o=3 p=3 q=3 r=3"
  expect identify_with_rewrite(rewrite, "k=3 l=3 m=3") == "3"
  expect identify_with_rewrite(rewrite, "k=3 l=3") == "1 to 3 or 2 to 3"
}

test "leftovers in an upload folder don't count against a release" {
  (first, second, site) = ("up/a=1 up/b=1", "up/a=2 up/b=2", "up/a=2 up/b=1 j=3")
  expect identify([first, second, "j=3 m=3 n=3"], site) == "1 to 2 or 1 to 3 or 2 to 3"
  expect identify([first, second, "j=3 m=3 n=3 up/"], site) == "3"
}

test "a release that's passed over isn't an upgrade's start, but may be its new release" {
  releases = ["a=1 b=1 c=1", "j=2 k=2 m=2 n=2 o=2", "j=2 k=3 m=3 n=3 o=3 p=3"]
  expect identify(releases, "a=1 b=1 c=1 k=2 p=3") == "1 to 2 or 1 to 3"
}

// Release 3 could explain this too, but only by calling two files that may be in use obsolete.
test "a release that only goes back to older files isn't assumed to have arrived" {
  expect identify(["m=1 c=1 b=1", "m=2 c=2 b=1 a=1", "m=1 c=1"], "m=1 c=1 b=1 a=1") == "1 to 2"
}

// A slow model of the choice, on three paths. 0 is no file, and 3 is an edit that no release has.
// That's too few paths for a release to be hollow, so model.tests covers those.
type Shipped = Int where 0 <= it <= 2
type OnSite = Int where 0 <= it <= 3
type History = List<[Shipped; 3]> where 1 <= it.size <= 5

fn count_paths(holds: fn(Int) -> Bool) -> Int { [0, 1, 2].count(path => holds(path)) }

fn model(history: [[Shipped; 3]], site: [OnSite; 3]) -> Text {
  numbers = List.filled_by(history.size, at => at)
  matches =
    history.map(release => [0, 1, 2].map(path => site[path] > 0 and release[path] == site[path]))
  lacks = history.map(release => [0, 1, 2].map(path => site[path] == 0 and release[path] > 0))
  explains = numbers.map(at => [0, 1, 2].map(path => {
    matches[at][path] or (history[at][path] == 0 and matches[..at].any(older => older[path]))
  }))

  var singles = List<((Int, Int, Int), Text)>(), pairs = List<((Int, Int, Int), Text)>()
  for to in numbers {
    for from in 0..=to {
      is_outdone = matches[..from].any(older => {
        older != matches[from] and count_paths(path => matches[from][path] and not older[path]) == 0
      })

      if is_outdone { continue }
      score = (
        count_paths(path => explains[from][path] or matches[to][path]),
        count_paths(path => matches[from][path] or matches[to][path]),
        -count_paths(path => lacks[from][path] and lacks[to][path]),
      )

      only_new = count_paths(path => matches[to][path] and not explains[from][path])
      only_old = count_paths(path => matches[from][path] and not matches[to][path])
      to_copy = count_paths(path => {
        history[to][path] > 0
          and history[to][path] != site[path]
          and history[from][path] == site[path]
      })

      if from == to { singles.push((score, "{to + 1}")) }
      if only_new > 0 and only_old > 0 and to_copy > 0 {
        pairs.push((score, "{from + 1} to {to + 1}"))
      }
    }
  }

  alone = singles.map(single => single.0).max() else panic("there's a release")
  pairs.retain(
    ((mixed, _)) => mixed.0 > alone.0
      or (mixed.0 == alone.0 and mixed.1 > alone.1 and mixed.2 > alone.2)
  )
  choices = if pairs.is_empty() { singles } else { pairs }
  best = choices.map(choice => choice.0).max()
  choices.filter(choice => choice.0 == best).map(choice => choice.1).join(" or ")
}

fn words_of(contents: [Int]) -> Text {
  var words = "always=9"  // A release can't be empty.
  for path, fingerprint in contents {
    if fingerprint > 0 { words.add(" {path}={fingerprint}") }
  }

  words
}

test "agrees with a slow model" (history: History, site: [OnSite; 3]) {
  releases = history.map(release => words_of(release.map(shipped => Int(shipped))))
  expect identify(releases, words_of(site.map(seen => Int(seen)))) == model(history, site)
}
