import ./locate
import ./samples { catalog_of, files_of }

// Gives each file that isn't intact as "path:owner:status", with several statuses for a tie.
fn attributed(releases: [Str], site: Str, named_uploads: List<Folder> = []) -> Text {
  known = catalog_of(releases)
  listing = files_of(site)
  layout = locate.locate(listing, known)
  var words = List<Text>()
  for file in attribute(listing, known, layout, named_uploads) {
    if file.statuses.all(status => status == :intact) { continue }
    owner = file.owner.map(at => known.products[layout.installations[at].readings[0].product].name)
    words.push("{file.path}:{owner else "-"}:{file.statuses.map(status => status.name).join("|")}")
  }

  words.join(" ")
}

test "an unknown file goes to the nearest installation, if there's one around it" {
  site = "q/a=1 q/p/p=2 q/p/x=e q/x=e x=e"
  expect attributed(["Q 1: a=1", "P 1: p=2"], site) == "q/p/x:P:unknown q/x:Q:unknown x:-:unknown"
}

test "a bundled plugin's edited file is the plugin's" {
  releases = ["Q 1: a=1 p/p=2 p/b=3 p/glue=4", "P 1: p=2 b=3"]
  expect attributed(releases, "a=1 p/p=2 p/b=e p/glue=e") == "p/b:P:edited p/glue:Q:edited"
}

test "a file that one installation has dropped and another ships isn't obsolete" {
  releases = ["Q 1: a=1 b=5 license=3", "Q 2: a=2 b=5", "P 1: p=4 license=3"]
  expect attributed(releases, "a=2 b=5 license=3") == "license:Q:obsolete"
  expect attributed(releases, "a=2 b=5 license=3 p=4") == ""
  expect attributed([releases[0], releases[1], "P 1: p=4 license=6"], "a=2 b=5 license=3 p=4")
    == "license:Q:disputed"
}

test "a file that only one of two possible releases drops isn't obsolete" {
  releases = ["Q 1: a=1 b=1 x=1", "Q 2: a=2 b=2 x=1", "Q 3: a=2 b=2"]
  expect attributed(releases, "a=2 b=1 x=1") == "b:Q:outdated|outdated x:Q:intact|disputed"
}

test "nothing in an upload folder is obsolete, whichever release declared it" {
  for releases in [["Q 1: a=1 up/logo=3 up/", "Q 2: a=2"], ["Q 1: a=1 up/logo=3", "Q 2: a=2 up/"]] {
    expect attributed(releases, "a=2 up/logo=3 up/x/cat=e upper=e")
      == "up/logo:Q:upload up/x/cat:Q:upload upper:Q:unknown"
  }
}

test "a release's own file in an upload folder is still checked" {
  expect attributed(["Q 1: a=1 up/guard=2 up/"], "a=1 up/guard=e") == "up/guard:Q:edited"
}

test "an upload folder protects a copy that a customer put there" {
  releases = ["Q 1: q=9 up/", "P 1: a=1 x=3", "P 2: a=2"]
  expect attributed(releases, "q=9 up/p/a=2 up/p/x=3") == "up/p/x:P:upload"
}

test "staff can name upload folders" {
  releases = ["Q 1: q/a=1 q/pics/x=3", "Q 2: q/a=2"]
  expect attributed(releases, "q/a=2 q/pics/x=3") == "q/pics/x:Q:obsolete"
  expect attributed(releases, "q/a=2 q/pics/x=3", ["q/pics/"]) == "q/pics/x:Q:upload"
  expect attributed(releases, "pics/x=e", ["pics/"]) == "pics/x:-:upload"
}
