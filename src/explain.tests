// The rules in NOTES.md, checked in the printed report of generated sites. Few names and contents
// are used, so that products, releases and installations keep running into each other.
import ./report
import ./samples { catalog_of }

table Name  | path: Str {
  a         | "a"
  b         | "b"
  c         | "c"
  uploaded  | "up/a"
  bundled_a | "p/a"
  bundled_b | "p/b"
}

table Root | path: Str {
  top      | ""
  plugin   | "p/"
  uploads  | "up/"
}

type Contents = Int where 1 <= it <= 4
type Maker = p | q

// Every release has the file "main", so that none is empty.
data Made { maker: Maker, main: Contents, files: List<(Name, Contents)>, has_uploads: Bool }

type Action = install(Root, release: u8, stop_after: u8) | change(Root, Name) | delete(Root, Name)

type Releases = List<Made> where 1 <= it.size <= 6

fn Made.listing(self) -> Listing {
  var files: Listing = Map.of_pairs([("main", "{@main}")])
  for (name, contents) in @files { files[name.path] = "{contents}" }
  files
}

fn Made.words(self, version: Str) -> Text {
  files = @listing().map((path, fingerprint) => "{path}={fingerprint}").join(" ")
  "{@maker.name} {version}: {files} {if @has_uploads { "up/" } else { "" }}"
}

fn catalog_from(releases: [Made], extra: List<Text> = []) -> Catalog {
  lines = List.filled_by(releases.size, at => releases[at].words("{at}")) + extra
  catalog_of(lines.map(line => line[..]))
}

// No release has the fingerprint "e".
fn site_after(actions: [Action], releases: [Made]) -> Listing {
  var site: Listing = Map()
  for action in actions {
    match action {
      :install(root, release, stop_after) => {
        files = releases[Int(release) % releases.size].listing().into_list()
        for (path, fingerprint) in files.first_items(8 - Int(stop_after) % 8) {
          site[root.path + path] = fingerprint
        }
      }
      :change(root, name) => site[root.path + name.path] = "e"
      :delete(root, name) => _ = site.swap_remove(root.path + name.path)
    }
  }

  site
}

fn printed(site: Listing, known: Catalog) -> Text {
  report.render(explain(site, known, []), known, true)
}

// A line that names a path, and the heading that it's under.
data Said { heading: Text, label: Text, path: Text, condition: Text }

fn statements(text: Str) -> List<Said> {
  var said = List<Said>(), heading = ""
  for line in text.lines() {
    if not line.starts_with(" ") {
      heading = line
    } else if line.words_n(3) is [label, path, ..] and label[0] is 'a'..='z' {
      said.push(Said { heading, label, path, condition: line.cut('(').1 else "" })
    }
  }

  said
}

// The releases in a heading such as "p/: q 2 (unfinished upgrade from 0 or 1) or q 3".
fn named_releases(heading: Str) -> List<(Str, Size)> {
  (folder, some(rest)) = heading.cut(':') else return []
  words = rest.words().list()
  var named = List<(Str, Size)>()
  for at, word in words {
    if word is "p" | "q" {
      named.push((folder.trim_prefix("./"), Size(words[at + 1].to_int() else panic("a version"))))
    }
  }

  named
}

const about_listed_files: List<Text> = [
  "intact", "outdated", "newer", "edited", "obsolete", "disputed", "unknown", "upload",
]

test "every file is reported under exactly one heading" (
  releases: Releases,
  actions: List<Action>,
) {
  site = site_after(actions, releases)
  said = statements(printed(site, catalog_from(releases)))
    .filter(line => about_listed_files.has(line.label))
  expect said.all(line => site.has(line.path))
  for path, _ in site {
    lines = said.filter(line => line.path == path)
    expect Set.of(lines.map(line => line.heading)).size == 1
    expect lines.size == 1 or lines.all(line => not line.condition.is_empty())
  }
}

test "no advice would destroy what can't be got back" (releases: Releases, actions: List<Action>) {
  site = site_after(actions, releases)
  said = statements(printed(site, catalog_from(releases)))
  reported = said.flat_map(line => named_releases(line.heading))
  for line in said {
    if line.label is "outdated" | "overwrite" | "obsolete" | "remove" {
      expect site[line.path] != "e"
    }

    if line.label is "missing" | "add" { expect not site.has(line.path) }
    if line.label is not "obsolete" | "remove" { continue }
    for (root, at) in reported {
      if releases.any(other => other.maker == releases[at].maker and other.has_uploads) {
        expect not line.path.starts_with(root + "up/")
      }

      expect releases[at].listing().all((path, _) => root + path != line.path)
    }
  }
}

test "the order of the listing doesn't matter" (releases: Releases, actions: List<Action>) {
  site = site_after(actions, releases)
  known = catalog_from(releases)
  expect printed(site, known) == printed(Map.of_pairs((copy site).into_list().reversed()), known)
}

test "a release is never reported without its twin" (releases: Releases, actions: List<Action>) {
  twins = List.filled_by(releases.size, at => releases[at].words("{at}.1"))
  known = catalog_from(releases, twins)
  for installation in explain(site_after(actions, releases), known, []).layout.installations {
    for reading in installation.readings {
      twin = reading.release ^ 1  // Each release is next to its twin.
      expect installation.readings.any(
        other => other.product == reading.product and other.release == twin
      )
    }
  }
}

test "an untouched release is reported with nothing wrong" (releases: Releases, choice: u8) {
  at = Int(choice) % releases.size
  site = releases[at].listing()
  said = statements(printed(site, catalog_from(releases)))
  expect said.all(line => line.label is not "edited" | "obsolete" | "unknown" | "overwrite")
}

test "an upgrade's steps finish it" (made: Releases, from: u8, to: u8, copied: List<Name>) {
  releases = made.map(release => Made {
    ..release,
    maker: :q,
    files: release.files.filter(((name, _)) => name is not :bundled_a | :bundled_b),
  })

  known = catalog_from(releases)
  var site = releases[Int(from) % releases.size].listing()
  target = releases[Int(to) % releases.size].listing()
  for name in copied { site[name.path] = target.get(name.path) else continue }

  said = statements(printed(site, known))
  if not said[0].heading.contains("unfinished") { return }
  for (_, at) in named_releases(said[0].heading) {
    wanted = releases[at].listing()
    var finished = copy site
    for line in said {
      if not line.condition.is_empty() and not line.condition.contains("q {at}") { continue }
      if line.label is "add" | "overwrite" { finished[line.path] = wanted[line.path] }

      // A disputed file is kept only until staff know which release they mean to have.
      if line.label is "remove" | "disputed" { _ = finished.swap_remove(line.path) }
    }

    expect wanted.all((path, fingerprint) => finished.get(path) == fingerprint)
    expect not printed(finished, known).contains("unfinished")
  }
}
