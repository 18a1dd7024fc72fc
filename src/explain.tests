// The rules in NOTES.md, checked in the printed report of generated sites. Few names and contents
// are used, so that products, releases and installations keep running into each other.
import ./report
import ./samples { catalog_of, files_of }

table Name  | path: Str {
  a         | "a"
  b         | "b"
  c         | "c"
  uploaded  | "up/a"
  bundled_a | "p/a"
  bundled_b | "p/b"
}

table Root | path: Str {
  top      | ""
  plugin   | "p/"
  uploads  | "up/"
}

type Contents = Int where 1 <= it <= 4
type Maker = p | q

// Every release has the file "main", so that none is empty.
data Made { maker: Maker, main: Contents, files: List<(Name, Contents)>, has_uploads: Bool }

type Action = install(Root, release: u8, stop_after: u8) | change(Root, Name) | delete(Root, Name)

type Releases = List<Made> where 1 <= it.size <= 6

fn Made.listing(self) -> Listing {
  var files: Listing = Map.of_pairs([("main", "{@main}")])
  for (name, contents) in @files { files[name.path] = "{contents}" }
  files
}

fn Made.words(self, version: Str) -> Text {
  files = @listing().map((path, fingerprint) => "{path}={fingerprint}").join(" ")
  "{@maker.name} {version}: {files} {if @has_uploads { "up/" } else { "" }}"
}

fn catalog_from(releases: [Made], extra: List<Text> = []) -> Catalog {
  lines = List.filled_by(releases.size, at => releases[at].words("{at}")) + extra
  catalog_of(lines.map(line => line[..]))
}

// No release has the fingerprint "e".
fn site_after(actions: [Action], releases: [Made]) -> Listing {
  var site: Listing = Map()
  for action in actions {
    match action {
      :install(root, release, stop_after) => {
        files = releases[Int(release) % releases.size].listing().into_list()
        for (path, fingerprint) in files.first_items(8 - Int(stop_after) % 8) {
          site[root.path + path] = fingerprint
        }
      }
      :change(root, name) => site[root.path + name.path] = "e"
      :delete(root, name) => _ = site.swap_remove(root.path + name.path)
    }
  }

  site
}

fn printed(site: Listing, known: Catalog) -> Text {
  report.render(explain(site, known, []), known, true)
}

// A line that names a path, and the heading that it's under.
data Said { heading: Text, label: Text, path: Text, condition: Text }

fn statements(text: Str) -> List<Said> {
  var said = List<Said>(), heading = ""
  for line in text.lines() {
    if not line.starts_with(" ") {
      heading = line
    } else if line.words_n(3) is [label, path, ..] and label[0] is 'a'..='z' {
      said.push(Said { heading, label, path, condition: line.cut('(').1 else "" })
    }
  }

  said
}

// The releases in a heading such as "p/: q 2 (unfinished upgrade from 0 or 1) or q 3".
fn named_releases(heading: Str) -> List<(Str, Size)> {
  (folder, some(rest)) = heading.cut(':') else return []
  words = rest.words().list()
  var named = List<(Str, Size)>()
  for at, word in words {
    if word is "p" | "q" {
      named.push((folder.trim_prefix("./"), Size(words[at + 1].to_int() else panic("a version"))))
    }
  }

  named
}

const about_listed_files: List<Text> = [
  "intact", "outdated", "newer", "edited", "obsolete", "disputed", "unknown", "upload",
]

test "every file is reported under exactly one heading" (
  releases: Releases,
  actions: List<Action>,
) {
  site = site_after(actions, releases)
  said = statements(printed(site, catalog_from(releases)))
    .filter(line => about_listed_files.has(line.label))
  expect said.all(line => site.has(line.path))
  for path, _ in site {
    lines = said.filter(line => line.path == path)
    expect Set.of(lines.map(line => line.heading)).size == 1
    expect lines.size == 1 or lines.all(line => not line.condition.is_empty())
  }
}

test "no advice would destroy what can't be got back" (releases: Releases, actions: List<Action>) {
  site = site_after(actions, releases)
  said = statements(printed(site, catalog_from(releases)))
  reported = said.flat_map(line => named_releases(line.heading))
  for line in said {
    if line.label is "outdated" | "overwrite" | "obsolete" | "remove" {
      expect site[line.path] != "e"
    }

    if line.label is "missing" | "add" { expect not site.has(line.path) }
    if line.label is not "obsolete" | "remove" { continue }
    for (root, at) in reported {
      if releases.any(other => other.maker == releases[at].maker and other.has_uploads) {
        expect not line.path.starts_with(root + "up/")
      }

      expect releases[at].listing().all((path, _) => root + path != line.path)
    }
  }
}

test "the order of the listing doesn't matter" (releases: Releases, actions: List<Action>) {
  site = site_after(actions, releases)
  known = catalog_from(releases)
  expect printed(site, known) == printed(Map.of_pairs((copy site).into_list().reversed()), known)
}

test "a release is never reported without its twin" (releases: Releases, actions: List<Action>) {
  twins = List.filled_by(releases.size, at => releases[at].words("{at}.1"))
  known = catalog_from(releases, twins)
  for installation in explain(site_after(actions, releases), known, []).layout.installations {
    for reading in installation.readings {
      twin = reading.release ^ 1  // Each release is next to its twin.
      expect installation.readings.any(
        other => other.product == reading.product and other.release == twin
      )
    }
  }
}

test "an untouched release is reported with nothing wrong" (releases: Releases, choice: u8) {
  at = Int(choice) % releases.size
  site = releases[at].listing()
  said = statements(printed(site, catalog_from(releases)))
  expect said.all(line => line.label is not "edited" | "obsolete" | "unknown" | "overwrite")
}

test "an upgrade's steps finish it" (made: Releases, from: u8, to: u8, copied: List<Name>) {
  releases = made.map(release => Made {
    ..release,
    maker: :q,
    files: release.files.filter(((name, _)) => name is not :bundled_a | :bundled_b),
  })

  known = catalog_from(releases)
  var site = releases[Int(from) % releases.size].listing()
  target = releases[Int(to) % releases.size].listing()
  for name in copied { site[name.path] = target.get(name.path) else continue }

  said = statements(printed(site, known))
  if not said[0].heading.contains("unfinished") { return }
  for (_, at) in named_releases(said[0].heading) {
    wanted = releases[at].listing()
    var finished = copy site
    for line in said {
      if not line.condition.is_empty() and not line.condition.contains("q {at}") { continue }
      if line.label is "add" | "overwrite" { finished[line.path] = wanted[line.path] }

      // A disputed file is kept only until staff know which release they mean to have.
      if line.label is "remove" | "disputed" { _ = finished.swap_remove(line.path) }
    }

    expect wanted.all((path, fingerprint) => finished.get(path) == fingerprint)
    expect not printed(finished, known).contains("unfinished")
  }
}

const doubt = "  This may instead be a release that isn't in the lists.\n"

// One product's releases, as the contents of five files. 0 is no file, and no release has a 4.
type Shipped = Int where 0 <= it <= 3
type OnSite = Int where 0 <= it <= 4
type History = List<[Shipped; 5]> where 3 <= it.size <= 5

fn numbered_files(root: Str, contents: [Int]) -> Text {
  var words = "{root}main=9"
  for path, fingerprint in contents {
    if fingerprint > 0 { words.add(" {root}{path}={fingerprint}") }
  }

  words
}

fn release_lines(history: History) -> List<Text> {
  List.filled_by(history.size, at => "q {at}: {numbered_files("", history[at].map(n => Int(n)))}")
}

test "a healthy site on an unlisted release is never called unfinished without a doubt" (
  history: History,
) {
  for unlisted, contents in history {
    // Each release has a version file of its own.
    var lines = release_lines(history)
    for at, edit line in lines { line.add(" version={at}") }
    lines.remove(unlisted)
    site = files_of("{numbered_files("", contents.map(n => Int(n)))} version={unlisted}")
    text = printed(site, catalog_of(lines.map(line => line[..])))
    expect text.contains("unfinished") == text.contains(doubt)
  }
}

test "the doubt is shown once, above the steps, just where an edited file is to be merged" (
  history: History,
  sites: [[OnSite; 5]; 8],
) {
  words = List.filled_by(sites.size, at => numbered_files("s{at}/", sites[at].map(n => Int(n))))
  known = catalog_of(release_lines(history).map(line => line[..]))
  for section in printed(files_of(words.join(" ")), known).split_text("\n\n") {
    said = statements(section)
    edited = said.filter(line => line.label == "edited").map(line => line.path)
    if said.any(line => line.label == "merge" and edited.has(line.path)) {
      expect section.count(doubt) == 1
      expect section.contains("\n{doubt}  To finish the upgrade")
    } else {
      expect not section.contains("This may")
    }
  }
}

// Sites that have lost most of their files. These releases can also have a library, lib/0 to
// lib/39. What they borrow from a maker's library, at the same path or another, isn't unique.
const library_size = 40

type Slot = Int where 0 <= it < 16
type Few<T> = List<T> where it.size <= 3

data Large { made: Made, has_library: Bool, borrowed: Few<(Maker, Slot, Root)> }

type LargeReleases = List<Large> where 1 <= it.size <= 4

// The start of a library, whose files come from two releases, with some of them edited.
data Remains { root: Root, releases: (u8, u8), switch_at: Slot, size: Left, edited: Few<Slot> }

type Left = Int where 8 <= it <= 14

data Wreck { releases: LargeReleases, actions: Few<Action>, remains: (Remains, Few<Remains>) }

// Every release changes the odd files, and none changes the even ones.
fn library_file(maker: Maker, release: Size, slot: Int) -> Text {
  "{Int(maker) + 1}{release * (slot % 2)}{slot.zero_pad(2)}"
}

// Fingerprints have to be of one length.
fn widened(files: Listing) -> Listing {
  Map.of_pairs(files.map((path, fingerprint) => (copy path, fingerprint.pad_start(4, '0'))))
}

fn Wreck.shipped(self, release: Size) -> Listing {
  large = @releases[release]
  var files = widened(large.made.listing())
  if large.has_library {
    for slot in 0..library_size {
      files["lib/{slot}"] = library_file(large.made.maker, release, slot)
    }
  }

  for (maker, slot, root) in large.borrowed {
    files["{root.path}lib/{slot}"] = library_file(maker, 0, slot)
  }

  files
}

// Grid is a plugin that a customer keeps a copy of, with a file that Grid 2 dropped.
fn Wreck.catalog(self) -> Catalog {
  var lines: List<Text> = ["Grid 1: grid=aaa1 old=bbb1", "Grid 2: grid=aaa2"]
  for at, large in @releases {
    files = @shipped(at).map((path, fingerprint) => "{path}={fingerprint}").join(" ")
    uploads = if large.made.has_uploads { "up/" } else { "" }
    lines.push("{large.made.maker.name} {at}: {files} {uploads}")
  }

  catalog_of(lines.map(line => line[..]))
}

fn Wreck.site(self) -> Listing {
  var site = widened(site_after(@actions, @releases.map(large => large.made)))
  for remains in @remains.1 + [@remains.0] {
    root = remains.root.path
    for slot in 0..remains.size {
      choice = if slot < remains.switch_at { remains.releases.0 } else { remains.releases.1 }
      at = Int(choice) % @releases.size
      site["{root}lib/{slot}"] = library_file(@releases[at].made.maker, at, slot)
    }

    for slot in remains.edited { site["{root}lib/{slot}"] = "eeee" }
    site["{root}up/g/grid"] = "aaa2"
    site["{root}up/g/old"] = "bbb1"
  }

  site
}

// Counts the folder's unchanged files whose contents only this maker ships, and only at that path.
fn Wreck.unique_files(self, root: Str, maker: Maker) -> Int {
  var shipments = Map<Text, Set<(Maker, Text)>>()
  for at, large in @releases {
    for path, fingerprint in @shipped(at) {
      shipments.get_or_insert(fingerprint, Set()).add((large.made.maker, path))
    }
  }

  @site().count((path, fingerprint) => {
    relative = path.strip_prefix(root) else return false
    shipments.get(fingerprint) is some(all) and all.size == 1 and all.has((maker, relative))
  })
}

// True if more of the maker's files are in the folder, unchanged, than one of its releases lacks.
fn Wreck.is_mostly_there(self, root: Str, maker: Maker, answered: Set<Text>) -> Bool {
  (site, releases) = (@site(), @releases_of(maker))
  unchanged = site.count((path, fingerprint) => {
    relative = path.strip_prefix(root) else return false
    releases.any(files => files.get(relative) == fingerprint)
  })

  releases.any(files => {
    files.count((path, _) => not site.has(root + path) and not answered.has(root + path))
      < unchanged
  })
}

fn Wreck.releases_of(self, maker: Maker) -> List<Listing> {
  List
    .filled_by(@releases.size, at => at)
    .filter(at => @releases[at].made.maker == maker)
    .map(at => @shipped(at))
}

// The paths of the makers that are reported further in than `root`, or have an intact release
// there.
fn Wreck.answered_paths(self, root: Str, reported: [(Str, Size)]) -> Set<Text> {
  site = @site()
  var paths = Set<Text>()
  for maker in Maker.all {
    releases = @releases_of(maker)
    intact = Root.all.map(inner => inner.path).filter(folder => releases.any(files => {
      files.all((path, fingerprint) => site.get(folder + path) == fingerprint)
    }))

    named = reported.filter(((_, at)) => @releases[at].made.maker == maker).map(each => each.0)
    for folder in (intact + named).filter(folder => folder.size > root.size) {
      for files in releases { paths.extend(files.map((path, _) => folder + path)) }
    }
  }

  paths
}

test "ten unique files make an installation, and fewer don't if most are missing" (wreck: Wreck) {
  said = statements(printed(wreck.site(), wreck.catalog()))
  reported = said.flat_map(line => named_releases(line.heading))
  for root in Root.all {
    answered = wreck.answered_paths(root.path, reported)
    for maker in Maker.all {
      is_reported = reported.any(((folder, at)) => {
        folder == root.path and wreck.releases[at].made.maker == maker
      })

      if wreck.unique_files(root.path, maker) >= 10 {
        expect is_reported
      } else if not wreck.is_mostly_there(root.path, maker, answered) {
        expect not is_reported
      }
    }
  }
}

// This goes by what's on the site, and not by which installations the report names.
test "nothing is obsolete in the upload folder of a site with ten unique files" (wreck: Wreck) {
  said = statements(printed(wreck.site(), wreck.catalog()))
  for root in Root.all {
    for large in wreck.releases {
      if not large.made.has_uploads { continue }
      if wreck.unique_files(root.path, large.made.maker) < 10 { continue }
      uploaded = said.filter(line => line.path.starts_with("{root.path}up/"))
      expect uploaded.all(line => line.label is not "obsolete" | "remove")
    }
  }
}
