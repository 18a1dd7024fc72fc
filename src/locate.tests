import ./samples { catalog_of, files_of }

// Gives "Q2@blog/" for Q 2 in blog/, "Q1>2" for an unfinished upgrade, and "Q1|Q2" for a tie.
fn located(releases: [Str], site: Str) -> Text {
  known = catalog_of(releases)
  locate(files_of(site), known).installations
    .map(found => {
      names = found.readings.map(reading => {
        origins = reading.upgraded_from.map(origin => "{origin + 1}>").join("")
        "{known.products[reading.product].name}{origins}{reading.release + 1}"
      })

      "{names.join("|")}@{found.root}"
    })
    .join(" ")
}

test "nested installations are identified separately" {
  releases = ["Q 1: a=1 b=2", "Q 2: a=3 b=4", "P 1: p=5"]
  site = "a=3 b=4 old/a=1 old/b=2 old/plugins/p/p=5 test/a=3 test/b=2"
  expect located(releases, site) == "P1@old/plugins/p/ Q1>2@test/ Q1@old/ Q2@"
}

test "upgrading a bundled plugin isn't an upgrade of the release that brought it" {
  releases = ["Q 1: a=1 b=2 p/p=5 p/x=7", "Q 2: a=3 b=2 p/p=6", "P 1: p=5 x=7", "P 2: p=6"]
  expect located(releases, "a=1 b=2 p/p=6") == "P2@p/ Q1@"
}

test "two products can share a folder" {
  releases = ["P 1: index=1 p=2", "Q 1: index=3 a=4 b=5"]
  expect located(releases, "index=1 p=2 a=4 b=5") == "P1@ Q1@"
  expect located(releases, "index=3 p=2 a=4 b=5") == "Q1@ P1@"
}

test "the same files never make two installations" {
  releases = ["Full 1: a=1 b=2 c=3 d=4 f=5", "Lite 1: a=1 b=2 c=3 d=4"]
  expect located(releases, "a=1 b=2 c=3 d=4 f=5") == "Full1@"
  expect located(releases, "a=1 b=2 c=3 d=4") == "Lite1@"
}

test "products that the listing can't tell apart are reported together" {
  releases = ["P 1: a=1 brand=2", "Q 1: a=1 brand=3"]
  expect located(releases, "a=1 brand=e") == "P1|Q1@"
  expect located(releases, "a=1 brand=3") == "Q1@"
}

test "one product's release beats another's mixture" {
  expect located(["P 1: a=1 b=2", "P 2: a=3 b=4", "Q 1: a=3 b=2"], "a=3 b=2") == "Q1@"
}

test "an upgrade's possible origins are kept together" {
  expect located(["Q 1: a=1 b=4", "Q 2: a=2 b=4", "Q 3: a=3 b=5"], "a=3 b=4") == "Q1>2>3@"
}

const contested_site = "a=1 b=2 c=3 x=4 y=5"

test "products that recognize equally many files are reported together, though the files differ" {
  releases = ["P 1: a=1 b=2 c=3 x=4 m=6", "Q 1: a=1 b=2 c=3 y=5 n=7"]
  expect located(releases, contested_site) == "P1|Q1@"
}

test "of products that recognize equally many files, the score chooses, and not the name" {
  (better, worse) = ("a=1 b=2 c=3 x=4 m=6", "a=1 b=2 c=3 y=5 n=7 o=8")
  expect located(["P 1: {better}", "Q 1: {worse}"], contested_site) == "P1@"
  expect located(["P 1: {worse}", "Q 1: {better}"], contested_site) == "Q1@"
}

test "a product that can spare the shared files leaves them to one that can't" {
  (whole, partial) = ("a=1 b=2 c=3 x=4", "a=1 b=2 c=3 y=5 n=7")
  expect located(["P 1: {whole}", "Q 1: {partial}"], contested_site) == "Q1@ P1@"
  expect located(["P 1: {partial}", "Q 1: {whole}"], contested_site) == "P1@ Q1@"
}

test "a tie reaches a product that shares files with only one of the others" {
  releases = ["P 1: a=1 b=2 c=3 m=0 n=0", "Q 1: c=3 d=4 e=5 m=0 n=0", "R 1: e=5 f=6 g=7 m=0 n=0"]
  expect located(releases, "a=1 b=2 c=3 d=4 e=5 f=6 g=7") == "P1|Q1|R1@"
}

test "a product that's outscored keeps the files that the winner doesn't have" {
  releases = [
    "P 1: a=1 b=2 c=3 d=4 m=0 n=0",
    "Q 1: c=3 d=4 q=9 e=5 m=0 n=0 o=0",
    "R 1: e=5 f=6 g=7 h=8 m=0 n=0 o=0",
  ]

  expect located(releases, "a=1 b=2 c=3 d=4 q=9 e=5 f=6 g=7 h=8") == "P1@ R1@"
}

// Gives the five files of a library that several products ship.
fn editor(folder: Str, version: Int) -> Text {
  List.filled_by(5, at => "{folder}editor/{at}={version}{at}").join(" ")
}

test "a library that two products ship doesn't put one inside the other" {
  releases = [1, 2].flat_map(version => [
    "Q {version}: q=a{version} r=b{version} {editor("js/", version)}",
    "P {version}: p=c{version} {editor("", version)}",
  ])

  expect located(releases, "q=a1 r=b1 {editor("js/", 1)}") == "Q1@"
  expect located(releases, "q=a2 r=b1 {editor("js/", 1)} js/editor/0=20") == "Q1>2@"
  expect located(releases, "q=a1 r=b1 {editor("js/", 1)} js/p=c1") == "P1@js/ Q1@"
}

test "a plugin's files that a release ships as a mixture aren't an unfinished upgrade" {
  releases = ["Q 1: q=9 p/a=1 p/b=4", "P 1: a=1 b=2", "P 2: a=3 b=4"]
  expect located(releases, "q=9 p/a=1 p/b=4") == "Q1@"
}

test "files that a release moved into a subfolder aren't a nested older release" {
  releases = ["Q 1: a=1 b=2 c=3 d=4 index=5", "Q 2: lib/a=1 lib/b=2 lib/c=3 lib/d=4 index=6"]
  expect located(releases, "lib/a=1 lib/b=2 lib/c=3 lib/d=4 index=6") == "Q2@"
}

test "editing the one file that a release didn't move doesn't move the installation" {
  releases = ["Q 1: a=1 b=2 c=3 d=4 index=5", "Q 2: lib/a=1 lib/b=2 lib/c=3 lib/d=4 index=6"]
  expect located(releases, "lib/a=1 lib/b=2 lib/c=3 lib/d=4 index=e") == "Q2@"
  expect located(releases, "lib/a=1 lib/b=2 lib/c=3 lib/d=4 lib/index=e") == "Q1@lib/"
}

test "a bundled plugin that has lost a file is still found, even if the release patched it" {
  releases = ["Q 1: q=9 p/a=1 p/b=2 p/c=3 p/d=4 p/e=5 p/f=f", "P 1: a=1 b=2 c=3 d=4 e=5 f=6"]
  expect located(releases, "q=9 p/a=1 p/b=2 p/c=3 p/d=4 p/f=f") == "P1@p/ Q1@"
}

test "a plugin that a release ships in part is found if its upload folder is there" {
  releases = ["Q 1: q=9 p/a=1 p/b=2 p/c=3 p/d=4", "P 1: a=1 b=2 c=3 d=4 readme=5 up/"]
  expect located(releases, "q=9 p/a=1 p/b=2 p/c=3 p/d=4") == "Q1@"
  expect located(releases, "q=9 p/a=1 p/b=2 p/c=3 p/d=4 p/up/cat=e") == "P1@p/ Q1@"
}

test "a site is found though its plugin has changed every file, even with no unique file" {
  plugin = "p/a=1 p/b=2 p/c=3"
  releases = ["P 1: a=1 b=2 c=3", "P 2: n=4 o=5 r=6", "Q 1: q=9 {plugin}", "R 1: q=9 r=8"]
  expect located(releases, "q=9 p/n=4 p/o=5") == "P2@p/ Q1@"
}

test "a folder that isn't an installation answers for nothing" {
  releases = ["Lite 1: a=1 b=2 c=3 d=4", "Pro 1: a=1 b=2 c=3 d=4 x=5", "Q 1: q=9 p/x=5"]
  expect located(releases, "q=9 p/a=1 p/b=2 p/c=3 p/d=4") == "Lite1@p/"
}

test "a site is found if its plugin's new release is only a library that's listed too" {
  releases = ["L 1: l=3", "P 1: a=1 b=2", "P 2: lib/l=3", "Q 1: q=9 p/a=1 p/b=2"]
  expect located(releases, "q=9 p/lib/l=3") == "L1@p/lib/ Q1@"
}

test "a library's files don't count for a folder if a nested copy of its product has them" {
  releases = [
    "L 1: x=1 y=2 z=3",
    "Q 1: index=4 top=5 lib/x=1 lib/y=2 lib/z=3",
    "Q 2: index=6 top=5 core/lib/x=1 core/lib/y=2 core/lib/z=3",
  ]

  site = "top=5 core/index=4 core/top=5 core/lib/x=1 core/lib/y=2 core/lib/z=3"
  expect located(releases, site) == "L1@core/lib/ Q1@core/"
}

test "a library still gives way to a site whose plugin has been upgraded" {
  plugin = List.filled_by(9, at => "g{at}=d{at}")
  releases = [
    "G 1: {plugin.join(" ")}",
    "G 2: g=e1",
    "P 1: p=c1 {editor("", 1)}",
    "Q 1: q=a1 {editor("js/", 1)} {plugin.map(file => "plugins/g/{file}").join(" ")}",
  ]

  site = "q=a1 {editor("js/", 1)} plugins/g/g=e1"
  expect located(releases, site) == "G2@plugins/g/ Q1@"
}

// Q's own files, and a library that P ships too.
const q_with_library = "Q 1: q=a1 r=a2 s=a3 {editor("js/", 1)}"

test "stray files keep a folder apart once they're enough to be found" {
  releases = ["P 1: x=c1 y=c2 z=c3 {editor("", 1)}", q_with_library]
  site = "q=a1 r=a2 s=a3 {editor("js/", 1)} js/x=c1"
  expect located(releases, site) == "Q1@"
  expect located(releases, "{site} js/y=c2") == "P1@js/ Q1@"
}

test "a folder with stray files gives way only to more files, or to a whole release" {
  releases = ["P 1: x=c1 y=c2 {editor("", 1)}", q_with_library]
  site = "q=a1 {editor("js/", 1)} js/x=c1"
  expect located(releases, "{site} r=a2") == "Q1@"
  expect located(releases, "{site} r=e s=e") == "Q1@"
  expect located(releases, "{site} r=e") == "P1@js/ Q1@"
}

test "a folder with stray files stays apart if it's whole, has uploads or is a bundled plugin" {
  plugin = "P 1: x=c1 y=c2 {editor("", 1)} up/"
  site = "q=a1 r=a2 s=a3 {editor("js/", 1)} js/x=c1"
  expect located([plugin, q_with_library], site) == "Q1@"
  expect located([plugin, q_with_library], site + each(" js/y=e", " js/up/cat=e")) == "P1@js/ Q1@"

  bundler = "{q_with_library} js/x=b1 js/y=b2"
  expect located(["P 0: x=b1 y=b2 {editor("", 1)}", plugin, bundler], site) == "P2@js/ Q1@"
}

test "a site whose plugin has been upgraded doesn't give way to one that shares a library" {
  releases = [
    "G 1: a=d1 b=d2",
    "G 2: g=e1",
    "P 1: p=c1 {editor("", 1)} g/a=d1 g/b=d2",
    q_with_library,
  ]

  site = "q=a1 r=a2 s=a3 {editor("js/", 1)} js/p=c1 js/g/g=e1"
  expect located(releases, site) == "G2@js/g/ P1@js/ Q1@"
}

test "more files of the same product don't take in a stray file's folder if it stands alone" {
  releases = ["Q 1: a=1 b=2 c=3 index=5 m=0 up/", "Q 2: lib/a=1 lib/b=2 lib/c=3 index=6 x=7 y=8"]
  site = "lib/a=1 lib/b=2 lib/c=3 index=6 x=7 y=8"
  sign = each("lib/m=e", "lib/up/cat=e")
  expect located(releases, "{site} lib/index=5") == "Q2@"
  expect located(releases, "{site} lib/index=e {sign}") == "Q2@"
  expect located(releases, "{site} lib/index=5 {sign}") == "Q1@lib/ Q2@"
}

test "a folder doesn't give way to a site that's only found because of it" {
  newest = "Q 3: top=9 lib/a=1 lib/b=2 lib/x=3 lib/y=4 lib/z=5"
  releases = ["Q 1: a=1 b=2", "Q 2: a=1 b=2 x=3 y=4 z=5", newest]
  expect located(releases, "top=9 lib/a=1 lib/b=2") == "Q1@lib/ Q3@"
}
