// Worked cases of finding sites and choosing their releases, with the whole report for each.
import ./samples { reported }

// Sites that have lost most of their files.

// Gives inc/f01.php and on, up to `last`, as Press 1.0 or 2.0 ships them.
fn includes(root: Str, major: Int, last: Int) -> Text {
  numbers = List.filled_by(last, at => (at + 1).zero_pad(2))
  numbers.map(number => "{root}inc/f{number}.php={major}{number}").join(" ")
}

// Press has 22 files, and 2.0 changes them all.
fn reported_with_press(others: [Str], site: Str) -> Text {
  press = [1, 2].map(major => {
    "Press {major}.0: media/ index.php={major}a0 version.php={major}b0 {includes("", major, 20)}"
  })

  reported(press + others, site)
}

const old_press_files = "www/index.php=1a0 www/version.php=1b0"

test "a site whose upload stopped early is found by ten unique files, of any releases" {
  site = "{old_press_files} {includes("www/", 2, 8)} www/media/cat.jpg=eee"
  expect reported_with_press([], site) == """
    11 files, 1 installation

    www/: Press 2.0 (unfinished upgrade from 1.0)
      8 intact, 2 outdated, 12 missing, 1 upload
      outdated   www/index.php
      outdated   www/version.php
      missing    www/inc/f09.php
      missing    www/inc/f10.php
      missing    www/inc/f11.php
      missing    www/inc/f12.php
      missing    www/inc/f13.php
      missing    www/inc/f14.php
      missing    www/inc/f15.php
      missing    www/inc/f16.php
      missing    www/inc/f17.php
      missing    www/inc/f18.php
      missing    www/inc/f19.php
      missing    www/inc/f20.php
      To finish the upgrade (8 files already copied):
        add        www/inc/f09.php
        add        www/inc/f10.php
        add        www/inc/f11.php
        add        www/inc/f12.php
        add        www/inc/f13.php
        add        www/inc/f14.php
        add        www/inc/f15.php
        add        www/inc/f16.php
        add        www/inc/f17.php
        add        www/inc/f18.php
        add        www/inc/f19.php
        add        www/inc/f20.php
        overwrite  www/index.php
        overwrite  www/version.php
    """
}

test "an edited file, or one that another product ships too, isn't one of the ten" {
  nothing_found = """
    10 files, 0 installations

    Outside any installation
      10 unknown
      unknown    www/inc/f01.php
      unknown    www/inc/f02.php
      unknown    www/inc/f03.php
      unknown    www/inc/f04.php
      unknown    www/inc/f05.php
      unknown    www/inc/f06.php
      unknown    www/inc/f07.php
      unknown    www/inc/f08.php
      unknown    www/index.php
      unknown    www/version.php
    """

  nine = "{old_press_files} {includes("www/", 2, 7)}"
  expect reported_with_press([], "{nine} www/inc/f08.php=eee") == nothing_found
  shop = "Shop 1.0: shop.php=5a0 lib/mail.php=208"
  expect reported_with_press([shop], "{nine} www/inc/f08.php=208") == nothing_found
}

test "a half-uploaded site's upload folder is protected" {
  grid = ["Grid 1.0: grid.php=6a1 old.js=6b1", "Grid 2.0: grid.php=6a2"]
  site = "{includes("www/", 2, 10)} www/media/grid/grid.php=6a2 www/media/grid/old.js=6b1"
  expect reported_with_press(grid, site) == """
    12 files, 2 installations

    www/: Press 2.0
      10 intact, 12 missing
      missing    www/inc/f11.php
      missing    www/inc/f12.php
      missing    www/inc/f13.php
      missing    www/inc/f14.php
      missing    www/inc/f15.php
      missing    www/inc/f16.php
      missing    www/inc/f17.php
      missing    www/inc/f18.php
      missing    www/inc/f19.php
      missing    www/inc/f20.php
      missing    www/index.php
      missing    www/version.php

    www/media/grid/: Grid 2.0
      1 intact, 1 upload
    """
}

// Sites that bundle a plugin or a library.

test "a site is still found after its bundled plugin is upgraded" {
  releases = [
    "Quill 1.0: media/ index.php=a1 db.php=a2 login.php=a3 grid/grid.php=d1 grid/grid.js=d2 "
      + "grid/a.png=e1 grid/b.png=e2 grid/c.png=e3",
    "Grid 1.0: grid.php=d1 grid.js=d2 a.png=e1 b.png=e2 c.png=e3",
    "Grid 2.0: grid.php=d1 grid.js=d2 icons.svg=e4",
  ]

  site = "www/index.php=a1 www/db.php=a2 www/login.php=a3 www/grid/grid.php=d1 "
    + "www/grid/grid.js=d2 www/grid/icons.svg=e4 www/media/g/grid.php=d1 www/media/g/grid.js=d2 "
    + "www/media/g/icons.svg=e4 www/media/g/a.png=e1"
  expect reported(releases, site, ["latest"]) == """
    10 files, 3 installations

    www/: Quill 1.0
      3 intact, 3 elsewhere
      Nothing to do for Quill 1.0.

    www/grid/: Grid 2.0
      3 intact
      Nothing to do for Grid 2.0.

    www/media/g/: Grid 2.0
      3 intact, 1 upload
      Nothing to do for Grid 2.0.
    """
}

test "a site with a unique file is found by the library that it bundles" {
  releases = [
    "Quill 1.0: media/ install.php? index.php=00 db.php=a2 README=a3 install.php=a4 "
      + "lib/api.php=d1 lib/http.php=d2 lib/json.php=d3",
    "Lib 1.0: api.php=d1 http.php=d2 json.php=d3",
    "Blank 1.0: index.php=00 blank.css=f1",
  ]

  site = "www/index.php=00 www/db.php=a2 www/lib/api.php=d1 www/lib/http.php=d2 "
    + "www/lib/json.php=d3 www/media/cat.jpg=99 tools/index.php=00 tools/lib/api.php=d1 "
    + "tools/lib/http.php=d2 tools/lib/json.php=d3"
  expect reported(releases, site) == """
    10 files, 3 installations

    tools/lib/: Lib 1.0
      3 intact

    www/: Quill 1.0
      2 intact, 2 missing, 1 upload
      missing    www/README
      missing    www/install.php

    www/lib/: Lib 1.0
      3 intact

    Outside any installation
      1 unknown
      unknown    tools/index.php
    """
}

test "an intact plugin that isn't reported lets its site be found, but its files are missing" {
  releases = [
    "Quill 1.0: media/ index.php=a1 grid/grid.php=b1 grid/grid.js=b2",
    "Grid 1.0: grid.php=b1 grid.js=b2",
    "Grid 2.0: sdk/api.php=c1",
    "Sdk 1.0: api.php=c1",
  ]

  expect reported(releases, "www/index.php=a1 www/grid/sdk/api.php=c1 www/media/cat.jpg=99") == """
    3 files, 2 installations

    www/: Quill 1.0
      1 intact, 2 missing, 1 upload
      missing    www/grid/grid.js
      missing    www/grid/grid.php

    www/grid/sdk/: Sdk 1.0
      1 intact
    """
}

// Subfolders that look like another release.

const quill_that_moved_its_code: List<Text> = [
  "Quill 1.0: media/ index.php=a1 .htaccess=b1 db.php=c1 login.php=c2 feed.php=c3",
  "Quill 2.0: index.php=a2 .htaccess=b1 core/db.php=c1 core/login.php=c2 core/feed.php=c3",
]

test "files that are a nested copy's of the same product don't make a site" {
  site = "www/.htaccess=b1 www/core/index.php=a1 www/core/.htaccess=b1 www/core/db.php=c1 "
    + "www/core/login.php=c2"
  expect reported(quill_that_moved_its_code, site) == """
    5 files, 1 installation

    www/core/: Quill 1.0
      4 intact, 1 missing
      missing    www/core/feed.php

    Outside any installation
      1 unknown
      unknown    www/.htaccess
    """
}

test "a stray file doesn't make a site's code a second installation" {
  site = "www/index.php=a2 www/.htaccess=b1 www/core/db.php=c1 www/core/login.php=c2 "
    + "www/core/feed.php=c3 www/core/.htaccess=b1 www/media/cat.jpg=99"
  expect reported(quill_that_moved_its_code, site, ["latest"]) == """
    7 files, 1 installation

    www/: Quill 2.0
      5 intact, 1 unknown, 1 upload
      unknown    www/core/.htaccess
      Nothing to do for Quill 2.0.
    """
}

test "a stray file doesn't get the code of an edited site removed" {
  site = "www/index.php=ee www/.htaccess=ef www/core/db.php=c1 www/core/login.php=c2 "
    + "www/core/feed.php=c3 www/core/.htaccess=b1 www/media/cat.jpg=99"
  expect reported(quill_that_moved_its_code, site, ["latest"]) == """
    7 files, 1 installation

    www/: Quill 2.0
      3 intact, 2 edited, 1 unknown, 1 upload
      edited     www/.htaccess
      edited     www/index.php
      unknown    www/core/.htaccess
      Nothing to do for Quill 2.0.
    """
}

test "a blank index.php doesn't make a shared library another plugin" {
  releases = [
    "Alpha 1.0: index.php=00 alpha.php=a1 admin.php=a2 vendor/sdk/api.php=d1 "
      + "vendor/sdk/auth.php=d2 vendor/sdk/http.php=d3 vendor/sdk/json.php=d4",
    "Beta 1.0: index.php=00 beta.php=b1 sdk/api.php=d1 sdk/auth.php=d2 sdk/http.php=d3 "
      + "sdk/json.php=d4",
  ]

  site = "p/alpha/index.php=00 p/alpha/alpha.php=a1 p/alpha/admin.php=a2 "
    + "p/alpha/vendor/sdk/api.php=d1 p/alpha/vendor/sdk/auth.php=d2 "
    + "p/alpha/vendor/sdk/http.php=d3 p/alpha/vendor/sdk/json.php=d4 p/alpha/vendor/index.php=00"
  expect reported(releases, site, ["latest"]) == """
    8 files, 1 installation

    p/alpha/: Alpha 1.0
      7 intact, 1 unknown
      unknown    p/alpha/vendor/index.php
      Nothing to do for Alpha 1.0.
    """
}

// Releases that rewrite a product.

const quill_with_a_rewrite: List<Text> = [
  "Quill 1.0: admin.php=a1 db.php=a2 feed.php=a3 login.php=a4 jquery.js=d1",
  "Quill 1.1: admin.php=b1 db.php=b2 feed.php=b3 login.php=b4 jquery.js=d1",
  "Quill 2.0: src/app.php=c1 src/auth.php=c2 src/db.php=c3 jquery.js=d2",
]

test "a stopped upgrade with one newer script isn't a later rewrite" {
  site = "www/admin.php=b1 www/db.php=b2 www/feed.php=a3 www/login.php=a4 www/jquery.js=d2"
  expect reported(quill_with_a_rewrite, site) == """
    5 files, 1 installation

    www/: Quill 1.1 (unfinished upgrade from 1.0)
      2 intact, 2 outdated, 1 newer
      outdated   www/feed.php
      outdated   www/login.php
      newer      www/jquery.js
      To finish the upgrade (2 files already copied):
        overwrite  www/feed.php
        overwrite  www/login.php
    """
}

test "a rewrite whose files are edited is still there" {
  site = "www/admin.php=b1 www/db.php=b2 www/feed.php=a3 www/login.php=a4 www/jquery.js=d2 "
    + "www/src/app.php=e1 www/src/auth.php=e2"
  expect reported(quill_with_a_rewrite, site) == """
    7 files, 1 installation

    www/: Quill 2.0
      1 intact, 2 edited, 1 missing, 4 obsolete
      edited     www/src/app.php
      edited     www/src/auth.php
      missing    www/src/db.php
      obsolete   www/admin.php
      obsolete   www/db.php
      obsolete   www/feed.php
      obsolete   www/login.php
    """
}

test "leftovers in its own upload folder don't count against a rewrite that's mostly missing" {
  releases = [
    "Quill 1.0: media/a.png=a1 media/b.png=b1",
    "Quill 1.1: media/a.png=a2 media/b.png=b2",
    "Quill 2.0: media/ jquery.js=d2 src/app.php=c1 src/db.php=c2",
  ]

  expect reported(releases, "www/jquery.js=d2 www/media/a.png=a2 www/media/b.png=b1") == """
    3 files, 1 installation

    www/: Quill 2.0
      1 intact, 2 missing, 2 upload
      missing    www/src/app.php
      missing    www/src/db.php
    """
}

// Limits that README.md warns of, and that the owner has chosen to keep.

test "a finished upgrade with leftovers wins over a stopped one that explains the same files" {
  releases = ["Q 1: a=1 b=2 x=3", "Q 2: a=4 b=5 x=3", "Q 3: a=4 b=2"]
  expect reported(releases, "a=4 b=2 x=3") == """
    3 files, 1 installation

    ./: Q 3
      2 intact, 1 obsolete
      obsolete   x
    """
}

test "an upgrade isn't unfinished if only a bundled plugin's files are left to copy" {
  releases = [
    "Q 1: a=1 b=2 p/m=3 p/n=4",
    "Q 2: a=5 b=2 p/m=6 p/n=4",
    "P 1: m=3 n=4",
    "P 2: m=6 n=4",
  ]
  expect reported(releases, "a=5 b=2 p/m=3 p/n=4") == """
    4 files, 2 installations

    ./: Q 2
      2 intact, 1 elsewhere

    p/: P 1
      2 intact
    """
}

test "a patch that brings back an older file ties with the upgrade from that older release" {
  releases = ["Q 1: login=1 v=2", "Q 2: login=3 v=4", "Q 2-p1: login=1 v=5"]
  expect reported(releases, "login=1 v=4") == """
    2 files, 1 installation

    ./: Q 2 (unfinished upgrade from 1) or Q 2-p1 (unfinished upgrade from 2)
      1 intact, 1 outdated
      outdated   login  (only if Q 2)
      outdated   v  (only if Q 2-p1)
      To finish the upgrade (1 file already copied):
        overwrite  login  (only if Q 2)
        overwrite  v  (only if Q 2-p1)
    """
}

test "that older upgrade wins if a file that it dropped was left behind" {
  releases = ["Q 1: login=1 v=2 old=6", "Q 2: login=3 v=4", "Q 2-p1: login=1 v=5"]
  expect reported(releases, "login=1 v=4 old=6").contains("./: Q 2 (unfinished upgrade from 1)\n")
}
