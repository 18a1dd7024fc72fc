import ./samples { reported }
import ./site_path { Folder }

// Headings and statuses.

test "installations come in order of folder, and files in order of status and path" {
  releases = ["Q 1: a=1 b=2 x=3 up/", "Q 2: a=4 b=2 up/", "P 1: p=5"]
  site = "z=e q/z=e q/y=e q/x=3 q/p/p=5 q/b=e q/a=4 q/up/cat=e"
  expect reported(releases, site) == """
    8 files, 2 installations

    q/: Q 2
      1 intact, 1 edited, 1 obsolete, 2 unknown, 1 upload
      edited     q/b
      obsolete   q/x
      unknown    q/y
      unknown    q/z

    q/p/: P 1
      1 intact

    Outside any installation
      1 unknown
      unknown    z
    """
}

test "what depends on the release says so" {
  expect reported(["Q 1: a=1 b=2", "Q 2: a=1 b=2 c=3"], "a=1 b=e c=e") == """
    3 files, 1 installation

    ./: Q 1 or Q 2
      1 intact, 1 to 2 edited, 0 to 1 unknown
      edited     b
      edited     c  (only if Q 2)
      unknown    c  (only if Q 1)
    """
}

test "--all lists the files that two products in one folder both have a path for" {
  releases = [
    "Quill 1.0: index.php=a1 db.php=b1 login.php=c1 feed.php=c2 admin.php=c3 LICENSE=d1",
    "Quill 2.0: index.php=a2 db.php=b2 login.php=c1 feed.php=c2 admin.php=c3",
    "Till 1.0: index.php=e1 shop.php=e2 cart.php=e3 LICENSE=e4",
  ]

  site = "www/index.php=e1 www/shop.php=e2 www/cart.php=e3 www/db.php=b2 www/login.php=c1 "
    + "www/feed.php=c2 www/admin.php=c3 www/LICENSE=d1"
  expect reported(releases, site, all: true) == """
    8 files, 2 installations

    www/: Quill 2.0
      4 intact, 1 elsewhere, 1 disputed
      intact     www/admin.php
      intact     www/db.php
      intact     www/feed.php
      intact     www/login.php
      elsewhere  www/index.php
      disputed   www/LICENSE

    www/: Till 1.0
      3 intact, 1 elsewhere
      intact     www/cart.php
      intact     www/index.php
      intact     www/shop.php
      elsewhere  www/LICENSE
    """
}

test "missing files are listed for the releases that ship them" {
  expect reported(["Q 1: a=1 b=2 c=3 m=4 x=5", "Q 2: a=1 b=2 c=3 m=4 y=6"], "a=1 b=2 c=3") == """
    3 files, 1 installation

    ./: Q 1 or Q 2
      3 intact, 2 missing
      missing    m
      missing    x  (only if Q 1)
      missing    y  (only if Q 2)
    """
}

expect reported(["Q 1: a=1"], "") == "0 files, 0 installations"

// The steps of an unfinished upgrade.

test "an unfinished upgrade lists its steps, and never overwrites an edit" {
  releases = [
    "Q 1: done=1 stale=2 mine=3 config=4 gone=5 kept=6 same=7",
    "Q 2: done=8 stale=9 mine=a config=4 fresh=b cache/c=c same=7",
  ]

  expect reported(releases, "done=8 stale=2 mine=e config=e gone=5 kept=e same=7 cache=e") == """
    8 files, 1 installation

    ./: Q 2 (unfinished upgrade from 1)
      2 intact, 1 outdated, 3 edited, 1 missing, 1 blocked, 1 obsolete, 1 unknown
      outdated   stale
      edited     config
      edited     kept
      edited     mine
      missing    fresh
      blocked    cache/c
      obsolete   gone
      unknown    cache
      This may instead be a release that isn't in the lists.
      To finish the upgrade (1 file already copied):
        unblock    cache/c
        add        fresh
        overwrite  stale
        merge      mine
        remove     gone
    """
}

test "a step that only one possible target needs says so" {
  releases = ["Q 1: a=1 b=1 c=1", "Q 2: a=2 b=2 c=1", "Q 3: a=2 b=2 c=3"]
  expect reported(releases, "a=2 b=1 c=1") == """
    3 files, 1 installation

    ./: Q 2 (unfinished upgrade from 1) or Q 3 (unfinished upgrade from 1)
      1 to 2 intact, 1 to 2 outdated
      outdated   b
      outdated   c  (only if Q 3)
      To finish the upgrade (1 file already copied):
        overwrite  b
        overwrite  c  (only if Q 3)
    """
}

test "an upgrade leaves a bundled plugin's files to the plugin" {
  releases = ["Q 1: a=1 b=2 p/p=3", "Q 2: a=4 b=5 p/p=6", "P 1: p=7"]
  expect reported(releases, "a=4 b=2 p/p=7").contains("    overwrite  b\n    leave      p/p\n")
}

test "no step removes a path that `unblock` has already cleared" {
  expect reported(["Q 1: a=1 b=1 lib=3", "Q 2: a=2 b=2 lib/a=4"], "a=2 b=1 lib=3") == """
    3 files, 1 installation

    ./: Q 2 (unfinished upgrade from 1)
      1 intact, 1 outdated, 1 blocked, 1 obsolete
      outdated   b
      blocked    lib/a
      obsolete   lib
      To finish the upgrade (1 file already copied):
        unblock    lib/a
        overwrite  b
    """

  releases = ["Q 1: a=1 b=1 lib/a=3 libs=5", "Q 2: a=2 b=2 lib=4"]
  expect reported(releases, "a=2 b=1 lib/a=3 libs=5")
    .ends_with("    unblock    lib\n    overwrite  b\n    remove     libs")
}

test "an obsolete file that's in the way is left to `unblock`, and any other is removed" {
  releases = [
    "Quill 1.0: index.php=a1 db.php=b1 login.php=c1 cache=d1 rss.php=e1",
    "Quill 2.0: index.php=a2 db.php=b2 login.php=c1 cache/index.php=d2 help=f2",
  ]

  site = "www/index.php=a2 www/db.php=b1 www/login.php=c1 www/cache=d1 www/rss.php=e1 "
    + "www/help/faq.txt=99"
  expect reported(releases, site) == """
    6 files, 1 installation

    www/: Quill 2.0 (unfinished upgrade from 1.0)
      2 intact, 1 outdated, 2 blocked, 2 obsolete, 1 unknown
      outdated   www/db.php
      blocked    www/cache/index.php
      blocked    www/help
      obsolete   www/cache
      obsolete   www/rss.php
      unknown    www/help/faq.txt
      To finish the upgrade (1 file already copied):
        unblock    www/cache/index.php
        unblock    www/help
        overwrite  www/db.php
        remove     www/rss.php
    """
}

test "an upgrade mentions a file that it adds to a bundled plugin" {
  releases = ["Q 1: a=1 b=1 p/p=5", "Q 2: a=2 b=2 p/p=5 p/new=6", "P 1: p=5", "P 2: p=5 new=6"]
  expect reported(releases, "a=2 b=1 p/p=5") == """
    3 files, 2 installations

    ./: Q 2 (unfinished upgrade from 1)
      1 intact, 1 outdated, 1 elsewhere
      outdated   b
      To finish the upgrade (1 file already copied):
        overwrite  b
        leave      p/new

    p/: P 1
      1 intact
    """
}

// README.md warns of this, and the owner has chosen to keep it.
test "two upgrades in one folder may both add one path" {
  releases = ["Q 1: a=1 b=2", "Q 2: a=3 b=4 new=5", "P 1: c=6 d=7", "P 2: c=8 d=9 new=a"]
  expect reported(releases, "a=3 b=2 c=8 d=7").count("    add        new\n") == 2
}

test "an upgrade skips an absent optional file if it changes it, and overwrites one that's there" {
  releases = ["Q 1: a=1 b=2 c=3 same=4 setup=5 same? setup? b?", "Q 2: a=6 b=7 c=3 same=4 setup=8"]
  expect reported(releases, "a=6 b=2 c=3") == """
    3 files, 1 installation

    ./: Q 2 (unfinished upgrade from 1)
      2 intact, 1 outdated, 2 missing
      outdated   b
      missing    same
      missing    setup
      To finish the upgrade (1 file already copied):
        overwrite  b
        skip       setup
    """
}

test "an obsolete file that's only in the way of a skipped one is removed" {
  releases = ["Q 1: a=1 b=2 setup=3", "Q 2: a=4 b=5 setup/run=6 setup/run?"]
  expect reported(releases, "a=4 b=2 setup=3")
    .ends_with(":\n    overwrite  b\n    skip       setup/run\n    remove     setup")
}

// The line about unlisted releases.

const quill_4_1 = "Quill 4.1: a.php=a1 b.php=b1 config.php=c1 version.php=f1"
const quill_4_3 = "Quill 4.3: a.php=a2 b.php=b3 config.php=c1 version.php=f3"

test "an upgrade that has an edited file to merge may be a release that isn't listed" {
  site = "www/a.php=a2 www/b.php=b1 www/config.php=c1 www/version.php=f2"
  expect reported([quill_4_1, quill_4_3], site) == """
    4 files, 1 installation

    www/: Quill 4.3 (unfinished upgrade from 4.1)
      2 intact, 1 outdated, 1 edited
      outdated   www/b.php
      edited     www/version.php
      This may instead be a release that isn't in the lists.
      To finish the upgrade (1 file already copied):
        overwrite  www/b.php
        merge      www/version.php
    """
}

test "an edited file that the upgrade doesn't change brings no doubt" {
  site = "www/a.php=a2 www/b.php=b1 www/config.php=ee www/version.php=f1"
  expect reported([quill_4_1, quill_4_3], site) == """
    4 files, 1 installation

    www/: Quill 4.3 (unfinished upgrade from 4.1)
      1 intact, 2 outdated, 1 edited
      outdated   www/b.php
      outdated   www/version.php
      edited     www/config.php
      To finish the upgrade (1 file already copied):
        overwrite  www/b.php
        overwrite  www/version.php
    """
}

test "an edited file to merge under just one possible target brings the doubt" {
  releases = [
    "Quill 1: a.php=a1 b.php=b1 c.php=c1",
    "Quill 2: a.php=a2 b.php=b2 c.php=c1",
    "Quill 3: a.php=a2 b.php=b2 c.php=c3",
  ]

  expect reported(releases, "www/a.php=a2 www/b.php=b1 www/c.php=ee") == """
    3 files, 1 installation

    www/: Quill 2 (unfinished upgrade from 1) or Quill 3 (unfinished upgrade from 1)
      1 intact, 1 outdated, 1 edited
      outdated   www/b.php
      edited     www/c.php
      This may instead be a release that isn't in the lists.
      To finish the upgrade (1 file already copied):
        overwrite  www/b.php
        merge      www/c.php  (only if Quill 3)
    """
}

test "a newer file to merge brings no doubt" {
  releases = ["Q 1: a=1 b=1 c=1 d=1 e=1", "Q 2: a=2 b=2 c=2 d=2 e=2", "Q 3: a=3 b=3 c=3 d=3 e=3"]
  expect reported(releases, "a=2 b=2 c=1 d=1 e=3") == """
    5 files, 1 installation

    ./: Q 2 (unfinished upgrade from 1)
      2 intact, 2 outdated, 1 newer
      outdated   c
      outdated   d
      newer      e
      To finish the upgrade (2 files already copied):
        overwrite  c
        overwrite  d
        merge      e
    """
}

// Plans.

test "an installation that's past its target keeps its steps, and gets no plan" {
  releases = ["Q 1.0: a=1 b=2", "Q 2.0: a=3 b=4"]
  site = each("a=3 b=4", "a=3 b=2")
  expect reported(releases, site, ["Q 1"])
    == reported(releases, site) + "\n  No plan: already past Q 1.0."
}

test "a heading with several products gets no plan, if any of them has a target" {
  releases = ["P 1: a=1 b=2", "Q 0: a=3", "Q 1: a=1 b=2", "R 1: r=5"]
  usual = reported(releases, "a=1 b=2")
  expect reported(releases, "a=1 b=2", [each("P 1", "Q 0", "latest")])
    == usual + "\n  No plan: the product isn't certain."
  expect reported(releases, "a=1 b=2", ["R 1"]) == usual
}

test "a healthy old site gets a plan, which spares edits and uploads" {
  releases = [
    "Quill 1.0: media/ index.php=a1 config.php=b1 theme.css=c1 lib/db.php=d1 lib/rss.php=e1 "
      + "lib/old.php=f1 media/sample.jpg=11 cache=21",
    "Quill 2.0: media/ index.php=a2 config.php=b1 theme.css=c2 lib/db.php=d1 lib/feed.php=32",
    "Quill 3.0: media/ index.php=a3 config.php=b1 theme.css=c2 lib/db.php=d1 lib/feed.php=33 "
      + "contact.php=43 cache/index.php=53 media/logo.png=63",
  ]

  site = "www/index.php=a1 www/config.php=b9 www/theme.css=c9 www/lib/db.php=d1 www/lib/rss.php=e1"
    + " www/lib/old.php=f9 www/media/sample.jpg=11 www/cache=21 www/contact.php=49 "
    + "www/media/logo.png=69"
  expect reported(releases, site, ["Quill 3"]) == """
    10 files, 1 installation

    www/: Quill 1.0
      5 intact, 3 edited, 1 unknown, 1 upload
      edited     www/config.php
      edited     www/lib/old.php
      edited     www/theme.css
      unknown    www/contact.php
      To reach Quill 3.0:
        unblock    www/cache/index.php
        add        www/lib/feed.php
        overwrite  www/index.php
        merge      www/contact.php
        merge      www/media/logo.png
        merge      www/theme.css
        remove     www/lib/rss.php
    """
}

test "latest gives a target to each product that has a stable release and isn't named" {
  releases = [
    "Forms 1.0-beta1: forms.php=e1",
    "Forms 1.0-rc1: forms.php=e2",
    "Quill 1.0: index.php=a1 lib/db.php=b1",
    "Quill 2.0: index.php=a2 lib/db.php=b2",
    "Quill 2.0-p1: index.php=a2 lib/db.php=b3",
    "Quill 3.0-rc1: index.php=a4 lib/db.php=b4",
    "Snap Grid 1.0: grid.php=c1 grid.js=d1",
    "Snap Grid 1.1: grid.php=c2 grid.js=d1",
    "Snap Grid 2.0: grid.php=c3 grid.js=d3",
  ]

  site = "new/index.php=a2 new/lib/db.php=b3 try/index.php=a4 try/lib/db.php=b4 www/index.php=a1 "
    + "www/lib/db.php=b1 www/forms/forms.php=e1 www/grid/grid.php=c9 www/grid/grid.js=d1"
  expect reported(releases, site, ["latest", "Snap Grid 1.1"]) == """
    9 files, 5 installations

    new/: Quill 2.0-p1
      2 intact
      Nothing to do for Quill 2.0-p1.

    try/: Quill 3.0-rc1
      2 intact
      No plan: already past Quill 2.0-p1.

    www/: Quill 1.0
      2 intact
      To reach Quill 2.0-p1:
        overwrite  www/index.php
        overwrite  www/lib/db.php

    www/forms/: Forms 1.0-beta1
      1 intact

    www/grid/: Snap Grid 1.0 or Snap Grid 1.1
      1 intact, 1 edited
      edited     www/grid/grid.php
      To reach Snap Grid 1.1:
        merge      www/grid/grid.php
    """
}

test "one plan replaces the steps of tied upgrades, and the doubt stays" {
  releases = [
    "Quill 1.0: a.php=a1 b.php=b1 c.php=c1 d.php=d1",
    "Quill 2.0: a.php=a2 b.php=b2 c.php=c2",
    "Quill 2.1: a.php=a2 b.php=b3 c.php=c2 e.php=e3",
    "Quill 3.0: a.php=a4 b.php=b4 c.php=c2 e.php=e3",
  ]

  site = "shop/a.php=a4 shop/b.php=b3 shop/c.php=c2 shop/e.php=e3 www/a.php=a2 www/b.php=b1 "
    + "www/c.php=c9 www/d.php=d1"
  expect reported(releases, site, ["Quill 2.0"]) == """
    8 files, 2 installations

    shop/: Quill 3.0 (unfinished upgrade from 2.1)
      3 intact, 1 outdated
      outdated   shop/b.php
      To finish the upgrade (1 file already copied):
        overwrite  shop/b.php
      No plan: already past Quill 2.0.

    www/: Quill 2.0 (unfinished upgrade from 1.0) or Quill 2.1 (unfinished upgrade from 1.0)
      1 intact, 1 outdated, 1 edited, 0 to 1 missing, 1 obsolete
      outdated   www/b.php
      edited     www/c.php
      missing    www/e.php  (only if Quill 2.1)
      obsolete   www/d.php
      This may instead be a release that isn't in the lists.
      To reach Quill 2.0:
        overwrite  www/b.php
        merge      www/c.php
        remove     www/d.php
    """
}

test "a plugin's plan removes no file that the installation around it needs" {
  releases = [
    "Grid 1.0: grid.php=c1 grid.js=d1 old.js=e1",
    "Grid 2.0: grid.php=c2 grid.js=d1 new.js=f2",
    "Quill 1.0: index.php=a1 db.php=b1 grid/grid.php=c1 grid/grid.js=d1 grid/old.js=e1",
    "Quill 2.0: index.php=a2 db.php=b1 grid/grid.php=c2 grid/grid.js=d1 grid/new.js=f2",
    "Till 1.0: till.php=11 cart.php=21 grid/grid.php=c1 grid/grid.js=d1 grid/old.js=e1",
  ]

  site = "shop/till.php=11 shop/cart.php=21 shop/grid/grid.php=c1 shop/grid/grid.js=d1 "
    + "shop/grid/old.js=e1 www/index.php=a1 www/db.php=b1 www/grid/grid.php=c1 "
    + "www/grid/grid.js=d1 www/grid/old.js=e1"
  expect reported(releases, site, ["Grid 2.0", "Quill 2.0"]) == """
    10 files, 4 installations

    shop/: Till 1.0
      2 intact

    shop/grid/: Grid 1.0
      3 intact
      To reach Grid 2.0:
        add        shop/grid/new.js
        overwrite  shop/grid/grid.php

    www/: Quill 1.0
      2 intact
      To reach Quill 2.0:
        overwrite  www/index.php
        leave      www/grid/grid.php
        leave      www/grid/new.js

    www/grid/: Grid 1.0
      3 intact
      To reach Grid 2.0:
        add        www/grid/new.js
        overwrite  www/grid/grid.php
        remove     www/grid/old.js
    """
}

test "an obsolete file is disputed if the target has its path" {
  releases = [
    "Fork 1.0: x.php=11 y.php=21 name.php=32",
    "Pad 1.0: x.php=11 y.php=21 name.php=31",
    "Pad 2.0: x.php=13 y.php=23 name.php=33",
    "Quill 1.0: a.php=a1 b.php=b1 rss.php=c1 ping.php=d1",
    "Quill 2.0: a.php=a2 b.php=b2",
    "Quill 3.0: a.php=a3 b.php=b2 rss.php=c1",
  ]

  site = "pad/x.php=11 pad/y.php=21 pad/name.php=39 www/a.php=a2 www/b.php=b2 www/rss.php=c1 "
    + "www/ping.php=d1"
  expect reported(releases, site, ["latest"]) == """
    7 files, 2 installations

    pad/: Fork 1.0 or Pad 1.0
      2 intact, 1 edited
      edited     pad/name.php
      No plan: the product isn't certain.

    www/: Quill 2.0
      2 intact, 1 obsolete, 1 disputed
      obsolete   www/ping.php
      disputed   www/rss.php
      To reach Quill 3.0:
        overwrite  www/a.php
        remove     www/ping.php
    """
}

test "a plan skips an absent optional file, if it changes it" {
  releases = [
    "Quill 1.0: install.php? a.php=a1 b.php=b1 install.php=c1",
    "Quill 2.0: a.php=a2 b.php=b2 install.php=c2",
    "Quill 3.0: a.php=a3 b.php=b3 install.php=c3",
  ]

  site = "s1/a.php=a1 s1/b.php=b1 s2/a.php=a1 s2/b.php=b1 s2/install.php=c1 s3/a.php=a2 "
    + "s3/b.php=b2 s4/a.php=a3 s4/b.php=b2 s5/a.php=a2 s5/install.php=c2"
  expect reported(releases, site, ["Quill 2.0"]) == """
    11 files, 5 installations

    s1/: Quill 1.0
      2 intact, 1 missing
      missing    s1/install.php
      To reach Quill 2.0:
        overwrite  s1/a.php
        overwrite  s1/b.php
        skip       s1/install.php

    s2/: Quill 1.0
      3 intact
      To reach Quill 2.0:
        overwrite  s2/a.php
        overwrite  s2/b.php
        overwrite  s2/install.php

    s3/: Quill 2.0
      2 intact, 1 missing
      missing    s3/install.php
      Nothing to do for Quill 2.0.

    s4/: Quill 3.0 (unfinished upgrade from 2.0)
      1 intact, 1 outdated, 1 missing
      outdated   s4/b.php
      missing    s4/install.php
      To finish the upgrade (1 file already copied):
        overwrite  s4/b.php
        skip       s4/install.php
      No plan: already past Quill 2.0.

    s5/: Quill 2.0
      2 intact, 1 missing
      missing    s5/b.php
      To reach Quill 2.0:
        add        s5/b.php
    """
}

// Ignored folders.

test "an ignored file keeps a step that the new release needs, and counts as copied or doubtful" {
  releases = [
    "Q 1: a=1 lib/done=2 lib/stale=3 lib/mine=4 lib/gone=5",
    "Q 2: a=1 lib/done=6 lib/stale=7 lib/mine=8 lib/fresh=9",
  ]

  expect reported(releases, "a=1 lib/done=6 lib/stale=3 lib/mine=e lib/gone=5", ignore: ["lib/"])
    == """
      5 files, 1 installation

      ./: Q 2 (unfinished upgrade from 1)
        1 intact, 1 missing, 4 ignored
        missing    lib/fresh
        This may instead be a release that isn't in the lists.
        To finish the upgrade (1 file already copied):
          add        lib/fresh
          overwrite  lib/stale
          merge      lib/mine
      """
}

test "an upgrade whose old files are all ignored is still unfinished" {
  releases = [
    "Quill 1.0: index.php=a1 lib/db.php=b1 lib/login.php=c1 lib/theme.css=d1 lib/rss.php=e1",
    "Quill 2.0: index.php=a1 lib/db.php=b2 lib/login.php=c2 lib/theme.css=d2 lib/feed.php=f2",
  ]

  site = "www/index.php=a1 www/lib/db.php=b2 www/lib/login.php=c1 www/lib/theme.css=d9 "
    + "www/lib/rss.php=e1"
  expect reported(releases, site, ignore: ["www/lib/"]) == """
    5 files, 1 installation

    www/: Quill 2.0 (unfinished upgrade from 1.0)
      1 intact, 1 missing, 4 ignored
      missing    www/lib/feed.php
      This may instead be a release that isn't in the lists.
      To finish the upgrade (1 file already copied):
        add        www/lib/feed.php
        overwrite  www/lib/login.php
        merge      www/lib/theme.css
    """
}

test "a site with old code in an ignored folder isn't told that there's nothing to do" {
  releases = ["Q 1: a=1 lib/login=2", "Q 2: a=1 lib/login=3"]
  expect reported(releases, "a=1 lib/login=2", ["latest"], ["lib/"]) == """
    2 files, 1 installation

    ./: Q 1
      1 intact, 1 ignored
      To reach Q 2:
        overwrite  lib/login
    """
}

test "an ignored file is counted only by its owner, though another plan has to leave it" {
  releases = ["Q 1: a=1 b=2 p/x=3", "Q 2: a=1 b=4 p/x=5", "P 1: x=6 y=7"]
  site = "a=1 b=2 p/x=6 p/y=7"
  expect reported(releases, site, ["Q 2"]).contains("  2 intact, 1 elsewhere\n")
  expect reported(releases, site, ["Q 2"], ["p/"]) == """
    4 files, 2 installations

    ./: Q 1
      2 intact
      To reach Q 2:
        overwrite  b
        leave      p/x

    p/: P 1
      2 ignored
    """
}

test "`unblock` says the same whether an upload or an ignored file is in the way" {
  releases = ["Q 1: a=1 b=2 up/", "Q 2: a=1 b=3 up/x=4"]
  ignore = each<List<Folder>>([], ["up/"])
  expect reported(releases, "a=1 b=2 up/x/cat=e", ["latest"], ignore)
    .ends_with("  To reach Q 2:\n    unblock    up/x\n    overwrite  b")
}

test "an installation in an ignored folder keeps its heading and its missing files" {
  releases = [
    "Quill 1.0: media/ index.php=a1 lib/db.php=b1 lib/login.php=c1",
    "Grid 1.0: grid.php=d1 grid.js=d2 grid.css=d3 help.txt=d4 icon.png=d6",
    "Grid 1.1: grid.php=d1 grid.js=d2 grid.css=d3 help.txt=d5 icon.png=d6",
  ]

  site = "www/index.php=a1 www/lib/db.php=b1 www/lib/login.php=c1 www/plugins/paid/paid.php=f1 "
    + "www/plugins/grid/grid.php=d1 www/plugins/grid/grid.js=d2 www/plugins/grid/grid.css=d3 "
    + "www/plugins/grid/help.txt=f2"
  expect reported(releases, site, ignore: ["www/plugins/"]) == """
    8 files, 2 installations

    www/: Quill 1.0
      3 intact, 1 ignored

    www/plugins/grid/: Grid 1.0 or Grid 1.1
      1 missing, 4 ignored
      missing    www/plugins/grid/icon.png
    """
}

const quill_with_dropped_docs: List<Text> = [
  "Quill 1.0: index.php=a1 lib/db.php=b1 lib/rss.php=c1 docs/guide.txt=e1",
  "Quill 2.0: index.php=a2 lib/db.php=b2 lib/feed.php=c2",
]

test "an upgrade doesn't remove an ignored file" {
  site = "www/index.php=a2 www/lib/db.php=b1 www/lib/rss.php=c1 www/docs/guide.txt=e1 "
    + "www/docs/notes.txt=f1"
  expect reported(quill_with_dropped_docs, site, ignore: ["www/docs/"]) == """
    5 files, 1 installation

    www/: Quill 2.0 (unfinished upgrade from 1.0)
      1 intact, 1 outdated, 1 missing, 1 obsolete, 2 ignored
      outdated   www/lib/db.php
      missing    www/lib/feed.php
      obsolete   www/lib/rss.php
      To finish the upgrade (1 file already copied):
        add        www/lib/feed.php
        overwrite  www/lib/db.php
        remove     www/lib/rss.php
    """
}

test "a plan that would only remove ignored files has nothing to do" {
  site = "www/index.php=a2 www/lib/db.php=b2 www/lib/feed.php=c2 www/docs/guide.txt=e1"
  expect reported(quill_with_dropped_docs, site, ["latest"], ignore: ["www/docs/"]) == """
    4 files, 1 installation

    www/: Quill 2.0
      3 intact, 1 ignored
      Nothing to do for Quill 2.0.
    """
}
