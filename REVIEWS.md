# Reviews

Each review describes the commit that it names. Of the numbered bugs, only 3 is still open.

## 2027-01-09, at 16b6176

Tried on the built program: line ends, odd names, cut and empty input, pipes, links, folders of
lists, `--ignore` with odd and overlapping folders, the limits that README.md and NOTES.md name, and
large inputs. Also 52,000 generated accounts with known answers, which had bundled plugins, nested
sites, leftovers and edits, each run plain, with `--to latest`, and with `--ignore` too. None
panicked, and `--ignore` always did as README.md says. They found bug 1.

### Bugs, worst first

**1. A healthy site isn't found once its bundled plugin is upgraded, and its upload folder is no
longer protected.** The release list is on the left, and the listing on the right:

    release Quill 1.0        a1  www/index.php
    uploads media            a2  www/db.php
    a1  index.php            a3  www/login.php
    a2  db.php               d1  www/grid/grid.php
    a3  login.php            d2  www/grid/grid.js
    d1  grid/grid.php        e4  www/grid/icons.svg
    d2  grid/grid.js         d1  www/media/g/grid.php
    e1  grid/a.png           d2  www/media/g/grid.js
    e2  grid/b.png           e4  www/media/g/icons.svg
    e3  grid/c.png           e1  www/media/g/a.png
    release Grid 1.0
    d1  grid.php
    d2  grid.js
    e1  a.png
    e2  b.png
    e3  c.png
    release Grid 2.0
    d1  grid.php
    d2  grid.js
    e4  icons.svg

- Right: `www/: Quill 1.0` is reported, and nothing in www/media is obsolete (SPEC.md, rule 3). All
  of Quill's own files are intact. Its five unchanged files outnumber the three absent ones, which
  is README.md's bar, and NOTES.md says that the nested Grid answers for those three anyway.
- Got: no Quill, and exit code 0. Its files are `unknown`, outside any installation. The report says
  `obsolete www/media/g/a.png`, and with `--to latest`, `remove www/media/g/a.png`.
- Quill is found if www/grid is still Grid 1.0, or if Grid is left out of the lists.
- Larger sites are lost too, if their files aren't unique. A Quill with 100 intact files of its own,
  which a listed Quill Pro also ships, gave `100 unknown` when its plugin dropped 40 of 80 files.

**2. Folders with a blank index.php take minutes, if the plugins have many releases.**

    awk 'BEGIN { for (p = 0; p < 2000; p++) for (r = 0; r < 40; r++) {
      printf "release Plugin%d 1.%d\n00000000  index.php\n", p, r > "releases"
      for (i = 0; i < 5; i++) printf "%08x  p%d-%d.php\n", 1 + (p*40 + r)*5 + i, p, i > "releases" }
      for (d = 0; d < 8000; d++) print "00000000  www/media/" d "/index.php" > "listing" }'

- Right: seconds. README.md says "8,000 folders against 2,000 plugins take about 4 seconds", and
  doesn't say that the number of releases matters.
- Got: the right report after 127 s. With 10 releases each it takes 9 s, and with one, 2 s. If the
  listing's index.php isn't the blank one, it takes 0.2 s.

**3. Sites whose code is all edited take minutes, if many releases tie.** A hack or a change of line
ends can edit every file. This needs a long run of releases with the same paths, so it's rarer.

- Input: 500 releases, each with the same 20 images and the same 3,000 paths of code, of which each
  release changes a tenth. The listing has 12 sites, with the images intact and all the code edited.
- Right: seconds. With the code intact, it takes 0.6 s.
- Got: a report after 121 s. With test/large.sh's 100 releases and 40 sites, it's 16 s against 0.3 s.

### Gaps that could hurt, for the owner to decide

Each was tried. Neither README.md nor NOTES.md warns of these:

- **A release list that's cut short is trusted,** even in the middle of a path. With `b2  db.php`
  cut to `b2  d`, the plan said `add www/d` and `remove www/db.php`.
- **`uploads "media"`, `uploads media, files` and `uploads media # customers` protect nothing,** as
  each is read as one folder's name. The plan said `remove www/media/old.png`.
- **A custom theme is taken for a listed one** if it has the same file names and a blank index.php.
  With index.php intact and the other two files edited, it got a plan with `add` and `remove`.
- **A listing whose lines end in CR alone is read as one file,** with exit code 0.

These are known, and may be deliberate:

- **An ignored file still gets `overwrite` or `merge`,** though the ticket says that it has no step.
  This is NOTES.md's open question.
- **One empty file can turn a healthy site into an unfinished upgrade.** A whole Quill 1.0 with an
  empty cache/index.html, which only 3.0-beta ships, got steps to the beta. `--to latest` then said
  "No plan: already past Quill 2.0." So can deleting a new `optional` file after a finished upgrade
  that kept old files.
- **A file that's still in use can be called obsolete,** if an upgrade stopped after adding its new
  files, or if a finished one with leftovers explains the same files.
- **A site on an unlisted release can be told "Nothing to do for Quill 2.0."** with no doubt, though
  it's behind. Its own files just show as edited.
- **A symbolic link is called missing, and gets `add`,** since README.md's command leaves it out.
- **`unblock` doesn't say that an upload is in the way,** and two plans can `add` one path.
- **A bundled plugin's plan overwrites files of the release around it.** If the plugin is behind
  that release, the only hint is `elsewhere`, and ignoring its folder takes that away.
- **A patch that brings back an older file** also gets the older upgrade's `overwrite` for it.
- **A site that's too small to find, or `uploads 20[12]9`,** leaves the upload folder unprotected.

## 2027-01-09, a second review, at 94f4486

The code is the same, so all of the above still stands, and the numbers go on from it. This review
tried releases that move, rewrite or bring back files, plugins that share a library, editions, stray
files, hundreds of add-ons in one folder, 5,000 `--ignore` options, odd headings and versions, very
deep paths and a full disk. It also ran 50,000 generated accounts with such releases. None panicked,
and shuffling the input never changed a report. On the 10,000 that had only leftovers and edits,
every site was found, and following its plan left no steps. Adding stray files showed bug 4 often.

### Bugs, worst first

**4. One stray file turns a site's own subfolder into a second installation, whose plan can remove
the site's code.** Here 2.0 moved its code into core/, and someone has copied .htaccess there:

    release Quill 1.0        a2  www/index.php
    uploads media            b1  www/.htaccess
    a1  index.php            c1  www/core/db.php
    b1  .htaccess            c2  www/core/login.php
    c1  db.php               c3  www/core/feed.php
    c2  login.php            b1  www/core/.htaccess
    c3  feed.php             99  www/media/cat.jpg
    release Quill 2.0
    a2  index.php
    b1  .htaccess
    c1  core/db.php
    c2  core/login.php
    c3  core/feed.php

- Right: one installation, `www/: Quill 2.0`, with www/core/.htaccess unknown. That release is whole
  and explains more files. NOTES.md's rule for nested folders doesn't cover a stray file, but no
  owner would want this answer.
- Got: also `www/core/: Quill 1.0`. With `--to latest`, it has `add www/core/core/db.php` and so on.
- **If www/index.php and www/.htaccess are edited too** (`ee` and `ef`), www/ isn't reported at all,
  and its upload is `unknown`. The plan says `remove` for www/core/db.php, login.php and feed.php,
  which the site runs on. Without the stray file, it says `Nothing to do for Quill 2.0.`
- Both happen with 100 files in core/ too.
- No move is needed. Alpha ships 40 library files in vendor/sdk/, and Beta ships them in sdk/. Each
  has ten files of its own and a blank index.php. A whole Alpha with an extra blank vendor/index.php
  got `p/alpha/vendor/: Beta 1.0`, and a plan to add all ten of Beta's own files there.

**5. A stopped upgrade with one newer file is reported as a later rewrite, and all its code is called
obsolete.** This site stopped between 1.0 and 1.1, and someone has updated its jquery.js by hand:

    release Quill 1.0        b1  www/db.php
    a1  db.php               a2  www/login.php
    a2  login.php            d2  www/jquery.js
    d1  jquery.js
    release Quill 1.1
    b1  db.php
    b2  login.php
    d1  jquery.js
    release Quill 2.0
    c1  src/app.php
    c2  src/auth.php
    d2  jquery.js

- Right: an unfinished upgrade, as SPEC.md asks, best as `Quill 1.1 (unfinished upgrade from 1.0)`
  with jquery.js `newer`. None of 2.0's code is there, so the site can't have finished moving to it.
- Got: plain `www/: Quill 2.0`, with db.php and login.php `obsolete`, no steps and no line of doubt.
  `--to "Quill 1.1"` says "No plan: already past Quill 1.1."
- With 100 files of code, an index.php and two updated scripts, it gave `www/: Quill 2.0` and
  `2 intact, 1 outdated, 100 missing, 100 obsolete`.
- This follows NOTES.md's scoring, but goes beyond README.md's limit about a finished upgrade with
  leftovers, since a finished upgrade would have the new files.

**6. Healthy plugins that share a library take minutes,** if they keep it in different subfolders.

    awk 'function plugin(file, root, p, r,  i) {
        for (i = 0; i < 200; i++) printf "%08x  %s%ssdk/%d.php\n", i, root, place[p % 3], i > file
        for (i = 0; i < 20; i++) printf "%08x  %sp%d-%d.php\n", 200 + (p*10 + r)*20 + i, root, p, i > file }
      BEGIN { place[1] = "vendor/"; place[2] = "includes/"
        for (p = 0; p < 300; p++) for (r = 0; r < 10; r++) {
          print "release Plugin" p " 1." r > "releases"; plugin("releases", "", p, r) }
        for (p = 100; p < 300; p++) plugin("listing", "www/plugins/" p "/", p, 9) }'

- Right: seconds. It's 44,000 files in 200 plugins, against 300 products, which is far less than
  README.md's examples.
- Got: a report of 200 installations after 120 s. With the listing's lines reversed, the same report
  takes 12 s. With 100 plugins installed, it was 86 s against 2 s, depending on the files' order.

**More on bug 1: it needs no upgrade.** Quill has four files of its own, and bundles a listed library
of 100. With its README and its `optional` install.php deleted, it isn't found, and its upload is
`unknown`. With the library left out of the lists, it's found, with 102 intact and 2 missing.

### Gaps that could hurt, for the owner to decide

Each was tried, and exits with 0 and no warning.

- **An unlisted plugin is taken for a listed one that bundles the same library.** With 40 library
  files, 30 unknown ones and none of Beta's own, it was `Beta 1.0`. Its plan overwrote 30 of the
  library's files and removed ten.
- **One empty file can turn a whole Quill into Quill Pro,** if only Pro ships it. It was reported
  with 60 files missing, and the upload folder that only Quill declares was no longer protected.
- **1.05 is read as 1.5,** so `--to latest` took a site on 1.1 to 1.05, with `overwrite`. For a
  product that numbers its releases as decimals, that's a downgrade.
- **A slip in a heading makes another product,** as in `release quill 2.0` or
  `release Quill 2.0 # 2019`. With `--to latest`, a site on 1.0 is then told "Nothing to do".
- **A list with three spaces before its paths, or made from one folder too far out,** gives a plan
  that removes every file, and adds it back as `www/ b.php` or `www/q-2/b.php`.
- **A file that's renamed only in its capitals** gets `add www/C.php` and then `remove www/c.php`.
  On a disk that ignores case, that deletes the new file.
- **An upload folder isn't protected if the listing spells it with other capitals,** or with an
  accent as a separate character, as some Macs do.
