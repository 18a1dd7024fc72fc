# Reviews

## 2027-01-09, at 16b6176

Tried on the built program: line ends, odd names, cut and empty input, pipes, links, folders of
lists, `--ignore` with odd and overlapping folders, the limits that README.md and NOTES.md name, and
large inputs. Also 52,000 generated accounts with known answers, which had bundled plugins, nested
sites, leftovers and edits, each run plain, with `--to latest`, and with `--ignore` too. None
panicked, and `--ignore` always did as README.md says. They found bug 1.

### Bugs, worst first

**1. A healthy site isn't found once its bundled plugin is upgraded, and its upload folder is no
longer protected.** The release list is on the left, and the listing on the right:

    release Quill 1.0        a1  www/index.php
    uploads media            a2  www/db.php
    a1  index.php            a3  www/login.php
    a2  db.php               d1  www/grid/grid.php
    a3  login.php            d2  www/grid/grid.js
    d1  grid/grid.php        e4  www/grid/icons.svg
    d2  grid/grid.js         d1  www/media/g/grid.php
    e1  grid/a.png           d2  www/media/g/grid.js
    e2  grid/b.png           e4  www/media/g/icons.svg
    e3  grid/c.png           e1  www/media/g/a.png
    release Grid 1.0
    d1  grid.php
    d2  grid.js
    e1  a.png
    e2  b.png
    e3  c.png
    release Grid 2.0
    d1  grid.php
    d2  grid.js
    e4  icons.svg

- Right: `www/: Quill 1.0` is reported, and nothing in www/media is obsolete (SPEC.md, rule 3). All
  of Quill's own files are intact. Its five unchanged files outnumber the three absent ones, which
  is README.md's bar, and NOTES.md says that the nested Grid answers for those three anyway.
- Got: no Quill, and exit code 0. Its files are `unknown`, outside any installation. The report says
  `obsolete www/media/g/a.png`, and with `--to latest`, `remove www/media/g/a.png`.
- Quill is found if www/grid is still Grid 1.0, or if Grid is left out of the lists.
- Larger sites are lost too, if their files aren't unique. A Quill with 100 intact files of its own,
  which a listed Quill Pro also ships, gave `100 unknown` when its plugin dropped 40 of 80 files.

**2. Folders with a blank index.php take minutes, if the plugins have many releases.**

    awk 'BEGIN { for (p = 0; p < 2000; p++) for (r = 0; r < 40; r++) {
      printf "release Plugin%d 1.%d\n00000000  index.php\n", p, r > "releases"
      for (i = 0; i < 5; i++) printf "%08x  p%d-%d.php\n", 1 + (p*40 + r)*5 + i, p, i > "releases" }
      for (d = 0; d < 8000; d++) print "00000000  www/media/" d "/index.php" > "listing" }'

- Right: seconds. README.md says "8,000 folders against 2,000 plugins take about 4 seconds", and
  doesn't say that the number of releases matters.
- Got: the right report after 127 s. With 10 releases each it takes 9 s, and with one, 2 s. If the
  listing's index.php isn't the blank one, it takes 0.2 s.

**3. Sites whose code is all edited take minutes, if many releases tie.** A hack or a change of line
ends can edit every file. This needs a long run of releases with the same paths, so it's rarer.

- Input: 500 releases, each with the same 20 images and the same 3,000 paths of code, of which each
  release changes a tenth. The listing has 12 sites, with the images intact and all the code edited.
- Right: seconds. With the code intact, it takes 0.6 s.
- Got: a report after 121 s. With test/large.sh's 100 releases and 40 sites, it's 16 s against 0.3 s.

### Gaps that could hurt, for the owner to decide

Each was tried. Neither README.md nor NOTES.md warns of these:

- **A release list that's cut short is trusted,** even in the middle of a path. With `b2  db.php`
  cut to `b2  d`, the plan said `add www/d` and `remove www/db.php`.
- **`uploads "media"`, `uploads media, files` and `uploads media # customers` protect nothing,** as
  each is read as one folder's name. The plan said `remove www/media/old.png`.
- **A custom theme is taken for a listed one** if it has the same file names and a blank index.php.
  With index.php intact and the other two files edited, it got a plan with `add` and `remove`.
- **A listing whose lines end in CR alone is read as one file,** with exit code 0.

These are known, and may be deliberate:

- **An ignored file still gets `overwrite` or `merge`,** though the ticket says that it has no step.
  This is NOTES.md's open question.
- **One empty file can turn a healthy site into an unfinished upgrade.** A whole Quill 1.0 with an
  empty cache/index.html, which only 3.0-beta ships, got steps to the beta. `--to latest` then said
  "No plan: already past Quill 2.0." So can deleting a new `optional` file after a finished upgrade
  that kept old files.
- **A file that's still in use can be called obsolete,** if an upgrade stopped after adding its new
  files, or if a finished one with leftovers explains the same files.
- **A site on an unlisted release can be told "Nothing to do for Quill 2.0."** with no doubt, though
  it's behind. Its own files just show as edited.
- **A symbolic link is called missing, and gets `add`,** since README.md's command leaves it out.
- **`unblock` doesn't say that an upload is in the way,** and two plans can `add` one path.
- **A bundled plugin's plan overwrites files of the release around it.** If the plugin is behind
  that release, the only hint is `elsewhere`, and ignoring its folder takes that away.
- **A patch that brings back an older file** also gets the older upgrade's `overwrite` for it.
- **A site that's too small to find, or `uploads 20[12]9`,** leaves the upload folder unprotected.
