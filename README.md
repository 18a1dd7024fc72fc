# sitefiles

sitefiles is a command for support staff who have to find out what's installed in an old hosting
account. You give it a listing of the account's files, and the file lists of the releases that you
know. It finds each installation, names its release or its unfinished upgrade, and lists the edited,
missing, obsolete and unknown files. It can also plan the way to a release that you name. It only
reads the lists, and never touches the site.

To try it on a small example, run these from the top of this project:

    stet build
    tmp/main example/site.txt example/releases

```text
21 files, 3 installations

www/: Quillpress 2.0 (unfinished upgrade from 1.9)
  2 intact, 2 outdated, 2 edited, 1 missing, 1 obsolete, 1 unknown, 2 upload
  outdated   www/lib/login.php
  outdated   www/lib/version.php
  edited     www/config.php
  edited     www/themes/plain.css
  missing    www/lib/feed.php
  obsolete   www/lib/rss.php
  unknown    www/lib/x.php
  This may instead be a release that isn't in the lists.
  To finish the upgrade (2 files already copied):
    add        www/lib/feed.php
    overwrite  www/lib/login.php
    overwrite  www/lib/version.php
    merge      www/themes/plain.css
    remove     www/lib/rss.php

www/old/: Quillpress 1.9
  7 intact, 1 missing
  missing    www/old/themes/plain.css

www/plugins/snapgrid/: Snapgrid 1.0 or Snapgrid 1.1
  2 intact, 1 edited
  edited     www/plugins/snapgrid/snapgrid.php

Outside any installation
  1 unknown
  unknown    backup.sql
```

Here the site in www/ stopped partway through an upgrade, so its section ends with the steps that
would finish it. Before you take such steps on a real site, read
[what to check first](#before-you-remove-or-overwrite-a-file).

## Running it on an account

The built program is tmp/main, which you can copy to your PATH as `sitefiles`. It takes these
arguments:

    sitefiles [--all] [--uploads FOLDER]... [--ignore FOLDER]... [--to RELEASE]... LISTING RELEASES...

LISTING is a file, or `-` for standard input, with a fingerprint and a path on each line. This
makes one, from the top of the account:

    find . -type f -exec sha256sum {} + > ../listing.txt

Any hexadecimal fingerprint will do, if all the input uses the same kind. Each of RELEASES is a
release list, or a folder of them. A list has one or more sections like this, with paths relative
to where the product is installed. `uploads` lines are optional, and name customers' folders.

    release Quillpress 2.0
    uploads media
    5d41402abc4b2a76b9719d911017c592  index.php

One `uploads` line names one folder, and spaces are part of its name, as in `uploads My Photos`. For
two folders, write two lines. A line with `*` or `?` is refused, so write `uploads media` and not
`uploads media/*`. In `--uploads` and in files' paths, those two are ordinary characters.

A line such as `optional install.php` names one file that a site may do without, and holds for all
the product's releases. If the file is absent, it keeps its status, but no step puts it back. The
line is refused unless one of those releases ships that path.

A version is numbers with dots, and perhaps a dash and a label, which is a word and perhaps a
number. The numbers decide first. Versions with the same numbers rise in the order `dev`, `alpha`,
`beta`, `rc`, no label, `patch`, and then by the label's number, which is 0 if it's left out:

    2.0-dev5 < 2.0-alpha < 2.0-beta1 < 2.0-rc1 < 2.0 < 2.0-patch < 2.0-p1 < 2.0-p10 < 2.0.1-dev

`p` and `pl` are other spellings of `patch`. Capitals, a dot or a dash before the label's number,
and a final `.0` in the numbers are ignored, so 2.0-p1 and 2.0.0-PATCH.1 are one version. The report
spells it as its list does. Any other word or style is refused, since its place would be a guess.

`--uploads` names one more upload folder, and `--ignore` a folder to set aside. Each is spelled as
in the listing, and is refused if the listing lacks it. `--all` also lists the files that are
otherwise only counted. The exit code is 0 for a report, whatever it finds, 2 for bad input, 3 if
the report couldn't be written, and 141 if its reader went away, as after `| head`.

## Reading the report

| Status | The file | Step in an upgrade |
|-|-|-|
| intact | is the release's own (only counted) | |
| outdated | is an older release's version, unchanged | `overwrite` |
| newer | is from a later release | `merge` by hand, if the upgrade changes it |
| edited | has a release's path, but contents that no release has there | the same |
| missing | is in the release, but not the listing | `add` |
| blocked | is missing, and another file or folder is in the way | `unblock` by hand, then add it |
| elsewhere | differs or is absent, and is another installation's (only counted) | `leave`, if the upgrade changes it |
| missing or blocked | is absent, and optional | `skip`, if the upgrade changes it |
| obsolete | is an older release's, unchanged, and has been dropped | `remove`, last, unless `unblock` has moved it |
| disputed | would be obsolete, but another reported release or a plan's target has the path | |
| unknown | is none of these | |
| upload | is in an upload folder, and isn't the release's (only counted) | |
| ignored | is in a folder named by `--ignore` (only counted) | as without `--ignore`, but never `remove` |

Releases that explain a folder equally well are joined by "or". A line that holds for just some of
them ends with "(only if …)", and a count that differs is given as a range.

## Ignoring a folder

`--ignore www/cache` sets aside a folder that you've already looked at, with its subfolders. It may
be repeated, and the folders may overlap. Each of the listing's files there is `ignored`, in place
of any other status, even `upload`. It's counted last, under the same heading as before, and isn't
also another installation's `elsewhere`. Only `--all` lists it, after the uploads.

An ignored file never gets `remove`, and a plan that's left with no steps has nothing to do. **It
does keep `overwrite`, `merge` or `leave`,** so that the steps leave out no file of the new release.

The rest of the report is as without `--ignore`. So an installation in an ignored folder keeps its
heading, a file that's missing from there is still listed, and the count of files already copied and
the line about unlisted releases don't change.

## Planning the way to a release

`--to "Quillpress 2.0"` sets the target of that product's installations, and may be repeated for
other products. The version may have any accepted spelling. `--to latest` gives each product that
isn't named its highest release that isn't `dev`, `alpha`, `beta` or `rc`, if it has one. Naming a
product twice, or anything but a listed release, is refused. With `--to latest`, the example's
healthy old site gets a plan:

```text
www/old/: Quillpress 1.9
  7 intact, 1 missing
  missing    www/old/themes/plain.css
  To reach Quillpress 2.0:
    add        www/old/lib/feed.php
    add        www/old/themes/plain.css
    overwrite  www/old/index.php
    overwrite  www/old/lib/db.php
    overwrite  www/old/lib/login.php
    overwrite  www/old/lib/version.php
    remove     www/old/lib/rss.php
```

A plan takes the place of any "To finish the upgrade", and is one list even if releases are tied.
With no steps, it's `Nothing to do for Quillpress 2.0.` The rest of the report is as without `--to`,
except that an obsolete file is disputed if any plan's target has its path.

A plan *changes* a file if some release in the heading, even after "from", is earlier than the
target and lacks those contents there. For each of the target's files that isn't already right, the
first row that fits gives the step:

| The file | Step |
|-|-|
| is another installation's, or is absent and a nested one answers for it | `leave`, if the plan changes it |
| is absent and optional | `skip`, if the plan changes it |
| is absent | `add`, or `unblock` if something is in the way |
| is as a release before the target shipped it | `overwrite` |
| is anything else, even unknown or an upload | `merge`, if the plan changes it |

One of the installation's own files gets `remove` if a release before the target shipped it there,
and the target lacks the path. It's spared if it's ignored, or in an upload folder, or in the way of
any `unblock`, or if another installation needs the path. One with a plan needs its target's paths,
and any other needs those of all its reported releases.

Two kinds of installation get no plan, keep their usual steps, and end with a line. It's
`No plan: the product isn't certain.` if the heading names several products, or else
`No plan: already past Quillpress 2.0.` if every reported release is later than the target. For an
unfinished upgrade, that means the new release.

## Limits

### Before you remove or overwrite a file

**Check the release in the heading.**

- A finished upgrade with leftovers wins over a stopped one that explains the same files, so a file
  that's still in use can be called obsolete.
- Doubt a heading with many missing and many obsolete files. A few files from a later rewrite can
  decide it if the site keeps most of the rewrite's paths, or can make the rewrite an unfinished
  upgrade's new release, whose steps remove the older code. And a site that has lost most of its
  release, but kept more leftovers, is read as an older release or as an upgrade from one.
- One file from a later release, even an empty one, can make a healthy site look like an unfinished
  upgrade. So can deleting a file that an upgrade added, if it kept old files. The count of files
  already copied helps you to judge.
- A patch that brings back an older release's file can look like an unfinished upgrade from that
  release, whose steps overwrite the file without warning. That upgrade is reported too, or alone if
  the older release left other files behind.
- A release that isn't in the lists is reported as the listed one that fits best, and may be told
  "Nothing to do". Often it's reported as an unfinished upgrade. The line "This may instead be a
  release that isn't in the lists." appears only if such an upgrade changes an edited file, whatever
  a plan's steps are, so a site without that line may be healthy too.
- An unlisted theme or plugin can be taken for a listed one with the same file names or library. One
  stray file can turn a product into its larger edition.

**Check the input.**

- Lists are trusted as written. Nothing warns of a list that's cut short, has extra spaces before
  its paths or was made from the wrong folder, or of lines that end in CR alone. Other capitals or a
  comment in a heading make another product.
- Quotes, commas, comments, brackets and braces in an `uploads` line are part of the folder's name.
  So `uploads "media"` doesn't protect media, and `uploads 20[12]9` doesn't protect 2019.
- Capitals count in paths, and so does the way that an accent is encoded. A file that's renamed only
  in its capitals gets `add` and then `remove`, which loses it on a disk that ignores case. And
  `uploads media` doesn't protect Media.
- The version 1.05 is read as 1.5, so it comes after 1.1.
- A file that the listing leaves out is called missing, and may get `add`. The `find` command above
  leaves out symbolic links and unreadable files, so check that nothing is there.

**Check whose file it is.**

- A site that isn't found has no protection for its uploads. Name their folders with `--uploads`.
- A nested installation may really be a part of the site around it, so check that the site doesn't
  run on the files in its plan.
- A bundled plugin's plan follows its own target. It removes no path that the release around it
  needs, but may overwrite that release's files, so check that the two versions go together.
- `unblock` doesn't say if what's in the way is an upload, or another installation's file.
- Two upgrades or plans may both `add` one path, and the second copy would replace the first.

### What can be missed, or found by mistake

- Ten unchanged files that are unique to a product are always enough to find it, even if they come
  from different releases or are only a stray copy. A file is unique if only that product ships its
  contents, and only at that path.
- With nine or fewer, the unchanged files have to outnumber those that are missing from one release.
  If none is unique, it takes more than three different ones for each that's missing. Edited files
  count on neither side. The files of anything smaller are listed as unknown.
- A small site that bundles a plugin can be missed if it has no unique file and has lost a file of
  its own, or if the plugin has changed to a release that isn't listed.
- One stray file beside a plugin or library can be enough to report a product that bundles it. It
  may be any unique file, or even a blank index.php if the product has no other.
- A nested installation that has lost most of its own files can be read as a part of the site around
  it, and those that are left are then unknown.
- Stray files can turn a site's subfolder into a false installation. One is enough if the subfolder
  is then a whole release, has its product's upload folder or is a bundled plugin.
- An upgrade isn't called unfinished if only a bundled plugin's files are left to copy. If a count
  has `elsewhere`, list those files with `--all`, and check that the plugin has the version that the
  site needs. Ignoring the plugin's folder takes its files out of that count.

### Time

A run usually takes seconds, but **a site whose code is all edited can take minutes** if hundreds of
releases tie. With 500 releases of 3,000 files, each such site takes about 12 seconds.

Otherwise, time grows with the number of files that many products ship, times the number of those
products, and each file is weighed by every installation around it. The order of the lines hardly
matters, and more releases add little, unless each one renames all of a product's own files.

| Account | Time |
|-|-|
| 552,000 files, against 5,100 releases | about 2 seconds, in 310 to 360 MB |
| 8,000 folders with a blank index.php, against 2,000 plugins with 40 releases each | about 4 seconds |
| 200 plugins with a library of 200 files, against 300 that ship it | about 3 seconds |
| 600 add-ons in one folder, with 72,000 files in and below it | about 4 seconds |

## What's proved, and what's tested

The proofs hold for every input. They don't rule out a crash, or a run that never ends. The rules
are numbered as in NOTES.md.

**The proofs take the report's headings as given.** Apart from the rule of ten unique files, none
says that a site is found, and none says that its release is the right one. If a site is missed, its
upload folders and the files that it needs aren't protected.

**Proved of the whole analysis** (src/explain.stet), from the input, once it's been read, to the
statuses and steps. All of it holds with `--ignore` too.

- Each listed file comes out exactly once, with at most one owner (1).
- A folder with ten unique files is reported as that product, perhaps in a tie, and nothing in its
  upload folders is obsolete (6).
- An installation gets a plan just when its heading names one product, which has a target, and not
  all its releases are later than that.
- A file whose fingerprint is in no release is never outdated or obsolete (2).
- `overwrite` and `remove` only name a file that's just as an earlier release shipped it there (2).
- No file is obsolete, or gets `remove`, if it's in an `--uploads` folder or a reported
  installation's upload folder, or if any installation needs its path. Nor is it obsolete if any
  reported release ships its path (3).
- `remove` never names a path at, above or below one that gets `add` or `unblock`.
- `add` never names a listed file, or a path that a listed file is in the way of.
- An optional file never gets `add` or `unblock` from its own product (11).
- A plan or an unfinished upgrade leaves out no file of the new release (5):
  - An absent file gets `add` or `unblock`, unless it's optional or a nested installation answers
    for it.
  - The installation's own copy from an older release gets `overwrite`.
  - Any other file that isn't right gets `merge`, `leave` or `skip`, if the plan or upgrade
    changes it.
- The ignored files are just the listing's files in the `--ignore` folders, and none gets `remove`.
  Ignoring changes no installation or release (12).

**Proved of the command** (src/main.stet): once it has read an `uploads` line with `*` or `?`, it
makes no report (9).

**Proved of one stage.** It's only tested that each stage is given the right input, and that its
answer is used.

- An `uploads` line is either refused, or its folder is kept for that product.
- Each product's releases are sorted by version, whatever order the lists give them in. A patch
  comes after the release that it patches, if their numbers are spelled alike (8). The rest of the
  order is only tested.
- Ties are kept (4). Releases that score the same are reported together, and so are upgrades, if
  they qualify as NOTES.md's other rules say. If the folder compares alike with two releases in a
  row, and both or neither are mostly missing with more obsolete files than intact ones, neither is
  chosen alone. A product with as many files as the winner is scored against it, unless it can spare
  the files that they share. Comparing and scoring are only tested.
- Ignoring a file changes no owner, and no status or step of any other path. It takes away no step
  but that file's `remove` (12).
- Each file is sorted under its owner, and each line about it has a status or step that it was
  given. Every step gets a line. So does every status that needs attention, unless the file is
  ignored.
- The line about unlisted releases stands above the steps just when an unfinished upgrade changes an
  edited file. It doesn't alter the steps (7).

**Only tested:**

- Reading the files and options, including how paths and versions are spelled, and choosing targets.
- Finding a site that has nine unique files or fewer, and telling a nested installation from a part
  of the one around it. That includes finding a site whose bundled plugin has been upgraded (13).
- That the order of the input's lines changes nothing (14), and how long a run takes.
- Which release is best, and which installation owns a file.
- The statuses and steps that the proofs leave open. No proof says that a dropped file *is* called
  obsolete or gets `remove`, or that `add` names only the new release's files.
- That `--to` and `optional` leave the rest of the report alone (10, 11).
- That an ignored file is counted once, and has no status line without `--all`.
- The printed report: its headings, counts and wording, that each list of steps is printed under its
  heading, and "Nothing to do" and "No plan". The same goes for error messages and exit codes.

`stet prove` checks the proofs, and `stet test --scripts` runs these tests:

- A slow model of the whole program (src/model.tests) has to give the same report, word for word, on
  thousands of random accounts (src/accounts.tests). Those have forks, bundled plugins, nested and
  half-uploaded sites, rewrites and moved files, with optional files, `--uploads`, `--ignore` and
  targets. The command itself is compared with the model too, with every kind of version label.
- src/rules.tests checks the rules in those accounts' reports without the model, and follows each
  upgrade's and plan's steps. `stet test --only "rule 3:"` runs the tests of one rule.
- src/planted.tests builds sites with stray files, an upgraded plugin or a stopped upgrade, and
  expects to find them. src/finding.tests and src/report.tests have worked cases.
- src/costs.tests limits memory and work, and the scripts in test/ run the built program on the
  first three accounts under "Time" above.
