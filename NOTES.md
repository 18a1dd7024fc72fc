# Notes

## Rules that always hold
1. Every file in the listing is accounted for once, and belongs to at most one installation.
2. A file is only called outdated or obsolete, or gets `overwrite` or `remove`, if an earlier
   release shipped those very contents there. For a plan's steps, that means earlier than its
   target. So a file whose fingerprint matches no release is never given up.
3. No file is called obsolete, or gets `remove`, if it's in a customer's upload folder or if any
   installation needs its path. One with a plan needs its target's paths, and any other needs those
   of all its reported releases. Nor is a file obsolete while any reported release has its path. An
   unfinished upgrade's reported release is the new one.
4. Releases that explain the listing equally well are reported together.
5. Following an upgrade's steps, or a plan, gives every file of the new release, apart from those
   that someone changed, that another installation answers for, or that are optional and absent. If
   the upgrade or plan changes one of those, a step says so. That holds in ignored folders too.
6. A folder with ten unchanged files that are unique to a product is always reported as an
   installation of it, and rule 3 covers its upload folders.
7. The line "This may instead be a release that isn't in the lists." is printed just when an edited
   file would get the step `merge` without `--to`. It changes no heading, status or step.
8. Any two versions that are accepted are in the order that README.md gives, whatever order the
   lists give them in, so no step takes a patched file back to the release that it patches. A file
   that's also an older release's counts as that one's, as README.md's limits say.
9. An `uploads` line with a pattern, which is a `*` or a `?` anywhere, never leads to a report.
10. `--to` changes no heading, owner, count or status, except that an obsolete file is disputed if
    any plan's target has its path.
11. An absent optional file never gets `add` or `unblock`. `optional` lines change nothing but
    steps.
12. `--ignore` changes no installation, release or owner, no count of files already copied, and no
    status or step of any path but the listing's files in its folders. Those are counted as
    `ignored`, and have only the steps that rule 5 needs.
13. Upgrading a bundled plugin to a listed release never hides a site whose own files are intact, if
    one of them is unique.
14. The order of the input's lines never changes a report.

## Other rules
README.md says how many files it takes to find an installation, and gives the statuses and steps.

### Finding installations
- A nested installation *answers for* every path that any release of its product has, so an absent
  file there isn't missing from the folder around it. In deciding whether that folder is an
  installation, a subfolder with an intact release of another product answers too, even if it isn't
  reported as that product.
- The files that a folder shares with a nested installation of another product count towards finding
  it, if it has a unique file. A file that a nested installation of the same product has never does,
  even if it's a library's too. Neither kind counts in ranking the products in one folder.
- A folder *gives way*, and isn't an installation, if one further out has some of its unchanged
  files and all three of these hold. The outer one has to have enough files to be found, and for
  that only intact releases answer for what's absent. A folder *stands alone* if it has its
  product's upload folder, or is a whole release. Edits don't stop a release from being whole.
  - **The outer one is stronger.** It has more unchanged files, or is a whole release. A folder that
    stands alone gives way only to more files of the same product.
  - **Little is left over.** The folder's *strays*, which are its unchanged files that the outer one
    lacks, are too few to be found. A folder that stands alone may have none.
  - **It isn't a bundled plugin,** or else the two have just the same unchanged files. A bundled
    plugin is another product, and the outer one ships some of their common files only along with a
    whole release of it.
- In one folder, the product with the most unchanged files takes them, and the others are weighed
  again on what's left. If several have equally many and need the same files to be found at all,
  their best releases are compared, and ties are joined by "or". A product that's found without the
  shared files leaves them to one that isn't.

### Choosing releases
- The best release explains the most files, as its own or as an older release's leftovers. Then the
  most intact files win, and then the fewest missing.
- A release isn't chosen on its own, or as an upgrade's start, if an older one matches all the same
  files and more. Nor is it if more than half of its files are missing, and it would have more
  obsolete files than intact ones. For that count, an edited file isn't missing, an absent optional
  one is, and a leftover in an upload folder isn't obsolete if the product itself declares the
  folder.
- An upgrade is unfinished if some file is only the old release's, some file is only the new one's,
  and something is left to copy. If one release explains as many files, it's preferred, unless the
  upgrade accounts for both its leftovers and its missing files. A mixture is never read as a
  rollback.

### Statuses and steps
- A file that several installations could claim goes to the one that knows it best, and then to the
  innermost. So a bundled plugin is reported on its own, and an unknown file under the nearest
  installation around it. In one folder, an installation that has the file intact, or else ships its
  path, comes first. Otherwise it's the one that's listed first.
- No upload folder is guessed from its name. One that any release of a product declares holds for
  all its releases, and a file that the reported release ships there is checked like any other.
- An edited file that the new release drops is still called edited.
- An `unblock` that a plan or an `optional` line has done away with spares no file from `remove`.
- An absent file in an ignored folder is still `elsewhere` if a nested installation answers for it.
- A heading that names several products gets "No plan" only if one of them has a target.

### Input
- `--to` takes a product's name as its list spells it, capitals included. Naming a product twice is
  refused even for the same release, but `--to latest` may be repeated.
- An `optional` line's path is spelled like any other, but spaces around it are ignored. It's never
  a pattern or a folder.
- A release that has no files is refused, as is one that's listed twice, in any spelling.
- Paths use `/`. `./` and doubled slashes are ignored, and `..` is refused. Control characters and
  bytes that aren't UTF-8 print as `\xNN`, and a backslash is doubled.
- Blank lines and lines that begin with `#` are skipped. Any other line that can't be read stops the
  run, as do a NUL byte and two fingerprints for one path.
- A folder of release lists is read with its subfolders, apart from names that begin with a dot.
