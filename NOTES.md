# Notes

## Rules that always hold
1. Every file in the listing is accounted for once, and belongs to at most one installation.
2. A file whose fingerprint matches no release is never called safe to overwrite, or obsolete.
3. Nothing in a customer's upload folder is ever called obsolete.
4. Releases that explain the listing equally well are reported together.
5. A file that a reported release still ships is never called obsolete. For an unfinished upgrade,
   that means the new release.
6. Following an upgrade's steps, or a plan, gives every file of the new release, apart from those
   that someone changed, that another installation answers for, or that are optional and absent. If
   the upgrade or plan changes one of those, a step says so. That holds in ignored folders too.
7. A folder with ten unchanged files that are unique to a product is always reported as an
   installation of it, and rule 3 covers its upload folders.
8. The line "This may instead be a release that isn't in the lists." is printed just when an edited
   file would get the step `merge` without `--to`, and changes no heading, status or step.
9. Any two versions that are accepted are in the order that README.md gives, whatever order the
   lists give them in, so no step takes a patched file back to the release that it patches. A file
   that's also an older release's counts as that one's, as README.md's limits say.
10. An `uploads` line with a pattern, which is a `*` or a `?` anywhere, never leads to a report.
11. A plan only overwrites or removes a file that a release before its target shipped there.
12. No step removes an upload, or a path that any installation needs. One with a plan needs its
    target's paths, and any other needs those of all its reported releases.
13. `--to` changes no heading, owner, count or status, except that an obsolete file is disputed if
    any plan's target has its path.
14. An absent optional file never gets `add` or `unblock`. `optional` lines change nothing but steps.
15. `--ignore` changes no installation, release or owner, no count of files already copied, and no
    status or step of any path but the listing's files in its folders. Those are counted as
    `ignored`, and have only the steps that rule 6 needs.
16. Upgrading a bundled plugin to a listed release never hides a site whose own files are intact, if
    one of them is unique.
17. The order of the input's lines never changes a report.

## Other rules
- If none of a folder's unchanged files is unique to the product, as a license isn't, an
  installation takes more than three different ones for each missing file.
- In deciding whether a folder is an installation, an absent file isn't missing if a nested
  installation answers for it. For rule 16, a subfolder that has an intact release of another
  product answers in the same way, even if it isn't reported as that product.
- The files that a folder shares with a nested installation of another product count towards finding
  it, if it has a unique file. A file that a nested installation of the same product has never does,
  even if it's a library's too. Neither kind counts in ranking the products in one folder.
- A folder isn't an installation if one further out has all its unchanged files, and more, and is
  either the same product, or ships those files without bundling a whole release, as with a shared
  library. If the outer one has no more, it wins only if it's a whole release, edits aside. But a
  folder that's a whole release itself, or has its product's upload folder, gives way only to more
  files of the same product. The outer one has to have enough files to be found, and for that only
  intact releases further in answer for what's absent.
- A folder also gives way if it has unchanged files that the outer one lacks, when those alone are
  too few to be found. The outer one must have more unchanged files, or be a whole release, edits
  aside. That doesn't apply to a whole release, a folder that has its product's upload folder, or a
  bundled plugin. That's another product whose common files the outer one ships, at least in part,
  only along with a whole release of it.
- In one folder, the product with the most unchanged files takes them, and the others are weighed
  again on what's left. If several have equally many and need the same files to be found at all,
  their best releases are compared, and ties are joined by "or". A product that's found without the
  shared files leaves them to one that isn't.
- The best release explains the most files, as its own or as an older release's leftovers. Then the
  most intact files win, and then the fewest missing.
- A version that isn't in the lists is scored like any other folder, so it may be reported as a
  listed release or as an unfinished upgrade, and isn't always doubted. README.md gives the limit.
- A release isn't chosen on its own, or as an upgrade's start, if an older one matches all the same
  files and more. Nor is it if more than half of its files are missing, and it would have more
  obsolete files than intact ones. It may still be an upgrade's new release. For that count, an
  edited file isn't missing, an absent optional one is, and a leftover in one of the product's own
  upload folders isn't obsolete. `--uploads` and `--ignore` don't change it.
- An upgrade is unfinished if some file is only the old release's, some file is only the new one's,
  and something is left to copy. If one release explains as many files, it's preferred, unless the
  upgrade accounts for both its leftovers and its missing files.
- One file from a later release is enough for an unfinished upgrade, even if someone only copied it
  in. So is a deleted file that a finished upgrade added, if that upgrade kept old files. The count
  of files already copied lets staff judge.
- A mixture is always read as going from the older release to the newer one, never as a rollback.
- A file that several installations could claim goes to the one that knows it best, and then to the
  innermost. So a bundled plugin is reported on its own, and an unknown file under the nearest
  installation around it. In one folder, an installation that has the file intact, or else ships its
  path, comes first. Otherwise it's the one that's listed first.
- A nested installation answers for every path that any release of its product has, even if the
  file is absent.
- Upload folders are declared in a release list or named by staff. None is guessed from its name.
- An upload folder that any release of a product declares holds for all its releases. A file that
  the reported release ships there is checked like any other.
- A file gets no `remove` if it's in the way of any `unblock` in the report, since that step moves
  it. An `unblock` that a plan or an `optional` line has done away with spares nothing.
- A target's file that another installation has or answers for gets no step, unless the plan changes
  it. If it does, the step is `leave`, even for an optional file.
- An ignored file isn't also counted or listed as another installation's `elsewhere`. An absent one
  still is, since only the listing's files are ignored.
- An edited file that's ignored still brings rule 8's line, as it still gets `merge`.
- A heading that names several products gets "No plan" only if one of them has a target.
- `--to` takes a product's name as its list spells it, capitals included. Naming a product twice is
  refused even for the same release, but `--to latest` may be repeated.
- An `optional` line's path is spelled like any other, but spaces around it are ignored. It's never
  a pattern or a folder.
- An edited file that the new release drops stays edited, and no step removes it.
- A release that has no files is refused, as is one that's listed twice, in any spelling.
- Paths are case-sensitive, and use `/`. `./` and doubled slashes are ignored, and `..` is refused.
  Control characters and bytes that aren't UTF-8 print as `\xNN`, and a backslash is doubled.
- Blank lines and lines that begin with `#` are skipped. Any other line that can't be read stops the
  run, as do a NUL byte, two fingerprints for one path, and an `--uploads` or `--ignore` folder that
  the listing lacks.
- A folder of release lists is read with its subfolders, apart from names that begin with a dot.
