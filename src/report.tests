import ./explain
import ./samples { catalog_of, files_of }

fn reported(releases: [Str], site: Str) -> Text {
  known = catalog_of(releases)
  render(explain.explain(files_of(site), known, []), known, false).trim_end()
}

test "installations come in order of folder, and files in order of status and path" {
  releases = ["Q 1: a=1 b=2 x=3 up/", "Q 2: a=4 b=2 up/", "P 1: p=5"]
  site = "z=e q/z=e q/y=e q/x=3 q/p/p=5 q/b=e q/a=4 q/up/cat=e"
  expect reported(releases, site) == """
    8 files, 2 installations

    q/: Q 2
      1 intact, 1 edited, 1 obsolete, 2 unknown, 1 upload
      edited     q/b
      obsolete   q/x
      unknown    q/y
      unknown    q/z

    q/p/: P 1
      1 intact

    Outside any installation
      1 unknown
      unknown    z
    """
}

test "what depends on the release says so" {
  expect reported(["Q 1: a=1 b=2", "Q 2: a=1 b=2 c=3"], "a=1 b=e c=e") == """
    3 files, 1 installation

    ./: Q 1 or Q 2
      1 intact, 1 to 2 edited, 0 to 1 unknown
      edited     b
      edited     c  (only if Q 2)
      unknown    c  (only if Q 1)
    """
}

test "missing files are listed for the releases that ship them" {
  expect reported(["Q 1: a=1 b=2 c=3 m=4 x=5", "Q 2: a=1 b=2 c=3 m=4 y=6"], "a=1 b=2 c=3") == """
    3 files, 1 installation

    ./: Q 1 or Q 2
      3 intact, 2 missing
      missing    m
      missing    x  (only if Q 1)
      missing    y  (only if Q 2)
    """
}

test "an unfinished upgrade lists its steps, and never overwrites an edit" {
  releases = [
    "Q 1: done=1 stale=2 mine=3 config=4 gone=5 kept=6 same=7",
    "Q 2: done=8 stale=9 mine=a config=4 fresh=b cache/c=c same=7",
  ]

  expect reported(releases, "done=8 stale=2 mine=e config=e gone=5 kept=e same=7 cache=e") == """
    8 files, 1 installation

    ./: Q 2 (unfinished upgrade from 1)
      2 intact, 1 outdated, 3 edited, 1 missing, 1 blocked, 1 obsolete, 1 unknown
      outdated   stale
      edited     config
      edited     kept
      edited     mine
      missing    fresh
      blocked    cache/c
      obsolete   gone
      unknown    cache
      To finish the upgrade (1 file already copied):
        unblock    cache/c
        add        fresh
        overwrite  stale
        merge      mine
        remove     gone
    """
}

test "a step that only one possible target needs says so" {
  releases = ["Q 1: a=1 b=1 c=1", "Q 2: a=2 b=2 c=1", "Q 3: a=2 b=2 c=3"]
  expect reported(releases, "a=2 b=1 c=1") == """
    3 files, 1 installation

    ./: Q 2 (unfinished upgrade from 1) or Q 3 (unfinished upgrade from 1)
      1 to 2 intact, 1 to 2 outdated
      outdated   b
      outdated   c  (only if Q 3)
      To finish the upgrade (1 file already copied):
        overwrite  b
        overwrite  c  (only if Q 3)
    """
}

test "an upgrade leaves a bundled plugin's files to the plugin" {
  releases = ["Q 1: a=1 b=2 p/p=3", "Q 2: a=4 b=5 p/p=6", "P 1: p=7"]
  expect reported(releases, "a=4 b=2 p/p=7").contains("    overwrite  b\n    leave      p/p\n")
}

expect reported(["Q 1: a=1"], "") == "0 files, 0 installations"
