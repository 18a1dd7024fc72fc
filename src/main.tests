// These tests run the real main on a simulated machine, to try its options, input and exit codes.
// What the report says is tried in report.tests and finding.tests.
import random
import server/scenarios { CommandResult, run_command, start_command, write_file }
import ./accounts {
  Account, checksum_lines, each_account, each_ignoring_account, each_targeted_account,
}
import ./model

fn with_tool(scene: fn()) {
  scenarios.run(
    main,
    autostart: false,
    files: [
      ("site", "a1  ./index.php\nb1  ./pics/cat.png\n"),
      ("known/quill/1.list", "release Quill 1\na1  index.php\n"),
      ("known/shop.list", "release Shop 1\nc1  shop.php\n"),
      ("known/.git/HEAD", "not a release list"),
    ],
    scene,
  )
}

fn report(findings: Str) -> Text { "2 files, 1 installation\n\n./: Quill 1\n  {findings}\n" }

fn refusal(message: Str) -> CommandResult {
  CommandResult { exit_code: 2, stderr: "sitefiles: {message}\n" }
}

// Runs the command on a listing and one release list.
fn run_on(site: Str, releases: Str, options: Str = "") -> CommandResult {
  write_file("site.txt", site)
  write_file("releases.txt", releases)
  run_command("{options} site.txt releases.txt")
}

// The README's examples, and the slow model.

const readme: [u8] = embed "../README.md"
const example_site: [u8] = embed "../example/site.txt"
const example_quillpress: [u8] = embed "../example/releases/quillpress.txt"
const example_snapgrid: [u8] = embed "../example/releases/snapgrid.txt"

test "the example prints what the README shows" with scenarios {
  with_tool(() => {
    write_file("example", example_site)
    write_file("quillpress", example_quillpress)
    write_file("snapgrid", example_snapgrid)
    printed = run_command("example quillpress snapgrid").stdout
    expect readme.contains("```text\n{printed}```")

    planned = run_command("example quillpress snapgrid --to " + each("latest", `"Quillpress 2.0"`))
    expect readme.contains("```text\n{planned.stdout.split_text("\n\n").list()[2]}\n```")
  })
}

// This goes from the text of the lists and the options to the text that's printed.
test "the command prints the slow model's report" (seed: u64, lists_all: Bool) with scenarios {
  account = Account.random(seed)
  uploads = account.named_uploads.map(folder => " --uploads ./{folder}").join("")
  with_tool(() => {
    write_file("site", checksum_lines(account.site))
    write_file("lists", account.release_lists())
    expect run_command("site lists{uploads}{if lists_all { " --all" } else { "" }}")
      == CommandResult { stdout: model.expected_report(account, lists_all) }
  })
}

// The model knows which release came first, and never reads a version.
test "rule 8: upgrades go forward, whatever the labels and the lists' order" (seed: u64)
    with scenarios {
  with_tool(() => each_account(seed, plain => {
    account = plain.with_labels(seed)
    var sections = account.release_sections(), rng = random.new(seed)
    rng.shuffle(edit sections)
    split = rng.between(0, sections.size)
    write_file("site", checksum_lines(account.site))
    write_file("first", sections[..split].join(""))
    write_file("second", sections[split..].join(""))
    uploads = account.named_uploads.map(folder => " --uploads {folder}").join("")
    expect run_command("site first second{uploads}")
      == CommandResult { stdout: model.expected_report(account, false) }
  }))
}

test "the command prints the slow model's plans, whatever the labels" (seed: u64) with scenarios {
  with_tool(() => each_targeted_account(seed, plain => {
    account = plain.with_labels(seed)
    options = account.named_uploads.map(folder => "--uploads {folder}")
      + account.target_names().map(name => "--to \"{name}\"")
    expect run_on(checksum_lines(account.site), account.release_lists(), options.join(" "))
      == CommandResult { stdout: model.expected_report(account, false) }
  }))
}

test "the command ignores what the slow model does" (seed: u64) with scenarios {
  with_tool(() => each_ignoring_account(seed, account => {
    options = account.named_uploads.map(folder => "--uploads {folder}")
      + account.ignored.map(folder => "--ignore ./{folder}")
      + account.target_names().map(name => "--to \"{name}\"")
    expect run_on(checksum_lines(account.site), account.release_lists(), options.join(" "))
      == CommandResult { stdout: model.expected_report(account, false) }
  }))
}

// Reading the listing and the release lists.

test "the listing comes from a file or from standard input" with scenarios {
  with_tool(() => {
    expect run_command("site known")
      == CommandResult { stdout: report("1 intact, 1 unknown\n  unknown    pics/cat.png") }
    expect run_command("- known/shop.list", input: "# a note\r\n\r\nc1  a/shop.php\r\n").stdout
      == "1 file, 1 installation\n\na/: Shop 1\n  1 intact\n"
  })
}

test "a bad listing is refused, with its line" with scenarios {
  with_tool(() => {
    expect run_command("nowhere known") == refusal("nowhere: no such file or folder")
    expect run_command("- known", input: "a1  a\n\noops\n")
      == refusal("standard input:3: expected a hexadecimal fingerprint, a space and a path")
  })
}

test "a listing may have comments, CR LF, repeated lines and any spelling of a path"
    with scenarios {
  listing = "# made by hand\r\n\r\nA1 *./index.php\r\nb1  .//db.php\r\nb1  db.php\r\n"
    + "ee  feed.php\r\n\\ef  odd\\nname\r\n"
  with_tool(() => {
    write_file("known/quill/1.list", "# Quill\nrelease Quill 1.0\na1  index.php\nb1  db.php\n")
    write_file("known/quill/2.list", "release Quill 1.1\na1  index.php\nb1  db.php\nc1  feed.php\n")
    expect run_command("- known", input: listing) == CommandResult {
      stdout: """
        4 files, 1 installation

        ./: Quill 1.0 or Quill 1.1
          2 intact, 0 to 1 edited, 1 to 2 unknown
          edited     feed.php  (only if Quill 1.1)
          unknown    feed.php  (only if Quill 1.0)
          unknown    odd\\x0aname

        """,
    }
  })
}

test "a path's second fingerprint, or one of another length, is refused" with scenarios {
  releases = "release Quill 1.0\na1  index.php\nb1  db.php\n"
  with_tool(() => {
    expect run_on("a1  www/index.php\nb1  www/db.php\na2  ./www/index.php\n", releases)
      == refusal("site.txt:3: this path was already listed with another fingerprint")
    expect run_on("a1a1  www/index.php\n", releases) == refusal(
      "site.txt:1: this fingerprint's length differs from the others: use one hash for all input"
    )
  })
}

test "a listing from sha256sum --zero is refused" with scenarios {
  with_tool(() => {
    expect run_command("- known", input: concat(["a1  index.php", [0], "b1  cat.png", [0]]))
      == refusal("standard input:1: a line can't have a NUL byte: is this damaged, or from --zero?")
  })
}

test "input with zeros written over any part of it is refused" (at: u8, size: u8) with scenarios {
  with_tool(() => {
    for (name, text) in [
      ("listing", "# a note\na1  index.php\n\nb1  pics/cat.png\n"),
      ("list", "# a note\nrelease Q 1\nuploads pics\na1  index.php\nc1  c.php\n"),
    ] {
      var damaged = copy text.bytes
      start = Int(at) % damaged.size
      for edit byte in damaged[start..min(start + 1 + Int(size) % 16, text.size)] { byte = 0 }
      write_file(name, damaged)
    }

    expect run_command("listing known").exit_code == 2
    expect run_command("site list").exit_code == 2
  })
}

test "bad release lists are refused" with scenarios {
  with_tool(() => {
    expect run_command("site").exit_code == 2
    expect run_command("site nowhere") == refusal("nowhere: no such file or folder")
    write_file("list", "")
    expect run_command("site list") == refusal("no releases were given")
    write_file("list", "release Empty 1\n")
    expect run_command("site list") == refusal("list: the last release has no files")
    write_file("list", "a1  a\n")
    expect run_command("site known list")
      == refusal(`list:1: expected "release NAME VERSION" before any files`)
    write_file("list", "release Long 1\na1a1  a\n")
    expect run_command("site list").stderr.contains("site:1: this fingerprint's length differs")
  })
}

// Versions.

// The second release fixes login.php and adds csrf.php, and the site has stopped on the way to it.
fn run_on_half_fixed(vulnerable: Str, fixed: Str) -> CommandResult {
  site = "a1  www/index.php\nb2  www/lib/login.php\nc1  www/lib/version.php\nd2  www/lib/csrf.php\n"
  run_on(site, """
    release Quill {vulnerable}
    a1  index.php
    b1  lib/login.php
    c1  lib/version.php
    release Quill {fixed}
    a1  index.php
    b2  lib/login.php
    c2  lib/version.php
    d2  lib/csrf.php
    """)
}

test "rule 8: an upgrade to a patch, or from dev to beta, isn't read backward" with scenarios {
  (earlier, later) = each(("2.4.3", "2.4.3-p1"), ("2.0-dev", "2.0-beta1"))
  with_tool(() => {
    expect run_on_half_fixed(earlier, later) == CommandResult {
      stdout: """
        4 files, 1 installation

        www/: Quill {later} (unfinished upgrade from {earlier})
          3 intact, 1 outdated
          outdated   www/lib/version.php
          To finish the upgrade (2 files already copied):
            overwrite  www/lib/version.php

        """,
    }
  })
}

test "rule 8: each kind of label has its place, and is spelled as its list has it" with scenarios {
  rising = [
    "2.0-dev5", "2.0-alpha", "2.0-RC1", "2.0", "2.0-patch", "2.0-PL.2", "2.0.0-p10", "2.0.1-dev",
  ]

  releases =
    [6, 3, 0, 7, 4, 2, 5, 1].map(at => "release Quill {rising[at]}\na{at}  a.php\nb{at}  b.php\n")

  var site = "", expected = "14 files, 7 installations\n"
  for at in 1..rising.size {
    site.add("a{at}  s{at}/a.php\nb{at - 1}  s{at}/b.php\n")
    expected.add("""

      s{at}/: Quill {rising[at]} (unfinished upgrade from {rising[at - 1]})
        1 intact, 1 outdated
        outdated   s{at}/b.php
        To finish the upgrade (1 file already copied):
          overwrite  s{at}/b.php

      """)
  }

  with_tool(() => {
    expect run_on(site, releases.join("")) == CommandResult { stdout: expected }
  })
}

test "a label whose place would be a guess is refused, with the accepted words" with scenarios {
  with_tool(() => {
    expect run_on_half_fixed("2.4.3", "2.4.3-" + each("sp1", "a", "pre", "final")) == refusal(
      "releases.txt:5: a version must look like 2, 2.0.1 or 2.0-rc1, "
        + "and a label's word must be dev, alpha, beta, rc, patch, p or pl"
    )
  })
}

test "two spellings of one patch are a release that's listed twice" with scenarios {
  with_tool(() => {
    expect run_on_half_fixed("2.4.3-p1", "2.4.3-patch.1")
      == refusal("releases.txt:5: this release was already listed")
  })
}

// Upload folders.

test "--uploads names an upload folder, and --all lists every file" with scenarios {
  with_tool(() => {
    expect run_command("site known --uploads ./pics/").stdout == report("1 intact, 1 upload")
    expect run_command("site known --uploads pics --all").stdout
      == report("1 intact, 1 upload\n  intact     index.php\n  upload     pics/cat.png")
    expect run_command("site known --uploads pic")
      == refusal("--uploads pic: the listing has no such folder")
  })
}

test "--uploads and --ignore can name a folder whose name isn't UTF-8" with scenarios {
  with_tool(() => {
    write_file("site", concat(["a1  index.php\nb1  caf", [0xe9], "/cat.png\n"]))
    typed = system.decode_file_name(concat(["caf", [0xe9]]))
    expect run_command("site known --uploads {typed}").stdout == report("1 intact, 1 upload")
    expect run_command("site known --ignore {typed}").stdout == report("1 intact, 1 ignored")
  })
}

// The first release ships a sample in the customer's folder, and the second drops it.
fn run_on_dropped_sample(declared: Str, folder: Str) -> CommandResult {
  site = "a2  www/index.php\nb1  www/b.php\ne1  www/{folder}/sample.jpg\nee  www/{folder}/cat.jpg\n"
  run_on(site, """
    release Quill 1
    uploads {declared}
    a1  index.php
    b1  b.php
    e1  {folder}/sample.jpg
    release Quill 2
    uploads {declared}
    a2  index.php
    b2  b.php
    """)
}

const pattern_message = "an upload folder can't have * or ?: name the folder itself"

test "rule 9: an `uploads` line with a pattern is refused, with its line" with scenarios {
  (pattern, folder) = each(("media/*", "media"), ("20??", "2019"))
  with_tool(() => {
    expect run_on_dropped_sample(pattern, folder) == refusal("releases.txt:2: {pattern_message}")
  })
}

test "a space is part of a folder's name, as are * and ? outside `uploads` lines" with scenarios {
  odd = each("why?", "a*")
  site = """
    a2  www/index.php
    b1  www/b.php
    e1  www/My Photos/sample.jpg
    ee  www/My Photos/cat.jpg
    e2  www/{odd}/sample.jpg
    """

  releases = """
    release Quill 1
    uploads My Photos
    a1  index.php
    b1  b.php
    e1  My Photos/sample.jpg
    e2  {odd}/sample.jpg
    release Quill 2
    uploads My Photos
    a2  index.php
    b2  b.php
    """

  with_tool(() => {
    expect run_on(site, releases, "--uploads www/{odd}") == CommandResult {
      stdout: """
        5 files, 1 installation

        www/: Quill 2 (unfinished upgrade from 1)
          1 intact, 1 outdated, 3 upload
          outdated   www/b.php
          To finish the upgrade (1 file already copied):
            overwrite  www/b.php

        """,
    }
  })
}

const name_pieces: List<Text> = [
  "a",
  "é",
  " ",
  "/",
  "/./",
  "\\",
  "[",
  "]",
  "\{",
  "}",
  "-",
  "*",
  "?",
]

test "rule 9: a declared folder is protected, unless it's a pattern and is refused" (picks: [u8; 3])
    with scenarios {
  middle = picks.map(pick => name_pieces[Int(pick) % name_pieces.size][..]).join("")
  with_tool(() => {
    for name in ["m{middle}", "{middle}m", "m{middle}m"] {
      ran = run_on_dropped_sample("./{name}/", "./{name}")
      if name.has('*') or name.has('?') {
        expect ran == refusal("releases.txt:2: {pattern_message}")
      } else {
        expect ran.exit_code == 0 and ran.stdout.contains("  1 intact, 1 outdated, 2 upload\n")
      }
    }
  })
}

// Optional files and targets.

const with_installer = """
  release Quill 1.0
  a1  a.php
  c1  install.php
  release Quill 2.0
  a2  a.php
  c2  install.php

  """

const installed = "a1  www/a.php\nc1  www/install.php\n"

test "an optional file that none of the product's releases ships is refused" with scenarios {
  name = each("instal.php", "*.php", "/install.php", "../install.php", "shop.php")
  with_tool(() => {
    expect run_on(installed, "{with_installer}optional {name}\nrelease Shop 1\nd1  shop.php\n")
      == refusal("optional {name}: no release of Quill has such a file")
  })
}

test "a target that isn't listed, or a product's second, is refused and quoted" with scenarios {
  with_tool(() => {
    expect run_on(installed, with_installer, `--to "Quill 2.5"`)
      == refusal(`--to "Quill 2.5": expected a listed release, as "NAME VERSION", or latest`)
    expect run_on(installed, with_installer, `--to "Quill 2.0" --to "Quill 1"`)
      == refusal(`--to "Quill 1": this product already has a target`)
  })
}

// Ignored folders.

const one_quill = """
  release Quill 1.0
  uploads media
  a1  index.php
  b1  lib/db.php
  c1  lib/login.php

  """

const cached_site = """
  a1  www/index.php
  b1  www/lib/db.php
  f0  www/lib/login.php
  f1  www/cache/a.html
  f2  www/cache/pages/b.html
  f3  www/cache2/c.html
  f4  www/cache.php
  f5  www/media/p.jpg
  """

test "--ignore covers a folder and its subfolders, and no name that only begins alike"
    with scenarios {
  with_tool(() => {
    expect run_on(cached_site, one_quill, "--ignore ./www//cache/") == CommandResult {
      stdout: """
        8 files, 1 installation

        www/: Quill 1.0
          2 intact, 1 edited, 2 unknown, 1 upload, 2 ignored
          edited     www/lib/login.php
          unknown    www/cache.php
          unknown    www/cache2/c.html

        """,
    }
  })
}

test "ignored folders may overlap or hold uploads, and --all lists their files last"
    with scenarios {
  site = """
    a1  www/index.php
    b1  www/lib/db.php
    c1  www/lib/login.php
    f1  www/media/p.jpg
    f2  www/media/thumbs/p.jpg
    f3  logs/a.log
    f4  logs/2026/b.log
    f5  backup.sql
    """

  options = "--all --ignore logs --ignore logs/2026 --ignore www/media/thumbs"
  with_tool(() => {
    expect run_on(site, one_quill, options) == CommandResult {
      stdout: """
        8 files, 1 installation

        www/: Quill 1.0
          3 intact, 1 upload, 1 ignored
          intact     www/index.php
          intact     www/lib/db.php
          intact     www/lib/login.php
          upload     www/media/p.jpg
          ignored    www/media/thumbs/p.jpg

        Outside any installation
          1 unknown, 2 ignored
          unknown    backup.sql
          ignored    logs/2026/b.log
          ignored    logs/a.log

        """,
    }
  })
}

test "--ignore refuses anything but one of the listing's folders" with scenarios {
  name = each("www/cahce", "www/cach", "www/cache.php", "www/lib/../cache", "www/*", ".", "/")
  with_tool(() => {
    expect run_on(cached_site, one_quill, "--ignore www/media --ignore {name}")
      == refusal("--ignore {name}: the listing has no such folder")
  })
}

// Help, and lost output.

test "--help describes --ignore" with scenarios {
  with_tool(() => {
    expect run_command("--help").stdout.contains("--ignore FOLDER")
  })
}

test "a reader that goes away ends the tool with 141" with scenarios {
  with_tool(() => {
    process = start_command("site known")
    process.close_output()
    expect process.wait_for_exit(1m) == 141
  })
}
