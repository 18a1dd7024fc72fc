// The rules in NOTES.md, checked in the printed report of random accounts. Each test says what must
// or mustn't happen to the site, and leaves the choice of installations to the program.
import random { Rng }
import ./accounts {
  Account, Shipment, Software, each_account, each_ignoring_account, each_targeted_account,
  is_in_the_way,
}
import ./checksums { Listing }
import ./printed { Named, Section, sections }

fn software(account: Account, named: Named) -> read Software {
  from account

  account.products.first_where(product => product.name == named.product)
    else panic("a heading names a listed product")
}

fn release(account: Account, named: Named) -> read Shipment {
  from account

  software(account, named).releases[named.version]
}

fn is_optional(account: Account, named: Named, relative: Str) -> Bool {
  software(account, named).releases.any(release => release.optional_files.has(relative))
}

// The paths that have one of the labels, as a status or as a step.
fn labeled(report: [Section], labels: [Str]) -> List<Text> {
  report
    .flat_map(section => section.findings + section.steps)
    .filter(line => labels.has(line.label))
    .map(line => "{line.path}")
}

fn headings(report: Str) -> List<Str> { report.lines().filter(line => not line.starts_with(" ")) }

test "random accounts reach every status and step, and ties of each kind" {
  text = List.filled_by(400, seed => Account.random(u64(seed)).report()).join("\n")
  for label in [
    "intact", "outdated", "newer", "edited", "missing", "blocked", "elsewhere", "obsolete",
    "disputed", "unknown", "upload", "unblock", "add", "overwrite", "merge", "leave", "remove",
  ] {
    expect text.contains("  {label} ")
  }

  for phrase in ["P 0 or P 1", "P 0 or Q 0", "from 0 or 1", "(only if", "This may instead"] {
    expect text.contains(phrase)
  }
}

test "nothing is obsolete in a named or declared upload folder, or if it's still shipped" (
  seed: u64,
) {
  each_account(seed, account => {
    text = account.report()
    report = sections(text)
    for path in labeled(report, ["obsolete", "remove"]) {
      expect not account.named_uploads.any(folder => path.starts_with(folder))
      for section in report {
        relative = path.strip_prefix(section.root) else continue
        for named in section.named {
          expect not release(account, named).files.has(relative)
          for any_release in software(account, named).releases {
            expect not any_release.upload_folders.any(folder => relative.starts_with(folder))
          }
        }
      }
    }
  })
}

test "a file is given up only if an older release has a copy of it" (seed: u64) {
  each_account(seed, account => {
    text = account.report()
    for section in sections(text) {
      for line in section.findings + section.steps {
        if line.label is not "outdated" | "overwrite" | "obsolete" | "remove" { continue }
        expect not section.named.is_empty()
        for named in section.named.filter(named => line.holds_for(named)) {
          expect software(account, named).releases[..named.version].any(older => {
            older.files.get(line.path[section.root.size..]) == account.site[line.path]
          })
        }
      }
    }
  })
}

test "--uploads changes no heading, and nothing outside its folder" (seed: u64) {
  each_account(seed, account => {
    without = Account { ..account, named_uploads: [] }.report()
    folder = ["p/", "lib/", "up/", "up/p/"][account.site.size % 4]
    named = Account { ..account, named_uploads: [folder] }.report()
    expect headings(named) == headings(without)
    after = sections(named)
    expect labeled(after, ["obsolete", "remove", "unknown"])
      .all(path => not path.starts_with(folder))
    for at, before in sections(without) {
      expect (before.findings + before.steps).filter(line => not line.path.starts_with(folder))
        == (after[at].findings + after[at].steps).filter(line => not line.path.starts_with(folder))
    }
  })
}

test "`optional` lines change only steps, and no step puts such a file back" (seed: u64) {
  each_account(seed, plain => {
    account = plain.with_optional_files(seed)
    (before, after) = (plain.report(), account.report())
    expect before.lines().filter(line => not line.starts_with("    "))
      == after.lines().filter(line => not line.starts_with("    "))
    for section in sections(after) {
      for step in section.steps.filter(step => step.label is "add" | "unblock") {
        for named in section.named.filter(named => step.holds_for(named)) {
          expect not is_optional(account, named, step.path[section.root.size..])
        }
      }
    }
  })
}

// Takes the steps in their printed order, as staff would if the site is to be `target`.
fn after_steps(account: Account, section: Section, target: Named) -> Listing {
  wanted = release(account, target).files
  var site = copy account.site
  for step in section.steps.filter(step => step.holds_for(target)) {
    relative = step.path[section.root.size..]
    is_obstructed = account.site.any((other, _) => is_in_the_way(other, step.path))
    if step.label is not "leave" | "skip" {
      expect is_obstructed == (step.label == "unblock")
      expect account.site.has(step.path) == (step.label is not "unblock" | "add")
    }

    match step.label {
      "unblock" => {
        site.retain((other, _) => not is_in_the_way(other, step.path))
        site[step.path] = wanted[relative]
      }
      "add" | "overwrite" => site[step.path] = wanted[relative]
      "remove" => expect site.swap_remove(step.path) == account.site[step.path]
      "skip" => expect is_optional(account, target, relative) and not account.site.has(step.path)
      else => expect step.label is "merge" | "leave"
    }
  }

  site
}

// True if a release of the target's product, up to the target itself, has this very file.
fn is_as_shipped(account: Account, target: Named, relative: Str, contents: Str) -> Bool {
  software(account, target).releases[..=target.version]
    .any(release => release.files.get(relative) == contents)
}

fn Section.lists(self, path: Str) -> Bool {
  @findings.any(line => line.path == path and line.label is not "missing" | "blocked" | "elsewhere")
}

// True if the path is one of a product's that's installed further in.
fn is_nested_path(account: Account, report: [Section], root: Str, path: Str) -> Bool {
  report.any(inner => {
    relative = path.strip_prefix(inner.root) else return false
    inner.root.size > root.size and inner.named.any(named => {
      software(account, named).releases.any(release => release.files.has(relative))
    })
  })
}

// Calls `check` for each release that an unfinished upgrade may be going to.
fn each_upgrade(account: Account, check: fn([Section], Section, Named)) {
  text = account.report()
  report = sections(text)
  for section in report {
    for target in section.named {
      if target.origins.is_empty() {
        expect section.steps.is_empty()
      } else {
        check(report, section, target)
      }
    }
  }
}

test "the steps give every file of the new release, unless it's changed or another's" (seed: u64) {
  each_account(seed, account => each_upgrade(account, (report, section, target) => {
    finished = after_steps(account, section, target)
    for relative, wanted in release(account, target).files {
      path = section.root + relative
      if finished.get(path) == wanted { continue }
      if account.site.get(path) is some(contents) {
        expect finished.get(path) == contents
        expect not section.lists(path) or not is_as_shipped(account, target, relative, contents)
      } else {
        expect is_nested_path(account, report, section.root, path)
      }
    }
  }))
}

test "a file that the upgrade changes and can't overwrite gets `merge` or `leave`" (seed: u64) {
  each_account(seed, account => each_upgrade(account, (report, section, target) => {
    releases = software(account, target).releases
    var expected = Set<(Text, Text)>()
    for relative, wanted in releases[target.version].files {
      path = section.root + relative
      if target.origins.all(origin => releases[origin].files.get(relative) == wanted) { continue }
      contents = account.site.get(path) else {
        if is_nested_path(account, report, section.root, path) { expected.add(("leave", path)) }
        continue
      }

      if contents == wanted { continue }
      if not section.lists(path) {
        expected.add(("leave", path))
      } else if not is_as_shipped(account, target, relative, contents) {
        expected.add(("merge", path))
      }
    }

    by_hand =
      section.steps.filter(step => step.holds_for(target) and step.label is "merge" | "leave")
    expect Set.of(by_hand.map(step => ("{step.label}", "{step.path}"))) == expected
  }))
}

test "each file that the upgrade brings is already there, or has a step" (seed: u64) {
  each_account(seed, account => each_upgrade(account, (_, section, target) => {
    releases = software(account, target).releases
    for relative, wanted in releases[target.version].files {
      path = section.root + relative
      expect account.site.get(path) == wanted
        or target.origins.all(origin => releases[origin].files.get(relative) == wanted)
        or section.steps.any(step => step.holds_for(target) and step.path == path)
    }
  }))
}

// Each account gains a product, of which only ten of forty files are left, from two releases.
test "the steps finish a site that only its ten unique files revealed" (seed: u64, copied: u8) {
  each_account(seed, account => {
    releases = [0, 1].map(version => Shipment {
      files: Map.of_pairs(
        List.filled_by(40, at => ("z/{at}", "f{(40 * version + at).zero_pad(2)}"))
      ),
      upload_folders: [],
    })

    var wreck = copy account
    wreck.products.push(Software { name: "Z", releases })
    root = ["", "p/", "up/"][account.site.size % 3]
    for at in 0..10 {
      wreck.site["{root}z/{at}"] = releases[if at <= copied % 9 { 1 } else { 0 }].files["z/{at}"]
    }

    text = wreck.report()
    target = Named { product: "Z", version: 1, origins: [0] }
    found = sections(text).filter(section => section.root == root and section.named == [target])
    expect found.size == 1
    finished = after_steps(wreck, found[0], target)
    expect releases[1].files.all((path, contents) => finished.get(root + path) == contents)
  })
}

// No product has an upload folder here, since one of those is a sign that its product is installed.
test "a whole release has nothing wrong with it, apart from a file that's edited" (seed: u64) {
  each_account(seed, account => {
    var healthy = Account { ..account, named_uploads: [] }
    for edit product in healthy.products {
      for edit release in product.releases { release.upload_folders.clear() }
    }

    root = ["", "p/"][account.site.size % 2]
    for release in account.products.flat_map(product => product.releases) {
      healthy.site = Map.of_pairs(release.files.map((path, contents) => (root + path, contents)))
      expect complaints(healthy).is_empty()

      edited = healthy.site.keys()[account.site.size % healthy.site.size]
      healthy.site[edited] = accounts.edited_contents
      expect complaints(healthy)
        .all(line => line == "edited {edited}" or line == "unknown {edited}")
    }
  })
}

fn complaints(account: Account) -> List<Text> {
  text = account.report()
  sections(text)
    .flat_map(section => section.findings + section.steps)
    .filter(line => line.label is not "intact" | "elsewhere")
    .map(line => "{line.label} {line.path}")
}

// A product whose every release also ships two files of its own.
fn branded(product: Software, name: Str, contents: Str) -> Software {
  var releases = copy product.releases
  for edit release in releases {
    release.files["{name}.php"] = "{contents}1"
    release.files["{name}.css"] = "{contents}2"
  }

  Software { name, releases }
}

// The listing says as much for one edition as for the other, so nothing may choose between them.
test "two editions with equal evidence are reported in the same folders" (seed: u64) {
  each_account(seed, account => {
    original = account.products[0]
    editions = [branded(original, "X", "aa"), branded(original, "Y", "bb")]
    var mirrored = Account { ..account, products: account.products[1..] + editions }
    for root in ["", "p/", "up/"] {
      mirrored.site["{root}X.php"] = "aa1"
      mirrored.site["{root}Y.php"] = "bb1"
    }

    text = mirrored.report()
    folders = ["X", "Y"].map(name => {
      sections(text)
        .filter(section => section.named.any(named => named.product == name))
        .map(section => section.root)
    })

    expect folders[0] == folders[1]
  })
}

test "random targets reach every step of a plan, and every way to have none" {
  var reports = List<Text>()
  for seed in 0..40 {
    each_targeted_account(u64(seed), account => reports.push(account.report()))
  }

  plans = reports.flat_map(text => sections(text)).filter(section => section.target is not none)
  for step in ["unblock", "add", "overwrite", "merge", "leave", "skip", "remove"] {
    expect not labeled(plans, [step]).is_empty()
  }

  for phrase in ["Nothing to do", "already past", "isn't certain", "in the lists.\n  To reach"] {
    expect reports.any(text => text.contains(phrase))
  }
}

test "a plan gives every file of its target, unless it's changed, another's or optional" (
  seed: u64,
) {
  each_targeted_account(seed, account => {
    text = account.report()
    report = sections(text)
    for section in report {
      target = section.target else continue
      expect section.steps.all(step => step.only_if.is_empty())
      finished = after_steps(account, section, target)
      for relative, wanted in release(account, target).files {
        path = section.root + relative
        if account.site.get(path) is some(contents) {
          is_replaceable =
            section.lists(path) and is_as_shipped(account, target, relative, contents)
          expect finished.get(path) == if is_replaceable { wanted } else { contents }
        } else if is_optional(account, target, relative)
            or is_nested_path(account, report, section.root, path) {
          expect not finished.has(path)
        } else {
          expect finished.get(path) == wanted
        }
      }
    }
  })
}

test "with targets, a step only gives up an older release's copy that's its own" (seed: u64) {
  each_targeted_account(seed, account => {
    text = account.report()
    for section in sections(text) {
      for step in section.steps.filter(step => step.label is "overwrite" | "remove") {
        expect section.lists(step.path)
        for goal in section.goals().filter(goal => step.holds_for(goal)) {
          expect software(account, goal).releases[..goal.version].any(older => {
            older.files.get(step.path[section.root.size..]) == account.site[step.path]
          })
        }
      }
    }
  })
}

test "with targets, no step removes an upload or a path that's needed" (seed: u64) {
  each_targeted_account(seed, account => {
    text = account.report()
    report = sections(text)
    for path in labeled(report, ["remove"]) {
      expect not account.named_uploads.any(folder => path.starts_with(folder))
      for section in report {
        relative = path.strip_prefix(section.root) else continue
        for goal in section.goals() {
          expect not release(account, goal).files.has(relative)
          for any_release in software(account, goal).releases {
            expect not any_release.upload_folders.any(folder => relative.starts_with(folder))
          }
        }
      }
    }
  })
}

fn headings_and_doubts(report: Str) -> List<Str> {
  report.lines().filter(line => not line.starts_with(" ") or line.starts_with("  This may instead"))
}

test "--to changes nothing above the steps, but disputes what a plan's target has" (seed: u64) {
  each_targeted_account(seed, account => {
    (usual, text) = (Account { ..account, targets: Map() }.report(), account.report())
    expect headings_and_doubts(text) == headings_and_doubts(usual)
    report = sections(text)
    var targeted = List<Text>()
    for section in report {
      target = section.target else continue
      targeted += release(account, target).files.map((relative, _) => section.root + relative)
    }

    for at, before in sections(usual) {
      expected = before.findings.map(line => {
        is_disputed = line.label == "obsolete" and targeted.has(line.path)
        printed.Line { ..line, label: if is_disputed { "disputed" } else { line.label } }
      })

      expect report[at].findings.size == expected.size
      expect expected.all(line => report[at].findings.has(line))
    }
  })
}

test "random ignored folders hide every status of a listed file, and reach every step for one" {
  var hidden = Set<Text>()
  for seed in 0..150 {
    each_ignoring_account(u64(seed), account => {
      usual = Account { ..account, ignored: [] }.report()
      for line in sections(usual).flat_map(section => section.findings + section.steps) {
        if account.ignores(line.path) { hidden.add(line.label) }
      }
    })
  }

  expect hidden.keys().sorted().join(" ")
    == "disputed edited elsewhere intact leave merge newer obsolete outdated overwrite remove "
      + "unknown upload"
}

fn copied_counts(report: Str) -> List<Str> {
  report.lines().filter(line => line.starts_with("  To finish"))
}

test "--ignore changes no heading, and nothing about any other path" (seed: u64) {
  each_ignoring_account(seed, account => {
    (usual, text) = (Account { ..account, ignored: [] }.report(), account.report())
    expect headings_and_doubts(text) == headings_and_doubts(usual)
    expect copied_counts(text) == copied_counts(usual)
    report = sections(text)
    for at, before in sections(usual) {
      after = report[at]
      expect after.target == before.target
      expect (after.findings + after.steps).filter(line => not account.ignores(line.path))
        == (before.findings + before.steps).filter(line => not account.ignores(line.path))
    }
  })
}

test "an ignored file is counted and listed once, under the same heading as before" (seed: u64) {
  each_ignoring_account(seed, account => {
    (usual, text) = (Account { ..account, ignored: [] }.report(), account.report())
    (report, texts) = (sections(text), text.split_text("\n\n").list()[1..])
    ignored = account.site.keys().filter(path => account.ignores(path)).sorted()
    expect labeled(report, ["ignored"]).sorted() == ignored
    for at, before in sections(usual) {
      own = ignored.filter(path => before.lists(path))
      expect report[at].findings.filter(line => account.ignores(line.path))
        == own.map(path => printed.Line { label: "ignored", path, only_if: [] })

      counts = texts[at].lines()[1]
      expect not counts.is_blank()
      expect counts.ends_with(" {own.size} ignored") == not own.is_empty()
    }
  })
}

test "with ignored folders, the steps still give the new release, and remove none of their files" (
  seed: u64,
) {
  each_ignoring_account(seed, account => {
    (usual, text) = (Account { ..account, ignored: [] }.report(), account.report())
    report = sections(text)
    expect not labeled(report, ["remove"]).any(path => account.ignores(path))
    for at, before in sections(usual) {
      expect labeled([report[at]], ["merge", "leave"]) == labeled([before], ["merge", "leave"])
      for goal in before.goals() {
        (expected, finished) =
          (after_steps(account, before, goal), after_steps(account, report[at], goal))
        for relative, _ in release(account, goal).files {
          expect finished.get(before.root + relative) == expected.get(before.root + relative)
        }
      }
    }
  })
}

test "a release that's mostly missing never has more obsolete files than intact ones" (seed: u64) {
  each_account(seed, plain => {
    account = plain.with_rewrites(seed ^ u64(plain.site.size))
    text = account.report()
    for section in sections(text) {
      for named in section.named.filter(named => named.origins.is_empty()) {
        labels = section.findings.filter(line => line.holds_for(named)).map(line => line.label)
        missing = labels.count(label => label is "missing" | "blocked")
        if 2 * missing > release(account, named).files.size {
          expect labels.count(label => label == "obsolete")
            <= labels.count(label => label == "intact")
        }
      }
    }
  })
}

fn shuffled(edit rng: Rng, files: Listing) -> Listing {
  var entries = (copy files).into_list()
  rng.shuffle(edit entries)
  Map.of_pairs(entries)
}

test "the order of the listing's lines, or of a release's, never changes a report" (seed: u64) {
  var rng = random.new(seed)
  each_targeted_account(seed, plain => {
    account = plain.with_moved_files(rng.next())
    var mixed = Account { ..account, site: shuffled(edit rng, account.site) }
    for edit product in mixed.products {
      for edit release in product.releases { release.files = shuffled(edit rng, release.files) }
    }

    expect mixed.report() == account.report()
  })
}
