// The rules in NOTES.md, in their order, checked in the printed report of random accounts. Each
// test says what must or mustn't happen to the site, and leaves the choice of installations to the
// program.
//
// `stet test --only "rule 3:"` runs one rule's tests, including those that are in other files.
import random { Rng }
import ./accounts {
  Account, Shipment, Software, each_account, each_ignoring_account, each_kind_of_account, each_seed,
  each_targeted_account, is_in_the_way,
}
import ./checksums { Listing }
import ./printed { Line, Named, Section, labeled, sections }

test "rule 1: every file is reported under exactly one heading, and none as missing" (seed: u64) {
  each_kind_of_account(seed, account => {
    text = account.report()
    report = sections(text)
    expect labeled(report, ["missing", "add"]).all(path => not account.site.has(path))
    own = report.flat_map(section => section.findings).filter(line => line.is_of_own_file())
    expect own.all(line => account.site.has(line.path))
    for path, _ in account.site {
      expect report.count(section => section.lists(path)) == 1
      lines = own.filter(line => line.path == path)
      expect lines.size == 1 or lines.all(line => not line.only_if.is_empty())
    }
  })
}

// True if one of the product's first `count` releases has this very file.
fn is_shipped_by_first(
  account: Account,
  named: Named,
  count: Int,
  relative: Str,
  contents: Str,
) -> Bool {
  account.product(named).releases[..count].any(release => release.files.get(relative) == contents)
}

test "rule 2: a file is only given up by its owner, and if an older release has a copy" (
  seed: u64,
) {
  each_kind_of_account(seed, account => {
    text = account.report()
    for section in sections(text) {
      for line in section.lines() {
        if line.label is not "outdated" | "obsolete" | "overwrite" | "remove" { continue }
        releases = if line.label is "overwrite" | "remove" {
          section.goals()
        } else {
          section.named
        }

        expect not releases.is_empty() and section.lists(line.path)
        (relative, contents) = (line.path[section.root.size..], account.site[line.path])
        for named in releases.filter(named => line.holds_for(named)) {
          expect is_shipped_by_first(account, named, named.version, relative, contents)
        }
      }
    }
  })
}

test "rule 3: no upload, and no path that's needed, is obsolete or removed" (seed: u64) {
  each_kind_of_account(seed, account => {
    text = account.report()
    report = sections(text)
    obsolete = labeled(report, ["obsolete"])
    for path in obsolete + labeled(report, ["remove"]) {
      expect not account.named_uploads.any(folder => path.starts_with(folder))
      for section in report {
        relative = path.strip_prefix(section.root) else continue
        for named in section.goals() + if obsolete.has(path) { section.named } else { [] } {
          expect not account.release(named).files.has(relative)
          for release in account.product(named).releases {
            expect not release.upload_folders.any(folder => relative.starts_with(folder))
          }
        }
      }
    }
  })
}

fn headings_and_doubts(report: Str) -> List<Str> {
  report.lines().filter(line => not line.starts_with(" ") or line.starts_with("  This may instead"))
}

test "rule 3: --uploads changes no heading, and nothing outside its folder" (seed: u64) {
  each_account(seed, account => {
    without = Account { ..account, named_uploads: [] }.report()
    folder = ["p/", "lib/", "up/", "up/p/"][account.site.size % 4]
    named = Account { ..account, named_uploads: [folder] }.report()
    expect headings_and_doubts(named) == headings_and_doubts(without)
    after = sections(named)
    expect labeled(after, ["obsolete", "remove", "unknown"])
      .all(path => not path.starts_with(folder))
    for at, before in sections(without) {
      expect before.lines().filter(line => not line.path.starts_with(folder))
        == after[at].lines().filter(line => not line.path.starts_with(folder))
    }
  })
}

test "rule 4: a release is never reported without its twin" (seed: u64) {
  each_seed(
    seed,
    next => for plain in [Account.random(next), Account.crowded(next)] {
      var account = Account { ..plain, versions: accounts.numbered_versions(12) }
      for edit product in account.products {
        product.releases = product.releases.flat_map(release => List.filled(2, release))
      }

      text = account.report()
      for section in sections(text) {
        for named in section.named {
          twin = named.version ^ 1  // Each release is next to its twin.
          expect section.named.any(
            other => other.product == named.product and other.version == twin
          )
        }
      }
    },
  )
}

// A product whose every release also ships two files of its own.
fn branded(product: Software, name: Str, contents: Str) -> Software {
  var releases = copy product.releases
  for edit release in releases {
    release.files["{name}.php"] = "{contents}1"
    release.files["{name}.css"] = "{contents}2"
  }

  Software { name, releases }
}

// The listing says as much for one edition as for the other, so nothing may choose between them.
test "rule 4: two editions with equal evidence are reported in the same folders" (seed: u64) {
  each_account(seed, account => {
    original = account.products[0]
    editions = [branded(original, "X", "aa"), branded(original, "Y", "bb")]
    var mirrored = Account { ..account, products: account.products[1..] + editions }
    for root in ["", "p/", "up/"] {
      mirrored.site["{root}X.php"] = "aa1"
      mirrored.site["{root}Y.php"] = "bb1"
    }

    text = mirrored.report()
    folders = ["X", "Y"].map(name => {
      sections(text)
        .filter(section => section.named.any(named => named.product == name))
        .map(section => section.root)
    })

    expect folders[0] == folders[1]
  })
}

fn is_optional(account: Account, named: Named, relative: Str) -> Bool {
  account.product(named).releases.any(release => release.optional_files.has(relative))
}

// Takes the steps in their printed order, as staff would if the site is to be `target`.
fn after_steps(account: Account, section: Section, target: Named) -> Listing {
  wanted = account.release(target).files
  var site = copy account.site
  for step in section.steps.filter(step => step.holds_for(target)) {
    relative = step.path[section.root.size..]
    is_obstructed = account.site.any((other, _) => is_in_the_way(other, step.path))
    if step.label is not "leave" | "skip" {
      expect is_obstructed == (step.label == "unblock")
      expect account.site.has(step.path) == (step.label is not "unblock" | "add")
    }

    match step.label {
      "unblock" => {
        site.retain((other, _) => not is_in_the_way(other, step.path))
        site[step.path] = wanted[relative]
      }
      "add" | "overwrite" => site[step.path] = wanted[relative]
      "remove" => expect site.swap_remove(step.path) == account.site[step.path]
      "skip" => expect is_optional(account, target, relative) and not account.site.has(step.path)
      else => expect step.label is "merge" | "leave"
    }
  }

  site
}

// True if a release of the target's product, up to the target itself, has this very file.
fn is_as_shipped(account: Account, target: Named, relative: Str, contents: Str) -> Bool {
  is_shipped_by_first(account, target, target.version + 1, relative, contents)
}

// True if the path is one of a product's that's installed further in.
fn is_nested_path(account: Account, report: [Section], root: Str, path: Str) -> Bool {
  report.any(inner => {
    relative = path.strip_prefix(inner.root) else return false
    inner.root.size > root.size and inner.named.any(named => {
      account.product(named).releases.any(release => release.files.has(relative))
    })
  })
}

// Calls `check` for each plan's target, and each release that an unfinished upgrade may be going
// to.
fn each_goal(account: Account, check: fn([Section], Section, Named)) {
  text = account.report()
  report = sections(text)
  for section in report {
    expect section.target is none or section.steps.all(step => step.only_if.is_empty())
    for goal in section.goals() {
      if section.target is none and goal.origins.is_empty() {
        expect section.steps.is_empty()
      } else {
        check(report, section, goal)
      }
    }
  }
}

test "rule 5: the steps give every file, unless it's changed, another's or optional" (seed: u64) {
  each_kind_of_account(seed, account => each_goal(account, (report, section, target) => {
    finished = after_steps(account, section, target)
    for relative, wanted in account.release(target).files {
      path = section.root + relative
      if account.site.get(path) is some(contents) {
        is_replaceable = section.lists(path) and is_as_shipped(account, target, relative, contents)
        expect finished.get(path) == if is_replaceable { wanted } else { contents }
      } else if is_optional(account, target, relative)
          or is_nested_path(account, report, section.root, path) {
        expect not finished.has(path)
      } else {
        expect finished.get(path) == wanted
      }
    }
  }))
}

test "rule 5: a file that changes and can't be overwritten gets `merge` or `leave`" (seed: u64) {
  each_kind_of_account(seed, account => each_goal(account, (report, section, target) => {
    releases = account.product(target).releases
    var expected = Set<(Text, Text)>()
    for relative, wanted in releases[target.version].files {
      path = section.root + relative
      if target.origins.all(origin => releases[origin].files.get(relative) == wanted) { continue }
      contents = account.site.get(path) else {
        if is_nested_path(account, report, section.root, path) { expected.add(("leave", path)) }
        continue
      }

      if contents == wanted { continue }
      if not section.lists(path) {
        expected.add(("leave", path))
      } else if not is_as_shipped(account, target, relative, contents) {
        expected.add(("merge", path))
      }
    }

    by_hand =
      section.steps.filter(step => step.holds_for(target) and step.label is "merge" | "leave")
    expect Set.of(by_hand.map(step => ("{step.label}", "{step.path}"))) == expected
  }))
}

test "rule 5: each file that changes is already there, or has a step" (seed: u64) {
  each_kind_of_account(seed, account => each_goal(account, (_, section, target) => {
    releases = account.product(target).releases
    for relative, wanted in releases[target.version].files {
      path = section.root + relative
      expect account.site.get(path) == wanted
        or target.origins.all(origin => releases[origin].files.get(relative) == wanted)
        or section.steps.any(step => step.holds_for(target) and step.path == path)
    }
  }))
}

// The site is one release, with some of another's files copied over it.
test "rule 5: once its steps are taken, an upgrade is no longer unfinished" (seed: u64) {
  var rng = random.new(seed)
  each_seed(seed, next => {
    crowded = Account.crowded(next)
    var releases = crowded.products.flat_map(product => product.releases)
    for edit release in releases {
      release.files.retain((path, _) => not path.starts_with("p/"))
    }

    var site = copy releases[rng.below(releases.size)].files
    for path, contents in releases[rng.below(releases.size)].files {
      if rng.chance(0.5) { site[path] = contents }
    }

    account = Account { ..crowded, products: [Software { name: "Q", releases }], site }
    each_goal(account, (_, section, target) => {
      var finished = after_steps(account, section, target)

      // A disputed file is kept only until staff know which release they mean to have.
      for line in section.findings.filter(
        line => line.label == "disputed" and line.holds_for(target)
      ) {
        _ = finished.swap_remove(line.path)
      }

      expect account.release(target).files.all((path, contents) => finished.get(path) == contents)
      expect not Account { ..account, site: finished }.report().contains("unfinished")
    })
  })
}

// Counts the folder's unchanged files whose contents only this product ships, and only at that
// path.
fn count_unique_files(account: Account, root: Str, product: Software) -> Int {
  var places = Map<Text, Set<(Text, Text)>>()
  for shipper in account.products {
    for release in shipper.releases {
      for path, contents in release.files {
        places.get_or_insert(contents, Set()).add((shipper.name, path))
      }
    }
  }

  account.site.count((path, contents) => {
    relative = path.strip_prefix(root) else return false
    places.get(contents) is some(all) and all.size == 1 and all.has((product.name, relative))
  })
}

// True if a product has the path, and is reported further in than `root` or has an intact release
// there.
fn is_answered_for(account: Account, report: [Section], root: Str, path: Str) -> Bool {
  is_nested_path(account, report, root, path) or accounts.crowded_roots.any(inner => {
    relative = path.strip_prefix(inner) else return false
    inner.size > root.size and account.products.any(product => {
      product.releases.any(release => release.files.has(relative))
        and product.releases.any(release => {
          release.files.all((own, contents) => account.site.get(inner + own) == contents)
        })
    })
  })
}

// True if more of the product's files are in the folder, unchanged, than one of its releases lacks.
fn is_mostly_there(account: Account, report: [Section], root: Str, product: Software) -> Bool {
  unchanged = account.site.count((path, contents) => {
    relative = path.strip_prefix(root) else return false
    product.releases.any(release => release.files.get(relative) == contents)
  })

  product.releases.any(
    release => unchanged > release.files.count((relative, _) => {
      not account.site.has(root + relative)
        and not is_answered_for(account, report, root, root + relative)
    })
  )
}

test "rule 6: ten unique files make an installation, and fewer don't if most are missing" (
  seed: u64,
) {
  each_seed(seed, next => {
    account = Account.wrecked(next)
    text = account.report()
    report = sections(text)
    for root in accounts.crowded_roots {
      for product in account.products {
        is_reported = report.any(section => {
          section.root == root and section.named.any(named => named.product == product.name)
        })

        if count_unique_files(account, root, product) >= 10 {
          expect is_reported
        } else if not is_mostly_there(account, report, root, product) {
          expect not is_reported
        }
      }
    }
  })
}

// This goes by what's on the site, and not by which installations the report names.
test "rule 6: nothing is obsolete in the upload folder of a site with ten unique files" (
  seed: u64,
) {
  each_seed(seed, next => {
    account = Account.wrecked(next)
    text = account.report()
    given_up = labeled(sections(text), ["obsolete", "remove"])
    for root in accounts.crowded_roots {
      for product in account.products {
        if count_unique_files(account, root, product) < 10 { continue }
        for folder in product.releases.flat_map(release => release.upload_folders) {
          expect not given_up.any(path => path.starts_with(root + folder))
        }
      }
    }
  })
}

// Each account gains a product, of which only ten of forty files are left, from two releases.
test "rule 6: the steps finish a site that only its ten unique files revealed" (
  seed: u64,
  copied: u8,
) {
  each_account(seed, account => {
    releases = [0, 1].map(version => Shipment {
      files: Map.of_pairs(
        List.filled_by(40, at => ("z/{at}", "f{(40 * version + at).zero_pad(2)}"))
      ),
      upload_folders: [],
    })

    var wreck = copy account
    wreck.products.push(Software { name: "Z", releases })
    root = ["", "p/", "up/"][account.site.size % 3]
    for at in 0..10 {
      wreck.site["{root}z/{at}"] = releases[if at <= copied % 9 { 1 } else { 0 }].files["z/{at}"]
    }

    text = wreck.report()
    target = Named { product: "Z", version: 1, origins: [0] }
    found = sections(text).filter(section => section.root == root and section.named == [target])
    expect found.size == 1
    finished = after_steps(wreck, found[0], target)
    expect releases[1].files.all((path, contents) => finished.get(root + path) == contents)
  })
}

const doubt = "  This may instead be a release that isn't in the lists.\n"

test "rule 7: the doubt is shown once, above the steps, just where an edited file is to be merged" (
  seed: u64,
) {
  each_seed(seed, next => {
    text = Account.mixed(next).report()
    for section in sections(text) {
      edited = labeled([section], ["edited"])
      if labeled([section], ["merge"]).any(path => edited.has(path)) {
        expect section.text.count(doubt) == 1
        expect section.text.contains("\n{doubt}  To finish the upgrade")
      } else {
        expect not section.text.contains("This may")
      }
    }
  })
}

test "rule 7: a healthy site on an unlisted release is never unfinished without the doubt" (
  seed: u64,
) {
  each_seed(seed, next => {
    // Each release has a version file of its own.
    var releases = Account.mixed(next).products[0].releases.map(release => release.files)
    for at, edit files in releases { files["version"] = "f0{at}" }
    for unlisted, site in releases {
      listed = Software("Q", releases[..unlisted] + releases[unlisted + 1..])
      text = Account { products: [listed], site, named_uploads: [] }.report()
      expect text.contains("unfinished") == text.contains(doubt)
    }
  })
}

test "rule 10: --to changes nothing above the steps, but disputes what a plan's target has" (
  seed: u64,
) {
  each_targeted_account(seed, account => {
    (usual, text) = (Account { ..account, targets: Map() }.report(), account.report())
    expect headings_and_doubts(text) == headings_and_doubts(usual)
    report = sections(text)
    var targeted = List<Text>()
    for section in report {
      target = section.target else continue
      targeted += account.release(target).files.map((relative, _) => section.root + relative)
    }

    for at, before in sections(usual) {
      expected = before.findings.map(line => {
        is_disputed = line.label == "obsolete" and targeted.has(line.path)
        Line { ..line, label: if is_disputed { "disputed" } else { line.label } }
      })

      expect report[at].findings.size == expected.size
      expect expected.all(line => report[at].findings.has(line))
    }
  })
}

test "rule 11: `optional` lines change only steps, and no step puts such a file back" (seed: u64) {
  each_account(seed, plain => {
    account = plain.with_optional_files(seed)
    (before, after) = (plain.report(), account.report())
    expect before.lines().filter(line => not line.starts_with("    "))
      == after.lines().filter(line => not line.starts_with("    "))
    for section in sections(after) {
      for step in section.steps.filter(step => step.label is "add" | "unblock") {
        for named in section.named.filter(named => step.holds_for(named)) {
          expect not is_optional(account, named, step.path[section.root.size..])
        }
      }
    }
  })
}

fn copied_counts(report: Str) -> List<Str> {
  report.lines().filter(line => line.starts_with("  To finish"))
}

test "rule 12: --ignore changes no heading, and nothing about any other path" (seed: u64) {
  each_ignoring_account(seed, account => {
    (usual, text) = (Account { ..account, ignored: [] }.report(), account.report())
    expect headings_and_doubts(text) == headings_and_doubts(usual)
    expect copied_counts(text) == copied_counts(usual)
    report = sections(text)
    for at, before in sections(usual) {
      after = report[at]
      expect after.target == before.target
      expect after.lines().filter(line => not account.ignores(line.path))
        == before.lines().filter(line => not account.ignores(line.path))
    }
  })
}

test "rule 12: an ignored file is counted and listed once, under the same heading as before" (
  seed: u64,
) {
  each_ignoring_account(seed, account => {
    (usual, text) = (Account { ..account, ignored: [] }.report(), account.report())
    report = sections(text)
    ignored = account.site.keys().filter(path => account.ignores(path)).sorted()
    expect labeled(report, ["ignored"]).sorted() == ignored
    for at, before in sections(usual) {
      own = ignored.filter(path => before.lists(path))
      expect report[at].findings.filter(line => account.ignores(line.path))
        == own.map(path => Line { label: "ignored", path, only_if: [] })

      counts = report[at].text.lines()[1]
      expect not counts.is_blank()
      expect counts.ends_with(" {own.size} ignored") == not own.is_empty()
    }
  })
}

test "rule 12: the steps still give the new release, and remove no ignored file" (seed: u64) {
  each_ignoring_account(seed, account => {
    (usual, text) = (Account { ..account, ignored: [] }.report(), account.report())
    report = sections(text)
    expect not labeled(report, ["remove"]).any(path => account.ignores(path))
    for at, before in sections(usual) {
      expect labeled([report[at]], ["merge", "leave"]) == labeled([before], ["merge", "leave"])
      for goal in before.goals() {
        (expected, finished) =
          (after_steps(account, before, goal), after_steps(account, report[at], goal))
        for relative, _ in account.release(goal).files {
          expect finished.get(before.root + relative) == expected.get(before.root + relative)
        }
      }
    }
  })
}

fn shuffled(edit rng: Rng, files: Listing) -> Listing {
  var entries = (copy files).into_list()
  rng.shuffle(edit entries)
  Map.of_pairs(entries)
}

test "rule 14: the order of the listing's lines, or of a release's, never changes a report" (
  seed: u64,
) {
  var rng = random.new(seed)
  each_targeted_account(seed, plain => {
    for account in [plain.with_moved_files(rng.next()), Account.crowded(rng.next())] {
      usual = account.report()
      reversed: Listing = Map.of_pairs((copy account.site).into_list().reversed())
      expect Account { ..account, site: reversed }.report() == usual

      var mixed = Account { ..account, site: shuffled(edit rng, account.site) }
      for edit product in mixed.products {
        for edit release in product.releases { release.files = shuffled(edit rng, release.files) }
      }

      expect mixed.report() == usual
    }
  })
}

// The rest are for NOTES.md's other rules.

fn complaints(account: Account) -> List<Text> {
  text = account.report()
  sections(text)
    .flat_map(section => section.lines())
    .filter(line => line.label is not "intact" | "elsewhere")
    .map(line => "{line.label} {line.path}")
}

// No product has an upload folder here, since one of those is a sign that its product is installed.
test "a whole release has nothing wrong with it, apart from a file that's edited" (seed: u64) {
  each_account(seed, account => {
    var healthy = Account { ..account, named_uploads: [] }
    for edit product in healthy.products {
      for edit release in product.releases { release.upload_folders.clear() }
    }

    root = ["", "p/"][account.site.size % 2]
    for release in account.products.flat_map(product => product.releases) {
      healthy.site = Map.of_pairs(release.files.map((path, contents) => (root + path, contents)))
      expect complaints(healthy).is_empty()

      edited = healthy.site.keys()[account.site.size % healthy.site.size]
      healthy.site[edited] = accounts.edited_contents
      expect complaints(healthy)
        .all(line => line == "edited {edited}" or line == "unknown {edited}")
    }
  })
}

test "an untouched release has nothing to give up or look at, even with upload folders" (
  seed: u64,
) {
  each_seed(seed, next => {
    account = Account.crowded(next)
    for release in account.products.flat_map(product => product.releases) {
      text = Account { ..account, site: release.files }.report()
      expect labeled(sections(text), ["edited", "obsolete", "unknown", "overwrite"]).is_empty()
    }
  })
}

test "a release that's mostly missing never has more obsolete files than intact ones" (seed: u64) {
  each_account(seed, plain => {
    account = plain.with_rewrites(seed ^ u64(plain.site.size))
    text = account.report()
    for section in sections(text) {
      for named in section.named.filter(named => named.origins.is_empty()) {
        labels = section.findings.filter(line => line.holds_for(named)).map(line => line.label)
        missing = labels.count(label => label is "missing" | "blocked")
        if 2 * missing > account.release(named).files.size {
          expect labels.count(label => label == "obsolete")
            <= labels.count(label => label == "intact")
        }
      }
    }
  })
}
