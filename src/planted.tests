// Sites that are built in a known way, so that a test knows the right answer without any rule for
// finding it. Each test draws one kind of site, in many sizes.
import random { Rng }
import ./accounts { Account, Software, each_targeted_account, is_in_the_way }
import ./checksums { Listing }
import ./printed { sections }
import ./samples { file_series, joined }

fn report_on(products: List<Software>, site: Listing) -> Text {
  Account { products, site, named_uploads: [] }.report()
}

fn headings(report: Str) -> List<Str> { report.lines().filter(line => line.contains("/: ")) }

test "scripts from a rewrite don't make a stopped upgrade's code obsolete" (seed: u64) {
  var rng = random.new(seed)
  script_count = rng.between(1, 4)
  updated = rng.between(1, script_count)
  copied = script_count + rng.between(1, 20)
  code_size = copied + script_count + rng.between(1, 20)

  (old_code, scripts) = (file_series("code", code_size, 1), file_series("js/", script_count, 2))
  quill = Software("Q", [
    joined([old_code, scripts]),
    joined([file_series("code", code_size, 3), scripts]),
    joined([
      file_series("src/", script_count + rng.between(1, 40), 4),
      file_series("js/", script_count, 5),
    ]),
  ])

  site = joined([old_code, scripts, file_series("code", copied, 3), file_series("js/", updated, 5)])
  report = report_on([quill], site)
  expect headings(report) == ["./: Q 1 (unfinished upgrade from 0)"]
  expect not report.contains("obsolete")
}

fn moved_to(folder: Str, shipped: Listing) -> Listing {
  Map.of_pairs(shipped.map((path, contents) => (folder + path, contents)))
}

// True if the report has Z at the top, and takes nothing from its upload folder.
fn keeps_site(report: Str) -> Bool {
  all = sections(report)
  all.any(section => section.root == "" and section.named.any(named => named.product == "Z"))
    and all.flat_map(section => section.findings + section.steps).all(line => {
      not line.path.starts_with("up/") or line.label is not "obsolete" | "remove"
    })
}

// The plugin is any product of a random account, so it may have forks or bundle another. The rest
// of that account stays around the site. Z's own files have contents that no other product has.
test "rule 13: upgrading a bundled plugin to any listed release never hides the site" (seed: u64) {
  var rng = random.new(seed)
  each_targeted_account(seed, account => {
    releases = account.products[rng.below(account.products.size)].releases
    (bundled, upgraded) = (releases[rng.below(releases.size)], releases[rng.below(releases.size)])
    own = Map.of_pairs(List.filled_by(rng.between(1, 4), at => ("z{at}", "ff{at}")))
    shipped = joined([own, moved_to("plugin/", bundled.files)])

    var site = joined([account.site, shipped])
    kept = if rng.chance(0.5) { 0.0 } else { 0.3 }
    site.retain((path, _) => {
      relative = path.strip_prefix("plugin/") else return true
      rng.chance(kept) and not upgraded.files.any((other, _) => is_in_the_way(other, relative))
    })

    expect keeps_site(
      Account {
        ..account,
        products: account.products + [Software("Z", [shipped], ["up/"])],
        site: joined([site, moved_to("plugin/", upgraded.files)]),
      }.report()
    )
  })
}

test "reporting a bundled library doesn't change whether a site with a unique file is found" (
  seed: u64,
) {
  var rng = random.new(seed)
  (left, library) = (rng.between(1, 5), file_series("", rng.between(1, 20), 1))
  shipped = joined([file_series("own", left + rng.below(25), 2), moved_to("lib/", library)])
  site = joined([file_series("own", left, 2), moved_to("lib/", library)])
  bundler = Software("Z", [shipped], ["up/"])

  // This one isn't found in lib/, but it keeps the library's files from being unique to Z too.
  other = Software("L", [moved_to("vendor/", library)])
  expect keeps_site(report_on([Software("L", [library]), bundler], site))
    == keeps_site(report_on([other, bundler], site))
}

// Edits some of the files, or all, or none.
fn edited(edit rng: Rng, take shipped: Listing) -> Listing {
  chance = [0.0, 0.5, 1.0][rng.below(3)]
  for _, edit contents in shipped {
    if rng.chance(chance) { contents = accounts.edited_contents }
  }

  shipped
}

// The site is a whole release of Z, whose subfolder has code that another release keeps at its top.
// That's an older Z or another product. Up to half of its other files have been copied in too.
test "a few stray files in a whole site's subfolder leave it one site, with nothing to do" (
  seed: u64,
) {
  var rng = random.new(seed)
  other_count = rng.between(2, 12)
  (code, others) =
    (file_series("code", rng.between(1, 40), 1), file_series("other", other_count, 2))
  lookalike = joined([code, others])
  own = file_series("own", rng.between(1, 4), 3)
  whole = joined([own, moved_to("core/", code)])
  products: List<Software> = if rng.chance(0.5) {
    [Software("Z", [lookalike, whole], ["up/"])]
  } else {
    [Software("P", [lookalike]), Software("Z", [own, whole], ["up/"])]
  }

  strays = file_series("core/other", rng.between(1, other_count / 2), 2)
  site = joined([whole, edited(edit rng, own), strays, file_series("up/", 1, 4)])
  report = Account { products, site, named_uploads: [], targets: Map.of_pairs([("Z", 1)]) }.report()
  expect headings(report) == ["./: Z 1"]
  expect report.ends_with("  Nothing to do for Z 1.\n")
}
