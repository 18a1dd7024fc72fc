// Sites that are built in a known way, so that a test knows the right answer without any rule for
// finding it. Each test draws one kind of site, in many sizes.
import random { Rng }
import ./accounts { Account, Shipment, Software }
import ./checksums { Listing }

// Returns files such as "code0" and "code1". Each `series` has contents of its own.
fn files(prefix: Str, count: Int, series: Int) -> Listing {
  Map.of_pairs(List.filled_by(count, at => ("{prefix}{at}", "{series.hex(2)}{at.hex(2)}")))
}

// A later part's file replaces an earlier one's.
fn joined(parts: [Listing]) -> Listing {
  var all: Listing = Map()
  for part in parts {
    for path, contents in part { all[path] = contents }
  }

  all
}

fn software(name: Str, releases: [Listing], upload_folders: List<Text> = []) -> Software {
  Software { name, releases: releases.map(files => Shipment { files, upload_folders }) }
}

fn report_on(products: List<Software>, site: Listing) -> Text {
  Account { products, site, named_uploads: [] }.report()
}

fn headings(report: Str) -> List<Str> { report.lines().filter(line => line.contains("/: ")) }

test "scripts from a rewrite don't make a stopped upgrade's code obsolete" (seed: u64) {
  var rng = random.new(seed)
  script_count = rng.between(1, 4)
  updated = rng.between(1, script_count)
  copied = script_count + rng.between(1, 20)
  code_size = copied + script_count + rng.between(1, 20)

  (old_code, scripts) = (files("code", code_size, 1), files("js/", script_count, 2))
  quill = software("Q", [
    joined([old_code, scripts]),
    joined([files("code", code_size, 3), scripts]),
    joined([files("src/", script_count + rng.between(1, 40), 4), files("js/", script_count, 5)]),
  ])

  site = joined([old_code, scripts, files("code", copied, 3), files("js/", updated, 5)])
  report = report_on([quill], site)
  expect headings(report) == ["./: Q 1 (unfinished upgrade from 0)"]
  expect not report.contains("obsolete")
}
