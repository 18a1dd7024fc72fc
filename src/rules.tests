// The rules in NOTES.md, checked in the printed report of random accounts. Each test says what must
// or mustn't happen to the site, and leaves the choice of installations to the program.
import ./accounts { Account, Shipment, Software, each_account }
import ./printed { Named, Section, sections }

fn software(account: Account, named: Named) -> read Software {
  from account

  account.products.first_where(product => product.name == named.product)
    else panic("a heading names a listed product")
}

fn release(account: Account, named: Named) -> read Shipment {
  from account

  software(account, named).releases[named.version]
}

// The paths that have one of the labels, as a status or as a step.
fn labeled(report: [Section], labels: [Str]) -> List<Text> {
  report
    .flat_map(section => section.findings + section.steps)
    .filter(line => labels.has(line.label))
    .map(line => "{line.path}")
}

fn headings(report: Str) -> List<Str> { report.lines().filter(line => not line.starts_with(" ")) }

test "random accounts reach every status and step, and ties of each kind" {
  text = List.filled_by(400, seed => Account.random(u64(seed)).report()).join("\n")
  for label in [
    "intact", "outdated", "newer", "edited", "missing", "blocked", "elsewhere", "obsolete",
    "disputed", "unknown", "upload", "unblock", "add", "overwrite", "merge", "leave", "remove",
  ] {
    expect text.contains("  {label} ")
  }

  for phrase in ["P 0 or P 1", "P 0 or Q 0", "from 0 or 1", "(only if", "This may instead"] {
    expect text.contains(phrase)
  }
}

test "nothing is obsolete in a named or declared upload folder, or if it's still shipped" (
  seed: u64,
) {
  each_account(seed, account => {
    text = account.report()
    report = sections(text)
    for path in labeled(report, ["obsolete", "remove"]) {
      expect not account.named_uploads.any(folder => path.starts_with(folder))
      for section in report {
        relative = path.strip_prefix(section.root) else continue
        for named in section.named {
          expect not release(account, named).files.has(relative)
          for any_release in software(account, named).releases {
            expect not any_release.upload_folders.any(folder => relative.starts_with(folder))
          }
        }
      }
    }
  })
}

test "a file is given up only if an older release has a copy of it" (seed: u64) {
  each_account(seed, account => {
    text = account.report()
    for section in sections(text) {
      for line in section.findings + section.steps {
        if line.label is not "outdated" | "overwrite" | "obsolete" | "remove" { continue }
        expect not section.named.is_empty()
        for named in section.named.filter(named => line.holds_for(named)) {
          expect software(account, named).releases[..named.version].any(older => {
            older.files.get(line.path[section.root.size..]) == account.site[line.path]
          })
        }
      }
    }
  })
}

test "--uploads changes no heading, and nothing outside its folder" (seed: u64) {
  each_account(seed, account => {
    without = Account { ..account, named_uploads: [] }.report()
    folder = ["p/", "lib/", "up/", "up/p/"][account.site.size % 4]
    named = Account { ..account, named_uploads: [folder] }.report()
    expect headings(named) == headings(without)
    after = sections(named)
    expect labeled(after, ["obsolete", "remove", "unknown"])
      .all(path => not path.starts_with(folder))
    for at, before in sections(without) {
      expect (before.findings + before.steps).filter(line => not line.path.starts_with(folder))
        == (after[at].findings + after[at].steps).filter(line => not line.path.starts_with(folder))
    }
  })
}
