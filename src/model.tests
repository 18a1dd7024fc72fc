// A slow model of the whole program, written from NOTES.md and README.md. It works on the account's
// own sets of paths, and shares no index and no helper with the code.
import ./accounts { Account, Software, each_account }
import ./checksums { Listing }

type Paths = Set<Text>

// `origins` is empty unless it's an unfinished upgrade.
data Guess { product: Int, version: Int, origins: List<Int> }
data Found { root: Text, guesses: List<Guess> }

// A product's unchanged files, relative to the folder that's being settled.
data Evidence { product: Int, paths: Paths }

fn numbers(size: Size) -> List<Int> { List.filled_by(size, at => at) }

fn paths_where(files: Listing, holds: fn(Str, Str) -> Bool) -> Paths {
  Set.of(files.filter_map((path, contents) => if holds(path, contents) { path } else { none }))
}

fn files_below(site: Listing, root: Str) -> Listing {
  Map.of_pairs(site.filter_map((path, contents) => ("{try path.strip_prefix(root)}", contents)))
}

fn ever_ships(product: Software, path: Str, contents: Str) -> Bool {
  product.releases.any(release => release.files.get(path) == contents)
}

fn unchanged(account: Account, product: Int, root: Str) -> Paths {
  paths_where(
    files_below(account.site, root),
    (path, contents) => ever_ships(account.products[product], path, contents),
  )
}

fn is_unique(account: Account, contents: Str) -> Bool {
  var places = Set<(Text, Text)>()
  for product in account.products {
    for release in product.releases {
      for path, shipped in release.files {
        if shipped == contents { places.add((product.name, path)) }
      }
    }
  }

  places.size == 1
}

fn is_enough(account: Account, root: Str, evidence: Evidence) -> Bool {
  contents = evidence.paths.map(path => account.site[root + path])
  unique = contents.count(each => is_unique(account, each))
  unique >= 10 or account.products[evidence.product].releases.any(release => {
    missing = release.files.count((path, _) => not account.site.has(root + path))
    evidence.paths.any(path => release.files.get(path) == account.site[root + path])
      and if unique > 0 { contents.size > missing } else { Set.of(contents).size > 3 * missing }
  })
}

fn is_enough_without(account: Account, root: Str, evidence: Evidence, lost: Paths) -> Bool {
  is_enough(account, root, Evidence { ..evidence, paths: evidence.paths.difference(lost) })
}

// True if a folder further out has all the same files as the product's own, and more.
fn is_part_of_outer(account: Account, root: Str, evidence: Evidence) -> Bool {
  roots(account).any(outer => {
    below = root.strip_prefix(outer) else return false
    paths = unchanged(account, evidence.product, outer)
    paths.size > evidence.paths.size
      and evidence.paths.all(path => paths.has(below + path))
      and is_enough(account, outer, Evidence { ..evidence, paths })
  })
}

// Every folder of the site, with the longer names first, so that each is before those around it.
fn roots(account: Account) -> List<Text> {
  var folders = Set<Text>()
  for path, _ in account.site {
    for end in 0..path.size {
      if end == 0 or path[end - 1] == '/' { folders.add(path[..end]) }
    }
  }

  folders.keys().sorted_by(folder => (-folder.size, folder[..]))
}

fn is_nested_path(account: Account, found: [Found], root: Str, path: Str) -> Bool {
  found.any(inner => {
    relative = path.strip_prefix(inner.root) else return false
    inner.root.size > root.size and inner.guesses.any(guess => {
      account.products[guess.product].releases.any(release => release.files.has(relative))
    })
  })
}

// `rank` is the files explained, whether it's one release, the files intact, and minus the missing.
data Story { product: Int, from: Int, to: Int, rank: (Int, Bool, Int, Int) }

fn best_of(stories: [Story]) -> List<Story> {
  stories.filter(story => stories.all(other => other.rank <= story.rank))
}

// `present` is the folder's files that no installation has taken.
fn stories_of(
  account: Account,
  product: Int,
  present: Listing,
  is_absent: fn(Str) -> Bool,
) -> List<Story> {
  releases = account.products[product].releases.map(release => release.files)
  intact =
    releases.map(files => paths_where(files, (path, contents) => present.get(path) == contents))
  missing = releases.map(files => paths_where(files, (path, _) => is_absent(path)))
  explained = numbers(releases.size).map(at => paths_where(present, (path, _) => {
    intact[at].has(path)
      or (not releases[at].has(path) and intact[..at].any(older => older.has(path)))
  }))

  var singles = List<Story>(), upgrades = List<Story>()
  for to in 0..releases.size {
    for from in 0..=to {
      if intact[..from].any(older => older.has_all(intact[from]) and older != intact[from]) {
        continue
      }

      rank = (
        explained[from].union(intact[to]).size,
        from == to,
        intact[from].union(intact[to]).size,
        -missing[from].intersection(missing[to]).size,
      )

      only_new = intact[to].difference(explained[from])
      only_old = intact[from].difference(intact[to])
      is_left_to_copy = only_old.any(path => releases[to].has(path))
        or not missing[to].difference(missing[from]).is_empty()
      if from == to { singles.push(Story { product, from, to, rank }) }
      if not only_new.is_empty() and not only_old.is_empty() and is_left_to_copy {
        upgrades.push(Story { product, from, to, rank })
      }
    }
  }

  alone = best_of(singles)[0].rank
  upgrades.retain(story => {
    mixed = story.rank
    mixed.0 > alone.0 or (mixed.0 == alone.0 and mixed.2 > alone.2 and mixed.3 > alone.3)
  })

  best_of(if upgrades.is_empty() { singles } else { upgrades })
}

fn guesses_from(stories: [Story]) -> List<Guess> {
  var origins = Map<(Int, Int), List<Int>>()
  for story in stories {
    edit list = origins.get_or_insert((story.product, story.to), [])
    if story.from != story.to { list.push(story.from) }
  }

  origins.map((key, list) => Guess { product: key.0, version: key.1, origins: list })
}

fn all_paths(group: [Evidence]) -> Paths { Set.of(group.flat_map(each => each.paths.keys())) }

// The products that have the most files, and whose claims to them have to be weighed together.
fn contest(account: Account, root: Str, rivals: [Evidence]) -> List<Evidence> {
  leaders = rivals.filter(rival => rivals.all(other => other.paths.size <= rival.paths.size))
  needy = leaders.filter(leader => {
    others = leaders.filter(other => other.paths != leader.paths)
    not is_enough_without(account, root, leader, all_paths(others))
  })

  var group = copy (needy + leaders)[..1]
  for _ in leaders {
    lost = all_paths(group)
    group = leaders.filter(leader => not is_enough_without(account, root, leader, lost))
  }

  group
}

fn installations(account: Account) -> List<Found> {
  var found = List<Found>(), untaken = copy account.site
  for root in roots(account) {
    sighted = numbers(account.products.size)
      .map(product => Evidence { product, paths: unchanged(account, product, root) })
      .filter(each => is_enough(account, root, each) and not is_part_of_outer(account, root, each))
    loop {
      present = files_below(untaken, root)
      rivals = sighted
        .map(each => Evidence { ..each, paths: each.paths.intersection(Set.of(present.keys())) })
        .filter(each => is_enough(account, root, each))
      if rivals.is_empty() { break }

      group = contest(account, root, rivals)
      best = best_of(group.flat_map(each => stories_of(account, each.product, present, path => {
        not account.site.has(root + path) and not is_nested_path(account, found, root, root + path)
      })))

      winners = group.filter(each => best.any(story => story.product == each.product))
      for path in all_paths(winners) { _ = untaken.swap_remove(root + path) }
      found.push(Found { root, guesses: guesses_from(best) })
    }
  }

  found
}

fn name_of(account: Account, guess: Guess) -> Text {
  "{account.products[guess.product].name} {guess.version}"
}

fn heading(account: Account, found: Found) -> Text {
  names = found.guesses.map(guess => {
    origins = guess.origins.map(origin => "{origin}").join(" or ")
    name_of(account, guess)
      + if origins.is_empty() { "" } else { " (unfinished upgrade from {origins})" }
  })

  "{if found.root.is_empty() { "./" } else { found.root[..] }}: {names.join(" or ")}"
}

test "the headings are the model's" (seed: u64) {
  each_account(seed, account => {
    expected = installations(account).sorted_by(found => found.root[..])
    text = account.report()
    expect text.lines().filter(line => line.contains("/: ")).join("\n")
      == expected.map(found => heading(account, found)).join("\n")
  })
}
