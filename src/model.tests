// A slow model of the whole program, by the rules in NOTES.md and README.md. It works on the
// account's own sets of paths, and shares no index and no helper with the code.
import ./accounts {
  Account, Software, each_account, each_ignoring_account, each_targeted_account, is_in_the_way,
}
import ./checksums { Listing }

type Paths = Set<Text>

// `origins` is empty unless it's an unfinished upgrade.
data Guess { product: Int, version: Int, origins: List<Int> }
data Found { root: Text, guesses: List<Guess> }

// A product's unchanged files, relative to the folder that's being settled. Those that it shares
// with a nested installation of another product are in `shared` and not in `paths`.
data Evidence { product: Int, paths: Paths, shared: Paths = Set() }

fn numbers(size: Size) -> List<Int> { List.filled_by(size, at => at) }

fn paths_where(files: Listing, holds: fn(Str, Str) -> Bool) -> Paths {
  Set.of(files.filter_map((path, contents) => if holds(path, contents) { path } else { none }))
}

fn files_below(site: Listing, root: Str) -> Listing {
  Map.of_pairs(site.filter_map((path, contents) => ("{try path.strip_prefix(root)}", contents)))
}

fn ever_ships(product: Software, path: Str, contents: Str) -> Bool {
  product.releases.any(release => release.files.get(path) == contents)
}

fn unchanged(account: Account, product: Int, root: Str) -> Paths {
  paths_where(
    files_below(account.site, root),
    (path, contents) => ever_ships(account.products[product], path, contents),
  )
}

fn is_unique(account: Account, contents: Str) -> Bool {
  var places = Set<(Text, Text)>()
  for product in account.products {
    for release in product.releases {
      for path, shipped in release.files {
        if shipped == contents { places.add((product.name, path)) }
      }
    }
  }

  places.size == 1
}

// True if another product has the path, and has an intact release in a folder further in.
fn is_plugins_path(account: Account, root: Str, product: Int, relative: Str) -> Bool {
  numbers(relative.size).filter(at => relative[at] == '/').any(slash => {
    (folder, rest) = (root + relative[..=slash], relative[slash + 1..])
    numbers(account.products.size).filter(other => other != product).any(other => {
      releases = account.products[other].releases
      releases.any(release => release.files.has(rest)) and releases.any(release => {
        release.files.all((path, contents) => account.site.get(folder + path) == contents)
      })
    })
  })
}

fn is_enough(account: Account, found: [Found], root: Str, evidence: Evidence) -> Bool {
  unique = evidence.paths.count(path => is_unique(account, account.site[root + path]))
  counted = if unique > 0 { evidence.paths.union(evidence.shared) } else { evidence.paths }
  contents = counted.map(path => account.site[root + path])
  unique >= 10 or account.products[evidence.product].releases.any(release => {
    if not counted.any(path => release.files.get(path) == account.site[root + path]) {
      return false
    }

    missing = release.files.count((path, _) => {
      not account.site.has(root + path)
        and not is_nested_path(account, found, root, root + path)
        and not is_plugins_path(account, root, evidence.product, path)
    })

    if unique > 0 { contents.size > missing } else { Set.of(contents).size > 3 * missing }
  })
}

fn without(evidence: Evidence, lost: Paths) -> Evidence {
  Evidence { ..evidence, paths: evidence.paths.difference(lost) }
}

// The products of the installations further in that have this file, unchanged.
fn nested_products(account: Account, found: [Found], root: Str, path: Str) -> List<Int> {
  found
    .filter(inner => inner.root.size > root.size and path.starts_with(inner.root))
    .flat_map(inner => inner.guesses.map(guess => guess.product).filter(product => {
      ever_ships(account.products[product], path[inner.root.size..], account.site[path])
    }))
}

fn beside_nested(account: Account, found: [Found], root: Str, evidence: Evidence) -> Evidence {
  var rest = Evidence { product: evidence.product, paths: Set() }
  for path in evidence.paths {
    products = nested_products(account, found, root, root + path)
    if products.is_empty() {
      rest.paths.add(path)
    } else if not products.has(evidence.product) {
      rest.shared.add(path)
    }
  }

  rest
}

// True if the files include all of one release's paths, and nothing of the product's but its own.
fn is_whole(product: Software, files: Listing) -> Bool {
  product.releases.any(release => {
    Set.of(files.keys()).has_all(Set.of(release.files.keys())) and files.all((path, contents) => {
      release.files.get(path) == contents or not ever_ships(product, path, contents)
    })
  })
}

// True if a folder further out has all the same files, or all but too few to be found, and they're
// better read as its own.
fn is_part_of_outer(account: Account, found: [Found], root: Str, evidence: Evidence) -> Bool {
  (product, here) = (account.products[evidence.product], files_below(account.site, root))
  uploads = product.releases.flat_map(release => release.upload_folders)
  stands_alone = is_whole(product, here)
    or here.any((path, _) => uploads.any(folder => path.starts_with(folder)))
  for outer in roots(account).filter(outer => outer != root and root.starts_with(outer)) {
    below = root[outer.size..]
    for other, software in account.products {
      paths = unchanged(account, other, outer)
      common = Set.of(evidence.paths.filter(path => paths.has(below + path)).keys())
      strays = beside_nested(account, found, root, without(evidence, common))
      if common.is_empty() or is_enough(account, found, root, strays) { continue }
      if not is_enough(account, [], outer, Evidence { product: other, paths }) { continue }

      is_outer_whole = is_whole(software, files_below(account.site, outer))
      is_bundled = other != evidence.product and not common.all(path => {
        software.releases.any(release => {
          shipped = files_below(release.files, below)
          shipped.get(path) == here[path] and not is_whole(product, shipped)
        })
      })

      is_better = if common != evidence.paths {
        not stands_alone and not is_bundled and (paths.size > evidence.paths.size or is_outer_whole)
      } else if paths.size == evidence.paths.size {
        not stands_alone and is_outer_whole
      } else {
        other == evidence.product or not (stands_alone or is_bundled)
      }

      if is_better { return true }
    }
  }

  false
}

// Every folder of the site, with the longer names first, so that each is before those around it.
fn roots(account: Account) -> List<Text> {
  var folders = Set<Text>()
  for path, _ in account.site {
    for end in 0..path.size {
      if end == 0 or path[end - 1] == '/' { folders.add(path[..end]) }
    }
  }

  folders.keys().sorted_by(folder => (-folder.size, folder[..]))
}

fn is_nested_path(account: Account, found: [Found], root: Str, path: Str) -> Bool {
  found.any(inner => {
    relative = path.strip_prefix(inner.root) else return false
    inner.root.size > root.size and inner.guesses.any(guess => {
      account.products[guess.product].releases.any(release => release.files.has(relative))
    })
  })
}

// `rank` is the files explained, whether it's one release, the files intact, and minus the missing.
data Story { product: Int, from: Int, to: Int, rank: (Int, Bool, Int, Int) }

fn best_of(stories: [Story]) -> List<Story> {
  stories.filter(story => stories.all(other => other.rank <= story.rank))
}

// `present` is the folder's files that no installation has taken.
fn stories_of(
  account: Account,
  product: Int,
  present: Listing,
  is_absent: fn(Str) -> Bool,
) -> List<Story> {
  releases = account.products[product].releases.map(release => release.files)
  intact =
    releases.map(files => paths_where(files, (path, contents) => present.get(path) == contents))
  missing = releases.map(files => paths_where(files, (path, _) => is_absent(path)))
  explained = numbers(releases.size).map(at => paths_where(present, (path, _) => {
    intact[at].has(path)
      or (not releases[at].has(path) and intact[..at].any(older => older.has(path)))
  }))

  uploads = account.products[product].releases.flat_map(release => release.upload_folders)
  obsolete = numbers(releases.size).map(at => explained[at].difference(intact[at])
    .count(path => { not uploads.any(folder => path.starts_with(folder)) }))

  var singles = List<Story>(), upgrades = List<Story>()
  for to in 0..releases.size {
    for from in 0..=to {
      if intact[..from].any(older => older.has_all(intact[from]) and older != intact[from]) {
        continue
      }

      is_mostly_missing = missing[from].size > releases[from].size - missing[from].size
      if is_mostly_missing and obsolete[from] > intact[from].size { continue }

      rank = (
        explained[from].union(intact[to]).size,
        from == to,
        intact[from].union(intact[to]).size,
        -missing[from].intersection(missing[to]).size,
      )

      only_new = intact[to].difference(explained[from])
      only_old = intact[from].difference(intact[to])
      is_left_to_copy = only_old.any(path => releases[to].has(path))
        or not missing[to].difference(missing[from]).is_empty()
      if from == to { singles.push(Story { product, from, to, rank }) }
      if not only_new.is_empty() and not only_old.is_empty() and is_left_to_copy {
        upgrades.push(Story { product, from, to, rank })
      }
    }
  }

  alone = best_of(singles)[0].rank
  upgrades.retain(story => {
    mixed = story.rank
    mixed.0 > alone.0 or (mixed.0 == alone.0 and mixed.2 > alone.2 and mixed.3 > alone.3)
  })

  best_of(if upgrades.is_empty() { singles } else { upgrades })
}

fn guesses_from(stories: [Story]) -> List<Guess> {
  var origins = Map<(Int, Int), List<Int>>()
  for story in stories {
    edit list = origins.get_or_insert((story.product, story.to), [])
    if story.from != story.to { list.push(story.from) }
  }

  origins.map((key, list) => Guess { product: key.0, version: key.1, origins: list })
}

fn all_paths(group: [Evidence]) -> Paths { Set.of(group.flat_map(each => each.paths.keys())) }

// The products that have the most files, and whose claims to them have to be weighed together.
fn contest(account: Account, found: [Found], root: Str, rivals: [Evidence]) -> List<Evidence> {
  leaders = rivals.filter(rival => rivals.all(other => other.paths.size <= rival.paths.size))
  needy = leaders.filter(leader => {
    others = leaders.filter(other => other.paths != leader.paths)
    not is_enough(account, found, root, without(leader, all_paths(others)))
  })

  var group = copy (needy + leaders)[..1]
  for _ in leaders {
    lost = all_paths(group)
    group = leaders.filter(leader => not is_enough(account, found, root, without(leader, lost)))
  }

  group
}

fn installations(account: Account) -> List<Found> {
  var found = List<Found>(), untaken = copy account.site
  for root in roots(account) {
    sighted = numbers(account.products.size)
      .map(product => Evidence { product, paths: unchanged(account, product, root) })
      .filter(
        each => not each.paths.is_empty() and not is_part_of_outer(account, found, root, each)
      )
      .map(each => beside_nested(account, found, root, each))
    loop {
      present = files_below(untaken, root)
      rivals = sighted
        .map(each => Evidence { ..each, paths: each.paths.intersection(Set.of(present.keys())) })
        .filter(each => is_enough(account, found, root, each))
      if rivals.is_empty() { break }

      group = contest(account, found, root, rivals)
      best = best_of(group.flat_map(each => stories_of(account, each.product, present, path => {
        not account.site.has(root + path) and not is_nested_path(account, found, root, root + path)
      })))

      winners = group.filter(each => best.any(story => story.product == each.product))
      for path in all_paths(winners) { _ = untaken.swap_remove(root + path) }
      found.push(Found { root, guesses: guesses_from(best) })
    }
  }

  found
}

fn name_of(account: Account, guess: Guess) -> Text {
  "{account.products[guess.product].name} {account.versions[guess.version]}"
}

fn heading(account: Account, found: Found) -> Text {
  names = found.guesses.map(guess => {
    origins = guess.origins.map(origin => account.versions[origin][..]).join(" or ")
    name_of(account, guess)
      + if origins.is_empty() { "" } else { " (unfinished upgrade from {origins})" }
  })

  "{if found.root.is_empty() { "./" } else { found.root[..] }}: {names.join(" or ")}"
}

fn shipped_by(account: Account, guess: Guess) -> read Listing {
  from account

  account.products[guess.product].releases[guess.version].files
}

// README.md's table of statuses, for a file that's inside the installation's folder.
fn plain_status(account: Account, found: Found, guess: Guess, path: Str) -> Text {
  (relative, contents) = (path[found.root.size..], account.site[path])
  history = account.products[guess.product].releases.map(release => release.files.get(relative))
  (earlier, current) = (history[..guess.version], history[guess.version])
  if current == contents { return "intact" }
  if earlier.any(each => each == contents) {
    return if current is none { "obsolete" } else { "outdated" }
  }

  if history.any(each => each == contents) { return "newer" }
  if history[..=guess.version].any(each => each is not none) { "edited" } else { "unknown" }
}

fn ships_path(account: Account, found: Found, path: Str) -> Bool {
  relative = path.strip_prefix(found.root) else return false
  found.guesses.any(guess => shipped_by(account, guess).has(relative))
}

fn target_of(account: Account, guess: Guess) -> Guess? {
  version = try account.targets.get(account.products[guess.product].name)
  Guess { product: guess.product, version, origins: [] }
}

fn why_no_plan(account: Account, found: Found) -> Text? {
  target = try found.guesses.filter_map(guess => target_of(account, guess)).first()
  if Set.of(found.guesses.map(guess => guess.product)).size > 1 {
    return "the product isn't certain"
  }

  if found.guesses.any(guess => guess.version <= target.version) { return none }
  "already past {name_of(account, target)}"
}

fn plan_target(account: Account, found: Found) -> Guess? {
  if why_no_plan(account, found) is none { target_of(account, found.guesses[0]) } else { none }
}

fn plan_has_path(account: Account, found: Found, path: Str) -> Bool {
  plan_target(account, found) is some(target)
    and ships_path(account, Found { ..found, guesses: [target] }, path)
}

fn needs(account: Account, found: Found, path: Str) -> Bool {
  if plan_target(account, found) is none { return ships_path(account, found, path) }
  plan_has_path(account, found, path)
}

// The installation that knows the file best, then the innermost, then the first that was found.
fn owner(account: Account, all: [Found], path: Str) -> Int? {
  numbers(all.size).filter(at => path.starts_with(all[at].root)).max_by(at => {
    statuses = all[at].guesses.map(guess => plain_status(account, all[at], guess, path))
    (
      statuses.any(status => status is "intact" | "outdated"),
      not statuses.any(status => status is "intact" | "outdated")
        and statuses.any(status => status is "obsolete" | "newer"),
      statuses.any(status => status != "unknown"),
      all[at].root.size,
      statuses.has("intact"),
      ships_path(account, all[at], path),
      -at,
    )
  })
}

fn is_uploaded(account: Account, all: [Found], path: Str) -> Bool {
  declared = all.flat_map(found => found.guesses.flat_map(guess => {
    releases = account.products[guess.product].releases
    releases.flat_map(release => release.upload_folders.map(folder => found.root + folder))
  }))

  declared.any(folder => path.starts_with(folder))
    or account.named_uploads.any(folder => path.starts_with(folder))
}

// Every path that the installation has something to say about, if it's the guessed release.
fn statuses(account: Account, all: [Found], at: Int, guess: Guess) -> Map<Text, Text> {
  var said = Map<Text, Text>()
  for path, _ in account.site {
    if owner(account, all, path) != at { continue }
    plain = plain_status(account, all[at], guess, path)
    is_shipped = all.any(found => ships_path(account, found, path))
    is_targeted = all.any(found => plan_has_path(account, found, path))
    is_checked = is_shipped and plain is not "obsolete" | "unknown"
    said[path] = if is_uploaded(account, all, path) and not is_checked {
      "upload"
    } else if plain == "obsolete" and (is_shipped or is_targeted) {
      "disputed"
    } else {
      plain
    }
  }

  for relative, contents in shipped_by(account, guess) {
    path = all[at].root + relative
    if account.site.has(path) {
      if not said.has(path) and account.site[path] != contents { said[path] = "elsewhere" }
    } else if is_nested_path(account, all, all[at].root, path) {
      said[path] = "elsewhere"
    } else {
      is_blocked = account.site.any((other, _) => is_in_the_way(other, path))
      said[path] = if is_blocked { "blocked" } else { "missing" }
    }
  }

  said
}

fn is_changed(account: Account, guess: Guess, relative: Str) -> Bool {
  wanted = shipped_by(account, guess).get(relative) else return false
  guess.origins.any(
    version => shipped_by(account, Guess { ..guess, version }).get(relative) != wanted
  )
}

table step_after(status: Str, changes: Bool) -> Str {
  "blocked"           | _    => "unblock"
  "missing"           | _    => "add"
  "outdated"          | _    => "overwrite"
  "edited" or "newer" | true => "merge"
  "elsewhere"         | true => "leave"
  "obsolete"          | _    => "remove"
  "intact"            | true => "copied"
  _                   | _    => ""
}

fn unless_optional(
  account: Account,
  product: Int,
  relative: Str,
  step: Str,
  changes: Bool,
) -> Text {
  is_optional = account.products[product].releases.any(each => each.optional_files.has(relative))
  if not is_optional or step is not "add" | "unblock" { return step }
  if changes { "skip" } else { "" }
}

fn upgrade_step(account: Account, guess: Guess, relative: Str, status: Str) -> Text {
  changes = is_changed(account, guess, relative)
  unless_optional(account, guess.product, relative, step_after(status, changes), changes)
}

// Each release's name, and its label for each path.
type Labels = List<(Text, Map<Text, Text>)>

fn count_range(labels: Labels, label: Str) -> Text {
  counts = labels.map(((_, said)) => said.count((_, each) => each == label)).sorted()
  (low, high) = (counts[0], counts[counts.size - 1])
  if low == high { "{low}" } else { "{low} to {high}" }
}

fn lines(indent: Str, order: Str, labels: Labels) -> Text {
  var text = ""
  for label in order.words() {
    paths = labels.flat_map(((_, said)) => paths_where(said, (_, each) => each == label).keys())
    for path in Set.of(paths).keys().sorted() {
      names = labels.filter(((_, said)) => said.get(path) == label).map(each => each.0)
      condition = if names.size == labels.size { "" } else { "  (only if {names.join(" or ")})" }
      text.add("{indent}{label.pad_end(11)}{path}{condition}\n")
    }
  }

  text
}

const all_statuses =
  "intact outdated newer edited missing blocked elsewhere obsolete disputed unknown upload ignored"

const listed_statuses = "outdated newer edited missing blocked obsolete disputed unknown"
const all_steps = "unblock add overwrite merge leave skip remove"

// An ignored file is `ignored` under its owner's heading, and is nothing under any other.
fn findings(account: Account, take labels: Labels, lists_all: Bool) -> Text {
  for edit each in labels {
    each.1.retain((path, status) => status != "elsewhere" or not account.ignores(path))
    for path, edit status in each.1 {
      if account.ignores(path) { status = "ignored" }
    }
  }

  counts = all_statuses.words().map(status => "{count_range(labels, status)} {status}")
  summary = counts.filter(count => count.starts_with("0 to") or not count.starts_with("0"))
  "  {summary.join(", ")}\n"
    + lines("  ", if lists_all { all_statuses } else { listed_statuses }, labels)
}

fn shipped_before(account: Account, target: Guess, relative: Str, contents: Str) -> Bool {
  account.products[target.product].releases[..target.version].any(
    release => release.files.get(relative) == contents
  )
}

// A plan's step for one of its target's files that isn't already right, or "" if it has none.
fn plan_step(account: Account, all: [Found], at: Int, target: Guess, relative: Str) -> Text {
  changes = all[at].guesses.flat_map(guess => guess.origins + [guess.version]).any(version => {
    version < target.version
      and shipped_by(account, Guess { ..target, version }).get(relative)
        != shipped_by(account, target)[relative]
  })

  path = all[at].root + relative
  is_anothers = if account.site.has(path) {
    owner(account, all, path) != at
  } else {
    is_nested_path(account, all, all[at].root, path)
  }

  if is_anothers {
    return if changes { "leave" } else { "" }
  }

  contents = account.site.get(path) else {
    step = if account.site.any((other, _) => is_in_the_way(other, path)) {
      "unblock"
    } else {
      "add"
    }

    return unless_optional(account, target.product, relative, step, changes)
  }

  if shipped_before(account, target, relative, contents) { return "overwrite" }
  if changes { "merge" } else { "" }
}

// Each path's step, before any `unblock` has spared a file.
fn plan_steps(account: Account, all: [Found], at: Int, target: Guess) -> Map<Text, Text> {
  var steps = Map<Text, Text>()
  for relative, wanted in shipped_by(account, target) {
    path = all[at].root + relative
    if account.site.get(path) != wanted {
      steps[path] = plan_step(account, all, at, target, relative)
    }
  }

  for path, contents in account.site {
    if owner(account, all, path) != at or is_uploaded(account, all, path) { continue }
    if account.ignores(path) or all.any(found => needs(account, found, path)) { continue }
    if shipped_before(account, target, path[all[at].root.size..], contents) {
      steps[path] = "remove"
    }
  }

  steps
}

fn plan_text(target: Text, take steps: Map<Text, Text>, unblocked: [Text]) -> Text {
  steps.retain(
    (path, step) => step != "remove" or not unblocked.any(other => is_in_the_way(other, path))
  )
  listed = lines("    ", all_steps, [(target, steps)])
  if listed.is_empty() {
    "  Nothing to do for {target}.\n"
  } else {
    "  To reach {target}:\n{listed}"
  }
}

// The paths that any plan has to unblock, or any other upgrade, to any of its possible releases.
fn unblocked_paths(account: Account, all: [Found]) -> List<Text> {
  numbers(all.size).flat_map(at => {
    if plan_target(account, all[at]) is some(target) {
      return paths_where(plan_steps(account, all, at, target), (_, step) => step == "unblock")
        .keys()
    }

    all[at].guesses.filter(guess => not guess.origins.is_empty()).flat_map(guess => {
      paths_where(statuses(account, all, at, guess), (path, status) => {
        upgrade_step(account, guess, path[all[at].root.size..], status) == "unblock"
      }).keys()
    })
  })
}

fn is_doubted(account: Account, found: Found, labels: Labels) -> Bool {
  numbers(labels.size).any(at => labels[at].1.any((path, status) => {
    status == "edited"
      and upgrade_step(account, found.guesses[at], path[found.root.size..], status) == "merge"
  }))
}

fn upgrade_steps(account: Account, found: Found, labels: Labels, unblocked: [Text]) -> Text {
  var steps = copy labels
  for at, edit each in steps {
    for path, edit label in each.1 {
      step = upgrade_step(account, found.guesses[at], path[found.root.size..], label)
      is_moved_already = step == "remove" and unblocked.any(other => is_in_the_way(other, path))

      // By rule 5, an ignored file keeps its step if it's one of the new release's.
      is_set_aside = account.ignores(path)
        and not shipped_by(account, found.guesses[at]).has(path[found.root.size..])
      label = if is_moved_already or is_set_aside { "" } else { "{step}" }
    }
  }

  copied = count_range(steps, "copied")
  "  To finish the upgrade ({copied} {if copied == "1" { "file" } else { "files" }} already copied):\n"
    + lines("    ", all_steps, steps)
}

pub fn expected_report(account: Account, lists_all: Bool) -> Text {
  all = installations(account)
  unblocked = unblocked_paths(account, all)
  var text = "{account.site.size.with_noun("file", "files")}, "
  text.add("{all.size.with_noun("installation", "installations")}\n")
  for at in numbers(all.size).sorted_by(at => all[at].root[..]) {
    found = all[at]
    labels =
      found.guesses.map(guess => (name_of(account, guess), statuses(account, all, at, guess)))
    text.add("\n{heading(account, found)}\n{findings(account, labels, lists_all)}")
    if is_doubted(account, found, labels) {
      text.add("  This may instead be a release that isn't in the lists.\n")
    }

    if plan_target(account, found) is some(target) {
      text.add(plan_text(name_of(account, target), plan_steps(account, all, at, target), unblocked))
    } else if found.guesses.any(guess => not guess.origins.is_empty()) {
      text.add(upgrade_steps(account, found, labels, unblocked))
    }

    if why_no_plan(account, found) is some(reason) { text.add("  No plan: {reason}.\n") }
  }

  var loose = Map<Text, Text>()
  for path, _ in account.site {
    if owner(account, all, path) is not none { continue }
    loose[path] = if is_uploaded(account, all, path) { "upload" } else { "unknown" }
  }

  if loose.is_empty() { return text }
  "{text}\nOutside any installation\n{findings(account, [("", loose)], lists_all)}"
}

test "the report is the model's" (seed: u64) {
  each_account(seed, account => { expect account.report() == expected_report(account, true) })
}

test "the report is the model's when some files are optional" (seed: u64) {
  each_account(seed, plain => {
    account = plain.with_optional_files(seed)
    expect account.report() == expected_report(account, true)
  })
}

test "the report is the model's when a subfolder looks like another release" (seed: u64) {
  each_account(seed, plain => {
    account = plain.with_moved_files(seed ^ u64(plain.site.size))
    expect account.report() == expected_report(account, true)
  })
}

test "the report is the model's when a site has a few files from a rewrite" (seed: u64) {
  each_account(seed, plain => {
    account = plain.with_rewrites(seed ^ u64(plain.site.size))
    expect account.report() == expected_report(account, true)
  })
}

test "the report is the model's when some products have targets" (seed: u64) {
  each_targeted_account(seed, account => {
    expect account.report() == expected_report(account, true)
  })
}

test "the report is the model's when some folders are ignored" (seed: u64) {
  each_ignoring_account(seed, account => {
    expect account.report() == expected_report(account, true)
  })
}

test "the report is the model's for crowded, wrecked and mixed accounts" (seed: u64) {
  for account in [Account.crowded(seed), Account.wrecked(seed), Account.mixed(seed)] {
    expect account.report() == expected_report(account, true)
  }
}
