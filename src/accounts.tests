// Random hosting accounts, for the tests of the rules and of the slow model.
//
// They're drawn from a seed and not from a type, since most interesting cases need a history. In
// `Account.random`, each release is a change to the last, products fork and bundle each other, and
// upgrades stop partway. `crowded`, `wrecked` and `mixed` draw what such a history seldom leads to.
import random { Rng }
import ./checksums { Listing }
import ./explain
import ./printed { Named, labeled, sections }
import ./report
import ./samples { files_of, parse_catalog, rising_versions }
import ./site_path { Folder }
import ./targets

pub data Shipment { files: Listing, upload_folders: List<Text>, optional_files: List<Text> = [] }

// Releases are oldest first.
pub data Software { name: Text, releases: List<Shipment> }

pub fn Software.new(name: Str, releases: [Listing], declared: List<Text> = []) -> Software {
  Software { name, releases: releases.map(files => Shipment { files, upload_folders: declared }) }
}

// Products are in order of name. `named_uploads` are for --uploads.
pub data Account {
  products: List<Software>,
  site: Listing,
  named_uploads: List<Folder>,
  versions: List<Text> = ["0", "1", "2", "3", "4"],  // For each product's releases, by position.
  targets: Map<Text, Int> = Map(),  // For --to: some products' names, and a release's position.
  ignored: List<Folder> = [],  // For --ignore.
}

pub fn Account.product(self, named: Named) -> read Software {
  from self

  @products.first_where(product => product.name == named.product)
    else panic("a heading names a listed product")
}

pub fn Account.release(self, named: Named) -> read Shipment {
  from self

  @product(named).releases[named.version]
}

// No release has these contents.
pub const edited_contents = "eee"

// "lib" and "lib/a" get in each other's way, and "upper" only begins like the folder "up/".
const paths: List<Text> = [
  "a", "b", "c", "d", "lib", "lib/a", "lib/b", "p/a", "p/b", "up/a", "upper",
]

const roots: List<Text> = ["", "", "", "p/", "p/", "lib/", "up/", "up/p/", "old/"]
const upload_folders: List<Text> = ["up/", "up/", "lib/", "p/up/"]
const names: List<Text> = ["P", "Q", "R"]

// Enough files that ten of them are less than half of a release.
const library_size = 24

type Dice { rng: Rng, contents_used: Int }

fn Dice.one_in(edit self, n: Int) -> Bool { @rng.below(n) == 0 }

fn Dice.pick<T: Copy>(edit self, items: [T]) -> T { copy items[@rng.below(items.size)] }

fn Dice.unique_contents(edit self) -> Text {
  @contents_used += 1
  "{100 + @contents_used}"
}

fn Dice.contents(edit self) -> Text {
  if @one_in(2) { "00{@rng.below(3)}" } else { @unique_contents() }
}

// True if a disk couldn't hold files at both paths.
pub fn is_in_the_way(a: Str, b: Str) -> Bool { a.starts_with("{b}/") or b.starts_with("{a}/") }

fn place(edit files: Listing, path: Str, contents: Str) {
  files.retain((other, _) => not is_in_the_way(other, path))
  files[path] = contents
}

fn Dice.changed(edit self, take files: Listing, changes: Int) -> Listing {
  for _ in 0..changes {
    path = if @one_in(2) or files.is_empty() { @pick(paths) } else { @pick(files.keys()) }
    if @one_in(3) and files.size > 1 {
      _ = files.swap_remove(path)
    } else {
      place(edit files, path, @contents())
    }
  }

  files
}

fn Dice.files_of_any(edit self, products: [Software]) -> Listing {
  @pick(@pick(products).releases).files
}

// A product may be a fork of an earlier one, and may bundle one or have a large library.
fn Dice.first_release(edit self, earlier: [Software]) -> Listing {
  if not earlier.is_empty() and @one_in(2) {
    return @changed(@files_of_any(earlier), @rng.below(5))
  }

  var files = @changed(Map(), @rng.between(1, 16))
  if not earlier.is_empty() and @one_in(2) {
    for path, contents in @files_of_any(earlier) { place(edit files, "p/{path}", contents) }
  } else if @one_in(5) {
    for at in 0..library_size { files["big/{at}"] = @unique_contents() }
  }

  files
}

fn Dice.software(edit self, name: Str, earlier: [Software]) -> Software {
  var releases = List<Shipment>(), files = @first_release(earlier)
  for _ in 0..@rng.between(1, 5) {
    declared: List<Text> = if @one_in(4) { [@pick(upload_folders)] } else { [] }
    releases.push(Shipment { files, upload_folders: declared })
    if @one_in(8) { files = @pick(releases).files }  // The next one goes back to older files.
    rewritten = @pick([0.0, 0.3, 0.8])
    for _, edit contents in files {
      if @rng.chance(rewritten) { contents = @contents() }
    }

    files = @changed(files, @rng.below(5))
  }

  Software { name, releases }
}

// Copies each of the release's files with the given chance.
fn Dice.upload(edit self, edit site: Listing, root: Str, files: Listing, chance: F64) {
  for path, contents in files {
    if @rng.chance(chance) { place(edit site, root + path, contents) }
  }
}

fn Dice.install(edit self, edit site: Listing, software: Software) {
  root = @pick(roots)
  @upload(edit site, root, @pick(software.releases).files, @pick([1.0, 1.0, 0.8, 0.4]))
  for _ in 0..@rng.below(4) {
    @upload(edit site, root, @pick(software.releases).files, @pick([1.0, 0.5, 0.5, 0.2]))
  }

  for _ in 0..@rng.below(3) {
    path = root + if @one_in(3) { @pick(paths) } else { @pick(@files_of_any([software]).keys()) }
    match @rng.below(5) {
      0 => _ = site.swap_remove(path)
      1 => place(edit site, "{path}/x", edited_contents)
      2 => place(edit site, path, @contents())
      else => place(edit site, path, edited_contents)
    }
  }
}

pub fn Account.random(seed: u64) -> Account {
  var dice = Dice { rng: random.new(seed), contents_used: 0 }
  var products = List<Software>(), site: Listing = Map(), named_uploads = List<Folder>()
  var shuffled = copy names
  dice.rng.shuffle(edit shuffled)  // A fork's name may come before or after its original's.
  for name in shuffled.first_items(dice.rng.between(1, 3)) {
    products.push(dice.software(name, products))
  }

  for _ in 0..dice.rng.between(1, 4) { dice.install(edit site, dice.pick(products)) }
  for path, _ in site {
    for end in 0..path.size {
      if path[end] == '/' and dice.one_in(15) { named_uploads.push_unique("{path[..end]}/") }
    }
  }

  Account { products: products.sorted_by(product => product.name[..]), site, named_uploads }
}

// The folders that crowded and wrecked accounts have their sites in.
pub const crowded_roots: List<Text> = ["", "p/", "up/"]

const crowded_paths: List<Text> = ["a", "b", "c", "up/a", "p/a", "p/b"]

// Shares up to `most` releases between P and Q. Each has the file "main", so that none is empty.
fn Dice.crowded_products(edit self, most: Int) -> List<Software> {
  var products = names[..2].map(name => Software { name, releases: [] })
  for _ in 0..@rng.between(1, most) {
    var files: Listing = Map()
    for path in ["main"] + List.filled_by(@rng.below(10), _ => @pick(crowded_paths)) {
      files[path] = "00{@rng.between(1, 4)}"
    }

    declared: List<Text> = if @one_in(2) { ["up/"] } else { [] }
    products[@rng.below(2)].releases.push(Shipment { files, upload_folders: declared })
  }

  products.filter(product => not product.releases.is_empty())
}

// Installs the start of a release, edits a file or deletes one, so many times.
fn Dice.crowded_site(edit self, products: [Software], actions: Int) -> Listing {
  var site: Listing = Map()
  for _ in 0..actions {
    root = @pick(crowded_roots)
    match @rng.below(3) {
      0 => for (path, contents) in @files_of_any(products)
          .into_list()
          .first_items(@rng.between(1, 8)) {
        site[root + path] = contents
      }
      1 => site[root + @pick(crowded_paths)] = edited_contents
      else => _ = site.swap_remove(root + @pick(crowded_paths))
    }
  }

  site
}

// It has few names and contents, and releases with no history, so that products, releases and
// installations keep running into each other.
pub fn Account.crowded(seed: u64) -> Account {
  var dice = Dice { rng: random.new(seed), contents_used: 0 }
  products = dice.crowded_products(6)
  site = dice.crowded_site(products, dice.rng.below(dice.pick([8, 40])))
  Account { products, site, named_uploads: [], versions: numbered_versions(6) }
}

pub fn numbered_versions(count: Size) -> List<Text> { List.filled_by(count, at => "{at}") }

// One of forty files in a product's library. Every release changes the odd ones, and none changes
// the even ones.
fn library_file(product: Int, release: Int, slot: Int) -> Text {
  (0xc00 + 160 * product + 40 * release * (slot % 2) + slot).hex(3)
}

// Adds the start of a library, whose files come from two releases, with some of them edited.
fn Dice.add_remains(edit self, edit site: Listing, root: Str, products: [Software]) {
  sources = List.filled_by(2, _ => {
    product = @rng.below(products.size)
    (product, @rng.below(products[product].releases.size))
  })

  switch_at = @rng.below(16)
  for slot in 0..@rng.between(8, 14) {
    (product, release) = sources[if slot < switch_at { 0 } else { 1 }]
    site["{root}lib/{slot}"] = library_file(product, release, slot)
  }

  for _ in 0..@rng.below(4) { site["{root}lib/{@rng.below(16)}"] = edited_contents }
}

// A crowded account whose sites have lost most of a large library. What a release borrows from a
// library, at the same path or another, isn't unique. Each site's customer keeps a copy of the
// plugin Grid in up/, with a file that Grid has dropped.
pub fn Account.wrecked(seed: u64) -> Account {
  var dice = Dice { rng: random.new(seed), contents_used: 0 }
  var products = dice.crowded_products(4), site = dice.crowded_site(products, dice.rng.below(4))
  for product, edit software in products {
    for at, edit release in software.releases {
      if not dice.one_in(3) {
        for slot in 0..40 {
          release.files["lib/{slot}"] = library_file(product, at, slot)
        }
      }

      for _ in 0..dice.rng.below(4) {
        (root, slot) = (dice.pick(crowded_roots), dice.rng.below(16))
        release.files["{root}lib/{slot}"] = library_file(dice.rng.below(2), 0, slot)
      }
    }
  }

  for _ in 0..dice.rng.between(1, 4) {
    root = dice.pick(crowded_roots)
    dice.add_remains(edit site, root, products)
    site["{root}up/g/grid"] = "aa2"
    site["{root}up/g/old"] = "bb1"
  }

  products.insert(0, Software("Grid", [files_of("grid=aa1 old=bb1"), files_of("grid=aa2")]))
  Account { products, site, named_uploads: [] }
}

// Gives "main" and some of five more files, each with one of the first few contents.
fn Dice.five_files(edit self, root: Str, contents_count: Int) -> Listing {
  var files = files_of("{root}main=009")
  for path in 0..5 {
    contents = @rng.between(0, contents_count)
    if contents > 0 { files["{root}{path}"] = "00{contents}" }
  }

  files
}

// Eight sites of one small product, each with any mixture of its releases' files and of edits.
pub fn Account.mixed(seed: u64) -> Account {
  var dice = Dice { rng: random.new(seed), contents_used: 0 }
  releases = List.filled_by(dice.rng.between(3, 5), _ => dice.five_files("", 3))
  var site: Listing = Map()
  for at in 0..8 {
    dice.upload(edit site, "", dice.five_files("s{at}/", 4), 1.0)
  }

  Account { products: [Software("Q", releases)], site, named_uploads: [] }
}

// Gives the releases versions that are close together, so that their labels often decide.
pub fn Account.with_labels(self, seed: u64) -> Account {
  var rng = random.new(seed)
  rising = rising_versions()
  start = rng.below(rising.size - 25)
  chosen = rng.sample(List.filled_by(25, at => start + at), @versions.size).sorted()
  Account { ..self, versions: chosen.map(at => copy rising[at][rng.below(rising[at].size)]) }
}

// Has each release call a few files optional, which may be another release's.
pub fn Account.with_optional_files(self, seed: u64) -> Account {
  var dice = Dice { rng: random.new(seed), contents_used: 0 }, products = copy @products
  for at, edit product in products {
    for edit release in product.releases {
      for _ in 0..dice.rng.below(3) {
        release.optional_files.push(dice.pick(dice.files_of_any([@products[at]]).keys()))
      }
    }
  }

  Account { ..self, products }
}

// Gives most products a target, which is more often a late release than an early one.
pub fn Account.with_targets(self, seed: u64) -> Account {
  var rng = random.new(seed), account = copy self
  for product in @products {
    count = product.releases.size
    if rng.chance(0.8) {
      account.targets[product.name] = max(rng.below(count), rng.below(count))
    }
  }

  account
}

// Adds a site whose release keeps all or some of another release's files in p/. It's a later
// release of the same product, or a product of its own. Then p/ gets some more of those files.
pub fn Account.with_moved_files(self, seed: u64) -> Account {
  var dice = Dice { rng: random.new(seed), contents_used: 800 }, account = copy self
  at = dice.rng.below(@products.size)
  var files = dice.changed(Map(), dice.rng.between(1, 6))
  moved = dice.files_of_any([@products[at]])
  dice.upload(edit files, "p/", moved, dice.pick([1.0, 0.7, 0.5]))
  shipment = Shipment { files, upload_folders: [] }
  if @products[at].releases.size < @versions.size and dice.one_in(2) {
    account.products[at].releases.push(shipment)
  } else {
    account.products.push(Software { name: "S", releases: [shipment] })
  }

  root = dice.pick(["new/", "new/", "", "up/"])
  dice.upload(edit account.site, root, files, dice.pick([1.0, 1.0, 0.8, 0.5]))
  strays = if dice.one_in(2) { moved } else { dice.files_of_any([@products[at]]) }
  dice.upload(edit account.site, "{root}p/", strays, dice.pick([1.0, 0.5, 0.3]))
  account
}

// Gives each product that has room a last release with other paths, and copies a little of it in.
pub fn Account.with_rewrites(self, seed: u64) -> Account {
  var dice = Dice { rng: random.new(seed), contents_used: 700 }, account = copy self
  for edit product in account.products {
    if product.releases.size == @versions.size { continue }
    var files = dice.changed(Map(), dice.rng.below(3))
    for at in 0..dice.rng.between(1, 6) { files["src/{at}"] = dice.unique_contents() }
    product.releases.push(Shipment { files, upload_folders: [] })
    for root in ["", "p/", "up/"] { dice.upload(edit account.site, root, files, 0.3) }
  }

  account
}

// Ignores some of the site's folders, which may overlap.
fn Account.with_ignored_folders(self, seed: u64) -> Account {
  var rng = random.new(seed), account = copy self
  for path, _ in @site {
    for end in 0..path.size {
      if path[end] == '/' and rng.chance(0.25) { account.ignored.push_unique("{path[..end]}/") }
    }
  }

  account
}

pub fn Account.ignores(self, path: Str) -> Bool {
  @site.has(path) and @ignored.any(folder => path.starts_with(folder))
}

// Calls `check` with several seeds, so that a test tries more accounts than it's given seeds.
pub fn each_seed<E>(seed: u64, check: fn(u64) fails E) {
  var seeds = random.new(seed)
  for _ in 0..10 { check(seeds.next()) }
}

pub fn each_account<E>(seed: u64, check: fn(Account) fails E) {
  each_seed(seed, next => check(Account.random(next)))
}

// The same with targets, and in half of the accounts, optional files.
pub fn each_targeted_account<E>(seed: u64, check: fn(Account) fails E) {
  var seeds = random.new(seed)
  for round in 0..10 {
    account = Account.random(seeds.next()).with_targets(seeds.next())
    check(if round % 2 == 0 { account } else { account.with_optional_files(seeds.next()) })
  }
}

// The same with ignored folders, and in half of the accounts, no targets.
pub fn each_ignoring_account<E>(seed: u64, check: fn(Account) fails E) {
  var seeds = random.new(seed)
  each_targeted_account(seeds.next(), targeted => {
    account = targeted.with_ignored_folders(seeds.next())
    check(if seeds.chance(0.5) { account } else { Account { ..account, targets: Map() } })
  })
}

// Accounts of every kind above, for a rule that holds whatever the site and the options.
pub fn each_kind_of_account<E>(seed: u64, check: fn(Account) fails E) {
  var seeds = random.new(seed)
  each_account(seeds.next(), check)
  each_targeted_account(seeds.next(), check)
  each_ignoring_account(seeds.next(), check)
  each_seed(seeds.next(), next => {
    for account in [Account.crowded(next), Account.wrecked(next), Account.mixed(next)] {
      check(account)
    }
  })
}

pub fn checksum_lines(files: Listing) -> Text {
  files.map((path, contents) => "{contents}  {path}\n").join("")
}

// The newest release comes first, so the program has to put them in order.
pub fn Account.release_sections(self) -> List<Text> {
  var texts = List<Text>()
  for product in reverse @products {
    for at, release in reverse product.releases {
      var text = "release {product.name} {@versions[at]}\n"
      for folder in release.upload_folders { text.add("uploads {folder}\n") }
      for path in release.optional_files { text.add("optional {path}\n") }
      texts.push(text + checksum_lines(release.files))
    }
  }

  texts
}

pub fn Account.release_lists(self) -> Text { @release_sections().join("") }

pub fn Account.target_names(self) -> List<Text> {
  @targets.map((product, at) => "{product} {@versions[at]}")
}

// What the program prints with --all.
pub fn Account.report(self) -> Text {
  known = parse_catalog(@release_lists()) catch _ { panic("the release lists are valid") }
  chosen = targets.choose(@target_names(), known) catch _ { panic("the targets are listed") }
  report.render(explain.explain(@site, known, @named_uploads, chosen, @ignored), known, true)
}

test "random accounts reach every status and step, and ties of each kind" {
  text = List.filled_by(400, seed => Account.random(u64(seed)).report()).join("\n")
  for label in [
    "intact", "outdated", "newer", "edited", "missing", "blocked", "elsewhere", "obsolete",
    "disputed", "unknown", "upload", "unblock", "add", "overwrite", "merge", "leave", "remove",
  ] {
    expect text.contains("  {label} ")
  }

  for phrase in ["P 0 or P 1", "P 0 or Q 0", "from 0 or 1", "(only if", "This may instead"] {
    expect text.contains(phrase)
  }
}

test "random targets reach every step of a plan, and every way to have none" {
  var reports = List<Text>()
  for seed in 0..40 {
    each_targeted_account(u64(seed), account => reports.push(account.report()))
  }

  plans = reports.flat_map(text => sections(text)).filter(section => section.target is not none)
  for step in ["unblock", "add", "overwrite", "merge", "leave", "skip", "remove"] {
    expect not labeled(plans, [step]).is_empty()
  }

  for phrase in ["Nothing to do", "already past", "isn't certain", "in the lists.\n  To reach"] {
    expect reports.any(text => text.contains(phrase))
  }
}

test "random ignored folders hide every status of a listed file, and reach every step for one" {
  var hidden = Set<Text>()
  for seed in 0..150 {
    each_ignoring_account(u64(seed), account => {
      usual = Account { ..account, ignored: [] }.report()
      for line in sections(usual).flat_map(section => section.lines()) {
        if account.ignores(line.path) { hidden.add(line.label) }
      }
    })
  }

  expect hidden.keys().sorted().join(" ")
    == "disputed edited elsewhere intact leave merge newer obsolete outdated overwrite remove "
      + "unknown upload"
}
