// Turns overlapping sightings into installations, so that no file is evidence for two of them.
import ./catalog { Catalog, Release }
import ./checksums { Listing }
import ./identify { Candidate, Seen }
import ./nesting
import ./roster { Roster }
import ./sightings { Sighting }
import ./site_path { Root }
import ./targets { Targets }

part proofs/locate

// A release that an installation may be. If `upgraded_from` isn't empty, it's the target of an
// unfinished upgrade from one of those releases.
pub data Reading { product: Size, release: Size, upgraded_from: List<Size> }

pub fn Reading.release_in(self, known: Catalog) -> read Release {
  known.products[@product].releases[@release]
}

// The files of the reading's release.
pub spec fn Reading.files(self, known: Catalog) -> Listing {
  product = known.products.get(@product) else return Map()
  release = product.releases.get(@release) else return Map()
  release.files
}

// True if the reading's release has a file at this path, whatever its contents.
pub spec fn Reading.has_path(self, known: Catalog, relative: Str) -> Bool {
  known.products.get(@product) is some(product) and product.has_path(@release, relative)
}

pub spec fn Reading.is_optional(self, known: Catalog, relative: Str) -> Bool {
  known.products.get(@product) is some(product) and product.optional_files.has(relative)
}

// What --to means for one installation.
pub type Aim =
  | no_target
  | uncertain       // It may be any of several products, and one of them has a target.
  | past(Reading)   // Every release that it may be is later than this target.
  | reach(Reading)  // It gets a plan, which is an upgrade from the heading's earlier releases.

// It has several readings if the listing can't tell them apart.
pub data Installation { root: Root, readings: List<Reading>, aim: Aim = :no_target }
  where readings.size > 0

// True if there's a plan just when the readings are all of one product, and not all past its
// target, and the plan leads there from every earlier release that they name.
pub spec fn is_right_aim(aim: Aim, readings: [Reading], chosen: Targets) -> Bool {
  :reach(target) = aim
    else return every product, release in chosen { not can_reach(readings, product, release) }
  chosen.get(target.product) == target.release
    and can_reach(readings, target.product, target.release)
    and every origin: Size {
      target.upgraded_from.has(origin)
        == (origin < target.release and any reading in readings {
          reading.release == origin or reading.upgraded_from.has(origin)
        })
    }
}

spec fn can_reach(readings: [Reading], product: Size, release: Size) -> Bool {
  (every reading in readings { reading.product == product })
    and any reading in readings { reading.release <= release }
}

fn aim_for(readings: [Reading], chosen: Targets) -> Aim {
  claim is_right_aim(result, readings, chosen)

  if not readings.any(reading => chosen.has(reading.product)) { return :no_target }
  product = readings[0].product
  if readings.any(reading => reading.product != product) { return :uncertain }

  release = chosen[product]
  named = readings.flat_map(reading => reading.upgraded_from + [reading.release])
  target = Reading { product, release, upgraded_from: named.filter(each => each < release) }
  if readings.all(reading => reading.release > release) { :past(target) } else { :reach(target) }
}

pub fn Installation.has_plan(self) -> Bool { @aim is :reach(_) }

pub fn Installation.gets_steps(self, reading: Reading) -> Bool {
  @has_plan() or not reading.upgraded_from.is_empty()
}

// A release always beats a mixture that's as good, so the readings agree on this.
pub fn Installation.is_upgrading(self) -> Bool { not @readings[0].upgraded_from.is_empty() }

// True if one of the releases that the installation may be has a file at this path of the listing.
pub spec fn Installation.ships(self, known: Catalog, path: Str) -> Bool {
  path.starts_with(@root)
    and any reading in @readings { reading.has_path(known, path[@root.size..]) }
}

// True if the installation has a plan, whose target has a file at this path of the listing.
pub spec fn Installation.will_ship(self, known: Catalog, path: Str) -> Bool {
  path.starts_with(@root) and @aim is :reach(target) and target.has_path(known, path[@root.size..])
}

pub type Layout {
  // Innermost first, and the best supported first within one folder.
  pub readonly installations: List<Installation>,
  by_root: Map<Text, List<Size>>,
}
  // The index has every installation, under its own folder and no other.
  claim every at, installation in @installations {
    @by_root.get(installation.root) is some(positions) and positions.has(at)
  }

  claim every root, positions in @by_root {
    every at in positions { at < @installations.size and @installations[at].root == root }
  }

fn Layout.add(edit self, take installation: Installation) {
  claim identical(@installations, old @installations + [old installation])

  @by_root.get_or_insert(installation.root, []).push(@installations.size)
  @installations.push(installation)
}

// This comes after the search, so that a target can't sway what's found.
pub fn Layout.aim_at(edit self, chosen: Targets) {
  claim every installation in @installations {
    is_right_aim(installation.aim, installation.readings, chosen)
  }

  claim every root: Root, product: Size {
    if (old self).reports(root, product) { @reports(root, product) }
  }

  for edit installation in @installations {
    installation.aim = aim_for(installation.readings, chosen)
  }
}

// Returns the same installations, as they're meant to end up: one with a plan has its target as its
// only reading. So each of them needs just the paths that it ships here.
pub fn Layout.goals(self) -> Layout {
  claim result.are_goals_of(self)
  claim identical(result, self) or any installation in @installations { installation.has_plan() }

  var goals = copy self
  for edit installation in goals.installations {
    if installation.aim is :reach(target) { installation.readings = [target] }
  }

  goals
}

pub spec fn Layout.are_goals_of(self, found: Layout) -> Bool {
  @installations.size == found.installations.size and every at, goal in @installations {
    installation = found.installations[at]
    goal.root == installation.root
      and goal.aim == installation.aim
      and if installation.aim is :reach(target) {
        goal.readings == [target]
      } else {
        goal.readings == installation.readings
      }
  }
}

// Returns the installations whose folders hold the path, in the order of `installations`.
pub fn Layout.around(self, path: Str) -> List<Size> {
  claim every at in result {
    at < @installations.size and path.starts_with(@installations[at].root)
  }

  claim every at, installation in @installations {
    if path.starts_with(installation.root) { result.has(at) }
  }

  var enclosing = List<Size>()
  roots = site_path.folders_above(path)
  for done, root in roots {
    invariant every at, installation in @installations {
      if roots[..done].has(installation.root) { enclosing.has(at) }
    }

    enclosing.extend(@by_root.get(root) else continue)
  }

  enclosing
}

// The same as `is_left_to_nested`, but it reads the releases and not the indexes.
pub spec fn Layout.has_nested_path(self, known: Catalog, root: Str, path: Str) -> Bool {
  any inner in @installations {
    inner.root.size > root.size and path.starts_with(inner.root) and any reading in inner.readings {
      known.products.get(reading.product) is some(product)
        and any release in product.releases { release.files.has(path[inner.root.size..]) }
    }
  }
}

// True if the path is one of a product's that's installed further in than `root`. A plugin that
// came with a release is upgraded on its own, so the release has no say in which files it lacks.
pub fn Layout.is_left_to_nested(self, known: Catalog, root: Str, path: Str) -> Bool {
  claim if result { @has_nested_path(known, root, path) }

  @around(path).any(at => {
    inner = @installations[at]
    inner.root.size > root.size and inner.readings.any(reading => {
      known.products[reading.product].history.has(path[inner.root.size..])
    })
  })
}

// True if an installation at `root` is reported as the product, alone or in a tie.
pub spec fn Layout.reports(self, root: Str, product: Size) -> Bool {
  any installation in @installations {
    installation.root == root
      and any reading in installation.readings { reading.product == product }
  }
}

type Search {
  listing: read Listing,
  known: read Catalog,
  // Each folder that has an intact release. It answers for its product's paths even if a fork or
  // another folder gets its files, so that upgrading a bundled plugin never hides the site.
  intact: read Roster,
  layout: Layout,
  taken: Set<Text>,
}

pub fn locate(listing: Listing, known: Catalog) -> Layout {
  // Rule 6.
  claim every root: Root, product: Size {
    if sightings.has_ten_unique(root, product, listing, known) { result.reports(root, product) }
  }

  found = sightings.find(listing, known)
  var intact = Roster()
  for sighting in found {
    if sighting.has_intact_release(listing, known) { intact.add(sighting.root, sighting.product) }
  }

  layout = Layout { installations: [], by_root: Map() }
  var search = Search { listing, known, intact, layout, taken: Set() }

  // Nothing is installed yet, so no folder gives way to one that needs it in order to be found.
  site = nesting.Site(found, listing, known, sighting => search.is_convincing(sighting))
  folders = found.chunks_by(sighting => sighting.root)
  prove every sighting in found {
    any rivals in folders { rivals.has(sighting) }
  } by {
    is_in_a_run(folders, sighting)
  }

  for at, rivals in folders {
    invariant every settled in folders[..at] {
      every rival in settled {
        if rival.is_certain(listing, known) { search.layout.reports(rival.root, rival.product) }
      }
    }

    root = rivals[0].root
    search.settle_folder(root, search.entrants(site, root, rivals))
  }

  search.layout
}

// Returns the folder's sightings that are neither a part of one further out, nor too little once
// the installations further in have their files.
fn Search.entrants(self, site: nesting.Site, root: Str, rivals: [Sighting]) -> List<Sighting> {
  from rivals

  proved require identical(site.listing, @listing) and identical(site.known, @known)
  proved require @is_sound() and are_rivals(rivals, root, @listing, @known)
  claim are_rivals(result, root, @listing, @known)
  claim every rival in rivals {
    if rival.is_certain(@listing, @known) { @keeps(result, root, rival.product) }
  }

  site
    .separate(root, rivals, strays => @beside_nested(strays) is not none)
    .filter_map(rival => @beside_nested(rival))
}

// Returns what the installations further in leave of the sighting, or none if that's too little.
fn Search.beside_nested(self, sighting: Sighting) -> Sighting? {
  from sighting

  claim if result is some(rest) { rest.is_part_of(sighting) }
  claim if @is_sound() and sighting.is_certain(@listing, @known) {
    @layout.reports(sighting.root, sighting.product)
      or (result is some(rest) and rest.is_certain(@listing, @known))
  }

  rest = Sighting {
    ..sighting,
    paths: sighting.paths.filter(path => not @taken.has(path)),
    shared: sighting.paths.filter(path => @taken.has(path) and not @is_nested_copy(sighting, path)),
  }

  if @is_convincing(rest) { rest } else { none }
}

// True if the file is also one of an installation of the same product, further in.
fn Search.is_nested_copy(self, sighting: Sighting, path: Str) -> Bool {
  @layout.around(path).any(at => {
    inner = @layout.installations[at]
    inner.readings.any(reading => reading.product == sighting.product)
      and @known.products[sighting.product].recognizes(path[inner.root.size..], @listing[path])
  })
}

fn Search.is_convincing(self, sighting: Sighting) -> Bool {
  sighting.is_convincing(@listing, @known, path => {
    @intact.answers_for(@known, sighting.root, path, except: sighting.product)
      or @layout.is_left_to_nested(@known, sighting.root, path)
  })
}

// The product that recognizes the most files takes them, and the rest try again with what's left.
fn Search.settle_folder(edit self, root: Str, take rivals: List<Sighting>) {
  proved require @is_sound() and are_rivals(rivals, root, @listing, @known)
  claim @follows(old self)
  claim every rival in old rivals {
    if rival.is_certain(@listing, @known) { @layout.reports(root, rival.product) }
  }

  loop {
    invariant every rival in old rivals {
      if rival.is_certain(@listing, @known) { @keeps(rivals, root, rival.product) }
    }

    rivals = @still_running(root, rivals)
    most = rivals.map(rival => rival.paths.size).max() else return
    @install(root, @contenders(rivals.filter(rival => rival.paths.size == most)))
  }
}

fn Search.still_running(self, root: Str, rivals: [Sighting]) -> List<Sighting> {
  from rivals

  proved require @is_sound() and are_rivals(rivals, root, @listing, @known)
  claim are_rivals(result, root, @listing, @known)
  claim every rival in rivals {
    if rival.is_certain(@listing, @known) { @keeps(result, root, rival.product) }
  }

  rivals.filter_map(rival => @without_taken(rival))
}

fn Search.without_taken(self, sighting: Sighting) -> Sighting? {
  from sighting

  claim if result is some(rest) { rest.is_part_of(sighting) }
  claim if @is_sound() and sighting.is_certain(@listing, @known) {
    @layout.reports(sighting.root, sighting.product)
      or (result is some(rest) and rest.is_certain(@listing, @known))
  }

  @without(sighting, path => @taken.has(path))
}

// Adds the best of the contenders as one installation, which takes their files.
fn Search.install(edit self, root: Str, contenders: [Sighting]) {
  proved require @is_sound() and are_rivals(contenders, root, @listing, @known)
  claim @follows(old self)

  readings = best_readings(@candidates(contenders))
  winners = contenders.filter(rival => readings.any(reading => reading.product == rival.product))
  @layout.add(Installation { root, readings })
  prove every winner in winners { @layout.reports(root, winner.product) }
  @taken.add_all(all_paths(winners))
}

// Returns the rest of the sighting, or none if that's too little to be an installation.
fn Search.without(self, sighting: Sighting, is_lost: fn(Str) -> Bool) -> Sighting? {
  from sighting

  rest = Sighting { ..sighting, paths: sighting.paths.filter(path => not is_lost(path)) }
  if rest.paths.size == sighting.paths.size or @is_convincing(rest) { rest } else { none }
}

// `leaders` recognize equally many files. Returns the ones that compete for the next installation:
// one of them, and all that would be ruled out if it took its files, or if one of those did. So
// only a score can rule a leader out, and never its place in the order of names.
fn Search.contenders(self, leaders: [Sighting]) -> List<Sighting> {
  from leaders

  claim every contender in result { leaders.has(contender) }
  claim every leader in leaders { result.has(leader) or @survives(leader, all_paths(result)) }

  // No rival survives the loss of its own files, so the group only grows, and the loop ends.
  var group: List<Sighting> = [leaders[@neediest(leaders)]]
  loop {
    files = all_paths(group)
    ruled_out = leaders.filter(rival => not @survives(rival, files))
    if ruled_out == group { return group }
    group = ruled_out
  }
}

fn all_paths(group: [Sighting]) -> Set<Text> {
  claim every path in result {
    any rival in group { rival.paths.has(path) }
  }

  var files = Set<Text>()
  for rival in group {
    for path in rival.paths { files.add(path) }
  }

  files
}

fn Search.survives(self, rival: Sighting, lost: Set<Text>) -> Bool {
  @without(rival, path => lost.has(path)) is not none
}

// A leader that can't spare the files that it shares goes first, since the others can wait.
fn Search.neediest(self, leaders: [Sighting]) -> Size {
  var sharers = Map<Text, Int>()
  for paths in Set.of(leaders.map(rival => rival.paths)) {
    for path in paths { sharers.increment(path) }
  }

  leaders.find_where(rival => @without(rival, path => sharers[path] > 1) is none) else 0
}

// Several products contend for the same files if one is a fork or an edition of another.
fn Search.candidates(self, rivals: [Sighting]) -> List<Candidate> {
  rivals.flat_map(rival => {
    identify.best_candidates(@known, rival.product, path => @look(rival.root, path))
  })
}

// Upgrades to the same release become one reading.
fn best_readings(candidates: [Candidate]) -> List<Reading> {
  // Every tie is reported, with every release that its upgrade may have started at.
  claim every candidate in candidates {
    if is_best(candidate, candidates) {
      any reading in result { reading.includes(candidate) }
    }
  }

  // And nothing else is.
  claim every reading in result {
    any candidate in candidates {
      is_best(candidate, candidates) and reading.includes(candidate)
    }
  }

  // `Installation.is_upgrading` relies on this.
  claim every a in result {
    every b in result { a.upgraded_from.is_empty() == b.upgraded_from.is_empty() }
  }

  best = identify.keep_best(candidates)
  runs = best.chunks_by(candidate => (candidate.product, candidate.release))
  prove every candidate in best {
    any run in runs { run.has(candidate) }
  }

  prove every run in runs { are_alike(run) }
  runs.map(tied => merge(tied))
}

fn merge(tied: [Candidate]) -> Reading {
  claim if are_alike(tied) {
    every candidate in tied { result.includes(candidate) }
  }

  upgraded_from = tied.filter_map(candidate => candidate.upgraded_from)
  Reading { product: tied[0].product, release: tied[0].release, upgraded_from }
}

spec fn is_best(candidate: Candidate, candidates: [Candidate]) -> Bool {
  every other in candidates { other.rank() <= candidate.rank() }
}

spec fn Reading.includes(self, candidate: Candidate) -> Bool {
  @product == candidate.product
    and @release == candidate.release
    and if candidate.upgraded_from is some(origin) {
      @upgraded_from.has(origin)
    } else {
      @upgraded_from.is_empty()
    }
}

fn Search.look(self, root: Str, relative: Str) -> Seen {
  path = root + relative
  if @listing.get(path) is some(fingerprint) {
    return if @taken.has(path) { :foreign } else { :file(fingerprint) }
  }

  if @layout.is_left_to_nested(@known, root, path) { :foreign } else { :absent }
}
