// Turns overlapping sightings into installations, so that no file is evidence for two of them.
import ./catalog { Catalog }
import ./checksums { Listing }
import ./identify { Candidate, Seen }
import ./layout { Layout }
import ./nesting { Surroundings }
import ./reading { best_readings }
import ./roster { Roster }
import ./sightings { Sighting }
import ./site_path { Root }

part proofs/locate

type Search {
  listing: read Listing,
  known: read Catalog,
  intact: read Roster,  // Each folder that has an intact release, whether or not it's reported.
  layout: Layout,
  taken: Set<Text>,
}

pub fn locate(listing: Listing, known: Catalog) -> Layout {
  // Rule 6.
  claim every root: Root, product: Size {
    if sightings.has_ten_unique(root, product, listing, known) { result.reports(root, product) }
  }

  found = sightings.find(listing, known)
  var intact = Roster()
  for sighting in found {
    if sighting.has_intact_release(listing, known) { intact.add(sighting.root, [sighting.product]) }
  }

  var search = Search { listing, known, intact, layout: Layout(), taken: Set() }

  // Nothing is installed yet, so no folder gives way to one that needs it in order to be found.
  around = Surroundings(found, listing, known, sighting => search.is_convincing(sighting))
  folders = found.chunks_by(sighting => sighting.root)
  prove every sighting in found {
    any rivals in folders { rivals.has(sighting) }
  } by {
    is_in_a_run(folders, sighting)
  }

  for at, rivals in folders {
    invariant every settled in folders[..at] {
      every rival in settled {
        if rival.is_certain(listing, known) { search.layout.reports(rival.root, rival.product) }
      }
    }

    root = rivals[0].root
    search.settle_folder(root, search.entrants(around, root, rivals))
  }

  search.layout
}

// Returns the folder's sightings that don't give way to one further out, and that are still enough
// once the installations further in have their files.
fn Search.entrants(self, around: Surroundings, root: Str, rivals: [Sighting]) -> List<Sighting> {
  from rivals

  proved require identical(around.listing, @listing) and identical(around.known, @known)
  proved require @is_sound() and are_rivals(rivals, root, @listing, @known)
  claim are_rivals(result, root, @listing, @known)
  claim every rival in rivals {
    if rival.is_certain(@listing, @known) { @keeps(result, root, rival.product) }
  }

  around
    .separate(root, rivals, strays => @left_by_nested(strays) is not none)
    .filter_map(rival => @left_by_nested(rival))
}

// Returns what the installations further in leave of the sighting, or none if that's too little.
// The files that they took may still help it to be found, so those are kept as `shared`.
fn Search.left_by_nested(self, sighting: Sighting) -> Sighting? {
  from sighting

  claim @is_fair_rest(result, sighting)

  rest = Sighting {
    ..sighting,
    paths: sighting.paths.filter(path => not @taken.has(path)),
    shared: sighting.paths.filter(path => @taken.has(path) and not @is_nested_copy(sighting, path)),
  }

  if @is_convincing(rest) { rest } else { none }
}

// Returns what's left of an entrant if rivals in its own folder get the `lost` files, or none if
// that's too little. Unlike a nested installation's files, those are no help to it.
fn Search.left_by_rivals(self, entrant: Sighting, lost: Set<Text>) -> Sighting? {
  from entrant

  claim if identical(lost, @taken) { @is_fair_rest(result, entrant) }

  rest = Sighting { ..entrant, paths: entrant.paths.filter(path => not lost.has(path)) }
  if rest.paths.size == entrant.paths.size or @is_convincing(rest) { rest } else { none }
}

// True if the file is also one of an installation of the same product, further in.
fn Search.is_nested_copy(self, sighting: Sighting, path: Str) -> Bool {
  @layout.around(path).any(at => {
    inner = @layout.installations[at]
    inner.readings.any(reading => reading.product == sighting.product)
      and @known.products[sighting.product].recognizes(path[inner.root.size..], @listing[path])
  })
}

// An intact release answers for its product's paths even if a fork or another folder gets its
// files, so that upgrading a bundled plugin never hides the site (rule 13).
fn Search.is_convincing(self, sighting: Sighting) -> Bool {
  sighting.is_convincing(@listing, @known, path => {
    @intact.answers_for(@known, sighting.root, path, except: sighting.product)
      or @layout.roster.answers_for(@known, sighting.root, path)
  })
}

// The product that recognizes the most files takes them, and the rest try again with what's left.
fn Search.settle_folder(edit self, root: Str, take rivals: List<Sighting>) {
  proved require @is_sound() and are_rivals(rivals, root, @listing, @known)
  claim @follows(old self)
  claim every rival in old rivals {
    if rival.is_certain(@listing, @known) { @layout.reports(root, rival.product) }
  }

  loop {
    invariant every rival in old rivals {
      if rival.is_certain(@listing, @known) { @keeps(rivals, root, rival.product) }
    }

    most = rivals.map(rival => rival.paths.size).max() else return
    @install(root, @contenders(rivals.filter(rival => rival.paths.size == most)))
    remaining = rivals.filter_map(rival => @left_by_rivals(rival, @taken))
    proof are_carried_over(self, root, rivals, remaining)
    rivals = remaining
  }
}

// Adds the best of the contenders as one installation, which takes their files.
fn Search.install(edit self, root: Str, contenders: [Sighting]) {
  proved require @is_sound() and are_rivals(contenders, root, @listing, @known)
  claim @follows(old self)

  readings = best_readings(@candidates(contenders))
  winners = contenders.filter(rival => readings.any(reading => reading.product == rival.product))
  @layout.add(root, readings)
  prove every winner in winners { @layout.reports(root, winner.product) }
  @taken.add_all(all_paths(winners))
}

// `leaders` recognize equally many files. Returns the ones that compete for the next installation:
// one of them, and all that would be ruled out if it took its files, or if one of those did. So
// only a score can rule a leader out, and never its place in the order of names.
fn Search.contenders(self, leaders: [Sighting]) -> List<Sighting> {
  from leaders

  claim every contender in result { leaders.has(contender) }
  claim every leader in leaders { result.has(leader) or @survives(leader, all_paths(result)) }

  // No rival survives the loss of its own files, so the group only grows, and the loop ends.
  var group: List<Sighting> = [leaders[@neediest(leaders)]]
  loop {
    files = all_paths(group)
    ruled_out = leaders.filter(rival => not @survives(rival, files))
    if ruled_out == group { return group }
    group = ruled_out
  }
}

fn all_paths(group: [Sighting]) -> Set<Text> {
  claim every path in result {
    any rival in group { rival.paths.has(path) }
  }

  var files = Set<Text>()
  for rival in group {
    for path in rival.paths { files.add(path) }
  }

  files
}

fn Search.survives(self, rival: Sighting, lost: Set<Text>) -> Bool {
  @left_by_rivals(rival, lost) is not none
}

// A leader that can't spare the files that it shares goes first, since the others can wait.
fn Search.neediest(self, leaders: [Sighting]) -> Size {
  var seen = Set<Text>(), contested = Set<Text>()
  for paths in Set.of(leaders.map(rival => rival.paths)) {
    for path in paths {
      if seen.has(path) { contested.add(path) } else { seen.add(path) }
    }
  }

  leaders.find_where(rival => not @survives(rival, contested)) else 0
}

// Several products contend for the same files if one is a fork or an edition of another.
fn Search.candidates(self, rivals: [Sighting]) -> List<Candidate> {
  rivals.flat_map(rival => {
    identify.best_candidates(@known, rival.product, path => @look(rival.root, path))
  })
}

// Only a reported installation makes a path foreign, as it does for the report's gaps.
fn Search.look(self, root: Str, relative: Str) -> Seen {
  path = root + relative
  if @listing.get(path) is some(fingerprint) {
    return if @taken.has(path) { :foreign } else { :file(fingerprint) }
  }

  if @layout.roster.answers_for(@known, root, path) { :foreign } else { :absent }
}
