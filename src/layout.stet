// The installations that were found, and the questions that later stages ask about them.
import ./aim { Aim, aim_for, is_right_aim }
import ./catalog { Catalog }
import ./reading { Reading }
import ./roster { Roster }
import ./site_path { Root }
import ./targets { Targets }

// It has several readings if the listing can't tell them apart.
pub data Installation { root: Root, readings: List<Reading>, aim: Aim = :no_target }
  where readings.size > 0

pub fn Installation.has_plan(self) -> Bool { @aim is :reach(_) }

pub fn Installation.gets_steps(self, reading: Reading) -> Bool {
  @has_plan() or not reading.upgraded_from.is_empty()
}

// A release always beats a mixture that's as good, so the readings agree on this.
pub fn Installation.is_upgrading(self) -> Bool { not @readings[0].upgraded_from.is_empty() }

// True if one of the releases that the installation may be has a file at this path of the listing.
pub spec fn Installation.ships(self, known: Catalog, path: Str) -> Bool {
  path.starts_with(@root)
    and any reading in @readings { reading.has_path(known, path[@root.size..]) }
}

// The same for the release that it's to end up as, which is its target if it has a plan.
pub spec fn Installation.needs(self, known: Catalog, path: Str) -> Bool {
  :reach(target) = @aim else return @ships(known, path)
  path.starts_with(@root) and target.has_path(known, path[@root.size..])
}

pub type Layout {
  // Innermost first, and the best supported first within one folder.
  pub readonly installations: List<Installation>,
  pub readonly roster: Roster,
  by_root: Map<Text, List<Size>>,
}
  // The roster has no product that isn't reported.
  claim every root: Text, product: Size {
    if @roster.has(root, product) { @reports(root, product) }
  }

  // A plan doesn't change the product, so the same roster serves for the goals.
  claim every installation in @installations {
    if installation.aim is :reach(target) {
      every reading in installation.readings { reading.product == target.product }
    }
  }

  // The index has every installation, under its own folder and no other.
  claim every at, installation in @installations {
    @by_root.get(installation.root) is some(positions) and positions.has(at)
  }

  claim every root, positions in @by_root {
    every at in positions { at < @installations.size and @installations[at].root == root }
  }

pub fn Layout.new() -> Layout {
  Layout { installations: [], roster: Roster(), by_root: Map() }
}

pub fn Layout.add(edit self, root: Root, take readings: List<Reading>) {
  claim identical(
    @installations,
    old @installations + [Installation { root, readings: old readings }],
  )

  @roster.add(root, Set.of(readings.map(reading => reading.product)).keys())
  @by_root.get_or_insert(root, []).push(@installations.size)
  @installations.push(Installation { root, readings })
}

// This comes after the search, so that a target can't sway what's found.
pub fn Layout.aim_at(edit self, chosen: Targets) {
  claim every installation in @installations {
    is_right_aim(installation.aim, installation.readings, chosen)
  }

  claim every root: Root, product: Size {
    if (old self).reports(root, product) { @reports(root, product) }
  }

  for edit installation in @installations {
    installation.aim = aim_for(installation.readings, chosen)
  }
}

// Returns the same installations, as they're meant to end up: one with a plan has its target as its
// only reading. So each of them needs just the paths that it ships here.
pub fn Layout.goals(self) -> Layout {
  claim result.are_goals_of(self)
  claim identical(result, self) or any installation in @installations { installation.has_plan() }

  var goals = copy self
  for edit installation in goals.installations {
    if installation.aim is :reach(target) { installation.readings = [target] }
  }

  goals
}

pub spec fn Layout.are_goals_of(self, found: Layout) -> Bool {
  @installations.size == found.installations.size and every at, goal in @installations {
    installation = found.installations[at]
    goal.root == installation.root
      and goal.aim == installation.aim
      and if installation.aim is :reach(target) {
        goal.readings == [target]
      } else {
        goal.readings == installation.readings
      }
  }
}

// Returns the installations whose folders hold the path, in the order of `installations`.
pub fn Layout.around(self, path: Str) -> List<Size> {
  claim every at in result {
    at < @installations.size and path.starts_with(@installations[at].root)
  }

  claim every at, installation in @installations {
    if path.starts_with(installation.root) { result.has(at) }
  }

  var enclosing = List<Size>()
  roots = site_path.folders_above(path)
  for done, root in roots {
    invariant every at, installation in @installations {
      if roots[..done].has(installation.root) { enclosing.has(at) }
    }

    enclosing.extend(@by_root.get(root) else continue)
  }

  enclosing
}

// True if an installation that's further in than `root` answers for the path. Unlike `roster`, this
// reads the installations and their releases, and not the indexes.
pub spec fn Layout.has_nested_path(self, known: Catalog, root: Str, path: Str) -> Bool {
  any inner in @installations {
    inner.root.size > root.size and path.starts_with(inner.root) and any reading in inner.readings {
      known.products.get(reading.product) is some(product)
        and any release in product.releases { release.files.has(path[inner.root.size..]) }
    }
  }
}

// True if an installation at `root` is reported as the product, alone or in a tie.
pub spec fn Layout.reports(self, root: Str, product: Size) -> Bool {
  any installation in @installations {
    installation.root == root
      and any reading in installation.readings { reading.product == product }
  }
}
