// Finds the files that a reported release ships and its installation doesn't have.
import ./attribute { File }
import ./catalog { Catalog }
import ./checksums { Listing }
import ./layout { Layout }
import ./site_path { Footprint }
import ./status { Status }

pub type Lack = Status where it is :missing | :blocked | :elsewhere
pub data Gap { path: Text, reading: Size, status: Lack }

// Returns a list for each installation. `files` has to be in the listing's order.
pub fn find(listing: Listing, files: [File], known: Catalog, layout: Layout) -> List<List<Gap>> {
  claim result.size == layout.installations.size
  claim every at, gaps in result { are_complete(gaps, at, listing, files, known, layout) }
  claim every gaps in result {
    every gap in gaps { gap.is_true_of(listing) }
  }

  occupied = Footprint(listing.map((path, _) => path[..]))
  var all_gaps = List<List<Gap>>()
  for at in 0..layout.installations.size {
    all_gaps.push(gaps_of(at, listing, occupied, files, known, layout))
  }

  all_gaps
}

// Above all, copying a missing file into place destroys nothing.
pub spec fn Gap.is_true_of(self, listing: Listing) -> Bool {
  (@status == :elsewhere or not listing.has(@path))
    and (@status != :missing or is_clear(@path, listing))
}

// True if no listed file is below the path, or is where one of the path's folders would be.
pub spec fn is_clear(path: Str, listing: Listing) -> Bool {
  every other, _ in listing { not site_path.clash(other, path) }
}

// True if no file of any of the installation's releases is overlooked. It has a gap, or it's in the
// listing and is right or is the installation's to judge. One that's absent is only left to another
// installation if that's nested and its product has the path.
pub spec fn are_complete(
  gaps: [Gap],
  at: Int,
  listing: Listing,
  files: [File],
  known: Catalog,
  layout: Layout,
) -> Bool {
  installation = layout.installations.get(at) else return false
  every reading, possible in installation.readings {
    every relative, wanted in possible.files(known) {
      path = installation.root + relative
      if listing.position(path) is some(position) {
        listing.get(path) == wanted
          or (files.get(position) is some(file) and file.owner == at)
          or has_gap(gaps, path, reading, :elsewhere)
      } else {
        has_gap(gaps, path, reading, :missing)
          or has_gap(gaps, path, reading, :blocked)
          or (has_gap(gaps, path, reading, :elsewhere)
            and layout.has_nested_path(known, installation.root, path))
      }
    }
  }
}

pub spec fn has_gap(gaps: [Gap], path: Str, reading: Int, status: Status) -> Bool {
  any gap in gaps {
    gap.path == path and gap.reading == reading and gap.status == status
  }
}

fn gaps_of(
  at: Size,
  listing: Listing,
  occupied: Footprint,
  files: [File],
  known: Catalog,
  layout: Layout,
) -> List<Gap> {
  proved require every path, _ in listing { occupied.files.has(path) }
  claim are_complete(result, at, listing, files, known, layout)
  claim every gap in result { gap.is_true_of(listing) }

  installation = layout.installations[at]
  var gaps = List<Gap>()
  for reading, possible in installation.readings {
    for relative, fingerprint in possible.release_in(known).files {
      path = installation.root + relative
      if listing.position(path) is some(position) {
        if files[position].owner != at and listing.value_at(position) != fingerprint {
          gaps.push(Gap { path, reading, status: :elsewhere })
        }
      } else if layout.roster.answers_for(known, installation.root, path) {
        gaps.push(Gap { path, reading, status: :elsewhere })
      } else {
        status: Status = if occupied.clashes_with(path) { :blocked } else { :missing }
        gaps.push(Gap { path, reading, status })
      }
    }
  }

  gaps
}
