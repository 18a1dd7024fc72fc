// Gives each file in the listing to one installation, or to none, and says what it is.
import ./catalog { Catalog }
import ./checksums { Listing }
import ./layout { Installation, Layout }
import ./reading { Reading }
import ./site_path { Folder }
import ./status { Status }

pub data File {
  path: Text,
  owner: Size?,
  statuses: List<Status>,  // One for each of the owner's readings, or just one if there's no owner.
  against_target: Status? = none,  // If the owner has a plan, the status that its step comes from.
  is_ignored: Bool = false,  // `Explanation.ignore` sets this, once the file has been judged.
}

// True if the file has the status under any reading, or against its owner's target.
pub spec fn File.is_judged(self, judged: Status) -> Bool {
  @statuses.has(judged) or @against_target == judged
}

// The statuses that the steps come from, one for each of the owner's readings in `Layout.goals`.
pub spec fn File.goal_statuses(self) -> List<Status> {
  if @against_target is some(judged) { [judged] } else { @statuses }
}

// True if the status gives up only an earlier release's file, and is right wherever the reading's
// release has the path.
pub spec fn is_fair_under(
  judged: Status,
  reading: Reading,
  known: Catalog,
  relative: Str,
  fingerprint: Str,
) -> Bool {
  known.products.get(reading.product) is some(product)
    and status.is_recoverable(judged, product, reading.release, relative, fingerprint)
    and if reading.has_path(known, relative) {
      status.is_fair(judged, product, reading.release, relative, fingerprint)
    }
}

// True if there's a fair status for each reading.
pub spec fn are_fair(
  statuses: [Status],
  installation: Installation,
  known: Catalog,
  path: Str,
  fingerprint: Str,
) -> Bool {
  path.starts_with(installation.root)
    and statuses.size == installation.readings.size
    and every at, reading in installation.readings {
      is_fair_under(statuses[at], reading, known, path[installation.root.size..], fingerprint)
    }
}

// True if the file is judged fairly by its owner, and against any target that the owner has, or
// else is outside every installation.
pub spec fn File.is_fair(self, fingerprint: Str, known: Catalog, layout: Layout) -> Bool {
  at = @owner else return every installation in layout.installations {
    not @path.starts_with(installation.root)
  }

  layout.installations.get(at) is some(owner)
    and are_fair(@statuses, owner, known, @path, fingerprint)
    and if owner.aim is :reach(target) {
      @against_target is some(judged)
        and is_fair_under(judged, target, known, @path[owner.root.size..], fingerprint)
    } else {
      @against_target is none
    }
}

// Returns the files in the listing's order. `named_uploads` are upload folders that staff know of.
pub fn attribute(
  listing: Listing,
  known: Catalog,
  layout: Layout,
  named_uploads: [Folder],
) -> List<File> {
  // Each file comes out once, with room for one owner.
  claim result.size == listing.size
  claim every at, file in result { file.path == listing.key_at(at) }

  // Neither an upload folder nor another installation hides what's wrong with a release's own file.
  claim every at, file in result { file.is_fair(listing.value_at(at), known, layout) }

  // A listed file is never called missing or blocked, which would have it copied over.
  claim every file in result {
    not file.is_judged(:missing) and not file.is_judged(:blocked)
  }

  // Contents that no release has are never given up.
  claim every at, file in result {
    known.has_fingerprint(listing.value_at(at))
      or not (file.is_judged(:outdated) or file.is_judged(:obsolete))
  }

  // Nothing is obsolete in an upload folder, whichever installation the file belongs to.
  claim every file in result {
    if file.is_judged(:obsolete) {
      every folder in named_uploads { not file.path.starts_with(folder) }
    }
  }

  claim every file in result {
    if file.is_judged(:obsolete) {
      every installation in layout.installations {
        every reading in installation.readings {
          every folder in declared_uploads(reading, known) {
            not file.path.starts_with(installation.root + folder)
          }
        }
      }
    }
  }

  claim every file in result { file.respects_others(known, layout) }

  uploads = upload_folders(known, layout.installations, named_uploads)
  var files = List<File>()
  for path, fingerprint in listing {
    is_upload = site_path.is_inside_any(path, uploads)
    files.push(attribute_file(path, fingerprint, is_upload, known, layout))
  }

  files
}

// True if the path is in an upload folder, or one of the layout's releases ships it.
pub spec fn is_protected(
  path: Str,
  known: Catalog,
  layout: Layout,
  named_uploads: [Folder],
) -> Bool {
  (any folder in named_uploads { path.starts_with(folder) })
    or any installation in layout.installations {
      installation.ships(known, path) or any reading in installation.readings {
        any folder in declared_uploads(reading, known) {
          path.starts_with(installation.root + folder)
        }
      }
    }
}

// True unless the file is obsolete while an installation needs its path, or is reported as obsolete
// while a reported release ships it.
pub spec fn File.respects_others(self, known: Catalog, layout: Layout) -> Bool {
  every installation in layout.installations {
    (if @is_judged(:obsolete) { not installation.needs(known, @path) })
      and if @statuses.has(:obsolete) { not installation.ships(known, @path) }
  }
}

pub spec fn declared_uploads(reading: Reading, known: Catalog) -> [Folder] {
  if known.products.get(reading.product) is some(product) { product.upload_folders } else { [] }
}

fn upload_folders(known: Catalog, installations: [Installation], named: [Folder]) -> Set<Text> {
  claim every folder in named { result.has(folder) }
  claim every installation in installations {
    every reading in installation.readings {
      every folder in declared_uploads(reading, known) { result.has(installation.root + folder) }
    }
  }

  var folders = Set<Text>()
  for folder in named { folders.add(folder) }
  for installation in installations {
    for reading in installation.readings {
      for folder in known.products[reading.product].upload_folders {
        folders.add(installation.root + folder)
      }
    }
  }

  folders
}

// One installation's view of a file that's inside its folder.
data Bid {
  installation: Size,
  depth: Size,
  statuses: List<Status>,
  is_shipped: Bool,
  is_needed: Bool,
}

fn attribute_file(
  path: Str,
  fingerprint: Str,
  is_upload: Bool,
  known: Catalog,
  layout: Layout,
) -> File {
  claim result.path == path
  claim not result.is_judged(:missing) and not result.is_judged(:blocked)
  claim result.is_fair(fingerprint, known, layout)
  claim known.has_fingerprint(fingerprint)
    or not (result.is_judged(:outdated) or result.is_judged(:obsolete))
  claim if is_upload { not result.is_judged(:obsolete) }
  claim result.respects_others(known, layout)

  bids = layout.around(path).map(at => bid(at, layout.installations[at], path, fingerprint, known))
  winner = bids.max_by(offer => offer.rank())
    else return File { path, owner: none, statuses: [if is_upload { :upload } else { :unknown }] }
  is_shipped = bids.any(offer => offer.is_shipped)
  is_needed = bids.any(offer => offer.is_needed)
  statuses = winner.statuses.map(judged => protect(judged, is_upload, is_shipped, is_needed))

  // Once the plans have been followed, the paths that are shipped are the ones that are needed.
  owner = layout.installations[winner.installation]
  against_target: Status? = if owner.aim is :reach(target) {
    judged = judge(target, known, path[owner.root.size..], fingerprint)
    protect(judged, is_upload, is_needed, is_needed)
  } else {
    none
  }

  File { path, owner: winner.installation, statuses, against_target }
}

fn bid(at: Size, installation: Installation, path: Str, fingerprint: Str, known: Catalog) -> Bid {
  claim known.has_fingerprint(fingerprint)
    or every judged in result.statuses { not status.is_expendable(judged) }
  claim if installation.ships(known, path) { result.is_shipped }
  claim if installation.needs(known, path) { result.is_needed }
  claim result.installation == at
  claim not result.statuses.has(:missing) and not result.statuses.has(:blocked)
  claim if path.starts_with(installation.root) {
    are_fair(result.statuses, installation, known, path, fingerprint)
  }

  relative = path[installation.root.size..]
  is_shipped = installation.readings.any(reading => reading.release_in(known).files.has(relative))
  Bid {
    installation: at,
    depth: installation.root.size,
    statuses: installation.readings.map(reading => judge(reading, known, relative, fingerprint)),
    is_shipped,
    is_needed: if installation.aim is :reach(target) {
      target.release_in(known).files.has(relative)
    } else {
      is_shipped
    },
  }
}

fn judge(reading: Reading, known: Catalog, relative: Str, fingerprint: Str) -> Status {
  status.judge(known.products[reading.product], reading.release, relative, fingerprint)
}

// The installation that knows the file best gets it, and of those that know it equally well, the
// innermost. So an unknown file goes to the nearest installation around it.
fn Bid.rank(self) -> (Int, Int, Bool, Bool) {
  familiarity = @statuses.map(judged => familiarity_of(judged)).max() else panic("it has a reading")
  (familiarity, @depth, @statuses.has(:intact), @is_shipped)
}

table familiarity_of(judged: Status) -> Int {
  :intact or :outdated => 3
  :obsolete or :newer  => 2
  :edited              => 1
  else                 => 0
}

// `is_shipped` says whether any reported release has a file at this path, and `is_needed` whether
// any installation needs one there.
table protect(judged: Status, is_upload: Bool, is_shipped: Bool, is_needed: Bool) -> Status {
  :obsolete or :unknown | true  | _     | _    => :upload
  :edited or :newer     | true  | false | _    => :upload
  :obsolete             | false | true  | _    => :disputed
  :obsolete             | false | _     | true => :disputed
  _                     | _     | _     | _    => judged
}
