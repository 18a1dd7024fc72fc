// Gives each file in the listing to one installation, or to none, and says what it is.
import ./catalog { Catalog }
import ./checksums { Listing }
import ./layout { Installation, Layout }
import ./reading { Reading }
import ./site_path { Folder }
import ./status { Status }

// `statuses` has one for each of the owner's readings, or just one if there's no owner.
pub data File { path: Text, owner: Size?, statuses: List<Status> }

// True if there's a status for each reading, which gives up only an earlier release's file, and is
// right wherever that release has the path.
pub spec fn are_fair(
  statuses: [Status],
  installation: Installation,
  known: Catalog,
  path: Str,
  fingerprint: Str,
) -> Bool {
  path.starts_with(installation.root)
    and statuses.size == installation.readings.size
    and every at, reading in installation.readings {
      relative = path[installation.root.size..]
      known.products.get(reading.product) is some(product)
        and status.is_recoverable(statuses[at], product, reading.release, relative, fingerprint)
        and if reading.has_path(known, relative) {
          status.is_fair(statuses[at], product, reading.release, relative, fingerprint)
        }
    }
}

// True if the file is judged fairly by its owner, or else is outside every installation.
pub spec fn File.is_fair(self, fingerprint: Str, known: Catalog, layout: Layout) -> Bool {
  if @owner is some(at) {
    layout.installations.get(at) is some(installation)
      and are_fair(@statuses, installation, known, @path, fingerprint)
  } else {
    every installation in layout.installations { not @path.starts_with(installation.root) }
  }
}

// Returns the files in the listing's order. `named_uploads` are upload folders that staff know of.
pub fn attribute(
  listing: Listing,
  known: Catalog,
  layout: Layout,
  named_uploads: [Folder],
) -> List<File> {
  // Each file comes out once, with room for one owner.
  claim result.size == listing.size
  claim every at, file in result { file.path == listing.key_at(at) }

  // Neither an upload folder nor another installation hides what's wrong with a release's own file.
  claim every at, file in result { file.is_fair(listing.value_at(at), known, layout) }

  // A listed file is never called missing or blocked, which would have it copied over.
  claim every file in result {
    not file.statuses.has(:missing) and not file.statuses.has(:blocked)
  }

  // Contents that no release has are never given up.
  claim every at, file in result {
    known.has_fingerprint(listing.value_at(at))
      or every judged in file.statuses { not status.is_expendable(judged) }
  }

  // Nothing is obsolete in an upload folder, whichever installation the file belongs to.
  claim every file in result {
    if file.statuses.has(:obsolete) {
      every folder in named_uploads { not file.path.starts_with(folder) }
    }
  }

  claim every file in result {
    if file.statuses.has(:obsolete) {
      every installation in layout.installations {
        every reading in installation.readings {
          every folder in declared_uploads(reading, known) {
            not file.path.starts_with(installation.root + folder)
          }
        }
      }
    }
  }

  // Nothing is obsolete while a reported release or a plan's target ships it, in any installation.
  claim every file in result {
    if file.statuses.has(:obsolete) {
      every installation in layout.installations {
        not installation.ships(known, file.path) and not installation.will_ship(known, file.path)
      }
    }
  }

  uploads = upload_folders(known, layout.installations, named_uploads)
  var files = List<File>()
  for path, fingerprint in listing {
    is_upload = site_path.is_inside_any(path, uploads)
    files.push(attribute_file(path, fingerprint, is_upload, known, layout))
  }

  files
}

// True if the path is in an upload folder, or one of the layout's releases ships it.
pub spec fn is_protected(
  path: Str,
  known: Catalog,
  layout: Layout,
  named_uploads: [Folder],
) -> Bool {
  (any folder in named_uploads { path.starts_with(folder) })
    or any installation in layout.installations {
      installation.ships(known, path) or any reading in installation.readings {
        any folder in declared_uploads(reading, known) {
          path.starts_with(installation.root + folder)
        }
      }
    }
}

// Judges each file that belongs to an installation with a plan again, against its target. No file
// changes hands. `files` has to be in the listing's order.
pub fn against_targets(
  files: [File],
  listing: Listing,
  known: Catalog,
  goals: Layout,
  named_uploads: [Folder],
) -> List<File> {
  proved require files.size == listing.size
  proved require every at, file in files {
    file.is_fair_unless_planned(listing.value_at(at), known, goals)
  }

  claim result.size == files.size
  claim every at, file in result {
    file.path == files[at].path and file.owner == files[at].owner
  }

  claim every at, file in result { file.is_fair(listing.value_at(at), known, goals) }

  // A file that's judged again has all that `attribute` promises.
  claim every at, file in result {
    file == files[at] or (not file.statuses.has(:missing) and not file.statuses.has(:blocked))
  }

  claim every at, file in result {
    file == files[at]
      or known.has_fingerprint(listing.value_at(at))
      or every judged in file.statuses { not status.is_expendable(judged) }
  }

  claim every at, file in result {
    if file != files[at] and file.statuses.has(:obsolete) {
      not is_protected(file.path, known, goals, named_uploads)
    }
  }

  uploads = upload_folders(known, goals.installations, named_uploads)
  var rejudged = List<File>()
  for at, file in files {
    invariant rejudged.size == at
    invariant every done, each in rejudged {
      if each != files[done] and each.statuses.has(:obsolete) {
        not is_protected(each.path, known, goals, named_uploads)
      }
    }

    is_upload = site_path.is_inside_any(file.path, uploads)
    next = against_target(file, listing.value_at(at), is_upload, known, goals)
    prove if next != file and next.statuses.has(:obsolete) {
      not is_protected(next.path, known, goals, named_uploads)
    }

    rejudged.push(next)
  }

  rejudged
}

pub spec fn File.is_fair_unless_planned(
  self,
  fingerprint: Str,
  known: Catalog,
  goals: Layout,
) -> Bool {
  if @owner is some(at) and goals.installations.get(at) is some(owner) and owner.has_plan() {
    @path.starts_with(owner.root)
  } else {
    @is_fair(fingerprint, known, goals)
  }
}

fn against_target(
  file: File,
  fingerprint: Str,
  is_upload: Bool,
  known: Catalog,
  goals: Layout,
) -> File {
  proved require file.is_fair_unless_planned(fingerprint, known, goals)
  claim result.path == file.path and result.owner == file.owner
  claim result.is_fair(fingerprint, known, goals)
  claim result == file or (not result.statuses.has(:missing) and not result.statuses.has(:blocked))
  claim result == file
    or known.has_fingerprint(fingerprint)
    or every judged in result.statuses { not status.is_expendable(judged) }
  claim if result != file and result.statuses.has(:obsolete) {
    not is_upload
      and every installation in goals.installations { not installation.ships(known, file.path) }
  }

  at = file.owner else return file
  if not goals.installations[at].has_plan() { return file }
  owner = bid(at, goals.installations[at], file.path, fingerprint, known)
  bids = bids_for(file.path, fingerprint, known, goals)
  award(file.path, owner, bids, is_upload)
}

pub spec fn declared_uploads(reading: Reading, known: Catalog) -> [Folder] {
  if known.products.get(reading.product) is some(product) { product.upload_folders } else { [] }
}

fn upload_folders(known: Catalog, installations: [Installation], named: [Folder]) -> Set<Text> {
  claim every folder in named { result.has(folder) }
  claim every installation in installations {
    every reading in installation.readings {
      every folder in declared_uploads(reading, known) { result.has(installation.root + folder) }
    }
  }

  var folders = Set<Text>()
  for folder in named { folders.add(folder) }
  for installation in installations {
    for reading in installation.readings {
      for folder in known.products[reading.product].upload_folders {
        folders.add(installation.root + folder)
      }
    }
  }

  folders
}

// One installation's view of a file that's inside its folder.
data Bid {
  installation: Size,
  depth: Size,
  statuses: List<Status>,
  is_shipped: Bool,
  is_targeted: Bool,
}

fn attribute_file(
  path: Str,
  fingerprint: Str,
  is_upload: Bool,
  known: Catalog,
  layout: Layout,
) -> File {
  claim result.path == path
  claim not result.statuses.has(:missing) and not result.statuses.has(:blocked)
  claim result.is_fair(fingerprint, known, layout)
  claim known.has_fingerprint(fingerprint)
    or every judged in result.statuses { not status.is_expendable(judged) }
  claim if is_upload { not result.statuses.has(:obsolete) }
  claim if result.statuses.has(:obsolete) {
    every installation in layout.installations {
      not installation.ships(known, path) and not installation.will_ship(known, path)
    }
  }

  bids = bids_for(path, fingerprint, known, layout)
  winner = bids.max_by(offer => offer.rank())
    else return File { path, owner: none, statuses: [if is_upload { :upload } else { :unknown }] }
  award(path, winner, bids, is_upload)
}

fn bids_for(path: Str, fingerprint: Str, known: Catalog, layout: Layout) -> List<Bid> {
  layout.around(path).map(at => bid(at, layout.installations[at], path, fingerprint, known))
}

fn award(path: Str, winner: Bid, bids: [Bid], is_upload: Bool) -> File {
  is_shipped = bids.any(offer => offer.is_shipped)
  is_targeted = bids.any(offer => offer.is_targeted)
  statuses = winner.statuses.map(judged => protect(judged, is_upload, is_shipped, is_targeted))
  File { path, owner: winner.installation, statuses }
}

fn bid(at: Size, installation: Installation, path: Str, fingerprint: Str, known: Catalog) -> Bid {
  claim known.has_fingerprint(fingerprint)
    or every judged in result.statuses { not status.is_expendable(judged) }
  claim if installation.ships(known, path) { result.is_shipped }
  claim if installation.will_ship(known, path) { result.is_targeted }
  claim result.installation == at
  claim not result.statuses.has(:missing) and not result.statuses.has(:blocked)
  claim if path.starts_with(installation.root) {
    are_fair(result.statuses, installation, known, path, fingerprint)
  }

  relative = path[installation.root.size..]
  Bid {
    installation: at,
    depth: installation.root.size,
    statuses: installation.readings.map(reading => {
      status.judge(known.products[reading.product], reading.release, relative, fingerprint)
    }),
    is_shipped: installation.readings.any(reading => reading.release_in(known).files.has(relative)),
    is_targeted: installation.aim is :reach(target)
      and target.release_in(known).files.has(relative),
  }
}

// The installation that knows the file best gets it, and of those that know it equally well, the
// innermost. So an unknown file goes to the nearest installation around it.
fn Bid.rank(self) -> (Int, Int, Bool, Bool) {
  familiarity = @statuses.map(judged => familiarity_of(judged)).max() else panic("it has a reading")
  (familiarity, @depth, @statuses.has(:intact), @is_shipped)
}

table familiarity_of(judged: Status) -> Int {
  :intact or :outdated => 3
  :obsolete or :newer  => 2
  :edited              => 1
  else                 => 0
}

// `is_shipped` says whether any reported release has a file at this path, and `is_targeted` whether
// any plan's target has.
table protect(judged: Status, is_upload: Bool, is_shipped: Bool, is_targeted: Bool) -> Status {
  :obsolete or :unknown | true  | _     | _    => :upload
  :edited or :newer     | true  | false | _    => :upload
  :obsolete             | false | true  | _    => :disputed
  :obsolete             | false | _     | true => :disputed
  _                     | _     | _     | _    => judged
}
