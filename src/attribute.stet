// Gives each file in the listing to one installation, or to none, and says what it is.
import ./catalog { Catalog }
import ./checksums { Listing }
import ./locate { Installation, Layout, Reading }
import ./site_path { Folder }
import ./status { Status }

// `statuses` has one for each of the owner's readings, or just one if there's no owner.
pub data File { path: Text, owner: Size?, statuses: List<Status> }

// True if there's a status for each reading, which gives up only an earlier release's file, and is
// right wherever that release has the path.
pub spec fn are_fair(
  statuses: [Status],
  installation: Installation,
  known: Catalog,
  path: Str,
  fingerprint: Str,
) -> Bool {
  path.starts_with(installation.root)
    and statuses.size == installation.readings.size
    and every at, reading in installation.readings {
      relative = path[installation.root.size..]
      known.products.get(reading.product) is some(product)
        and status.is_recoverable(statuses[at], product, reading.release, relative, fingerprint)
        and if reading.has_path(known, relative) {
          status.is_fair(statuses[at], product, reading.release, relative, fingerprint)
        }
    }
}

// True if the file is judged fairly by its owner, or else is outside every installation.
pub spec fn File.is_fair(self, fingerprint: Str, known: Catalog, layout: Layout) -> Bool {
  if @owner is some(at) {
    layout.installations.get(at) is some(installation)
      and are_fair(@statuses, installation, known, @path, fingerprint)
  } else {
    every installation in layout.installations { not @path.starts_with(installation.root) }
  }
}

// Returns the files in the listing's order. `named_uploads` are upload folders that staff know of.
pub fn attribute(
  listing: Listing,
  known: Catalog,
  layout: Layout,
  named_uploads: [Folder],
) -> List<File> {
  // Each file comes out once, with room for one owner.
  claim result.size == listing.size
  claim every at, file in result { file.path == listing.key_at(at) }

  // Neither an upload folder nor another installation hides what's wrong with a release's own file.
  claim every at, file in result { file.is_fair(listing.value_at(at), known, layout) }

  // A listed file is never called missing or blocked, which would have it copied over.
  claim every file in result {
    not file.statuses.has(:missing) and not file.statuses.has(:blocked)
  }

  // Contents that no release has are never given up.
  claim every at, file in result {
    known.has_fingerprint(listing.value_at(at))
      or every judged in file.statuses { not status.is_expendable(judged) }
  }

  // Nothing is obsolete in an upload folder, whichever installation the file belongs to.
  claim every file in result {
    if file.statuses.has(:obsolete) {
      every folder in named_uploads { not file.path.starts_with(folder) }
    }
  }

  claim every file in result {
    if file.statuses.has(:obsolete) {
      every installation in layout.installations {
        every reading in installation.readings {
          every folder in declared_uploads(reading, known) {
            not file.path.starts_with(installation.root + folder)
          }
        }
      }
    }
  }

  // Nothing is obsolete while any reported release ships it, whichever installation that's in.
  claim every file in result {
    if file.statuses.has(:obsolete) {
      every installation in layout.installations { not installation.ships(known, file.path) }
    }
  }

  uploads = upload_folders(known, layout.installations, named_uploads)
  var files = List<File>()
  for path, fingerprint in listing {
    is_upload = site_path.is_inside_any(path, uploads)
    files.push(attribute_file(path, fingerprint, is_upload, known, layout))
  }

  files
}

pub spec fn declared_uploads(reading: Reading, known: Catalog) -> [Folder] {
  if known.products.get(reading.product) is some(product) { product.upload_folders } else { [] }
}

fn upload_folders(known: Catalog, installations: [Installation], named: [Folder]) -> Set<Text> {
  claim every folder in named { result.has(folder) }
  claim every installation in installations {
    every reading in installation.readings {
      every folder in declared_uploads(reading, known) { result.has(installation.root + folder) }
    }
  }

  var folders = Set<Text>()
  for folder in named { folders.add(folder) }
  for installation in installations {
    for reading in installation.readings {
      for folder in known.products[reading.product].upload_folders {
        folders.add(installation.root + folder)
      }
    }
  }

  folders
}

// One installation's view of a file that's inside its folder.
data Bid { installation: Size, depth: Size, statuses: List<Status>, is_shipped: Bool }

fn attribute_file(
  path: Str,
  fingerprint: Str,
  is_upload: Bool,
  known: Catalog,
  layout: Layout,
) -> File {
  claim result.path == path
  claim not result.statuses.has(:missing) and not result.statuses.has(:blocked)
  claim result.is_fair(fingerprint, known, layout)
  claim known.has_fingerprint(fingerprint)
    or every judged in result.statuses { not status.is_expendable(judged) }
  claim if is_upload { not result.statuses.has(:obsolete) }
  claim if result.statuses.has(:obsolete) {
    every installation in layout.installations { not installation.ships(known, path) }
  }

  bids = layout.around(path).map(at => bid(at, layout.installations[at], path, fingerprint, known))
  winner = bids.max_by(offer => offer.rank())
    else return File { path, owner: none, statuses: [if is_upload { :upload } else { :unknown }] }
  is_shipped = bids.any(offer => offer.is_shipped)
  statuses = winner.statuses.map(judged => protect(judged, is_upload, is_shipped))
  File { path, owner: winner.installation, statuses }
}

fn bid(at: Size, installation: Installation, path: Str, fingerprint: Str, known: Catalog) -> Bid {
  claim known.has_fingerprint(fingerprint)
    or every judged in result.statuses { not status.is_expendable(judged) }
  claim if installation.ships(known, path) { result.is_shipped }
  claim result.installation == at
  claim not result.statuses.has(:missing) and not result.statuses.has(:blocked)
  claim if path.starts_with(installation.root) {
    are_fair(result.statuses, installation, known, path, fingerprint)
  }

  relative = path[installation.root.size..]
  Bid {
    installation: at,
    depth: installation.root.size,
    statuses: installation.readings.map(reading => {
      status.judge(known.products[reading.product], reading.release, relative, fingerprint)
    }),
    is_shipped: installation.readings.any(reading => reading.release_in(known).files.has(relative)),
  }
}

// The installation that knows the file best gets it, and of those that know it equally well, the
// innermost. So an unknown file goes to the nearest installation around it.
fn Bid.rank(self) -> (Int, Int, Bool, Bool) {
  familiarity = @statuses.map(judged => familiarity_of(judged)).max() else panic("it has a reading")
  (familiarity, @depth, @statuses.has(:intact), @is_shipped)
}

table familiarity_of(judged: Status) -> Int {
  :intact or :outdated => 3
  :obsolete or :newer  => 2
  :edited              => 1
  else                 => 0
}

// `is_shipped` says whether any reported release has a file at this path.
table protect(judged: Status, is_upload: Bool, is_shipped: Bool) -> Status {
  :obsolete or :unknown | true  | _     => :upload
  :edited or :newer     | true  | false => :upload
  :obsolete             | false | true  => :disputed
  _                     | _     | _     => judged
}
