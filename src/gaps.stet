// Finds the files that a reported release ships and its installation doesn't have.
import ./attribute { File }
import ./catalog { Catalog }
import ./checksums { Listing }
import ./locate { Layout }
import ./site_path
import ./status { Status }

pub type Lack = Status where it is :missing | :blocked | :elsewhere
pub data Gap { path: Text, reading: Size, status: Lack }

// Returns a list for each installation. `files` has to be in the listing's order.
pub fn find(listing: Listing, files: [File], known: Catalog, layout: Layout) -> List<List<Gap>> {
  var folders = Set<Text>()
  for path, _ in listing {
    for folder in site_path.folders_above(path) { folders.add(folder) }
  }

  var all_gaps = List<List<Gap>>()
  for at, installation in layout.installations {
    var gaps = List<Gap>()
    for reading, possible in installation.readings {
      for relative, fingerprint in possible.release_in(known).files {
        path = installation.root + relative
        if listing.position(path) is some(position) {
          if files[position].owner != at and listing.value_at(position) != fingerprint {
            gaps.push(Gap { path, reading, status: :elsewhere })
          }
        } else if not layout.is_left_to_nested(known, installation.root, path) {
          status: Status = if is_blocked(path, listing, folders) { :blocked } else { :missing }
          gaps.push(Gap { path, reading, status })
        }
      }
    }

    all_gaps.push(gaps)
  }

  all_gaps
}

// Copying a file to such a path would destroy something that isn't the release's.
fn is_blocked(path: Str, listing: Listing, folders: Set<Text>) -> Bool {
  folders.has("{path}/")
    or site_path.folders_above(path).any(folder => listing.has(folder.trim_suffix("/")))
}
