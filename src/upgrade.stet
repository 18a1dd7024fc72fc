// What it takes to finish an upgrade.
import ./catalog { Catalog }
import ./locate { Reading }
import ./status { Status }

// In the order to take them. Files are removed last, because the old code may still use them.
pub type Step =
  | unblock  // Move what's in the way, and then add the file.
  | add
  | overwrite
  | merge  // The upgrade changes the file, and copying over it would lose someone's change.
  | leave  // The upgrade changes the file, but it belongs to another installation.
  | remove

pub table step_for(judged: Status, is_changed: Bool) -> Step? {
  :blocked                                    | _     => :unblock
  :missing                                    | _     => :add
  :outdated                                   | _     => :overwrite
  :edited or :newer                           | true  => :merge
  :elsewhere                                  | true  => :leave
  :edited or :newer or :elsewhere             | false => none
  :obsolete                                   | _     => :remove
  :intact or :disputed or :unknown or :upload | _     => none
}

// Only these two steps lose a file's contents, and each follows from one status alone.
claim every judged: Status, is_changed: Bool {
  (step_for(judged, is_changed) == :overwrite) == (judged == :outdated)
    and (step_for(judged, is_changed) == :remove) == (judged == :obsolete)
}

// True if the upgrade brings new contents to this path, from any of the releases that it may have
// started at.
pub fn changes(reading: Reading, path: Str, known: Catalog) -> Bool {
  fingerprint = reading.release_in(known).files.get(path) else return false
  releases = known.products[reading.product].releases
  reading.upgraded_from.any(origin => not releases[origin].ships(path, fingerprint))
}
