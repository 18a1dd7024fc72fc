// What one file is, measured against one release.
import ./catalog { Product }

// In the order that the report lists them.
pub type Status =
  | intact     // It's the release's own file.
  | outdated   // It's an older release's version of the release's file, so it's safe to overwrite.
  | newer      // It's from a later release, and may be a fix that someone copied in.
  | edited     // This or an older release has the path, but no release has these contents there.
  | missing    // The release ships it, and the listing lacks it.
  | blocked    // It's missing, and adding it would replace a folder, or a file on the way to it.
  | elsewhere  // The release's file isn't there, but the path is another installation's.
  | obsolete   // It's an older release's file, unchanged, which this release dropped.
  | disputed   // It would be obsolete, but a reported release or a plan's target has the path.
  | unknown
  | upload

// True if the status tells staff that they may overwrite or remove the file.
pub spec fn is_expendable(status: Status) -> Bool { status is :outdated | :obsolete }

// True if the status keeps the file, or an earlier release has a copy of it at the same path.
pub spec fn is_recoverable(
  judged: Status,
  product: Product,
  release: Int,
  path: Str,
  fingerprint: Str,
) -> Bool {
  not is_expendable(judged)
    or any older in 0..release { product.has_file(older, path, fingerprint) }
}

// True if the status is right for a file at one of the release's own paths: it's the release's, or
// an older release's and safe to overwrite, or else someone's change.
pub spec fn is_fair(
  judged: Status,
  product: Product,
  release: Int,
  path: Str,
  fingerprint: Str,
) -> Bool {
  if product.has_file(release, path, fingerprint) { return judged == :intact }
  if any older in 0..release { product.has_file(older, path, fingerprint) } {
    return judged == :outdated
  }

  judged is :edited | :newer
}

// Judges a file that's in the listing, with no regard to upload folders or other installations.
pub fn judge(product: Product, release: Size, path: Str, fingerprint: Str) -> Status {
  claim result is not :missing | :blocked
  claim if is_expendable(result) { product.has_fingerprint(fingerprint) }
  claim is_recoverable(result, product, release, path, fingerprint)
  claim if product.has_path(release, path) { is_fair(result, product, release, path, fingerprint) }

  if not product.history.has(path) { return :unknown }
  current = product.releases[release]
  if current.ships(path, fingerprint) { return :intact }

  older = product.releases[..release]
  if older.any(other => other.ships(path, fingerprint)) {
    return if current.files.has(path) { :outdated } else { :obsolete }
  }

  if product.releases[release..].any(other => other.ships(path, fingerprint)) { return :newer }
  if current.files.has(path) or older.any(other => other.files.has(path)) { return :edited }
  :unknown
}
