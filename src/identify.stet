// Decides which of a product's releases, or which mixture of two, best explains one folder.
import bitset { BitSet }
import ./catalog { Catalog, Product }
import ./checksums { Fingerprint }

// What the listing has at one of the product's paths.
pub type Seen =
  | file(Fingerprint)
  | absent
  | foreign  // Another installation accounts for this path, so it's no evidence either way.

// How one release compares with the folder. Each set holds positions in the product's history. An
// edited file is in none of them, since it could have come from any release.
type Fit {
  matched: BitSet = BitSet(),
  // The matched files, and the ones that an older release shipped at a path that this one dropped.
  explained: BitSet = BitSet(),
  // The files that are some other release's version of one of this release's.
  differing: BitSet = BitSet(),
  missing: BitSet = BitSet(),
  // More than half of the release is missing, and it would have more obsolete files than intact.
  is_hollow: Bool = false,
}

pub data Score { explained: Size, matched: Size, missing: Size }

// One way to explain the folder: as a release, or as an unfinished upgrade to it.
pub data Candidate { product: Size, release: Size, upgraded_from: Size?, score: Score }

// Higher is better. Files that are there count before files that aren't, because people often
// delete parts of a release.
pub fn Candidate.rank(self) -> (Int, Bool, Int, Int) {
  (@score.explained, @upgraded_from is none, @score.matched, -@score.missing)
}

// Returns the best explanations, which all have the same score, in order of release.
pub fn best_candidates(known: Catalog, product: Size, look: fn(Str) -> Seen) -> List<Candidate> {
  choose(product, measure(known.products[product], look))
}

// `fits` has one for each release.
fn choose(product: Size, fits: [Fit]) -> List<Candidate> {
  // No filter drops a tie: whatever scores the same as a chosen candidate is chosen too.
  claim every chosen in result {
    every release in 0..fits.size {
      if chosen.upgraded_from is none and is_release_with(chosen.score, fits, release) {
        result.has(Candidate { ..chosen, release })
      }
    }
  }

  claim every chosen in result {
    every release in 0..fits.size {
      every origin in 0..release {
        if chosen.upgraded_from is not none
            and is_upgrade_with(chosen.score, fits, origin, release) {
          result.has(Candidate { ..chosen, release, upgraded_from: origin })
        }
      }
    }
  }

  // If the folder compares alike with two releases in a row, neither is chosen without the other.
  claim every chosen in result {
    every twin in 0..fits.size {
      if are_twins(fits, chosen.release, twin) { result.has(Candidate { ..chosen, release: twin }) }
    }
  }

  singles = best_releases(product, fits)
  to_beat = singles[0].score  // Nothing is older than the first release, so it has always arrived.
  mixtures = worthy_mixtures(product, fits, to_beat)
  if mixtures.is_empty() { singles } else { keep_best(mixtures) }
}

// True if the release may be chosen on its own, and has this score.
spec fn is_release_with(score: Score, fits: [Fit], release: Int) -> Bool {
  opaque
  0 <= release < fits.size and has_arrived(fits, release) and single_score(fits[release]) == score
}

// True if the folder may be an unfinished upgrade between the two, which has this score.
spec fn is_upgrade_with(score: Score, fits: [Fit], origin: Int, release: Int) -> Bool {
  opaque
  0 <= origin < release < fits.size
    and has_arrived(fits, origin)
    and is_unfinished_upgrade(fits[origin], fits[release])
    and mixture_score(fits[origin], fits[release]) returns _
    and mixture_score(fits[origin], fits[release]) == score
}

spec fn are_twins(fits: [Fit], a: Int, b: Int) -> Bool {
  0 <= a < fits.size
    and 0 <= b < fits.size
    and (a == b + 1 or b == a + 1)
    and identical(fits[a], fits[b])
}

fn arrived_releases(fits: [Fit]) -> List<Size> {
  claim result.is_sorted()
  claim every at: Size { result.has(at) == (at < fits.size and has_arrived(fits, at)) }

  List.filled_by(fits.size, at => Size(at)).filter(at => has_arrived(fits, at))
}

fn best_releases(product: Size, fits: [Fit]) -> List<Candidate> {
  claim every chosen in result {
    chosen.upgraded_from is none and is_release_with(chosen.score, fits, chosen.release)
  }

  claim every chosen in result {
    every release in 0..fits.size {
      if is_release_with(chosen.score, fits, release) {
        result.has(Candidate { ..chosen, release })
      }
    }
  }

  singles = arrived_releases(fits).map(release => {
    Candidate { product, release, upgraded_from: none, score: single_score(fits[release]) }
  })

  prove every score: Score, release: Size {
    if is_release_with(score, fits, release) {
      singles.has(Candidate { product, release, upgraded_from: none, score })
    }
  }

  keep_best(singles)
}

// Returns the unfinished upgrades that are a better story than one release.
fn worthy_mixtures(product: Size, fits: [Fit], to_beat: Score) -> List<Candidate> {
  claim every release in 0..fits.size {
    every origin in 0..release {
      has_if_worthy(result, product, fits, origin, release, to_beat)
    }
  }

  claim every mixed in result {
    mixed.product == product
      and mixed.upgraded_from is some(origin)
      and is_upgrade_with(mixed.score, fits, origin, mixed.release)
      and is_worth_a_mixture(mixed.score, to_beat)
  }

  arrived = arrived_releases(fits)
  var mixtures = List<Candidate>()
  for release, newer in fits {
    invariant every done in 0..release {
      every origin in 0..done {
        has_if_worthy(mixtures, product, fits, origin, done, to_beat)
      }
    }

    spec earlier = mixtures
    for at, origin in arrived {
      invariant every mixed in earlier { mixtures.has(mixed) }
      invariant every tried in arrived[..at] {
        has_if_worthy(mixtures, product, fits, tried, release, to_beat)
      }

      if origin >= release { break }
      if not is_unfinished_upgrade(fits[origin], newer) { continue }
      score = mixture_score(fits[origin], newer)
      if is_worth_a_mixture(score, to_beat) {
        mixtures.push(Candidate { product, release, upgraded_from: origin, score })
      }
    }
  }

  mixtures
}

spec fn has_if_worthy(
  mixtures: [Candidate],
  product: Size,
  fits: [Fit],
  origin: Size,
  release: Size,
  to_beat: Score,
) -> Bool {
  every score: Score {
    if is_upgrade_with(score, fits, origin, release) and is_worth_a_mixture(score, to_beat) {
      mixtures.has(Candidate { product, release, upgraded_from: origin, score })
    }
  }
}

fn single_score(fit: Fit) -> Score {
  Score {
    explained: fit.explained.count(),
    matched: fit.matched.count(),
    missing: fit.missing.count(),
  }
}

// An upgrade has begun, the old release hasn't gone, and there's something left to copy. If only
// the old release's dropped files remain, the upgrade is finished and they're obsolete.
fn is_unfinished_upgrade(older: Fit, newer: Fit) -> Bool {
  if older.explained.has_all(newer.matched) or newer.matched.has_all(older.matched) { return false }
  older.matched.has_any(newer.differing) or not older.missing.has_all(newer.missing)
}

// A file that only one of the two ships isn't missing: the upgrade hasn't added it, or removed it.
fn mixture_score(older: Fit, newer: Fit) -> Score {
  Score {
    explained: union_size(older.explained, newer.matched),
    matched: union_size(older.matched, newer.matched),
    missing: older.missing.count_shared(newer.missing),
  }
}

fn union_size(a: BitSet, b: BitSet) -> Size { a.count() + b.count() - a.count_shared(b) }

// A release often equals a mixture of its neighbors, so the simpler story wins unless the mixture
// explains more files, or turns both leftovers and missing files into one upgrade's work.
fn is_worth_a_mixture(mixed: Score, alone: Score) -> Bool {
  if mixed.explained != alone.explained { return mixed.explained > alone.explained }
  mixed.matched > alone.matched and mixed.missing < alone.missing
}

fn measure(product: Product, look: fn(Str) -> Seen) -> List<Fit> {
  var fits = List.filled(product.releases.size, Fit {})
  var uploads = BitSet()
  for at in 0..product.history.size {
    path = product.history.key_at(at)
    if product.upload_folders.any(folder => path.starts_with(folder)) { uploads.add(at) }
    variants = product.history.value_at(at)
    match look(path) {
      :file(fingerprint) => if variants.get(fingerprint) is some(matching) {
        for release in matching {
          fits[release].matched.add(at)
          fits[release].explained.add(at)
        }

        shipping = releases_shipping(variants)
        for release, edit fit in fits {
          if not shipping.has(release) {
            if matching[0] < release { fit.explained.add(at) }
          } else if not fit.matched.has(at) {
            fit.differing.add(at)
          }
        }
      }
      :absent => for release in releases_shipping(variants).iter() { fits[release].missing.add(at) }
      :foreign => {}
    }
  }

  for release, edit fit in fits {
    fit.is_hollow = 2 * fit.missing.count() > product.releases[release].files.size
      and count_obsolete(fit, uploads) > fit.matched.count()
  }

  fits
}

// A leftover that's in an upload folder is an upload.
fn count_obsolete(fit: Fit, uploads: BitSet) -> Size {
  union_size(fit.explained, uploads) - union_size(fit.matched, uploads)
}

fn releases_shipping(variants: Map<Fingerprint, List<Size>>) -> BitSet {
  var shipping = BitSet()
  for _, releases in variants {
    for release in releases { shipping.add(release) }
  }

  shipping
}

// True if the release may be chosen on its own, or as an upgrade's start. Without this test, a
// later rewrite could explain a whole working site as its leftovers.
fn has_arrived(fits: [Fit], release: Size) -> Bool {
  not fits[release].is_hollow and not is_outdone_by_older(fits, release)
}

// If an older release matches all that this one does and more, nothing shows that this one came.
fn is_outdone_by_older(fits: [Fit], release: Size) -> Bool {
  matched = fits[release].matched
  fits[..release].any(
    older => older.matched.has_all(matched) and not matched.has_all(older.matched)
  )
}

pub fn keep_best(candidates: [Candidate]) -> List<Candidate> {
  // No tie is broken: a candidate is kept exactly when none is better.
  claim every candidate in candidates {
    result.has(candidate) == every other in candidates { other.rank() <= candidate.rank() }
  }

  claim every kept in result { candidates.has(kept) }
  claim every a in result {
    every b in result { a.rank() == b.rank() }
  }

  best = candidates.max_by(candidate => candidate.rank()) else return []
  candidates.filter(candidate => candidate.rank() == best.rank())
}
