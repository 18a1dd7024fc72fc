// Decides which of a product's releases best explains the files in one folder.
import bitset { BitSet }
import ./catalog { Product }
import ./checksums { Fingerprint }

// What the listing has at one of the product's paths.
pub type Seen =
  | file(Fingerprint)
  | absent
  | foreign  // Another installation accounts for this path, so it's no evidence either way.

// How one release compares with the folder. Each set holds positions in the product's history. An
// edited file is in none of them, since it could have come from any release.
type Fit {
  matched: BitSet = BitSet(),
  // The matched files, and the ones that an older release shipped at a path that this one dropped.
  explained: BitSet = BitSet(),
  missing: BitSet = BitSet(),
}

pub data Score { explained: Size, matched: Size, missing: Size }

// Higher is better. Files that are there count before files that aren't, because people often
// delete parts of a release.
pub fn Score.rank(self) -> (Int, Int, Int) { (@explained, @matched, -@missing) }

// One way to explain the folder.
pub data Candidate { release: Size, score: Score }

// Returns the best explanations, which all have the same score, in order of release.
pub fn best_candidates(product: Product, look: fn(Str) -> Seen) -> List<Candidate> {
  fits = measure(product, look)
  var singles = List<Candidate>()
  for release, fit in fits {
    if is_outdone_by_older(fits, release) { continue }
    score = Score {
      explained: fit.explained.count(),
      matched: fit.matched.count(),
      missing: fit.missing.count(),
    }

    singles.push(Candidate { release, score })
  }

  keep_best(singles)
}

fn measure(product: Product, look: fn(Str) -> Seen) -> List<Fit> {
  var fits = List.filled(product.releases.size, Fit {})
  for at in 0..product.history.size {
    variants = product.history.value_at(at)
    match look(product.history.key_at(at)) {
      :file(fingerprint) => if variants.get(fingerprint) is some(matching) {
        for release in matching {
          fits[release].matched.add(at)
          fits[release].explained.add(at)
        }

        shipping = releases_shipping(variants)
        for release in matching[0]..fits.size {
          if not shipping.has(release) { fits[release].explained.add(at) }
        }
      }
      :absent => for release in releases_shipping(variants).iter() { fits[release].missing.add(at) }
      :foreign => {}
    }
  }

  fits
}

fn releases_shipping(variants: Map<Fingerprint, List<Size>>) -> BitSet {
  var shipping = BitSet()
  for _, releases in variants {
    for release in releases { shipping.add(release) }
  }

  shipping
}

// If an older release matches all that this one does and more, nothing shows that this one ever
// arrived. Without this test, a later rewrite could explain a whole working site as its leftovers.
fn is_outdone_by_older(fits: [Fit], release: Size) -> Bool {
  matched = fits[release].matched
  fits[..release].any(
    older => older.matched.has_all(matched) and not matched.has_all(older.matched)
  )
}

pub fn keep_best(candidates: [Candidate]) -> List<Candidate> {
  best = candidates.max_by(candidate => candidate.score.rank()) else return []
  candidates.filter(candidate => candidate.score == best.score)
}
