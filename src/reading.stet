// The releases that an installation's heading names.
import ./catalog { Catalog, Release }
import ./checksums { Listing }
import ./identify { Candidate }

// A release that an installation may be. If `upgraded_from` isn't empty, it's the target of an
// unfinished upgrade from one of those releases.
pub data Reading { product: Size, release: Size, upgraded_from: List<Size> }

pub fn Reading.release_in(self, known: Catalog) -> read Release {
  known.products[@product].releases[@release]
}

// The files of the reading's release.
pub spec fn Reading.files(self, known: Catalog) -> Listing {
  product = known.products.get(@product) else return Map()
  release = product.releases.get(@release) else return Map()
  release.files
}

// True if the reading's release has a file at this path, whatever its contents.
pub spec fn Reading.has_path(self, known: Catalog, relative: Str) -> Bool {
  known.products.get(@product) is some(product) and product.has_path(@release, relative)
}

pub spec fn Reading.is_optional(self, known: Catalog, relative: Str) -> Bool {
  known.products.get(@product) is some(product) and product.optional_files.has(relative)
}

// Upgrades to the same release become one reading.
pub fn best_readings(candidates: [Candidate]) -> List<Reading> {
  // Every tie is reported, with every release that its upgrade may have started at.
  claim every candidate in candidates {
    if is_best(candidate, candidates) {
      any reading in result { reading.includes(candidate) }
    }
  }

  // And nothing else is.
  claim every reading in result {
    any candidate in candidates {
      is_best(candidate, candidates) and reading.includes(candidate)
    }
  }

  // `Installation.is_upgrading` relies on this.
  claim every a in result {
    every b in result { a.upgraded_from.is_empty() == b.upgraded_from.is_empty() }
  }

  best = identify.keep_best(candidates)
  runs = best.chunks_by(candidate => (candidate.product, candidate.release))
  prove every candidate in best {
    any run in runs { run.has(candidate) }
  }

  prove every run in runs { are_alike(run) }
  runs.map(tied => merge(tied))
}

fn merge(tied: [Candidate]) -> Reading {
  claim if are_alike(tied) {
    every candidate in tied { result.includes(candidate) }
  }

  upgraded_from = tied.filter_map(candidate => candidate.upgraded_from)
  Reading { product: tied[0].product, release: tied[0].release, upgraded_from }
}

spec fn is_best(candidate: Candidate, candidates: [Candidate]) -> Bool {
  every other in candidates { other.rank() <= candidate.rank() }
}

spec fn Reading.includes(self, candidate: Candidate) -> Bool {
  @product == candidate.product
    and @release == candidate.release
    and if candidate.upgraded_from is some(origin) {
      @upgraded_from.has(origin)
    } else {
      @upgraded_from.is_empty()
    }
}

spec fn are_alike(tied: [Candidate]) -> Bool {
  every candidate in tied {
    candidate.product == tied[0].product
      and candidate.release == tied[0].release
      and (candidate.upgraded_from is none) == (tied[0].upgraded_from is none)
  }
}
