// What it means for the indexes to match the releases.
part of catalog

spec fn is_indexed(release: Release, history: History) -> Bool {
  every path, fingerprint in release.files {
    history.get(path) is some(variants) and variants.has(fingerprint)
  }
}

spec fn is_history_of(history: History, releases: [Release]) -> Bool {
  every path, variants in history {
    (any release in releases { release.files.has(path) }) and every fingerprint, _ in variants {
      any release in releases { release.files.get(path) == fingerprint }
    }
  }
}

spec fn is_tidy(sources: Sources) -> Bool {
  every _, paths in sources {
    every _, products in paths { products.size > 0 and products.all_distinct(at => at) }
  }
}

spec fn is_sources_of(sources: Sources, products: [Product]) -> Bool {
  is_tidy(sources) and every fingerprint: Text, path: Text, at: Size {
    lists(sources, fingerprint, path, at)
      == (at < products.size and products[at].ever_ships(path, fingerprint))
  }
}

proof fn has_one_source(known: Catalog, product: Size, path: Str, fingerprint: Str) {
  claim if known.is_only_source(product, path, fingerprint) {
    known.sources.get(fingerprint) is some(paths)
      and paths.size == 1
      and paths.value_at(0).size == 1
  }

  if not known.is_only_source(product, path, fingerprint) { return }
  prove lists(known.sources, fingerprint, path, product)
  paths = known.sources[fingerprint]
  prove every other, shippers in paths {
    every at in shippers { lists(known.sources, fingerprint, other, at) }
  }

  prove every other, shippers in paths {
    every at in shippers { other == path and at == product }
  }

  prove paths.key_at(0) == path and paths.key_at(paths.size - 1) == path
  shippers = paths.value_at(0)
  prove shippers[0] == product and shippers[shippers.size - 1] == product
}
