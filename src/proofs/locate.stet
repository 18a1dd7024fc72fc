// What holds while folders are settled. Above all, a unique file only goes to its own product.
part of locate

spec fn are_rivals(rivals: [Sighting], root: Str, listing: Listing, known: Catalog) -> Bool {
  every rival in rivals { rival.root == root and rival.is_genuine(listing, known) }
}

// True if each unique file that's been taken was taken for its own product.
spec fn Search.is_sound(self) -> Bool {
  every path in @taken {
    every root: Text, product: Size {
      if sightings.is_unique_file(path, root, product, @listing, @known) {
        @layout.reports(root, product)
      }
    }
  }
}

spec fn Search.follows(self, earlier: Search) -> Bool {
  identical(@listing, earlier.listing)
    and identical(@known, earlier.known)
    and @is_sound()
    and every root: Text, product: Size {
      if earlier.layout.reports(root, product) { @layout.reports(root, product) }
    }
}

// True if the product is reported, or is still in the running with all of its unique files.
spec fn Search.keeps(self, rivals: [Sighting], root: Str, product: Size) -> Bool {
  @layout.reports(root, product) or any rival in rivals {
    rival.product == product and rival.is_certain(@listing, @known)
  }
}

proof fn is_in_a_run<T: Exact + Equal>(runs: [[T]], item: T) {
  claim if runs.flat_map(run => run).has(item) {
    any run in runs { run.has(item) }
  }
}
