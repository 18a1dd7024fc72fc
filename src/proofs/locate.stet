// What holds while folders are settled. Above all, a unique file only goes to its own product.
part of locate

spec fn are_rivals(rivals: [Sighting], root: Str, listing: Listing, known: Catalog) -> Bool {
  every rival in rivals { rival.root == root and rival.is_genuine(listing, known) }
}

// True if each unique file that's been taken was taken for its own product.
spec fn Search.is_sound(self) -> Bool {
  every path in @taken {
    every root: Text, product: Size {
      if sightings.is_unique_file(path, root, product, @listing, @known) {
        @layout.reports(root, product)
      }
    }
  }
}

spec fn Search.follows(self, earlier: Search) -> Bool {
  identical(@listing, earlier.listing)
    and identical(@known, earlier.known)
    and @is_sound()
    and every root: Text, product: Size {
      if earlier.layout.reports(root, product) { @layout.reports(root, product) }
    }
}

// True if the product is reported, or is still in the running with all of its unique files.
spec fn Search.keeps(self, rivals: [Sighting], root: Str, product: Size) -> Bool {
  @layout.reports(root, product) or any rival in rivals {
    rival.product == product and rival.is_certain(@listing, @known)
  }
}

// True if `rest` has only the sighting's files, and has all its unique ones if it still needs them.
spec fn Search.is_fair_rest(self, rest: Sighting?, sighting: Sighting) -> Bool {
  (if rest is some(left) { left.is_subset_of(sighting) })
    and if @is_sound() and sighting.is_certain(@listing, @known) {
      @layout.reports(sighting.root, sighting.product)
        or (rest is some(left) and left.is_certain(@listing, @known))
    }
}

proof fn are_carried_over(search: Search, root: Str, rivals: [Sighting], remaining: [Sighting]) {
  require search.is_sound() and are_rivals(rivals, root, search.listing, search.known)
  require every rest in remaining {
    any rival in rivals { rest.is_subset_of(rival) }
  }

  require every rival in rivals {
    search.is_fair_rest(none, rival) or any rest in remaining { search.is_fair_rest(rest, rival) }
  }

  claim are_rivals(remaining, root, search.listing, search.known)
  claim every rival in rivals {
    if rival.is_certain(search.listing, search.known) {
      search.keeps(remaining, root, rival.product)
    }
  }
}

proof fn is_in_a_run<T: Exact + Equal>(runs: [[T]], item: T) {
  claim if runs.flat_map(run => run).has(item) {
    any run in runs { run.has(item) }
  }
}
