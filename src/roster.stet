// Which products are in which folders, for asking whether one further in answers for a path. A
// plugin that came with a release is upgraded on its own, so a file that's absent from the plugin's
// folder isn't missing from the release.
//
// Each stage has its own roster, and trusts less than the one before:
//
// - `sightings.find` only throws out what's hopeless, so every sighting answers there.
// - `Search.is_convincing` decides what's an installation. Those that are reported answer, and so
//   do other products' intact releases.
// - Choosing a release, and saying what it lacks, go by the reported ones alone: `Layout.roster`.
import ./catalog { Catalog }

pub type Roster { by_root: Map<Text, List<Size>> }

pub fn Roster.new() -> Roster {
  claim every root: Text, product: Size { not result.has(root, product) }

  Roster { by_root: Map() }
}

pub spec fn Roster.has(self, root: Str, product: Size) -> Bool {
  @by_root.get(root) is some(products) and products.has(product)
}

pub fn Roster.add(edit self, root: Str, products: [Size]) {
  claim every folder: Text, product: Size {
    if @has(folder, product) {
      (old self).has(folder, product) or (folder == root and products.has(product))
    }
  }

  if not products.is_empty() { @by_root.get_or_insert(root, []).extend(products) }
}

// True if some release of a product that's further in than `root` has the path.
pub fn Roster.answers_for(
  self,
  known: Catalog,
  root: Str,
  path: Str,
  except: Size? = none,
) -> Bool {
  claim if result {
    any inner: Text, product: Size {
      @has(inner, product)
        and inner.size > root.size
        and path.starts_with(inner)
        and known.products.get(product) is some(nested)
        and nested.history.has(path[inner.size..])
    }
  }

  for at in root.size..path.size {
    if path[at] != '/' { continue }
    for product in @by_root.get(path[..at + 1]) else continue {
      if product != except and known.products[product].history.has(path[at + 1..]) { return true }
    }
  }

  false
}
