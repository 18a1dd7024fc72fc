// Which products are in which folders, for asking who answers for a path.
import ./catalog { Catalog }

pub type Roster { by_root: Map<Text, List<Size>> }

pub fn Roster.new() -> Roster { Roster { by_root: Map() } }

pub fn Roster.add(edit self, root: Str, product: Size) {
  @by_root.get_or_insert(root, []).push(product)
}

// True if some release of a product that's further in than `root` has the path.
pub fn Roster.answers_for(
  self,
  known: Catalog,
  root: Str,
  path: Str,
  except: Size? = none,
) -> Bool {
  for at in root.size..path.size {
    if path[at] != '/' { continue }
    for product in @by_root.get(path[..at + 1]) else continue {
      if product != except and known.products[product].history.has(path[at + 1..]) { return true }
    }
  }

  false
}
