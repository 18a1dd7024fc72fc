// Input that's small mustn't need much memory, whatever its shape.
import tasks
import ./catalog { Catalog }
import ./checksums { Listing }
import ./explain
import ./samples { catalog_of }

// Fails if the analysis needs more than 20 MB.
fn count_installations(listing: Listing, known: Catalog) -> Int {
  tasks.isolated(limits: tasks.Limits { memory: 20 << 20 }, () => {
    explain.explain(listing, known, []).layout.installations.size
  })
}

test "a blank index.php that's in many folders and many products needs little memory" {
  plugins = List.filled_by(500, at => "P{at} 1: index.php=0 p{at}.php=1")
  known = catalog_of(plugins.map(plugin => plugin[..]))
  listing: Listing = Map.of_pairs(List.filled_by(2000, at => ("media/{at}/index.php", "0")))
  expect count_installations(listing, known) == 0
}

test "deeply nested folders need little memory" {
  listing: Listing = Map.of_pairs(List.filled_by(40, at => ("{at}/{"d/".repeat(2000)}a", "1")))
  expect count_installations(listing, catalog_of(["Q 1: a=1"])) == 40
}
