// The analysis needs memory in proportion to its input, whatever shape that has.
import tasks
import ./checksums { Listing }
import ./explain
import ./samples { catalog_of }

// Fails if the analysis needs more than a megabyte, and 100 bytes for each byte of input.
fn count_installations(releases: [Text], listing: Listing) -> Int {
  known = catalog_of(releases.map(release => release[..]))
  input = releases.sum(release => release.size) + listing.keys().sum(path => path.size)
  tasks.isolated(limits: tasks.Limits { memory: (1 << 20) + 100 * input }, () => {
    explain.explain(listing, known, []).layout.installations.size
  })
}

test "a blank index.php that's in many folders and many products needs little memory" {
  plugins = List.filled_by(500, at => "P{at} 1: index.php=0 p{at}.php=1")
  listing: Listing = Map.of_pairs(List.filled_by(2000, at => ("media/{at}/index.php", "0")))
  expect count_installations(plugins, listing) == 0
}

test "deeply nested folders need little memory" {
  listing: Listing = Map.of_pairs(List.filled_by(40, at => ("{at}/{"d/".repeat(2000)}a", "1")))
  expect count_installations(["Q 1: a=1"], listing) == 40
}

// Every release has the same common files, and so has every folder. One folder is an installation.
test "no two of the input's sizes multiply" {
  (products, releases, folders) = (each(1, 100), each(1, 5), each(1, 200))
  (common_files, depth) = (each(1, 3), each(0, 200))
  common = List.filled_by(common_files, at => "common{at}=000").join(" ")
  lists =
    List.filled_by(products * releases, at => { "P{at % products} {at}: {common} main={100 + at}" })

  var listing: Listing = Map.of_pairs([("0/{"d/".repeat(depth)}main", "100")])
  for folder in 0..folders {
    for at in 0..common_files { listing["{folder}/{"d/".repeat(depth)}common{at}"] = "000" }
  }

  expect count_installations(lists, listing) == 1
}
