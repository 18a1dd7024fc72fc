import ./samples { catalog_of, files_of }

fn sighted(releases: [Str], site: Str) -> Text {
  known = catalog_of(releases)
  listing = files_of(site)
  find(listing, known).map(found => "{known.products[found.product].name}@{found.root}").join(" ")
}

test "a product is found in each folder that holds it" {
  expect sighted(["Q 1: a=1 lib/b=2"], "a=1 lib/b=2 old/a=1 old/lib/b=2") == "Q@old/ Q@"
  expect sighted(["Q 1: a=1"], "/home/ann/a=1") == "Q@/home/ann/"
  expect sighted(["Q 1: a=1"], "nota=1 b=1") == ""
}

test "the files that match have to outnumber the missing ones" {
  releases = ["Q 1: a=1 b=2 c=3 d=4"]
  expect sighted(releases, each("a=1 b=2 c=3", "a=1 b=e c=e d=e")) == "Q@"
  expect sighted(releases, each("a=1", "a=1 b=2", "a=e b=e c=e d=e")) == ""
}

test "a tiny release doesn't lower the bar for files that it never shipped" {
  expect sighted(["Q 1: q=9", "Q 2: a=1 b=2 c=3 d=4 e=5"], "a=1 b=2") == ""
}

test "a license and a blank index don't make an installation" {
  releases = ["P 1: license=1 index=2 p=3", "R 1: license=1 index=2 r=4"]
  expect sighted(releases, "license=1 index=2 other=5") == ""
  expect sighted(releases, "license=1 index=2 p=e") == "P@"
}

test "products that share nearly everything are both sighted" {
  releases = ["P 1: a=1 b=2 c=3 d=4 p=5", "R 1: a=1 b=2 c=3 d=4 r=6"]
  expect sighted(releases, "a=1 b=2 c=3 d=4") == "P@ R@"
}
