import ./explain
import ./samples { catalog_of, files_of }

// Gives each installation's gaps in brackets, innermost first.
fn lacking(releases: [Str], site: Str) -> Text {
  explain.explain(files_of(site), catalog_of(releases), []).gaps
    .map(gaps => "[{gaps.map(gap => "{gap.path}:{gap.status.name}").join(" ")}]")
    .join("")
}

test "a file that the release ships and the listing lacks is missing" {
  expect lacking(["Q 1: a=1 b=2 lib/c=3"], "q/a=1 q/b=2") == "[q/lib/c:missing]"
  expect lacking(["Q 1: a=1 b=2 lib/c=3"], "q/a=1 q/b=2 q/lib/c=e") == "[]"
}

test "a missing file is blocked by a folder in its place, or by a file in its folder's place" {
  expect lacking(["Q 1: a=1 b=2 lib/c=3"], "a=1 b=2 " + each("lib=e", "lib/c/d=e"))
    == "[lib/c:blocked]"
}

test "a bundled plugin answers for its own files" {
  releases = ["Q 1: a=1 b=2 p/p=3 p/x=4", "P 1: p=3 x=4", "P 2: p=5"]
  expect lacking(releases, "a=1 b=2 p/p=3 p/x=4") == "[][]"
  expect lacking(releases, "a=1 b=2 p/p=5") == "[][p/p:elsewhere p/x:elsewhere]"
}

test "a file that another product overwrote is that product's" {
  expect lacking(["P 1: index=1 p=2", "Q 1: index=3 a=4 b=5 c=6"], "index=1 p=2 a=4 b=5 c=6")
    == "[index:elsewhere][]"
}
