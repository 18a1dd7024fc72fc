// Files that many products ship mustn't make the input's other sizes multiply, in time or in
// memory, whatever shape the releases have and whatever order the lines are in.
import tasks
import ./checksums { Listing }
import ./explain
import ./samples { as_words, catalog_of, file_series, joined }

type Limit =
  | time    // A second. A test measures that in steps, so the machine has no say.
  | memory  // A megabyte, and 100 bytes for each byte of input.

// Fails if the analysis goes over the limit.
fn count_installations(releases: [Text], listing: Listing, limit: Limit) -> Int {
  known = catalog_of(releases)
  input = releases.sum(release => release.size) + listing.keys().sum(path => path.size)
  limits = match limit {
    :time => tasks.Limits { cpu: :total(1s) }
    :memory => tasks.Limits { memory: (1 << 20) + 100 * input }
  }

  tasks.isolated(
    limits: limits,
    () => explain.explain(listing, known, []).layout.installations.size,
  )
}

fn in_order(parts: [Listing], is_reversed: Bool) -> Listing {
  joined(if is_reversed { parts.reversed() } else { copy parts })
}

// How a plugin's paths change from one release to the next.
type History = steady | renames_a_script | rewritten_twice

test "folders with common files take no longer if the products have many releases" {
  (history, common_files, is_reversed) = (each(History.all), each(1, 4), each(false, true))
  releases = List.filled_by(10 * 500, at => {
    (product, version) = (at % 10, at / 10)
    script = if history == :renames_a_script { version } else { 0 }
    code = if history == :rewritten_twice { version / 200 } else { 0 }
    parts = [
      file_series("common", common_files, 0),
      file_series("p{product}-{code}/", 2, 1 + 2 * at),
      file_series("script{script}-", 1, 2 + 2 * at),
    ]

    "P{product} {version}: {as_words(in_order(parts, is_reversed))}"
  })

  site = List.filled_by(3000, at => file_series("media/{at}/common", common_files, 0))
  expect count_installations(releases, joined(site), :time) == 0
}

// What an account has besides plugins that keep one library in three different places.
type Sharing = nothing_else | blank_index_too | library_is_listed | copy_above

fn plugin_files(root: Str, product: Int, version: Int, sharing: Sharing) -> List<Listing> {
  place = ["", "vendor/", "includes/"][product % 3]
  var parts: List<Listing> = [
    file_series("{root}{place}sdk/", 60, 0),
    file_series("{root}p{product}-", 2, 10 + product * 10 + version),
  ]

  if sharing is :blank_index_too | :copy_above { parts.push(file_series("{root}index", 1, 1)) }
  parts
}

test "a library that many plugins ship isn't weighed again for each pair of them" {
  (sharing, is_reversed) = (each(Sharing.all), each(false, true))
  var releases = List.filled_by(450 * 5, at => {
    (product, version) = (at / 5, at % 5)
    files = in_order(plugin_files("", product, version, sharing), is_reversed)
    "P{product} {version}: {as_words(files)}"
  })

  var site = List.filled_by(12, at => plugin_files("www/{at}/", 438 + at, 4, sharing)).join([])
  if sharing == :library_is_listed { releases.push("Sdk 1: {as_words(file_series("", 60, 0))}") }
  if sharing == :copy_above { site += plugin_files("", 0, 4, sharing) }
  expect count_installations(releases, in_order(site, is_reversed), :time) == match sharing {
    :library_is_listed => 24
    :copy_above => 13
    else => 12
  }
}

test "a blank index.php that's in many folders and many products needs little memory" {
  plugins = List.filled_by(500, at => "P{at} 1: index.php=0 p{at}.php=1")
  listing: Listing = Map.of_pairs(List.filled_by(2000, at => ("media/{at}/index.php", "0")))
  expect count_installations(plugins, listing, :memory) == 0
}

test "deeply nested folders need little memory" {
  listing: Listing = Map.of_pairs(List.filled_by(40, at => ("{at}/{"d/".repeat(2000)}a", "1")))
  expect count_installations(["Q 1: a=1"], listing, :memory) == 40
}

// Every release has the same common files, and so has every folder. One folder is an installation.
test "no two of the input's sizes multiply" {
  (products, releases, folders) = (each(1, 100), each(1, 5), each(1, 200))
  (common_files, depth) = (each(1, 3), each(0, 200))
  common = List.filled_by(common_files, at => "common{at}=000").join(" ")
  lists =
    List.filled_by(products * releases, at => { "P{at % products} {at}: {common} main={100 + at}" })

  var listing: Listing = Map.of_pairs([("0/{"d/".repeat(depth)}main", "100")])
  for folder in 0..folders {
    for at in 0..common_files { listing["{folder}/{"d/".repeat(depth)}common{at}"] = "000" }
  }

  expect count_installations(lists, listing, :memory) == 1
}
