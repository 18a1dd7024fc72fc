// Files that many products ship mustn't make the input's other sizes multiply, whatever shape the
// releases have and whatever order the lines are in.
import tasks
import ./checksums { Listing }
import ./explain
import ./samples { catalog_of, files_of }

// Fails if the analysis needs a second. A test measures that in steps, so the machine has no say.
fn count_installations(releases: [Text], site: Str) -> Int {
  known = catalog_of(releases.map(release => release[..]))
  listing: Listing = files_of(site)
  tasks.isolated(limits: tasks.Limits { cpu: :total(1s) }, () => {
    explain.explain(listing, known, []).layout.installations.size
  })
}

// Gives words such as "lib/0=10000 lib/1=10001". Each `series` has contents of its own.
fn files(prefix: Str, count: Int, series: Int) -> Text {
  List.filled_by(count, at => "{prefix}{at}={series.hex(4)}{at.hex(2)}").join(" ")
}

fn in_order(parts: [Text], is_reversed: Bool) -> Text {
  (if is_reversed { parts.reversed() } else { copy parts }).join(" ")
}

// How a plugin's paths change from one release to the next.
type History = steady | renames_a_script | rewritten_twice

test "folders with common files take no longer if the products have many releases" {
  (history, common_files, is_reversed) = (each(History.all), each(1, 4), each(false, true))
  releases = List.filled_by(10 * 500, at => {
    (product, version) = (at % 10, at / 10)
    script = if history == :renames_a_script { version } else { 0 }
    code = if history == :rewritten_twice { version / 200 } else { 0 }
    parts = [
      files("common", common_files, 0),
      files("p{product}-{code}/", 2, 1 + 2 * at),
      files("script{script}-", 1, 2 + 2 * at),
    ]

    "P{product} {version}: {in_order(parts, is_reversed)}"
  })

  site = List.filled_by(3000, at => files("media/{at}/common", common_files, 0))
  expect count_installations(releases, site.join(" ")) == 0
}

// What an account has besides plugins that keep one library in three different places.
type Sharing = nothing_else | blank_index_too | library_is_listed | copy_above

fn plugin_files(root: Str, product: Int, version: Int, sharing: Sharing) -> List<Text> {
  place = ["", "vendor/", "includes/"][product % 3]
  var parts: List<Text> = [
    files("{root}{place}sdk/", 60, 0),
    files("{root}p{product}-", 2, 10 + product * 10 + version),
  ]

  if sharing is :blank_index_too | :copy_above { parts.push(files("{root}index", 1, 1)) }
  parts
}

test "a library that many plugins ship isn't weighed again for each pair of them" {
  (sharing, is_reversed) = (each(Sharing.all), each(false, true))
  var releases = List.filled_by(450 * 5, at => {
    (product, version) = (at / 5, at % 5)
    "P{product} {version}: {in_order(plugin_files("", product, version, sharing), is_reversed)}"
  })

  var site = List.filled_by(12, at => plugin_files("www/{at}/", 438 + at, 4, sharing)).join([])
  if sharing == :library_is_listed { releases.push("Sdk 1: {files("", 60, 0)}") }
  if sharing == :copy_above { site += plugin_files("", 0, 4, sharing) }
  expect count_installations(releases, in_order(site, is_reversed)) == match sharing {
    :library_is_listed => 24
    :copy_above => 13
    else => 12
  }
}
