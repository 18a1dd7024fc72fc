// Reads a report back, so that tests can check what staff would see.

// A release that a heading names. This reads only one-word names, and versions that are numbers.
pub data Named { product: Str, version: Int, origins: List<Int> }

// A line that names a path. `only_if` is empty if it holds for all of the heading's releases.
pub data Line { label: Str, path: Str, only_if: List<Str> }

// The files outside any installation have a section that names no release. `target` is none
// unless there's a plan.
pub data Section {
  text: Str,
  root: Str,
  named: List<Named>,
  target: Named?,
  findings: List<Line>,
  steps: List<Line>,
}

// The releases that the steps may lead to. A plan starts from each earlier one in the heading.
pub fn Section.goals(self) -> List<Named> {
  target = @target else return @named
  versions = @named.flat_map(named => named.origins + [named.version])
  [Named { ..target, origins: versions.filter(version => version < target.version) }]
}

pub fn Section.lines(self) -> List<Line> { @findings + @steps }

// True if the line gives a listed file's status, under the heading that the file belongs to.
pub fn Line.is_of_own_file(self) -> Bool { @label is not "missing" | "blocked" | "elsewhere" }

pub fn Section.lists(self, path: Str) -> Bool {
  @findings.any(line => line.path == path and line.is_of_own_file())
}

// The paths that have one of the labels, as a status or as a step.
pub fn labeled(report: [Section], labels: [Str]) -> List<Text> {
  report
    .flat_map(section => section.lines())
    .filter(line => labels.has(line.label))
    .map(line => "{line.path}")
}

pub fn Line.holds_for(self, named: Named) -> Bool {
  @only_if.is_empty() or @only_if.has("{named.product} {named.version}")
}

pub fn sections(report: Str) -> List<Section> {
  report.split_text("\n\n").list()[1..].map(text => read_section(text))
}

fn read_section(text: Str) -> Section {
  lines = text.lines()
  (folder, releases) = lines[0].cut(':')
  listed = lines[2..].filter(line => line.trim_start()[0] is 'a'..='z')
  Section {
    text,
    root: folder.trim_prefix("./"),
    named: read_named(releases else ""),
    target: lines.filter_map(line => read_target(line)).first(),
    findings: listed.filter(line => not line.starts_with("    ")).map(line => read_line(line)),
    steps: listed.filter(line => line.starts_with("    ")).map(line => read_line(line)),
  }
}

// Reads a list such as "Q 2 (unfinished upgrade from 0 or 1) or Q 3".
fn read_named(releases: Str) -> List<Named> {
  words = releases.words().list()
  var named = List<Named>()
  for at, word in words {
    number = word.trim_suffix(")").to_int() else continue
    if words[at - 1] is "from" | "or" {
      named[named.size - 1].origins.push(number)
    } else {
      named.push(Named { product: words[at - 1], version: number, origins: [] })
    }
  }

  named
}

fn read_target(line: Str) -> Named? {
  name = try (line.strip_prefix("  To reach ") else line.strip_prefix("  Nothing to do for "))
  read_named(name[..name.size - 1])[0]
}

fn read_line(line: Str) -> Line {
  (said, condition) = line.cut_text("  (only if ")
  [label, path] = said.words().list() else panic("a line has a label and a path")
  only_if = condition.map(names => names.trim_suffix(")").split_text(" or ").list()) else []
  Line { label, path, only_if }
}
