// Words the result for support staff.
import ./attribute { File }
import ./catalog { Catalog }
import ./explain { Explanation }
import ./gaps { Gap }
import ./layout { Installation }
import ./reading { Reading }
import ./status { Status }
import ./upgrade { Action }

// What the report says under one heading. `names` has one for each reading.
type Section { names: List<Text>, files: List<read File>, gaps: [Gap] }

// Visits each status that's reported. An ignored file's aren't.
fn Section.each_finding(self, visit: fn(Str, Size, Status)) {
  for file in @files {
    if file.is_ignored { continue }
    for reading, judged in file.statuses { visit(file.path, reading, judged) }
  }

  for gap in @gaps { visit(gap.path, gap.reading, gap.status) }
}

spec fn Section.finds(self, path: Str, reading: Size, judged: Status) -> Bool {
  (any file in @files {
    not file.is_ignored and file.path == path and file.statuses.get(reading) == judged
  })
    or any gap in @gaps {
      gap.path == path and gap.reading == reading and gap.status == judged
    }
}

// Unless `lists_all` is set, files that need no attention are only counted.
pub fn render(explanation: Explanation, known: Catalog, lists_all: Bool) -> Text {
  installations = explanation.layout.installations
  (owned, loose) = by_owner(explanation.files, installations.size)
  var actions = List.filled(installations.size, List<read Action>())
  for action in explanation.actions { actions[action.installation].push(action) }

  found = installations.size.with_noun("installation", "installations")
  var text = "{explanation.files.size.with_noun("file", "files")}, {found}\n"
  for at in List.filled_by(owned.size, at => at).sorted_by(at => installations[at].root[..]) {
    names = installations[at].readings.map(reading => release_name(reading, known))
    section = Section { names, files: owned[at], gaps: explanation.gaps[at] }
    text.add("\n{heading(installations[at], known)}\n")
    text.add(findings(section, lists_all))
    text.add(steps(section, actions[at], installations[at], known))
  }

  if not loose.is_empty() {
    text.add("\nOutside any installation\n")
    text.add(findings(Section { names: [""], files: loose, gaps: [] }, lists_all))
  }

  text
}

// Returns each installation's files, and those that are outside them all.
fn by_owner(files: [File], installations: Size) -> (List<List<read File>>, List<read File>) {
  claim result.0.size == installations
  claim every at, owned in result.0 { owned == files.filter(file => file.owner == at) }
  claim result.1 == files.filter(file => file.owner is none)

  var owned = List.filled(installations, List<read File>()), loose = List<read File>()
  for file in files {
    if file.owner is some(at) { owned[at].push(file) } else { loose.push(file) }
  }

  (owned, loose)
}

fn heading(installation: Installation, known: Catalog) -> Text {
  folder = if installation.root.is_empty() { "./" } else { installation.root[..] }
  names = installation.readings.map(reading => describe(reading, known)).join(" or ")
  "{folder}: {names}"
}

fn release_name(reading: Reading, known: Catalog) -> Text {
  "{known.products[reading.product].name} {reading.release_in(known).version}"
}

fn describe(reading: Reading, known: Catalog) -> Text {
  name = release_name(reading, known)
  if reading.upgraded_from.is_empty() { return name }
  releases = known.products[reading.product].releases
  origins = reading.upgraded_from.map(origin => releases[origin].version).join(" or ")
  "{name} (unfinished upgrade from {origins})"
}

fn findings(section: Section, lists_all: Bool) -> Text {
  var counts = List.filled(Status.all.size, List.filled(section.names.size, 0))
  section.each_finding((_, reading, judged) => { counts[Int(judged)][reading] += 1 })
  var summary = Status.all
    .filter(judged => counts[Int(judged)].any(count => count > 0))
    .map(judged => "{span(counts[Int(judged)])} {judged.name}")
  ignored = section.files.count(file => file.is_ignored)
  if ignored > 0 { summary.push("{ignored} ignored") }

  text = "  {summary.join(", ")}\n" + status_lines(section, lists_all).render("  ", section.names)
  if lists_all { text + ignored_lines(section).render("  ", [""]) } else { text }
}

// A file is ignored under every reading, so these lines are made as if there were just one.
fn ignored_lines(section: Section) -> Lines {
  claim every line: Line {
    result.says(line, 0)
      == any file in section.files { file.is_ignored and line.is_for(0, "ignored", file.path) }
  }

  var lines = Lines {}
  for file in section.files {
    if file.is_ignored { lines.add(0, "ignored", file.path, 0) }
  }

  lines
}

fn status_lines(section: Section, lists_all: Bool) -> Lines {
  // Each line has a status that the analysis gave to that path, under that reading.
  claim every line: Line, reading: Size {
    if result.says(line, reading) {
      any judged: Status {
        line.label == judged.name and section.finds(line.path, reading, judged)
      }
    }
  }

  // And none that needs attention is left out.
  claim every file in section.files {
    file.is_ignored or every reading, judged in file.statuses {
      result.shows(file.path, reading, judged, lists_all)
    }
  }

  claim every gap in section.gaps { result.shows(gap.path, gap.reading, gap.status, lists_all) }

  var lines = Lines {}
  for file in section.files {
    if file.is_ignored { continue }
    for reading, judged in file.statuses { lines.add_status(file.path, reading, judged, lists_all) }
  }

  for gap in section.gaps {
    lines.add_status(gap.path, gap.reading, gap.status, lists_all)
  }

  lines
}

// True if the status has its line, or is one that's only counted.
spec fn Lines.shows(self, path: Str, reading: Size, judged: Status, lists_all: Bool) -> Bool {
  (not lists_all and judged is :intact | :upload | :elsewhere) or any line, readings in @readings {
    line.path == path and line.label == judged.name and readings.has(reading)
  }
}

fn Lines.add_status(edit self, path: Str, reading: Size, judged: Status, lists_all: Bool) {
  claim @shows(path, reading, judged, lists_all)
  claim every other: Text, at: Size, said: Status {
    if (old self).shows(other, at, said, lists_all) { @shows(other, at, said, lists_all) }
  }

  if lists_all or judged is not :intact | :upload | :elsewhere {
    @add(Int(judged), judged.name, path, reading)
  }
}

// A release that the lists lack looks like a mixture of its neighbors, and its own contents look
// like edits to merge. The listing can't tell that from a stopped upgrade with an edited file.
const unlisted_doubt = "  This may instead be a release that isn't in the lists.\n"

fn steps(
  section: Section,
  actions: [read Action],
  installation: Installation,
  known: Catalog,
) -> Text {
  // Rule 7: the doubt stands above the steps just when it's due, and they're the same either way.
  claim result
    == if any file in section.files { upgrade.is_edit_to_merge(file, installation, known) } {
      unlisted_doubt + advice(section, actions, installation, known)
    } else {
      advice(section, actions, installation, known)
    }

  merges_an_edit = section.files.any(file => upgrade.merges_edit(file, installation, known))
  doubt = if merges_an_edit { unlisted_doubt } else { "" }
  doubt + advice(section, actions, installation, known)
}

fn advice(
  section: Section,
  actions: [read Action],
  installation: Installation,
  known: Catalog,
) -> Text {
  ending: Text = match installation.aim {
    :reach(target) => return plan_text(release_name(target, known), actions)
    :past(target) => "  No plan: already past {release_name(target, known)}.\n"
    :uncertain => "  No plan: the product isn't certain.\n"
    :no_target => ""
  }

  if not installation.is_upgrading() { return ending }
  upgrade_text(section, actions, installation, known) + ending
}

fn plan_text(target: Text, actions: [read Action]) -> Text {
  if actions.is_empty() { return "  Nothing to do for {target}.\n" }
  "  To reach {target}:\n" + step_lines(actions).render("    ", [target])
}

fn upgrade_text(
  section: Section,
  actions: [read Action],
  installation: Installation,
  known: Catalog,
) -> Text {
  var copied = List.filled(section.names.size, 0)
  for file in section.files {
    relative = file.path[installation.root.size..]
    for reading, judged in file.statuses {
      if judged is not :intact { continue }
      if upgrade.changes(installation.readings[reading], relative, known) { copied[reading] += 1 }
    }
  }

  noun = if copied.all(count => count == 1) { "file" } else { "files" }
  "  To finish the upgrade ({span(copied)} {noun} already copied):\n"
    + step_lines(actions).render("    ", section.names)
}

fn step_lines(actions: [read Action]) -> Lines {
  claim every line: Line, reading: Size {
    result.says(line, reading) == any action in actions {
      line.is_for(Int(action.step), action.step.name, action.path) and action.reading == reading
    }
  }

  var lines = Lines {}
  for action in actions {
    lines.add(Int(action.step), action.step.name, action.path, action.reading)
  }

  lines
}

// Gives "3", or "3 to 5" if the readings disagree.
fn span(counts: [Int]) -> Text {
  (some(low), some(high)) = (counts.min(), counts.max()) else panic("there's always a reading")
  if low == high { "{low}" } else { "{low} to {high}" }
}

// A labeled list of paths, which says once what several readings agree on.
type Lines { readings: Map<Line, List<Size>> = Map() }

data Line { group: Int, path: Text, label: Text }

Line is Ordered

const label_width = 11

spec fn Line.is_for(self, group: Int, label: Str, path: Str) -> Bool {
  @group == group and @label == label and @path == path
}

spec fn Lines.says(self, line: Line, reading: Size) -> Bool {
  @readings.get(line) is some(readings) and readings.has(reading)
}

fn Lines.add(edit self, group: Int, label: Str, path: Str, reading: Size) {
  claim every line: Line, other: Size {
    @says(line, other)
      == ((old self).says(line, other) or (line.is_for(group, label, path) and other == reading))
  }

  @readings.get_or_insert(Line { group, path, label }, []).push(reading)
}

fn Lines.render(self, indent: Str, names: [Text]) -> Text {
  var text = ""
  for line in @readings.keys().sorted() {
    text.add("{indent}{line.label.pad_end(label_width)}{line.path}")
    readings = @readings[line]
    if readings.size < names.size {
      text.add("  (only if {readings.map(reading => names[reading][..]).join(" or ")})")
    }

    text.push('\n')
  }

  text
}
