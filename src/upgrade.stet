// The steps that finish an upgrade, or that follow a plan to its target. The same code gives both,
// since `Layout.goals` puts a plan's target in the place of the installation's readings.
import ./attribute { File }
import ./catalog { Catalog }
import ./gaps { Gap }
import ./layout { Installation, Layout }
import ./reading { Reading }
import ./site_path { Footprint }
import ./status { Status }

// In the order to take them. Files are removed last, because the old code may still use them.
pub type Step =
  | unblock  // Move what's in the way, and then add the file.
  | add
  | overwrite
  | merge  // The upgrade changes the file, and copying over it would lose someone's change.
  | leave  // The upgrade changes the file, but it belongs to another installation.
  | skip   // The upgrade changes the file, but it's optional and the site does without it.
  | remove

// An ignored file gets its step here too. `Explanation.ignore` then takes away only `remove`.
pub table step_for(judged: Status, is_changed: Bool, is_optional: Bool) -> Step? {
  :blocked or :missing                        | true  | true  => :skip
  :blocked or :missing                        | false | true  => none
  :blocked                                    | _     | false => :unblock
  :missing                                    | _     | false => :add
  :outdated                                   | _     | _     => :overwrite
  :edited or :newer                           | true  | _     => :merge
  :elsewhere                                  | true  | _     => :leave
  :edited or :newer or :elsewhere             | false | _     => none
  :obsolete                                   | _     | _     => :remove
  :intact or :disputed or :unknown or :upload | _     | _     => none
}

// Only these two steps lose a file's contents, and each follows from one status alone.
claim every judged: Status, is_changed: Bool, is_optional: Bool {
  (step_for(judged, is_changed, is_optional) == :overwrite) == (judged == :outdated)
    and (step_for(judged, is_changed, is_optional) == :remove) == (judged == :obsolete)
}

// A step to take if the installation is the given reading, and the status that calls for it.
pub data Action { installation: Size, reading: Size, path: Text, status: Status, step: Step }

// True if the path has the step that its status calls for, if any, under one reading of an upgrade.
pub spec fn has_due_step(
  actions: [Action],
  at: Size,
  reading: Size,
  path: Str,
  judged: Status,
  known: Catalog,
  layout: Layout,
) -> Bool {
  step = due_step(at, reading, path, judged, known, layout) else return true
  actions.has(Action { installation: at, reading, path, status: judged, step })
}

pub spec fn has_step(actions: [Action], at: Int, reading: Int, path: Str, step: Step) -> Bool {
  any action in actions {
    action.installation == at
      and action.reading == reading
      and action.path == path
      and action.step == step
  }
}

spec fn due_step(
  at: Size,
  reading: Size,
  path: Str,
  judged: Status,
  known: Catalog,
  layout: Layout,
) -> Step? {
  opaque
  installation = try layout.installations.get(at)
  target = try installation.readings.get(reading)
  if not installation.gets_steps(target) or not path.starts_with(installation.root) { return none }
  relative = path[installation.root.size..]
  step_for(judged, brings_new(target, relative, known), target.is_optional(known, relative))
}

// The same as `changes`, for claims.
pub spec fn brings_new(reading: Reading, path: Str, known: Catalog) -> Bool {
  fingerprint = reading.files(known).get(path) else return false
  product = known.products.get(reading.product) else return false
  any origin in reading.upgraded_from { not product.has_file(origin, path, fingerprint) }
}

// True if the step follows from the status, whether or not the file is changed or optional.
pub spec fn Action.suits_status(self) -> Bool { step_for(@status, true, @step == :skip) == @step }

pub spec fn Action.adds_optional(self, known: Catalog, layout: Layout) -> Bool {
  installation = layout.installations.get(@installation) else return false
  target = installation.readings.get(@reading) else return false
  @step is :add | :unblock
    and @path.starts_with(installation.root)
    and target.is_optional(known, @path[installation.root.size..])
}

pub spec fn Action.merges_needlessly(self, known: Catalog, layout: Layout) -> Bool {
  installation = layout.installations.get(@installation) else return false
  target = installation.readings.get(@reading) else return false
  @step == :merge
    and @path.starts_with(installation.root)
    and not brings_new(target, @path[installation.root.size..], known)
}

pub spec fn Action.has_cause(self, files: [File], gaps: [List<Gap>]) -> Bool {
  (any file in files {
    file.path == @path
      and file.owner == @installation
      and file.goal_statuses().get(@reading) == @status
  })
    or (gaps.get(@installation) is some(lacking) and any gap in lacking {
      gap.path == @path and gap.reading == @reading and gap.status == @status
    })
}

// Returns the steps of all the upgrades and plans. `gaps` has a list for each installation.
pub fn all_actions(
  files: [File],
  gaps: [List<Gap>],
  known: Catalog,
  layout: Layout,
) -> List<Action> {
  // Every status gets its step.
  claim every file in files {
    if file.owner is some(at) {
      every reading, judged in file.goal_statuses() {
        has_due_step(result, at, reading, file.path, judged, known, layout)
      }
    }
  }

  claim every at, lacking in gaps {
    every gap in lacking {
      has_due_step(result, at, gap.reading, gap.path, gap.status, known, layout)
    }
  }

  // And every step comes from a status, under the same installation and reading.
  claim every action in result { action.suits_status() and action.has_cause(files, gaps) }
  claim every action in result { not action.adds_optional(known, layout) }
  claim every action in result { not action.merges_needlessly(known, layout) }

  var actions = List<Action>()
  for file in files {
    at = file.owner else continue
    if file.against_target is some(judged) {
      actions.push(action_for(at, 0, file.path, judged, known, layout) else continue)
    } else {
      for reading, judged in file.statuses {
        actions.push(action_for(at, reading, file.path, judged, known, layout) else continue)
      }
    }
  }

  for at, lacking in gaps {
    for gap in lacking {
      actions.push(action_for(at, gap.reading, gap.path, gap.status, known, layout) else continue)
    }
  }

  actions
}

// `unblock` moves whatever is in its way. By the time of `remove`, such a file's path would name
// nothing, or a folder of new files.
pub fn without_cleared(actions: [Action]) -> List<Action> {
  claim every action in result { actions.has(action) and not is_cleared(action, actions) }
  claim every action in actions { result.has(action) or is_cleared(action, actions) }
  claim every at: Int, reading: Int, path: Text, step: Step {
    if step != :remove and has_step(actions, at, reading, path, step) {
      has_step(result, at, reading, path, step)
    }
  }

  unblocked = Footprint(actions.filter_map(action => if action.step is :unblock {
    action.path[..]
  } else {
    none
  }))

  actions.filter(action => action.step is not :remove or not unblocked.clashes_with(action.path))
}

pub spec fn is_cleared(action: Action, actions: [Action]) -> Bool {
  action.step == :remove and any other in actions {
    other.step == :unblock and site_path.clash(other.path, action.path)
  }
}

fn action_for(
  at: Size,
  reading: Size,
  path: Str,
  judged: Status,
  known: Catalog,
  layout: Layout,
) -> Action? {
  claim if due_step(at, reading, path, judged, known, layout) is some(step) {
    result is some(action) and action.step == step
  }

  claim if result is some(action) {
    action.installation == at
      and action.reading == reading
      and action.path == path
      and action.status == judged
      and action.suits_status()
      and not action.adds_optional(known, layout)
      and not action.merges_needlessly(known, layout)
  }

  installation = layout.installations[at]
  target = installation.readings[reading]
  if not installation.gets_steps(target) { return none }
  relative = path[installation.root.size..]
  is_optional = known.products[target.product].optional_files.has(relative)
  step = try step_for(judged, changes(target, relative, known), is_optional)
  Action { installation: at, reading, path, status: judged, step }
}

// True if the upgrade brings new contents to this path, from any of the releases that it may have
// started at.
pub fn changes(reading: Reading, path: Str, known: Catalog) -> Bool {
  claim result == brings_new(reading, path, known)

  fingerprint = reading.release_in(known).files.get(path) else return false
  releases = known.products[reading.product].releases
  reading.upgraded_from.any(origin => not releases[origin].ships(path, fingerprint))
}

// The same as `merges_edit`, for claims.
pub spec fn is_edit_to_merge(file: File, owner: Installation, known: Catalog) -> Bool {
  relative = file.path.strip_prefix(owner.root) else return false
  any reading, judged in file.statuses {
    judged == :edited
      and owner.readings.get(reading) is some(target)
      and brings_new(target, relative, known)
  }
}

// True if the file is edited, and gets `merge` unless a plan replaces its owner's upgrade.
pub fn merges_edit(file: File, owner: Installation, known: Catalog) -> Bool {
  claim result == is_edit_to_merge(file, owner, known)

  relative = file.path.strip_prefix(owner.root) else panic("a file is inside its owner's folder")
  for reading, judged in file.statuses {
    if judged is :edited and changes(owner.readings[reading], relative, known) { return true }
  }

  false
}
