// Why the steps bring each file of the new release, and destroy nothing.
part of explain

// True if the statuses that the steps come from are fair, or the file is outside every
// installation.
spec fn is_fair_to_goal(file: File, fingerprint: Str, known: Catalog, goals: Layout) -> Bool {
  if file.owner is some(at) {
    goals.installations.get(at) is some(goal)
      and attribute.are_fair(file.goal_statuses(), goal, known, file.path, fingerprint)
  } else {
    every goal in goals.installations { not file.path.starts_with(goal.root) }
  }
}

proof fn are_fair_to_goals(
  files: [File],
  listing: Listing,
  known: Catalog,
  layout: Layout,
  goals: Layout,
) {
  require goals.are_goals_of(layout) and files.size == listing.size
  require every at, file in files { file.is_fair(listing.value_at(at), known, layout) }
  claim every at, file in files { is_fair_to_goal(file, listing.value_at(at), known, goals) }
}

spec fn Explanation.has_all_due_steps(self, listing: Listing, known: Catalog) -> Bool {
  @files.size == listing.size
    and @gaps.size == @goals.installations.size
    and (every at, file in @files {
      file.path == listing.key_at(at) and is_fair_to_goal(file, listing.value_at(at), known, @goals)
    })
    and (every file in @files {
      if file.owner is some(at) {
        every reading, judged in file.goal_statuses() {
          upgrade.has_due_step(@actions, at, reading, file.path, judged, known, @goals)
        }
      }
    })
    and every at, lacking in @gaps {
      gaps.are_complete(lacking, at, listing, @files, known, @goals) and every gap in lacking {
        upgrade.has_due_step(@actions, at, gap.reading, gap.path, gap.status, known, @goals)
      }
    }
}

proof fn is_brought(
  draft: Explanation,
  at: Size,
  reading: Size,
  relative: Str,
  listing: Listing,
  known: Catalog,
) {
  require draft.has_all_due_steps(listing, known)
  require draft.goals.installations.get(at) is some(installation)
    and installation.readings.get(reading) is some(target)
    and installation.gets_steps(target)
    and target.files(known).has(relative)
  claim draft.brings_file(at, reading, relative, listing, known)

  installation = draft.goals.installations[at]
  target = installation.readings[reading]
  path = installation.root + relative
  lacking = draft.gaps[at]
  prove if gaps.has_gap(lacking, path, reading, :missing)
      and not target.is_optional(known, relative) {
    upgrade.has_step(draft.actions, at, reading, path, :add)
  }

  prove if gaps.has_gap(lacking, path, reading, :blocked)
      and not target.is_optional(known, relative) {
    upgrade.has_step(draft.actions, at, reading, path, :unblock)
  }

  prove if gaps.has_gap(lacking, path, reading, :elsewhere)
      and upgrade.brings_new(target, relative, known) {
    upgrade.has_step(draft.actions, at, reading, path, :leave)
  }
}

proof fn are_harmless(
  actions: [upgrade.Action],
  files: [File],
  lacking: [List<Gap>],
  listing: Listing,
  known: Catalog,
  goals: Layout,
  named_uploads: [Folder],
) {
  require files.size == listing.size and every at, file in files {
    file.path == listing.key_at(at) and is_fair_to_goal(file, listing.value_at(at), known, goals)
  }

  require every file in files {
    if file.is_judged(:obsolete) { not is_protected(file.path, known, goals, named_uploads) }
  }

  require every file in files {
    not file.is_judged(:missing) and not file.is_judged(:blocked)
  }

  require every each in lacking {
    every gap in each { gap.is_true_of(listing) }
  }

  require every action in actions { action.suits_status() and action.has_cause(files, lacking) }
  claim every action in actions {
    if action.step is :overwrite | :remove { is_older_copy(action, listing, known, goals) }
  }

  claim every action in actions {
    if action.step is :remove {
      listing.has(action.path) and not is_protected(action.path, known, goals, named_uploads)
    }
  }

  claim every action in actions {
    if action.step is :add | :unblock { not listing.has(action.path) }
  }

  claim every action in actions {
    if action.step is :add { gaps.is_clear(action.path, listing) }
  }
}
