// The whole analysis, from a listing to what the report says.
import ./aim
import ./attribute { File, is_protected }
import ./catalog { Catalog }
import ./checksums { Listing }
import ./gaps { Gap }
import ./layout { Layout }
import ./locate
import ./sightings
import ./site_path { Folder }
import ./targets { Targets }
import ./upgrade

part proofs/explain

pub data Explanation {
  layout: Layout,
  files: List<File>,
  gaps: List<List<Gap>>,  // One list for each of the layout's installations.
  goals: Layout,  // The same installations, with each plan's target in place of its readings.
  actions: List<upgrade.Action>,  // Each is for one of the readings in `goals`.
}

// True if following the steps, for one reading of an upgrade, gives one file of the new release.
// Someone's change, another installation's file or an absent optional one is only pointed out, if
// the upgrade changes it.
spec fn Explanation.brings_file(
  self,
  at: Int,
  reading: Int,
  relative: Str,
  listing: Listing,
  known: Catalog,
) -> Bool {
  installation = @goals.installations.get(at) else return false
  target = installation.readings.get(reading) else return false
  product = known.products.get(target.product) else return false
  path = installation.root + relative
  position = listing.position(path)
    else return upgrade.has_step(@actions, at, reading, path, :add)
      or upgrade.has_step(@actions, at, reading, path, :unblock)
      or (target.is_optional(known, relative)
        and (not upgrade.brings_new(target, relative, known)
          or upgrade.has_step(@actions, at, reading, path, :skip)))
      or (@goals.has_nested_path(known, installation.root, path)
        and (not upgrade.brings_new(target, relative, known)
          or upgrade.has_step(@actions, at, reading, path, :leave)))

  contents = listing.value_at(position)
  if product.has_file(target.release, relative, contents) { return true }
  file = @files.get(position) else return false
  owner = file.owner else return false
  if owner == at
      and any older in 0..target.release { product.has_file(older, relative, contents) } {
    return upgrade.has_step(@actions, at, reading, path, :overwrite)
  }

  not upgrade.brings_new(target, relative, known)
    or upgrade.has_step(@actions, at, reading, path, if owner == at { :merge } else { :leave })
}

// True if the step's file is as a release before the upgrade's target shipped it, at that path.
spec fn is_older_copy(
  action: upgrade.Action,
  listing: Listing,
  known: Catalog,
  layout: Layout,
) -> Bool {
  installation = layout.installations.get(action.installation) else return false
  target = installation.readings.get(action.reading) else return false
  product = known.products.get(target.product) else return false
  contents = listing.get(action.path) else return false
  action.path.starts_with(installation.root) and any older in 0..target.release {
    product.has_file(older, action.path[installation.root.size..], contents)
  }
}

// `named_uploads` are upload folders that staff know of, and `ignored_folders` are those that
// they've already looked at.
pub fn explain(
  listing: Listing,
  known: Catalog,
  named_uploads: [Folder],
  chosen: Targets = Map(),
  ignored_folders: [Folder] = [],
) -> Explanation {
  // Rules 1 and 2.
  claim result.files.size == listing.size
  claim every at, file in result.files { file.path == listing.key_at(at) }
  claim every at, file in result.files {
    known.has_fingerprint(listing.value_at(at))
      or not (file.statuses.has(:outdated) or file.statuses.has(:obsolete))
  }

  // The right installations get plans, and the claims below hold a plan to its target.
  claim every installation in result.layout.installations {
    aim.is_right_aim(installation.aim, installation.readings, chosen)
  }

  claim result.goals.are_goals_of(result.layout)

  // Rule 5: an upgrade or a plan leaves out no file of the new release.
  claim every at, installation in result.goals.installations {
    every reading, target in installation.readings {
      if installation.aim is :reach(_) or not target.upgraded_from.is_empty() {
        every relative, _ in target.files(known) {
          result.brings_file(at, reading, relative, listing, known)
        }
      }
    }
  }

  // Rule 3, for the statuses.
  claim every file in result.files {
    if file.statuses.has(:obsolete) {
      not is_protected(file.path, known, result.layout, named_uploads)
        and not is_protected(file.path, known, result.goals, named_uploads)
    }
  }

  // Rule 6, which speaks of what's on the site and not of what was found.
  claim every root: site_path.Root, product: Size {
    if sightings.has_ten_unique(root, product, listing, known) {
      result.layout.reports(root, product)
    }
  }

  claim every root: site_path.Root, product: Size {
    if product < known.products.size and sightings.has_ten_unique(root, product, listing, known) {
      every folder in known.products[product].upload_folders {
        every file in result.files {
          if file.path.starts_with(root + folder) { not file.statuses.has(:obsolete) }
        }
      }
    }
  }

  // Rules 2 and 3: no step destroys what can't be got back, or what's still needed.
  claim every action in result.actions {
    if action.step is :overwrite | :remove {
      listing.get(action.path) is some(fingerprint) and known.has_fingerprint(fingerprint)
    }
  }

  claim every action in result.actions {
    if action.step is :overwrite | :remove { is_older_copy(action, listing, known, result.goals) }
  }

  claim every action in result.actions {
    if action.step is :remove {
      not is_protected(action.path, known, result.goals, named_uploads)
    }
  }

  // Nor does one upgrade, or another, put a new file at, above or below a path that's removed.
  claim every removal in result.actions {
    every addition in result.actions {
      if removal.step is :remove and addition.step is :add | :unblock {
        removal.path != addition.path and not site_path.clash(removal.path, addition.path)
      }
    }
  }

  claim every action in result.actions {
    if action.step is :add {
      not listing.has(action.path) and gaps.is_clear(action.path, listing)
    }
  }

  // With rule 5, an edited file gets `merge` just when the upgrade changes it, as rule 7 supposes.
  claim every action in result.actions { not action.merges_needlessly(known, result.goals) }

  // Rule 11.
  claim every action in result.actions { not action.adds_optional(known, result.goals) }

  // Rule 12: just the listing's files in those folders are ignored, and none of them is removed.
  claim every file in result.files {
    file.is_ignored == any folder in ignored_folders { file.path.starts_with(folder) }
  }

  claim every action in result.actions {
    if action.step is :remove {
      every folder in ignored_folders { not action.path.starts_with(folder) }
    }
  }

  var layout = locate.locate(listing, known)
  layout.aim_at(chosen)
  files = attribute.attribute(listing, known, layout, named_uploads)
  lacking = gaps.find(listing, files, known, layout)
  goals = layout.goals()

  // The steps come from comparing the site with the goals. With no plan, that's already done.
  spec var used_gaps = lacking
  due = if layout.installations.any(installation => installation.has_plan()) {
    wanted = gaps.find(listing, files, known, goals)
    spec used_gaps = wanted
    upgrade.all_actions(files, wanted, known, goals)
  } else {
    upgrade.all_actions(files, lacking, known, layout)
  }

  proof are_fair_to_goals(files, listing, known, layout, goals)
  proof are_harmless(due, files, used_gaps, listing, known, goals, named_uploads)
  spec draft = Explanation { layout, files, gaps: used_gaps, goals, actions: due }
  prove draft.has_all_due_steps(listing, known)
  prove every at, installation in goals.installations {
    every reading, target in installation.readings {
      every relative, _ in target.files(known) {
        if installation.gets_steps(target) {
          draft.brings_file(at, reading, relative, listing, known)
        }
      }
    }
  } by {
    is_brought(draft, at, reading, relative, listing, known)
  }

  actions = upgrade.without_cleared(due)
  var explanation = Explanation { layout, files, gaps: lacking, goals, actions }
  explanation.ignore(files_inside(ignored_folders, listing))
  explanation
}

// Rule 12: ignoring a folder never changes which installations or releases are reported.
pub proof fn ignoring_keeps_installations(
  listing: Listing,
  known: Catalog,
  named_uploads: [Folder],
  chosen: Targets,
  ignored_folders: [Folder],
) {
  claim if explain(listing, known, named_uploads, chosen, []) returns usual {
    if explain(listing, known, named_uploads, chosen, ignored_folders) returns ignoring {
      ignoring.layout.installations == usual.layout.installations
    }
  }
}

fn files_inside(folders: [Folder], listing: Listing) -> Set<Text> {
  claim every path: Text {
    result.has(path) == (listing.has(path) and any folder in folders { path.starts_with(folder) })
  }

  var named = Set<Text>(), paths = Set<Text>()
  if folders.is_empty() { return paths }
  for folder in folders { named.add(folder) }
  prove every folder in named {
    any given in folders { given == folder }
  }

  prove every folder in folders { named.has(folder) }
  for path, _ in listing {
    invariant every other: Text {
      paths.has(other)
        == (listing.has(other)
          and not _rest.has(other)
          and any folder in folders { other.starts_with(folder) })
    }

    if site_path.is_inside_any(path, named) { paths.add(path) }
  }

  paths
}

// All that --ignore does. It marks the files, and takes away their gaps and any `remove`. They keep
// their statuses, since the report still counts them as copied, or doubts an upgrade because of
// them.
fn Explanation.ignore(edit self, paths: Set<Text>) {
  // Rule 12: no installation, release, owner or judgment changes, and nothing of any other path.
  claim identical(@layout, old @layout) and identical(@goals, old @goals)
  claim @files.size == (old @files).size and every at, file in @files {
    identical(file, File { ..(old @files)[at], is_ignored: paths.has(file.path) })
  }

  claim @gaps.size == (old @gaps).size and every at, lacking in @gaps {
    lacking == (old @gaps)[at].filter(gap => not paths.has(gap.path))
  }

  claim every action in @actions {
    (old @actions).has(action) and not (action.step == :remove and paths.has(action.path))
  }

  claim every action in old @actions {
    @actions.has(action) or (action.step == :remove and paths.has(action.path))
  }

  claim every at: Int, reading: Int, path: Text, step: upgrade.Step {
    if step != :remove and upgrade.has_step(old @actions, at, reading, path, step) {
      upgrade.has_step(@actions, at, reading, path, step)
    }
  }

  for edit file in @files { file.is_ignored = paths.has(file.path) }
  for edit lacking in @gaps { lacking.retain(gap => not paths.has(gap.path)) }

  // Any other step is for a file of the new release, which rule 5 doesn't let the steps leave out.
  @actions.retain(action => action.step is not :remove or not paths.has(action.path))
}
