// Why the planned steps bring each file of the new release.
part of explain

spec fn Explanation.is_fully_planned(self, listing: Listing, known: Catalog) -> Bool {
  @files.size == listing.size
    and @gaps.size == @layout.installations.size
    and (every at, file in @files {
      file.path == listing.key_at(at) and file.is_fair(listing.value_at(at), known, @layout)
    })
    and (every file in @files {
      if file.owner is some(at) {
        every reading, judged in file.statuses {
          upgrade.is_planned(@actions, at, reading, file.path, judged, known, @layout)
        }
      }
    })
    and every at, lacking in @gaps {
      gaps.are_complete(lacking, at, listing, @files, known, @layout) and every gap in lacking {
        upgrade.is_planned(@actions, at, gap.reading, gap.path, gap.status, known, @layout)
      }
    }
}

proof fn is_brought(
  draft: Explanation,
  at: Size,
  reading: Size,
  relative: Str,
  listing: Listing,
  known: Catalog,
) {
  require draft.is_fully_planned(listing, known)
  require draft.layout.installations.get(at) is some(installation)
    and installation.readings.get(reading) is some(target)
    and not target.upgraded_from.is_empty()
    and target.files(known).has(relative)
  claim draft.brings_file(at, reading, relative, listing, known)

  installation = draft.layout.installations[at]
  target = installation.readings[reading]
  path = installation.root + relative
  lacking = draft.gaps[at]
  prove if gaps.has_gap(lacking, path, reading, :missing)
      and not target.is_optional(known, relative) {
    upgrade.has_step(draft.actions, at, reading, path, :add)
  }

  prove if gaps.has_gap(lacking, path, reading, :blocked)
      and not target.is_optional(known, relative) {
    upgrade.has_step(draft.actions, at, reading, path, :unblock)
  }

  prove if gaps.has_gap(lacking, path, reading, :elsewhere)
      and upgrade.brings_new(target, relative, known) {
    upgrade.has_step(draft.actions, at, reading, path, :leave)
  }
}
