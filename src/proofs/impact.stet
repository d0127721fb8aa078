// Why a shorter plan that keeps the rules among the patches to check keeps all the rules. `full` is
// where the full plan has got to, and `short` is where the shorter one has.
part of impact

spec fn Impact.meets(self, catalog: Catalog, need: PatchId) -> Bool {
  need == @patch or supersedes(catalog, @patch, need)
}

pub spec fn Impact.is_sound(self, catalog: Catalog) -> Bool {
  @changed.ids.has(@patch) and every id in @changed.ids { @meets(catalog, id) }
}

spec fn Impact.is_safe(self, catalog: Catalog, need: PatchId) -> Bool {
  @meets(catalog, need) and not @needs_at_risk.ids.has(need)
}

spec fn Impact.relates(self, catalog: Catalog, full: [PatchId], short: [PatchId]) -> Bool {
  (every id: PatchId { @changed.ids.has(id) or full.has(id) == short.has(id) })
    and (every id in short {
      if @meets(catalog, id) { @changed.ids.has(id) }
    })
    and every need: PatchId {
      if @is_safe(catalog, need) { satisfies(catalog, short, need) }
    }
}

// The states differ in no more than the impact says.
pub spec fn Impact.accounts_for(self, catalog: Catalog, full: State, short: State) -> Bool {
  @relates(catalog, full.installed, short.installed)
    and @relates(catalog, full.running, short.running)
}

pub spec fn Impact.foresees(self, catalog: Catalog, step: Step) -> Bool {
  match step {
    :install(id) => not @meets(catalog, id) or @changed.ids.has(id)
    :remove(id) => every need: PatchId {
      if @is_safe(catalog, need) { id != need and not supersedes(catalog, id, need) }
    }
    :reboot => true
  }
}

pub spec fn Impact.is_covered_by(self, catalog: Catalog, patches: PatchSet) -> Bool {
  is_closed(catalog, patches)
    and (every id in @changed.ids { patches.ids.has(id) })
    and @has_needs_in(catalog, patches.ids)
    and @has_conflicts_in(catalog, patches.ids)
    and every matrix in catalog.matrices { @has_matrix_in(matrix, patches.ids) }
}

spec fn Impact.has_needs_in(self, catalog: Catalog, ids: [PatchId]) -> Bool {
  (every id in @changed.ids {
    every need: PatchId {
      if needs(catalog, id, need) { ids.has(need) }
    }
  })
    and every need in @needs_at_risk.ids {
      ids.has(need) and every user: PatchId {
        if needs(catalog, user, need) { ids.has(user) }
      }
    }
}

spec fn Impact.has_conflicts_in(self, catalog: Catalog, ids: [PatchId]) -> Bool {
  every id in @changed.ids {
    every other: PatchId {
      if conflicts(catalog, id, other) or conflicts(catalog, other, id) { ids.has(other) }
    }
  }
}

spec fn Impact.has_matrix_in(self, matrix: Matrix, ids: [PatchId]) -> Bool {
  (every id in matrix.patches.ids { not @changed.ids.has(id) })
    or every id in matrix.patches.ids { ids.has(id) }
}

pub proof fn skipped_step_is_accounted_for(
  catalog: Catalog,
  impact: Impact,
  full: State,
  short: State,
  step: Step,
) {
  require impact.is_sound(catalog), impact.accounts_for(catalog, full, short)
  require step == :install(impact.patch) or step == :remove(impact.patch)
  claim impact.accounts_for(catalog, after(catalog, full, step), short)
}

pub proof fn shared_step_is_accounted_for(
  catalog: Catalog,
  impact: Impact,
  full: State,
  short: State,
  step: Step,
) {
  require impact.accounts_for(catalog, full, short), impact.foresees(catalog, step)
  claim impact.accounts_for(catalog, after(catalog, full, step), after(catalog, short, step))

  if step is :install(id) {
    install_relates(catalog, impact, full.installed, short.installed, id)
    install_relates(catalog, impact, full.running, short.running, id)  // Both sets may change.
  }
}

pub proof fn swapped_step_is_accounted_for(
  catalog: Catalog,
  impact: Impact,
  patches: PatchSet,
  full: State,
  short: State,
  step: Step,
) {
  require impact.is_sound(catalog), impact.is_covered_by(catalog, patches)
  require impact.accounts_for(catalog, full, short), impact.foresees(catalog, step)
  require goes_beyond(catalog, :install(impact.patch), step)
  claim impact.accounts_for(
    catalog,
    after(catalog, full, :install(impact.patch)),
    after(catalog, short, step),
  )
  claim concerns(patches, step)

  skipped_step_is_accounted_for(catalog, impact, full, short, :install(impact.patch))
  next = after(catalog, full, :install(impact.patch))
  if step is :install(id) {
    older_install_relates(catalog, impact, next.installed, short.installed, id)

    // Both sets may change.
    older_install_relates(catalog, impact, next.running, short.running, id)
  }
}

proof fn older_install_relates(
  catalog: Catalog,
  impact: Impact,
  full: [PatchId],
  short: [PatchId],
  id: PatchId,
) {
  require impact.relates(catalog, full, short),
    impact.changed.ids.has(id),
    supersedes(catalog, impact.patch, id)
  claim impact.relates(catalog, full, meaning.with_patch(catalog, short, id))

  catalog.superseding_carries_through()
}

// A patch meets every need that those it replaces did.
proof fn install_relates(
  catalog: Catalog,
  impact: Impact,
  full: [PatchId],
  short: [PatchId],
  id: PatchId,
) {
  require impact.relates(catalog, full, short), impact.foresees(catalog, :install(id))
  claim impact.relates(
    catalog,
    meaning.with_patch(catalog, full, id),
    meaning.with_patch(catalog, short, id),
  )
}

proof fn needs_are_met(
  catalog: Catalog,
  impact: Impact,
  patches: PatchSet,
  full: [PatchId],
  short: [PatchId],
  part: [PatchId],
  id: PatchId,
) {
  require impact.is_sound(catalog), impact.is_covered_by(catalog, patches)
  require impact.relates(catalog, full, short), is_part(patches, part, short)
  require impact.changed.ids.has(id) or meaning.meets_needs(catalog, full, id)
  require not patches.ids.has(id) or support.meets_needs_in(catalog, :part(patches), part, id)
  claim meaning.meets_needs(catalog, short, id)
}

proof fn set_is_supported(
  catalog: Catalog,
  impact: Impact,
  patches: PatchSet,
  full: [PatchId],
  short: [PatchId],
  part: [PatchId],
) {
  require impact.is_sound(catalog), impact.is_covered_by(catalog, patches)
  require impact.relates(catalog, full, short), is_part(patches, part, short)
  require is_supported(catalog, full), is_supported_in(catalog, :part(patches), part)
  claim is_supported(catalog, short)

  prove every id in short {
    meaning.is_listed(catalog, id) and meaning.meets_needs(catalog, short, id)
  } by {
    needs_are_met(catalog, impact, patches, full, short, part, id)
  }

  prove every id in short {
    every other in short {
      not conflicts(catalog, id, other) and not supersedes(catalog, other, id)
    }
  }

  prove every matrix in catalog.matrices { meaning.fits(matrix, short) } by {
    matrix_fits(matrix, impact, patches, full, short, part)
  }
}

proof fn matrix_fits(
  matrix: Matrix,
  impact: Impact,
  patches: PatchSet,
  full: [PatchId],
  short: [PatchId],
  part: [PatchId],
) {
  require impact.has_matrix_in(matrix, patches.ids), is_part(patches, part, short)
  require every id: PatchId { impact.changed.ids.has(id) or full.has(id) == short.has(id) }
  require meaning.fits(matrix, full), support.fits_in(matrix, :part(patches), part)
  require matrix.combines_its_own()
  claim meaning.fits(matrix, short)
}

// `view` and `next` are the patches to check, before and after the shorter plan's step.
pub proof fn step_is_allowed(
  catalog: Catalog,
  impact: Impact,
  patches: PatchSet,
  full: State,
  short: State,
  view: State,
  next: State,
  full_step: Step,
  step: Step,
) {
  require impact.is_sound(catalog), impact.is_covered_by(catalog, patches)
  require impact.accounts_for(catalog, full, short), impact.foresees(catalog, step)
  require step == full_step
    or (goes_beyond(catalog, :install(impact.patch), step) and concerns(patches, step))
  require impact.accounts_for(catalog, after(catalog, full, full_step), after(catalog, short, step))
  require is_view(patches, view, short), is_view(patches, next, after(catalog, short, step))
  require is_allowed(catalog, full, full_step)
  require not concerns(patches, step) or machine.can_start_in(catalog, :part(patches), view, step)
  require is_supported_in(catalog, :part(patches), next.installed)
  require is_supported_in(catalog, :part(patches), next.running)
  claim is_allowed(catalog, short, step)

  full_next = after(catalog, full, full_step)
  short_next = after(catalog, short, step)
  set_is_supported(
    catalog, impact, patches, full_next.installed, short_next.installed, next.installed,
  )
  set_is_supported(catalog, impact, patches, full_next.running, short_next.running, next.running)
  if step is :install(id) {
    needs_are_met(catalog, impact, patches, full.installed, short.installed, view.installed, id)
    needs_are_met(catalog, impact, patches, full.running, short.running, view.running, id)
  }
}

// Outside the patches to check, what the full plan ends with is still there, or its need is safe.
pub proof fn short_plan_arrives(
  catalog: Catalog,
  start: State,
  goal: Goal,
  impact: Impact,
  patches: PatchSet,
  full: State,
  short: State,
  view: State,
) {
  require impact.is_sound(catalog), impact.is_covered_by(catalog, patches)
  require impact.accounts_for(catalog, full, short), is_view(patches, view, short)
  require meaning.has_arrived(catalog, start, goal, full),
    has_arrived_in(catalog, start, goal, patches, view)
  require is_supported_in(catalog, :part(patches), view.installed)
  claim meaning.has_arrived(catalog, start, goal, short)

  set_is_supported(catalog, impact, patches, full.installed, short.installed, view.installed)
  asked_in_part(catalog, start, goal, patches, view.installed, short.installed)
  end_is_by_patch(catalog, start, goal, full.installed)
  prove every id in short.installed { not is_barred(goal, id) }

  prove every id: PatchId { is_as_asked(catalog, start, goal, short.installed, id) } by {
    if not patches.ids.has(id) {
      unchecked_is_as_asked(catalog, start, goal, impact, full.installed, short.installed, id)
    }
  }
}

proof fn unchecked_is_as_asked(
  catalog: Catalog,
  start: State,
  goal: Goal,
  impact: Impact,
  full: [PatchId],
  short: [PatchId],
  id: PatchId,
) {
  require impact.is_sound(catalog), impact.relates(catalog, full, short)
  require not impact.changed.ids.has(id), not impact.needs_at_risk.ids.has(id)
  require is_as_asked(catalog, start, goal, full, id),
    every other in short { not is_barred(goal, other) }
  claim is_as_asked(catalog, start, goal, short, id)
}
