// What it takes for the reasons given for a block to be true. Nothing here is ever run.
import ./blockage { OutOfReach }
import ./catalog { Catalog }
import ./machine { Refusal, Step }
import ./meaning {
  State, after, after_all, are_allowed, conflicts, fits, is_withdrawn, needs, satisfies, supersedes,
}
import ./patch_set { PatchId }
import ./support { Violation }

pub spec fn violates(catalog: Catalog, set: [PatchId], violation: Violation) -> Bool {
  match violation {
    :missing_need(id, need) =>
      set.has(id) and needs(catalog, id, need) and not satisfies(catalog, set, need)
    :conflict(id, other) => set.has(id) and set.has(other) and conflicts(catalog, id, other)
    :superseded(id, newer) => set.has(id) and set.has(newer) and supersedes(catalog, newer, id)
    :unlisted_combination(at, combination) => catalog.matrices.get(at) is some(matrix)
      and not fits(matrix, set)
      and every id: PatchId {
        combination.ids.has(id) == (set.has(id) and matrix.patches.ids.has(id))
      }
  }
}

pub spec fn is_reason(catalog: Catalog, state: State, step: Step, refusal: Refusal) -> Bool {
  match refusal {
    :already_installed => step is :install(id) and state.installed.has(id)
    :not_installed => step is :remove(id) and not state.installed.has(id)
    :withdrawn => step is :install(id) and is_withdrawn(catalog, id)
    :needs_first(need) => step is :install(id)
      and needs(catalog, id, need)
      and not (satisfies(catalog, state.installed, need)
        and satisfies(catalog, state.running, need))
    :unsupported_now(violation) => violates(catalog, after(catalog, state, step).running, violation)
    :unsupported_at_boot(violation) =>
      violates(catalog, after(catalog, state, step).installed, violation)
  }
}

// Whatever steps are taken, the patch is never installed or in effect.
pub spec fn is_out_of_reach(catalog: Catalog, start: State, id: PatchId) -> Bool {
  every steps: List<Step> {
    if are_allowed(catalog, start, steps) {
      not after_all(catalog, start, steps).installed.has(id)
        and not after_all(catalog, start, steps).running.has(id)
    }
  }
}

// The patch is withdrawn, or it has a need that's out of reach in every form.
pub spec fn is_lasting_reason(
  catalog: Catalog,
  start: State,
  step: Step,
  refusal: Refusal,
) -> Bool {
  step is :install(id) and is_out_of_reach(catalog, start, id) and match refusal {
    :withdrawn => is_withdrawn(catalog, id)
    :needs_first(need) => needs(catalog, id, need) and every form: PatchId {
      if form == need or supersedes(catalog, form, need) { is_out_of_reach(catalog, start, form) }
    }
    else => false
  }
}

pub spec fn explains_out_of_reach(
  catalog: Catalog,
  start: State,
  wanted: [PatchId],
  why: OutOfReach,
) -> Bool {
  why.refused.size > 0
    and (why.refused[0].0 is :install(id) and wanted.has(id))
    and every entry in why.refused { is_lasting_reason(catalog, start, entry.0, entry.1) }
}

pub spec fn lacks_only_out_of_reach(
  catalog: Catalog,
  start: State,
  timetable: Map<PatchId, Int>,
) -> Bool {
  every id: PatchId { timetable.has(id) or is_out_of_reach(catalog, start, id) }
}
