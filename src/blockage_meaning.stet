// What it takes for the reasons given for a block to be true. Nothing here is ever run.
import ./catalog { Catalog }
import ./machine { Refusal, Step }
import ./meaning { State, after, conflicts, fits, is_withdrawn, needs, satisfies, supersedes }
import ./patch_set { PatchId }
import ./support { Violation }

pub spec fn violates(catalog: Catalog, set: [PatchId], violation: Violation) -> Bool {
  match violation {
    :missing_need(id, need) =>
      set.has(id) and needs(catalog, id, need) and not satisfies(catalog, set, need)
    :conflict(id, other) => set.has(id) and set.has(other) and conflicts(catalog, id, other)
    :superseded(id, newer) => set.has(id) and set.has(newer) and supersedes(catalog, newer, id)
    :unlisted_combination(at, combination) => catalog.matrices.get(at) is some(matrix)
      and not fits(matrix, set)
      and every id: PatchId {
        combination.ids.has(id) == (set.has(id) and matrix.patches.ids.has(id))
      }
  }
}

pub spec fn is_reason(catalog: Catalog, state: State, step: Step, refusal: Refusal) -> Bool {
  match refusal {
    :already_installed => step is :install(id) and state.installed.has(id)
    :not_installed => step is :remove(id) and not state.installed.has(id)
    :withdrawn => step is :install(id) and is_withdrawn(catalog, id)
    :needs_first(need) => step is :install(id)
      and needs(catalog, id, need)
      and not (satisfies(catalog, state.installed, need)
        and satisfies(catalog, state.running, need))
    :unsupported_now(violation) => violates(catalog, after(catalog, state, step).running, violation)
    :unsupported_at_boot(violation) =>
      violates(catalog, after(catalog, state, step).installed, violation)
  }
}
