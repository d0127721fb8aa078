// Works out what can go wrong with a plan if some of its steps on one patch are left out or
// swapped, so that only a few patches have to be replayed to find out.
part proofs/impact

import ./catalog { Catalog, Matrix }
import ./goal { Goal, asked_in_part, end_is_by_patch, has_arrived_in, is_as_asked, is_barred }
import ./machine { Machine, Step, is_allowed_in }
import ./meaning {
  State, after, conflicts, goes_beyond, is_allowed, is_supported, needs, satisfies, supersedes,
}
import ./part_meaning { concerns, is_closed, is_part, is_view }
import ./patch_set { PatchId, PatchSet }
import ./support { is_supported_in }

pub data Impact {
  patch: PatchId,
  // What the machine may then have or lack, unlike before: the patch, and those that it replaces.
  changed: PatchSet,
  // The needs that the patch meets, less those that something else meets to the end of the plan.
  needs_at_risk: PatchSet,
}

// `rest` is the steps that are still to be taken on the machine.
pub fn Impact.new(catalog: Catalog, machine: Machine, rest: [Step], patch: PatchId) -> Impact {
  claim result.patch == patch and result.is_sound(catalog)
  claim result.accounts_for(catalog, machine.state(), machine.state())
  claim every step in rest { result.foresees(catalog, step) }

  met = needs_met_by(catalog, patch)
  providers = catalog.with_superseders(met.ids)
  Machine { installed, running } = machine.limited_to(providers)
  added = patches_of(rest, met, id => Step.install(id))
  removed = patches_of(rest, providers, id => Step.remove(id))

  changed = met.filter(id => id == patch or installed.has(id) or running.has(id) or added.has(id))
  needs_at_risk = met.filter(need => {
    not support.satisfies(catalog, installed, need)
      or not support.satisfies(catalog, running, need)
      or support.satisfies(catalog, removed, need)
  })

  prove every id in met.ids {
    if rest.has(:install(id)) { changed.ids.has(id) }
  }

  prove every need in met.ids {
    every id: PatchId {
      if rest.has(:remove(id)) and (id == need or supersedes(catalog, id, need)) {
        needs_at_risk.ids.has(need)
      }
    }
  }

  Impact { patch, changed, needs_at_risk }
}

// Returns the patch, and all that it supersedes.
fn needs_met_by(catalog: Catalog, patch: PatchId) -> PatchSet {
  claim every id: PatchId {
    result.ids.has(id) == (id == patch or supersedes(catalog, patch, id))
  }

  PatchSet.of(catalog.older_than(patch) + [patch])
}

// Returns those of the patches that the steps have one kind of step on, such as an install.
fn patches_of(steps: [Step], among: PatchSet, kind: pure fn(PatchId) -> Step) -> PatchSet {
  claim every id in among.ids {
    if kind(id) == :install(id) or kind(id) == :remove(id) {
      result.ids.has(id) == steps.has(kind(id))
    }
  }

  var found = List<PatchId>()
  for step in steps {
    if step is :install(id) | :remove(id) and step == kind(id) and among.has(id) { found.push(id) }
  }

  PatchSet.of(found)
}

// Returns the patches of every rule that could come to be broken.
pub fn Impact.patches_to_check(self, catalog: Catalog) -> PatchSet {
  claim @is_covered_by(catalog, result)

  catalog.with_superseders(
    @changed.ids + @in_needs(catalog) + @in_conflicts(catalog) + @in_matrices(catalog)
  )
}

fn Impact.in_needs(self, catalog: Catalog) -> List<PatchId> {
  claim @has_needs_in(catalog, result)

  var found = @needs_at_risk.ids
    + catalog.ids_where(other => other.needs.any(need => @needs_at_risk.has(need)))
  for id in @changed.ids { found.extend(catalog.patch(id).needs) }
  found
}

fn Impact.in_conflicts(self, catalog: Catalog) -> List<PatchId> {
  claim @has_conflicts_in(catalog, result)

  var found = catalog.ids_where(other => other.conflicts.first_shared(@changed) is not none)
  for id in @changed.ids { found.extend(catalog.patch(id).conflicts.ids) }
  found
}

fn Impact.in_matrices(self, catalog: Catalog) -> List<PatchId> {
  claim every matrix in catalog.matrices { @has_matrix_in(matrix, result) }

  var found = List<PatchId>()
  for matrix in catalog.matrices {
    if matrix.patches.first_shared(@changed) is not none { found.extend(matrix.patches.ids) }
  }

  found
}
