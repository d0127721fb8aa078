// What a plan has to achieve. It's judged a patch at a time, so that a search of some patches can
// tell when those have arrived.
part proofs/goal

import ./catalog { Catalog }
import ./machine { Machine, Step, can_change }
import ./meaning {
  State, after_all, has_arrived, has_in_effect, has_same, is_end, is_same, leaves_alone,
}
import ./part_meaning { is_closed, is_part, is_view }
import ./patch_set { PatchId, PatchSet }
import ./support
import ./verify

pub data Goal {
  target: Target,
  // These have to be installed and in effect after every step.
  hold: PatchSet = PatchSet.empty(),
}

// The sets that a plan may end at.
pub type Target =
  | exactly(wanted: PatchSet)
  // Any supported set that has nothing in `drop`, and has or supersedes all that's in `get` and the
  // rest of what's installed.
  | changes(get: PatchSet, drop: PatchSet)

pub fn Goal.exactly(take wanted: PatchSet) -> Goal { Goal { target: :exactly(wanted) } }

// Returns a held patch that the step would remove or replace.
pub fn held_against(catalog: Catalog, hold: PatchSet, step: Step) -> PatchId? {
  claim (result is none) == leaves_alone(catalog, step, hold.ids)

  hold.ids.first_where(id => can_change(catalog, step, id))
}

// Returns the patches that have to be there at the end, each as one of its options.
pub fn Goal.required(self, start: Machine) -> PatchSet {
  claim every id: PatchId { result.ids.has(id) == is_required(start.state(), self, id) }

  match @target {
    :exactly(wanted) => copy wanted
    :changes(get, drop) => get.union(start.installed.difference(drop))
  }
}

pub fn Goal.requires(self, start: Machine, id: PatchId) -> Bool {
  claim result == is_required(start.state(), self, id)

  match @target {
    :exactly(wanted) => wanted.has(id)
    :changes(get, drop) => get.has(id) or (start.installed.has(id) and not drop.has(id))
  }
}

// Says whether the patch mustn't be there at the end.
pub fn Goal.bars(self, id: PatchId) -> Bool {
  claim result == is_barred(self, id)

  match @target {
    :exactly(wanted) => not wanted.has(id)
    :changes(_, drop) => drop.has(id)
  }
}

// Returns the patches that would each do for a required one.
pub fn Goal.options(self, catalog: Catalog, id: PatchId) -> PatchSet {
  claim every form: PatchId { result.ids.has(form) == is_option(catalog, self, form, id) }

  :changes(_, drop) = @target else return PatchSet.of([id])
  catalog.forms(id).difference(drop)
}

pub fn Goal.is_met_for(self, catalog: Catalog, start: Machine, set: PatchSet, id: PatchId) -> Bool {
  claim result == is_as_asked(catalog, start.state(), self, set.ids, id)

  if set.has(id) { return not @bars(id) }
  not @requires(start, id) or set.first_shared(@options(catalog, id)) is not none
}

// Returns the patches for which the set isn't as it was asked to be.
pub fn Goal.unmet(self, catalog: Catalog, start: Machine, set: PatchSet) -> PatchSet {
  claim is_end(catalog, start.state(), self, set.ids)
    == (result.ids.size == 0 and meaning.is_supported(catalog, set.ids))

  proof end_is_by_patch(catalog, start.state(), self, set.ids)
  @required(start).union(set).filter(id => not @is_met_for(catalog, start, set, id))
}

// `view` is the machine as a check of just these patches sees it. A wanted set has been found to be
// supported before any search.
pub fn Goal.is_reached_in(
  self,
  catalog: Catalog,
  start: Machine,
  patches: PatchSet,
  view: Machine,
) -> Bool {
  claim result == has_arrived_in(catalog, start.state(), self, patches, view.state())

  view.installed.is_same(view.running)
    and patches.ids.all(id => @is_met_for(catalog, start, view.installed, id))
    and (@target is :exactly(_)
      or support.violation(catalog, :part(patches), view.installed) is none)
}

// Returns the patches at the end that the machine didn't have, and that weren't asked for.
pub fn Goal.also_added(self, start: Machine, end: PatchSet) -> PatchSet {
  claim every id: PatchId {
    result.ids.has(id) == meaning.is_also_added(start.state(), self, end.ids, id)
  }

  :changes(get, _) = @target else return PatchSet.empty()
  end.difference(start.installed).difference(get)
}

// These take meaning.is_end apart, into what it asks of each patch.

pub spec fn is_required(start: State, goal: Goal, id: PatchId) -> Bool {
  match goal.target {
    :exactly(wanted) => wanted.ids.has(id)
    :changes(get, drop) => get.ids.has(id) or (start.installed.has(id) and not drop.ids.has(id))
  }
}

pub spec fn is_barred(goal: Goal, id: PatchId) -> Bool {
  match goal.target {
    :exactly(wanted) => not wanted.ids.has(id)
    :changes(_, drop) => drop.ids.has(id)
  }
}

pub spec fn is_option(catalog: Catalog, goal: Goal, form: PatchId, id: PatchId) -> Bool {
  :changes(_, drop) = goal.target else return form == id
  (form == id or meaning.supersedes(catalog, form, id)) and not drop.ids.has(form)
}

pub spec fn is_as_asked(
  catalog: Catalog,
  start: State,
  goal: Goal,
  set: [PatchId],
  id: PatchId,
) -> Bool {
  if set.has(id) { return not is_barred(goal, id) }
  not is_required(start, goal, id) or any form in set { is_option(catalog, goal, form, id) }
}

pub spec fn has_arrived_in(
  catalog: Catalog,
  start: State,
  goal: Goal,
  patches: PatchSet,
  view: State,
) -> Bool {
  has_same(view.installed, view.running)
    and every id in patches.ids { is_as_asked(catalog, start, goal, view.installed, id) }
    and (goal.target is :exactly(_)
      or support.is_supported_in(catalog, :part(patches), view.installed))
}
