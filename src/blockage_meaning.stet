// What it takes for the reasons given for a block to be true. Nothing here is ever run.
import ./blockage { Blame, Blockage, DeadEnd, OutOfReach }
import ./catalog { Catalog, Matrix, Patch }
import ./demands { Choice, Demand }
import ./goal { Goal, is_as_asked, is_option, is_required }
import ./machine { Refusal, Step, is_allowed_in }
import ./meaning {
  State, after, after_all, are_allowed, conflicts, fits, is_allowed, is_end, is_pending_withdrawn,
  is_plan, is_supported, is_withdrawn, may_take, needs, satisfies, supersedes,
}
import ./part_meaning { concerns, is_open, is_part, is_view, is_within }
import ./patch_set { PatchId, PatchSet }
import ./support { Violation }

pub spec fn violates(catalog: Catalog, set: [PatchId], violation: Violation) -> Bool {
  match violation {
    :missing_need(id, need) =>
      set.has(id) and needs(catalog, id, need) and not satisfies(catalog, set, need)
    :conflict(id, other) => set.has(id) and set.has(other) and conflicts(catalog, id, other)
    :superseded(id, newer) => set.has(id) and set.has(newer) and supersedes(catalog, newer, id)
    :unlisted_combination(at, combination) => catalog.matrices.get(at) is some(matrix)
      and not fits(matrix, set)
      and every id: PatchId {
        combination.ids.has(id) == (set.has(id) and matrix.patches.ids.has(id))
      }
  }
}

pub spec fn is_reason(catalog: Catalog, state: State, step: Step, refusal: Refusal) -> Bool {
  match refusal {
    :already_installed => step is :install(id) and state.installed.has(id)
    :not_installed => step is :remove(id) and not state.installed.has(id)
    :withdrawn => step is :install(id) and is_withdrawn(catalog, id)
    :boots_withdrawn(id) => step is :reboot and is_pending_withdrawn(catalog, state, id)
    :needs_first(need) => step is :install(id)
      and needs(catalog, id, need)
      and not (satisfies(catalog, state.installed, need)
        and satisfies(catalog, state.running, need))
    :unsupported_now(violation) => violates(catalog, after(catalog, state, step).running, violation)
    :unsupported_at_boot(violation) =>
      violates(catalog, after(catalog, state, step).installed, violation)
    :touches_held(id) => meaning.touches(catalog, step, id)
  }
}

// The goal allows this end, and it has every held patch.
pub spec fn is_held_end(catalog: Catalog, start: State, goal: Goal, end: State) -> Bool {
  is_end(catalog, start, goal, end.installed)
    and every id in goal.hold.ids { end.installed.has(id) }
}

// The aim allows the same ends as the goal, though it may name more patches to get and drop.
pub spec fn spells_out(catalog: Catalog, start: State, goal: Goal, aim: Goal) -> Bool {
  if goal.target is :exactly(_) { return aim == goal }
  aim.target is :changes(_, _) and aim.hold == goal.hold and every end: State {
    is_held_end(catalog, start, goal, end) == is_held_end(catalog, start, aim, end)
  }
}

pub spec fn always_ends_with(catalog: Catalog, start: State, goal: Goal, id: PatchId) -> Bool {
  every end: State {
    if is_held_end(catalog, start, goal, end) { satisfies(catalog, end.installed, id) }
  }
}

pub spec fn never_ends_with(catalog: Catalog, start: State, goal: Goal, id: PatchId) -> Bool {
  every end: State {
    if is_held_end(catalog, start, goal, end) { not end.installed.has(id) }
  }
}

// Every end has one of the options.
pub spec fn is_choice(catalog: Catalog, start: State, goal: Goal, choice: Choice) -> Bool {
  every end: State {
    if is_held_end(catalog, start, goal, end) {
      any id in choice.options.ids { end.installed.has(id) }
    }
  }
}

pub spec fn all_need(catalog: Catalog, options: [PatchId], id: PatchId) -> Bool {
  every option in options {
    any need: PatchId {
      needs(catalog, option, need) and (need == id or supersedes(catalog, need, id))
    }
  }
}

pub spec fn all_conflict(catalog: Catalog, options: [PatchId], id: PatchId) -> Bool {
  every option in options {
    conflicts(catalog, id, option) or conflicts(catalog, option, id)
  }
}

pub spec fn keeps_apart(matrix: Matrix, options: [PatchId], id: PatchId) -> Bool {
  matrix.patches.ids.has(id) and every option in options {
    matrix.patches.ids.has(option) and every combination in matrix.combinations {
      not (combination.ids.has(id) and combination.ids.has(option))
    }
  }
}

// The demand holds of every end, and what its reason says is so.
pub spec fn is_true(catalog: Catalog, start: State, goal: Goal, demand: Demand) -> Bool {
  :changes(get, drop) = goal.target else return false
  match demand {
    :required(id, why) => always_ends_with(catalog, start, goal, id) and match why {
      :asked_for => get.ids.has(id)
      :kept => start.installed.has(id) and not drop.ids.has(id)
      :needed_by(choice) =>
        is_choice(catalog, start, goal, choice) and all_need(catalog, choice.options.ids, id)
    }
    :barred(id, why) => never_ends_with(catalog, start, goal, id) and match why {
      :dropped => drop.ids.has(id)
      :replaces_held(held) => goal.hold.ids.has(held) and supersedes(catalog, id, held)
      :lacks_need(need) => needs(catalog, id, need) and every form: PatchId {
        if form == need or supersedes(catalog, form, need) {
          never_ends_with(catalog, start, goal, form)
        }
      }
      :conflicts_with(choice) =>
        is_choice(catalog, start, goal, choice) and all_conflict(catalog, choice.options.ids, id)
      :never_combined(at, choice) => is_choice(catalog, start, goal, choice)
        and catalog.matrices.get(at) is some(matrix)
        and keeps_apart(matrix, choice.options.ids, id)
    }
  }
}

pub spec fn are_true(catalog: Catalog, start: State, goal: Goal, demands: [Demand]) -> Bool {
  every demand in demands { is_true(catalog, start, goal, demand) }
}

// Whatever steps are taken, the patch is never in effect. Nor is it ever installed, unless it's
// withdrawn and was pending from the start.
pub spec fn is_out_of_reach(catalog: Catalog, start: State, id: PatchId) -> Bool {
  every steps: List<Step> {
    if are_allowed(catalog, start, steps) {
      end = after_all(catalog, start, steps)
      not end.running.has(id)
        and (not end.installed.has(id) or is_pending_withdrawn(catalog, start, id))
    }
  }
}

// The patch is withdrawn, or it has a need that's out of reach in every form.
pub spec fn is_lasting_reason(
  catalog: Catalog,
  start: State,
  step: Step,
  refusal: Refusal,
) -> Bool {
  if refusal is :boots_withdrawn(pending) {
    return is_reason(catalog, start, step, refusal) and is_out_of_reach(catalog, start, pending)
  }

  :install(id) = step else return false
  not start.installed.has(id) and is_out_of_reach(catalog, start, id) and match refusal {
    :withdrawn => is_withdrawn(catalog, id)
    :needs_first(need) => needs(catalog, id, need) and every form: PatchId {
      if form == need or supersedes(catalog, form, need) { is_out_of_reach(catalog, start, form) }
    }
    else => false
  }
}

pub spec fn is_about(entry: (Step, Refusal), id: PatchId) -> Bool {
  entry.0 == :install(id) or entry.1 == :boots_withdrawn(id)
}

pub spec fn explains_out_of_reach(
  catalog: Catalog,
  start: State,
  goal: Goal,
  why: OutOfReach,
) -> Bool {
  is_required(start, goal, why.patch)
    and (goal.target is :changes(_, _)
      or (why.refused.size > 0 and is_about(why.refused[0], why.patch)))
    and (every form: PatchId {
      if is_option(catalog, goal, form, why.patch) {
        any entry in why.refused { is_about(entry, form) }
      }
    })
    and every entry in why.refused { is_lasting_reason(catalog, start, entry.0, entry.1) }
}

pub spec fn lacks_only_out_of_reach(
  catalog: Catalog,
  start: State,
  timetable: Map<PatchId, Int>,
) -> Bool {
  every id: PatchId { timetable.has(id) or is_out_of_reach(catalog, start, id) }
}

// How many of these patches are still to be installed or removed.
pub spec fn distance(
  catalog: Catalog,
  start: State,
  goal: Goal,
  patches: PatchSet,
  installed: [PatchId],
) -> Int {
  patches.ids.count(id => not is_as_asked(catalog, start, goal, installed, id))
}

// One of these patches isn't as it was asked to be, or waits for a reboot. With `get` or `drop`, it
// may be that they all are, but the set is unsupported.
pub spec fn falls_short(
  catalog: Catalog,
  start: State,
  goal: Goal,
  patches: PatchSet,
  state: State,
) -> Bool {
  (goal.target is :changes(_, _) and not is_supported(catalog, state.installed))
    or any id in patches.ids {
      not is_as_asked(catalog, start, goal, state.installed, id)
        or state.running.has(id) != state.installed.has(id)
    }
}

// Whatever steps are taken, these patches never get to what's wanted, or nearer than `nearest`.
pub spec fn gets_no_nearer(
  catalog: Catalog,
  start: State,
  goal: Goal,
  patches: PatchSet,
  nearest: State,
) -> Bool {
  every steps: List<Step> {
    if may_take(catalog, start, goal, steps) {
      end = after_all(catalog, start, steps)
      falls_short(catalog, start, goal, patches, end)
        and distance(catalog, start, goal, patches, end.installed)
          >= distance(catalog, start, goal, patches, nearest.installed)
    }
  }
}

// While these patches stand as they do in the view, the step is refused, whatever else is there.
pub spec fn is_always_refused(
  catalog: Catalog,
  patches: PatchSet,
  view: State,
  step: Step,
) -> Bool {
  every state: State {
    if is_view(patches, view, state) { not is_allowed(catalog, state, step) }
  }
}

pub spec fn is_refused(
  catalog: Catalog,
  goal: Goal,
  patches: PatchSet,
  view: State,
  step: Step,
  refusal: Refusal,
) -> Bool {
  concerns(patches, step) and is_reason(catalog, view, step, refusal) and match refusal {
    :touches_held(id) => goal.hold.ids.has(id)
    :needs_first(need) => patches.ids.has(need) and is_always_refused(catalog, patches, view, step)
    else => is_always_refused(catalog, patches, view, step)
  }
}

pub spec fn are_refused(
  catalog: Catalog,
  goal: Goal,
  patches: PatchSet,
  view: State,
  refused: [(Step, Refusal)],
) -> Bool {
  every entry in refused { is_refused(catalog, goal, patches, view, entry.0, entry.1) }
}

// There's a reason for the step, unless the rules among these patches allow it.
pub spec fn is_listed_or_open(
  catalog: Catalog,
  goal: Goal,
  patches: PatchSet,
  view: State,
  refused: [(Step, Refusal)],
  step: Step,
) -> Bool {
  (any entry in refused { entry.0 == step })
    or (is_allowed_in(catalog, :part(patches), view, step)
      and is_open(catalog, goal, patches, step))
}

// Where an install lacks a need, neither that nor a replacement for it is left out of the reasons.
pub spec fn covers_replacements(
  catalog: Catalog,
  goal: Goal,
  patches: PatchSet,
  view: State,
  refused: [(Step, Refusal)],
) -> Bool {
  every entry in refused {
    if entry.1 is :needs_first(need) {
      every form: PatchId {
        if (form == need or supersedes(catalog, form, need)) and not view.installed.has(form) {
          is_listed_or_open(catalog, goal, patches, view, refused, :install(form))
        }
      }
    }
  }
}

// The need, or a replacement for it, is installed and in effect.
pub spec fn meets(catalog: Catalog, state: State, need: PatchId) -> Bool {
  satisfies(catalog, state.installed, need) and satisfies(catalog, state.running, need)
}

// If any steps could meet the need, the dead end shows a state that does.
pub spec fn follows_up(
  catalog: Catalog,
  start: State,
  goal: Goal,
  why: DeadEnd,
  need: PatchId,
) -> Bool {
  meets(catalog, why.nearest.state(), need)
    or (any standstill in why.further { meets(catalog, standstill.machine.state(), need) })
    or every steps: List<Step> {
      if may_take(catalog, start, goal, steps) {
        not meets(catalog, after_all(catalog, start, steps), need)
      }
    }
}

// These are the reasons that a dead end gives for one of its states.
pub spec fn explains_state(
  catalog: Catalog,
  start: State,
  goal: Goal,
  why: DeadEnd,
  view: State,
  refused: [(Step, Refusal)],
) -> Bool {
  are_refused(catalog, goal, why.patches, view, refused)
    and covers_replacements(catalog, goal, why.patches, view, refused)
    and every entry in refused {
      if entry.1 is :needs_first(need) { follows_up(catalog, start, goal, why, need) }
    }
}

pub spec fn explains_start(catalog: Catalog, start: State, violation: Violation?) -> Bool {
  if violation is some(found) {
    violates(catalog, start.running, found) or violates(catalog, start.installed, found)
  } else {
    is_supported(catalog, start.running) and is_supported(catalog, start.installed)
  }
}

pub spec fn explains_dead_end(catalog: Catalog, start: State, goal: Goal, why: DeadEnd) -> Bool {
  nearest = why.nearest.state()
  explains_start(catalog, start, why.start_violation)
    and (every id: PatchId {
      why.pending_withdrawn.ids.has(id)
        == (why.patches.ids.has(id) and is_pending_withdrawn(catalog, start, id))
    })
    and is_part(why.patches, why.held.ids, goal.hold.ids)
    and is_within(why.patches, nearest)
    and gets_no_nearer(catalog, start, goal, why.patches, nearest)
    and explains_state(catalog, start, goal, why, nearest, why.refused)
    and every standstill in why.further {
      state = standstill.machine.state()
      is_within(why.patches, state)
        and meets(catalog, state, standstill.need)
        and explains_state(catalog, start, goal, why, state, standstill.refused)
    }
}

// The catalogs differ in nothing but what's withdrawn.
pub spec fn has_same_rules(left: Catalog, right: Catalog) -> Bool {
  left.matrices == right.matrices
    and left.patches.size == right.patches.size
    and every at, patch in left.patches {
      patch == Patch { ..right.patches[at], is_withdrawn: patch.is_withdrawn }
    }
}

// `other` is the catalog as it would be if these patches hadn't been withdrawn.
pub spec fn reinstates(catalog: Catalog, other: Catalog, ids: [PatchId]) -> Bool {
  has_same_rules(catalog, other) and every id: PatchId {
    is_withdrawn(other, id) == (is_withdrawn(catalog, id) and not ids.has(id))
  }
}

// There's no plan, whichever withdrawals are lifted.
pub spec fn is_blocked_anyway(catalog: Catalog, start: State, goal: Goal) -> Bool {
  every other: Catalog {
    every steps: List<Step> {
      if has_same_rules(catalog, other) { not is_plan(other, start, goal, steps) }
    }
  }
}

// Each of these is withdrawn, and there would be a plan if they weren't.
pub spec fn are_in_the_way(catalog: Catalog, start: State, goal: Goal, ids: [PatchId]) -> Bool {
  ids.size > 0 and (every id in ids { is_withdrawn(catalog, id) }) and every other: Catalog {
    if reinstates(catalog, other, ids) {
      any steps: List<Step> { is_plan(other, start, goal, steps) }
    }
  }
}

pub spec fn is_to_blame(catalog: Catalog, start: State, goal: Goal, blame: Blame) -> Bool {
  match blame {
    :withdrawals(patches) => are_in_the_way(catalog, start, goal, patches.ids)
    :other_rules => is_blocked_anyway(catalog, start, goal)
    :gave_up => any patch in catalog.patches { patch.is_withdrawn }
  }
}

// All that the blockage says is true. What it says of patches may go by any aim that spells out the
// goal.
pub spec fn explains_block(catalog: Catalog, start: State, goal: Goal, blockage: Blockage) -> Bool {
  match blockage {
    :wanted_unsupported(violation) =>
      goal.target is :exactly(wanted) and violates(catalog, wanted.ids, violation)
    :out_of_reach(why) => is_to_blame(catalog, start, goal, why.blame)
      and are_true(catalog, start, goal, why.demands)
      and any aim: Goal {
        spells_out(catalog, start, goal, aim) and explains_out_of_reach(catalog, start, aim, why)
      }
    :dead_end(why) => is_to_blame(catalog, start, goal, why.blame)
      and are_true(catalog, start, goal, why.demands)
      and any aim: Goal {
        spells_out(catalog, start, goal, aim) and explains_dead_end(catalog, start, aim, why)
      }
  }
}
