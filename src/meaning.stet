// What the spec's words mean. Nothing here is ever run: the planner's claims are stated in these
// terms, so this is the file to read to know what's proved of a plan. blockage_meaning.stet has the
// terms for a block's reasons, input_meaning.stet and output_meaning.stet those for what's read and
// printed, and part_meaning.stet those for looking at just some of the patches.
import ./catalog { Catalog, Matrix }
import ./goal { Goal }
import ./machine { Step }
import ./patch_set { PatchId }

// The patches that the next boot would bring, and those that are in effect now.
pub spec data State { installed: [PatchId], running: [PatchId] }

pub spec fn has_same(left: [PatchId], right: [PatchId]) -> Bool {
  every id: PatchId { left.has(id) == right.has(id) }
}

pub spec fn is_same(left: State, right: State) -> Bool {
  has_same(left.installed, right.installed) and has_same(left.running, right.running)
}

pub spec fn is_listed(catalog: Catalog, id: PatchId) -> Bool { 0 <= Int(id) < catalog.patches.size }

pub spec fn is_withdrawn(catalog: Catalog, id: PatchId) -> Bool {
  is_listed(catalog, id) and catalog.patches[Int(id)].is_withdrawn
}

pub spec fn needs_reboot(catalog: Catalog, id: PatchId) -> Bool {
  is_listed(catalog, id) and catalog.patches[Int(id)].needs_reboot
}

pub spec fn needs(catalog: Catalog, id: PatchId, need: PatchId) -> Bool {
  is_listed(catalog, id) and catalog.patches[Int(id)].needs.has(need)
}

pub spec fn conflicts(catalog: Catalog, id: PatchId, other: PatchId) -> Bool {
  is_listed(catalog, id) and catalog.patches[Int(id)].conflicts.ids.has(other)
}

pub spec fn supersedes(catalog: Catalog, newer: PatchId, older: PatchId) -> Bool {
  is_listed(catalog, older) and catalog.patches[Int(older)].replaced_by.ids.has(newer)
}

pub spec fn satisfies(catalog: Catalog, set: [PatchId], need: PatchId) -> Bool {
  set.has(need) or any id in set { supersedes(catalog, id, need) }
}

pub spec fn meets_needs(catalog: Catalog, set: [PatchId], id: PatchId) -> Bool {
  every need: PatchId {
    if needs(catalog, id, need) { satisfies(catalog, set, need) }
  }
}

// The set has all of the combination, and none of the matrix's other patches.
pub spec fn has_combination(matrix: Matrix, set: [PatchId], combination: [PatchId]) -> Bool {
  (every id in combination { set.has(id) }) and every id in set {
    if matrix.patches.ids.has(id) { combination.has(id) }
  }
}

pub spec fn fits(matrix: Matrix, set: [PatchId]) -> Bool {
  any combination in matrix.combinations { has_combination(matrix, set, combination.ids) }
}

pub spec fn is_supported(catalog: Catalog, set: [PatchId]) -> Bool {
  (every id in set { is_listed(catalog, id) and meets_needs(catalog, set, id) })
    and (every id in set {
      every other in set {
        not conflicts(catalog, id, other) and not supersedes(catalog, other, id)
      }
    })
    and every matrix in catalog.matrices { fits(matrix, set) }
}

pub spec fn with_patch(catalog: Catalog, set: [PatchId], id: PatchId) -> [PatchId] {
  set.filter(older => not supersedes(catalog, id, older)) + [id]
}

pub spec fn without_patch(set: [PatchId], id: PatchId) -> [PatchId] {
  set.filter(other => other != id)
}

pub spec fn after(catalog: Catalog, state: State, step: Step) -> State {
  State { installed, running } = state
  match step {
    :install(id) => State {
      installed: with_patch(catalog, installed, id),
      running: if needs_reboot(catalog, id) { running } else { with_patch(catalog, running, id) },
    }
    :remove(id) => State {
      installed: without_patch(installed, id),
      running: if needs_reboot(catalog, id) { running } else { without_patch(running, id) },
    }
    :reboot => State { installed, running: installed }
  }
}

// The patch is withdrawn, and the next reboot would put it into effect.
pub spec fn is_pending_withdrawn(catalog: Catalog, state: State, id: PatchId) -> Bool {
  is_withdrawn(catalog, id) and state.installed.has(id) and not state.running.has(id)
}

pub spec fn can_reboot(catalog: Catalog, state: State) -> Bool {
  every id in state.installed { not is_pending_withdrawn(catalog, state, id) }
}

pub spec fn is_allowed(catalog: Catalog, state: State, step: Step) -> Bool {
  next = after(catalog, state, step)
  can_start = match step {
    :install(id) => not state.installed.has(id)
      and not is_withdrawn(catalog, id)
      and meets_needs(catalog, state.installed, id)
      and meets_needs(catalog, state.running, id)
    :remove(id) => state.installed.has(id)
    :reboot => can_reboot(catalog, state)
  }

  can_start and is_supported(catalog, next.installed) and is_supported(catalog, next.running)
}

pub spec fn after_all(catalog: Catalog, start: State, steps: [Step]) -> State {
  last = steps.last() else return start
  after(catalog, after_all(catalog, start, steps[..steps.size - 1]), last)
}

// A plan may end at this set.
pub spec fn is_end(catalog: Catalog, start: State, goal: Goal, set: [PatchId]) -> Bool {
  is_supported(catalog, set) and match goal.target {
    :exactly(wanted) => has_same(set, wanted.ids)
    :changes(get, drop) => (every id in get.ids { satisfies(catalog, set, id) })
      and (every id in drop.ids { not set.has(id) })
      and every id in start.installed { drop.ids.has(id) or satisfies(catalog, set, id) }
  }
}

pub spec fn is_also_added(start: State, goal: Goal, end: [PatchId], id: PatchId) -> Bool {
  goal.target is :changes(get, _)
    and end.has(id)
    and not start.installed.has(id)
    and not get.ids.has(id)
}

pub spec fn has_arrived(catalog: Catalog, start: State, goal: Goal, state: State) -> Bool {
  has_same(state.installed, state.running) and is_end(catalog, start, goal, state.installed)
}

pub spec fn are_allowed(catalog: Catalog, start: State, steps: [Step]) -> Bool {
  every at in 0..steps.size {
    is_allowed(catalog, after_all(catalog, start, steps[..at]), steps[at])
  }
}

pub spec fn touches(catalog: Catalog, step: Step, id: PatchId) -> Bool {
  step == :install(id)
    or step == :remove(id)
    or (step is :install(newer) and supersedes(catalog, newer, id))
}

pub spec fn leaves_alone(catalog: Catalog, step: Step, held: [PatchId]) -> Bool {
  every id in held { not touches(catalog, step, id) }
}

pub spec fn has_in_effect(state: State, held: [PatchId]) -> Bool {
  every id in held { state.installed.has(id) and state.running.has(id) }
}

// Each step is allowed, and touches no held patch.
pub spec fn may_take(catalog: Catalog, start: State, goal: Goal, steps: [Step]) -> Bool {
  are_allowed(catalog, start, steps)
    and every step in steps { leaves_alone(catalog, step, goal.hold.ids) }
}

pub spec fn is_plan(catalog: Catalog, start: State, goal: Goal, steps: [Step]) -> Bool {
  may_take(catalog, start, goal, steps)
    and has_arrived(catalog, start, goal, after_all(catalog, start, steps))
}

// Wherever the work stops, the machine is supported, and stays so if somebody reboots it.
pub spec fn stays_supported(catalog: Catalog, start: State, steps: [Step]) -> Bool {
  every done in 1..=steps.size {
    stopped = after_all(catalog, start, steps[..done])
    is_supported(catalog, stopped.running)
      and is_supported(catalog, after(catalog, stopped, :reboot).running)
  }
}

pub spec fn installs_nothing_withdrawn(catalog: Catalog, steps: [Step]) -> Bool {
  every step in steps { not (step is :install(id) and is_withdrawn(catalog, id)) }
}

// This goes for steps of every kind, including reboots.
pub spec fn puts_nothing_withdrawn_into_effect(
  catalog: Catalog,
  start: State,
  steps: [Step],
) -> Bool {
  every at in 0..steps.size {
    earlier = after_all(catalog, start, steps[..at])
    every id in after(catalog, earlier, steps[at]).running {
      if is_withdrawn(catalog, id) { earlier.running.has(id) }
    }
  }
}

// Wherever the work stops, each held patch is installed and in effect.
pub spec fn keeps_in_effect(
  catalog: Catalog,
  start: State,
  steps: [Step],
  held: [PatchId],
) -> Bool {
  every done in 0..=steps.size {
    has_in_effect(after_all(catalog, start, steps[..done]), held)
  }
}

pub spec fn reboots_in(steps: [Step]) -> Int { steps.count(step => step is :reboot) }

// Says that every plan takes this many reboots or more. None says that there's no plan.
pub spec fn takes_at_least(catalog: Catalog, start: State, goal: Goal, bound: Int?) -> Bool {
  every steps: List<Step> {
    if is_plan(catalog, start, goal, steps) { not is_below(reboots_in(steps), bound) }
  }
}

pub spec fn is_below(reboots: Int, bound: Int?) -> Bool {
  if bound is some(limit) { reboots < limit } else { true }
}

// Leaves out the steps at two positions, or one step if they're the same.
pub spec fn without_steps(steps: [Step], first: Int, second: Int) -> [Step] {
  last = steps.last() else return []
  at = steps.size - 1
  earlier = without_steps(steps[..at], first, second)
  if at == first or at == second { earlier } else { earlier + [last] }
}

// The positions are those of one step, or of an install and a removal of one patch, in either
// order.
pub spec fn is_step_or_pair(steps: [Step], first: Int, second: Int) -> Bool {
  0 <= first <= second < steps.size
    and (first == second or match steps[first] {
      :install(id) => steps[second] == :remove(id)
      :remove(id) => steps[second] == :install(id)
      :reboot => false
    })
}

pub spec fn is_spare(
  catalog: Catalog,
  start: State,
  goal: Goal,
  steps: [Step],
  first: Int,
  second: Int,
) -> Bool {
  is_step_or_pair(steps, first, second)
    and is_plan(catalog, start, goal, without_steps(steps, first, second))
}

pub spec fn has_nothing_spare(catalog: Catalog, start: State, goal: Goal, steps: [Step]) -> Bool {
  every first in 0..steps.size {
    every second in first..steps.size { not is_spare(catalog, start, goal, steps, first, second) }
  }
}

pub spec fn with_swap(steps: [Step], at: Int, other: Step) -> [Step] {
  if 0 <= at < steps.size { steps[..at] + [other] + steps[at + 1..] } else { steps }
}

// The step is an install, and the other installs or removes a patch that its patch supersedes.
pub spec fn goes_beyond(catalog: Catalog, step: Step, other: Step) -> Bool {
  step is :install(newer)
    and other is :install(older) | :remove(older)
    and supersedes(catalog, newer, older)
}

pub spec fn goes_too_far(
  catalog: Catalog,
  start: State,
  goal: Goal,
  steps: [Step],
  at: Int,
) -> Bool {
  goal.target is :changes(_, _) and 0 <= at < steps.size and any other: Step {
    goes_beyond(catalog, steps[at], other)
      and is_plan(catalog, start, goal, with_swap(steps, at, other))
  }
}

pub spec fn never_goes_too_far(catalog: Catalog, start: State, goal: Goal, steps: [Step]) -> Bool {
  every at in 0..steps.size { not goes_too_far(catalog, start, goal, steps, at) }
}

pub spec fn is_lean_plan(catalog: Catalog, start: State, goal: Goal, steps: [Step]) -> Bool {
  is_plan(catalog, start, goal, steps)
    and has_nothing_spare(catalog, start, goal, steps)
    and never_goes_too_far(catalog, start, goal, steps)
}

pub spec fn is_deferred(catalog: Catalog, step: Step) -> Bool {
  step is :install(id) | :remove(id) and needs_reboot(catalog, id)
}

pub spec fn is_live(catalog: Catalog, step: Step) -> Bool {
  step is :install(id) | :remove(id) and not needs_reboot(catalog, id)
}

pub spec fn live_and_reboots(catalog: Catalog, steps: [Step]) -> [Step] {
  steps.filter(step => not is_deferred(catalog, step))
}

pub spec fn deferred_and_reboots(catalog: Catalog, steps: [Step]) -> [Step] {
  steps.filter(step => not is_live(catalog, step))
}

// Between their reboots, both have the same live steps in the same order, and likewise the deferred
// ones.
pub spec fn has_same_stretches(catalog: Catalog, left: [Step], right: [Step]) -> Bool {
  live_and_reboots(catalog, left) == live_and_reboots(catalog, right)
    and deferred_and_reboots(catalog, left) == deferred_and_reboots(catalog, right)
}

// No live step follows a deferred one without a reboot between them.
pub spec fn is_in_order(catalog: Catalog, steps: [Step]) -> Bool {
  every at in 1..steps.size {
    not (is_deferred(catalog, steps[at - 1]) and is_live(catalog, steps[at]))
  }
}

pub spec fn has_same_end(catalog: Catalog, start: State, left: [Step], right: [Step]) -> Bool {
  has_same(after_all(catalog, start, left).installed, after_all(catalog, start, right).installed)
}

// Put in order, the steps would break a rule or end with other patches.
pub spec fn resists_order(catalog: Catalog, start: State, goal: Goal, steps: [Step]) -> Bool {
  any ordered: List<Step> {
    has_same_stretches(catalog, steps, ordered)
      and is_in_order(catalog, ordered)
      and not (is_lean_plan(catalog, start, goal, ordered)
        and has_same_end(catalog, start, steps, ordered))
  }
}
