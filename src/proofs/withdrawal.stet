// Why a search that ignores all withdrawals shows which of them are to blame, if any.
part of blockage

// The step would be forbidden if the patch were withdrawn.
spec fn brings_in(state: State, step: Step, id: PatchId) -> Bool {
  step == :install(id)
    or (step is :reboot and state.installed.has(id) and not state.running.has(id))
}

// One of the first `count` steps brings the patch in.
spec fn is_brought_in(
  catalog: Catalog,
  start: State,
  steps: [Step],
  count: Int,
  id: PatchId,
) -> Bool {
  any at in 0..min(count, steps.size) {
    brings_in(after_all(catalog, start, steps[..at]), steps[at], id)
  }
}

proof fn same_after(left: Catalog, right: Catalog, state: State, step: Step) {
  require has_same_rules(left, right)
  claim meaning.after(left, state, step) == meaning.after(right, state, step)

  if step is :install(id) | :remove(id) { same_replacement(left, right, state.installed, id) }
}

proof fn same_replacement(left: Catalog, right: Catalog, set: [PatchId], id: PatchId) {
  require has_same_rules(left, right)
  claim meaning.with_patch(left, set, id) == meaning.with_patch(right, set, id)
}

proof fn same_after_all(left: Catalog, right: Catalog, start: State, steps: [Step]) {
  require has_same_rules(left, right)
  claim after_all(left, start, steps) == after_all(right, start, steps)
  decreases steps.size

  if steps.last() is some(last) {
    same_after_all(left, right, start, steps[..steps.size - 1])
    same_after(left, right, after_all(left, start, steps[..steps.size - 1]), last)
  }
}

proof fn same_support(left: Catalog, right: Catalog, set: [PatchId]) {
  require has_same_rules(left, right), meaning.is_supported(left, set)
  claim meaning.is_supported(right, set)
}

proof fn same_step(left: Catalog, right: Catalog, state: State, step: Step) {
  require has_same_rules(left, right), meaning.is_allowed(left, state, step)
  require every id: PatchId {
    not (brings_in(state, step, id) and meaning.is_withdrawn(right, id))
  }

  claim meaning.is_allowed(right, state, step)

  same_after(left, right, state, step)
  same_support(left, right, meaning.after(left, state, step).installed)
  same_support(left, right, meaning.after(left, state, step).running)  // Both sets are supported.
}

proof fn same_plan(left: Catalog, right: Catalog, start: State, goal: Goal, steps: [Step]) {
  require has_same_rules(left, right), meaning.is_plan(left, start, goal, steps)
  require every id: PatchId {
    not (is_brought_in(left, start, steps, steps.size, id) and meaning.is_withdrawn(right, id))
  }

  claim meaning.is_plan(right, start, goal, steps)

  prove every at in 0..steps.size {
    meaning.is_allowed(right, after_all(right, start, steps[..at]), steps[at])
  } by {
    same_after_all(left, right, start, steps[..at])
    same_step(left, right, after_all(left, start, steps[..at]), steps[at])
  }
}

proof fn arrivals_are_to_blame(
  catalog: Catalog,
  lenient: Catalog,
  start: State,
  goal: Goal,
  steps: [Step],
  blamed: [PatchId],
) {
  require has_same_rules(catalog, lenient), meaning.is_plan(lenient, start, goal, steps)
  require steps.size <= 1 << 48, takes_at_least(catalog, start, goal, none)
  require every id: PatchId {
    blamed.has(id)
      == (is_brought_in(lenient, start, steps, steps.size, id)
        and meaning.is_withdrawn(catalog, id))
  }

  claim are_in_the_way(catalog, start, goal, blamed)

  prove every other: Catalog {
    if reinstates(catalog, other, blamed) { meaning.is_plan(other, start, goal, steps) }
  } by {
    same_plan(lenient, other, start, goal, steps)
  }
}

// Any plan would still be one with no patch withdrawn.
proof fn none_is_to_blame(catalog: Catalog, lenient: Catalog, start: State, goal: Goal) {
  require has_same_rules(catalog, lenient), takes_at_least(lenient, start, goal, none)
  require every patch in lenient.patches { not patch.is_withdrawn }
  claim is_blocked_anyway(catalog, start, goal)

  prove every other: Catalog {
    every steps: List<Step> {
      if has_same_rules(catalog, other) and meaning.is_plan(other, start, goal, steps) {
        meaning.is_plan(lenient, start, goal, steps)
      }
    }
  } by {
    same_plan(other, lenient, start, goal, steps)
  }
}
