// Why a replay shows that a plan is valid, and why a search of some patches gives a lower bound.
part of verify

// With the whole catalog in scope, the code's rules are the spec's.
pub proof fn step_in_whole(catalog: Catalog, view: State, state: State, step: Step) {
  require is_same(view, state)
  claim is_allowed_in(catalog, :whole, view, step) == is_allowed(catalog, state, step)
  claim is_same(after(catalog, view, step), after(catalog, state, step))

  next_view = after(catalog, view, step)
  next = after(catalog, state, step)
  prove is_same(next_view, next)
  support.order_is_ignored(catalog, :whole, next_view.installed, next.installed)
  support.order_is_ignored(catalog, :whole, next_view.running, next.running)
  whole_is_all(catalog, next.installed)
  whole_is_all(catalog, next.running)  // Both sets have to be supported.
  if step is :install(id) { needs_in_whole(catalog, view.installed, state.installed, id) }
}

proof fn needs_in_whole(catalog: Catalog, view: [PatchId], set: [PatchId], id: PatchId) {
  require meaning.has_same(view, set)
  claim support.meets_needs_in(catalog, :whole, view, id) == meaning.meets_needs(catalog, set, id)
}

pub proof fn whole_is_all(catalog: Catalog, set: [PatchId]) {
  claim support.is_supported_in(catalog, :whole, set) == meaning.is_supported(catalog, set)
}

pub proof fn plan_does_no_harm(catalog: Catalog, start: State, goal: Goal, steps: [Step]) {
  require meaning.may_take(catalog, start, goal, steps), meaning.has_in_effect(start, goal.hold.ids)
  claim every done in 0..=steps.size {
    meaning.has_in_effect(after_all(catalog, start, steps[..done]), goal.hold.ids)
  } by {
    held_patches_stay(catalog, start, goal, steps, done)
  }

  claim meaning.puts_nothing_withdrawn_into_effect(catalog, start, steps)
}

pub proof fn unsupported_is_no_end(catalog: Catalog, start: State, goal: Goal) {
  require goal.target is :exactly(wanted) and not meaning.is_supported(catalog, wanted.ids)
  claim takes_at_least(catalog, start, goal, none)

  if goal.target is :exactly(wanted) {
    prove every state: State { not meaning.has_arrived(catalog, start, goal, state) } by {
      if meaning.has_arrived(catalog, start, goal, state) {
        arrival_ignores_order(catalog, start, goal, state, State {
          installed: wanted.ids,
          running: wanted.ids,
        })
      }
    }
  }
}

pub spec fn cost(step: Step) -> Int {
  if step is :reboot { 1 } else { 0 }
}

spec fn is_reached(reached: Map<Machine, Int>, view: State, limit: Int) -> Bool {
  any machine, reboots in reached { is_same(machine.state(), view) and reboots <= limit }
}

pub spec fn is_expanded(
  catalog: Catalog,
  goal: Goal,
  patches: PatchSet,
  reached: Map<Machine, Int>,
  machine: Machine,
  reboots: Int,
) -> Bool {
  every step: Step {
    if is_open(catalog, goal, patches, step)
        and is_allowed_in(catalog, :part(patches), machine.state(), step) {
      is_reached(reached, after(catalog, machine.state(), step), reboots + cost(step))
    }
  }
}

spec fn is_sealed(
  catalog: Catalog,
  goal: Goal,
  patches: PatchSet,
  reached: Map<Machine, Int>,
  bound: Int?,
) -> Bool {
  every machine, reboots in reached {
    if is_below(reboots, bound) {
      is_expanded(catalog, goal, patches, reached, machine, reboots)
    }
  }
}

pub spec fn is_seen(
  patches: PatchSet,
  reached: Map<Machine, Int>,
  state: State,
  limit: Int,
) -> Bool {
  any machine, reboots in reached {
    is_view(patches, machine.state(), state) and reboots <= limit
  }
}

proof fn needs_in_part(
  catalog: Catalog,
  patches: PatchSet,
  part: [PatchId],
  set: [PatchId],
  id: PatchId,
) {
  require is_closed(catalog, patches), is_part(patches, part, set)
  claim if meaning.meets_needs(catalog, set, id) {
    support.meets_needs_in(catalog, :part(patches), part, id)
  }
}

pub proof fn supported_in_part(
  catalog: Catalog,
  patches: PatchSet,
  part: [PatchId],
  set: [PatchId],
) {
  require is_closed(catalog, patches), is_part(patches, part, set)
  require meaning.is_supported(catalog, set)
  claim support.is_supported_in(catalog, :part(patches), part)

  // Whatever meets a need in the part is in the part too, since that's closed.
  prove every id in part { support.is_at_home_in(catalog, :part(patches), part, id) } by {
    needs_in_part(catalog, patches, part, set, id)
  }
}

pub proof fn view_after(
  catalog: Catalog,
  patches: PatchSet,
  view: State,
  state: State,
  step: Step,
) {
  require is_closed(catalog, patches), is_view(patches, view, state)
  claim if concerns(patches, step) {
    is_view(patches, after(catalog, view, step), after(catalog, state, step))
  } else {
    is_view(patches, view, after(catalog, state, step))
  }
}

// A view can follow each real step that concerns it.
pub proof fn step_in_part(
  catalog: Catalog,
  patches: PatchSet,
  view: State,
  state: State,
  step: Step,
) {
  require is_closed(catalog, patches), is_view(patches, view, state)
  require is_allowed(catalog, state, step), concerns(patches, step)
  claim is_allowed_in(catalog, :part(patches), view, step)

  view_after(catalog, patches, view, state, step)
  next_view = after(catalog, view, step)
  next = after(catalog, state, step)
  supported_in_part(catalog, patches, next_view.installed, next.installed)
  supported_in_part(catalog, patches, next_view.running, next.running)  // Both sets are supported.
  if step is :install(id) {
    needs_in_part(catalog, patches, view.installed, state.installed, id)
  }
}

proof fn step_stays_seen(
  catalog: Catalog,
  goal: Goal,
  patches: PatchSet,
  reached: Map<Machine, Int>,
  bound: Int?,
  state: State,
  spent: Int,
  step: Step,
) {
  require is_closed(catalog, patches), is_sealed(catalog, goal, patches, reached, bound)
  require is_seen(patches, reached, state, spent), is_below(spent, bound)
  require is_allowed(catalog, state, step), meaning.leaves_alone(catalog, step, goal.hold.ids)
  claim is_seen(patches, reached, after(catalog, state, step), spent + cost(step))

  prove every machine, reboots in reached {
    if is_view(patches, machine.state(), state) and reboots <= spent {
      is_seen(patches, reached, after(catalog, state, step), spent + cost(step))
    }
  } by {
    view_after(catalog, patches, machine.state(), state, step)
    if concerns(patches, step) {
      step_in_part(catalog, patches, machine.state(), state, step)
      prove is_expanded(catalog, goal, patches, reached, machine, reboots)
    }
  }
}

// Until it reaches the bound, a plan stays among the states that the search has seen.
proof fn steps_stay_seen(
  catalog: Catalog,
  goal: Goal,
  patches: PatchSet,
  reached: Map<Machine, Int>,
  bound: Int?,
  start: State,
  steps: [Step],
  count: Int,
) {
  require is_closed(catalog, patches), is_sealed(catalog, goal, patches, reached, bound)
  require is_seen(patches, reached, start, 0), 0 <= count <= steps.size
  require meaning.may_take(catalog, start, goal, steps)
  require is_below(reboots_in(steps[..count]), bound)
  claim is_seen(
    patches,
    reached,
    after_all(catalog, start, steps[..count]),
    reboots_in(steps[..count]),
  )
  decreases count

  if count > 0 {
    before = steps[..count - 1]
    step = steps[count - 1]
    steps_stay_seen(catalog, goal, patches, reached, bound, start, steps, count - 1)
    state = after_all(catalog, start, before)
    step_stays_seen(catalog, goal, patches, reached, bound, state, reboots_in(before), step)
  }
}

proof fn no_plan_is_below(
  catalog: Catalog,
  start: State,
  goal: Goal,
  patches: PatchSet,
  reached: Map<Machine, Int>,
  bound: Int?,
) {
  require is_closed(catalog, patches), is_sealed(catalog, goal, patches, reached, bound)
  require is_seen(patches, reached, start, 0)
  require every machine, reboots in reached {
    if is_below(reboots, bound) {
      not has_arrived_in(catalog, start, goal, patches, machine.state())
    }
  }

  claim takes_at_least(catalog, start, goal, bound)

  prove every steps: List<Step> {
    if meaning.is_plan(catalog, start, goal, steps) { not is_below(reboots_in(steps), bound) }
  } by {
    if is_below(reboots_in(steps), bound) {
      steps_stay_seen(catalog, goal, patches, reached, bound, start, steps, steps.size)
      end = after_all(catalog, start, steps)
      prove every machine, _ in reached {
        if is_view(patches, machine.state(), end) {
          has_arrived_in(catalog, start, goal, patches, machine.state())
        }
      } by {
        arrives_in_part(catalog, start, goal, patches, machine.state(), end)
      }
    }
  }
}

// The search has seen wherever these patches can get to, and that's never to what's wanted.
pub spec fn is_exhausted(
  catalog: Catalog,
  start: State,
  goal: Goal,
  patches: PatchSet,
  reached: Map<Machine, Int>,
) -> Bool {
  is_closed(catalog, patches)
    and (every machine, _ in reached {
      not has_arrived_in(catalog, start, goal, patches, machine.state())
    })
    and every steps: List<Step> {
      if meaning.may_take(catalog, start, goal, steps) {
        is_seen(patches, reached, after_all(catalog, start, steps), reboots_in(steps))
      }
    }
}

proof fn all_is_seen(
  catalog: Catalog,
  goal: Goal,
  start: State,
  patches: PatchSet,
  reached: Map<Machine, Int>,
) {
  require is_closed(catalog, patches), is_sealed(catalog, goal, patches, reached, none)
  require is_seen(patches, reached, start, 0)
  claim every steps: List<Step> {
    if meaning.may_take(catalog, start, goal, steps) {
      is_seen(patches, reached, after_all(catalog, start, steps), reboots_in(steps))
    }
  } by {
    steps_stay_seen(catalog, goal, patches, reached, none, start, steps, steps.size)
  }
}

pub proof fn step_extends(catalog: Catalog, start: State, steps: [Step], view: State, step: Step) {
  require meaning.are_allowed(catalog, start, steps),
    is_same(view, after_all(catalog, start, steps))
  claim is_same(after(catalog, view, step), after_all(catalog, start, steps + [step]))
  claim if is_allowed_in(catalog, :whole, view, step) {
    meaning.are_allowed(catalog, start, steps + [step])
  }

  step_in_whole(catalog, view, after_all(catalog, start, steps), step)
}

proof fn reached_is_found(reached: Map<Machine, Int>, sought: Machine) {
  claim every seen, reboots in reached {
    if is_same(seen.state(), sought.state()) { reached.get(sought) == reboots }
  } by {
    machine.has_one_form(seen, sought)
  }
}

// The states below the bound have the start, lack the goal, and have each been expanded.
pub spec fn is_complete(
  catalog: Catalog,
  start: Machine,
  goal: Goal,
  patches: PatchSet,
  reached: Map<Machine, Int>,
  bound: Int?,
) -> Bool {
  (any machine, reboots in reached {
    is_view(patches, machine.state(), start.state()) and reboots == 0
  })
    and is_sealed(catalog, goal, patches, reached, bound)
    and every machine, reboots in reached {
      if is_below(reboots, bound) {
        not has_arrived_in(catalog, start.state(), goal, patches, machine.state())
      }
    }
}
