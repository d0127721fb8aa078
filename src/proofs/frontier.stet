// Why the search never skips a state: each one that it has come to is still queued, or is done.
part of search

proof fn step_stays_within(catalog: Catalog, patches: PatchSet, state: State, step: Step) {
  require is_within(patches, state), not (step is :install(id) and not patches.ids.has(id))
  claim is_within(patches, after(catalog, state, step))
}

type Ways = Map<Machine, Way>

// The way has at least the reboots of the one that it goes on from, and of its last step.
spec fn is_linked(ways: Ways, way: Way) -> Bool {
  way.reboots >= 0
    and if way.from is some((previous, step)) {
      previous < ways.size and ways.value_at(previous).reboots + cost(step) <= way.reboots
    } else {
      true
    }
}

spec fn Frontier.is_queued(self, at: Int) -> Bool {
  0 <= at < @ways.size and any queued in @queue.items() {
    queued.position == at
      and queued.reboots == @ways.value_at(at).reboots
      and queued.length == @ways.value_at(at).length
  }
}

spec fn improves(ways: Ways, earlier: Ways) -> Bool {
  ways.size >= earlier.size and every at in 0..earlier.size {
    ways.key_at(at) == earlier.key_at(at)
      and ways.value_at(at).reboots <= earlier.value_at(at).reboots
  }
}

spec fn has_start(patches: PatchSet, start: Machine, ways: Ways) -> Bool {
  any at in 0..ways.size {
    is_view(patches, ways.key_at(at).state(), start.state()) and ways.value_at(at).reboots <= 0
  }
}

spec fn is_offered(ways: Ways, view: State, limit: Int) -> Bool {
  any at in 0..ways.size {
    is_same(ways.key_at(at).state(), view) and ways.value_at(at).reboots <= limit
  }
}

spec fn is_tried(
  catalog: Catalog,
  patches: PatchSet,
  ways: Ways,
  machine: Machine,
  reboots: Int,
  step: Step,
) -> Bool {
  not is_allowed_in(catalog, :part(patches), machine.state(), step)
    or is_offered(ways, after(catalog, machine.state(), step), reboots + cost(step))
}

// The state isn't the goal, and every step from it has been tried.
spec fn is_done(
  catalog: Catalog,
  start: Machine,
  patches: PatchSet,
  goal: Goal,
  ways: Ways,
  at: Int,
) -> Bool {
  0 <= at < ways.size
    and not has_arrived_in(catalog, start.state(), goal, patches, ways.key_at(at).state())
    and every step: Step {
      if is_open(catalog, goal, patches, step) {
        is_tried(catalog, patches, ways, ways.key_at(at), ways.value_at(at).reboots, step)
      }
    }
}

spec fn has_reboots_of(reached: Map<Machine, Int>, ways: Ways) -> Bool {
  reached.size == ways.size and every at in 0..ways.size {
    reached.key_at(at) == ways.key_at(at) and reached.value_at(at) == ways.value_at(at).reboots
  }
}

proof fn offers_undo_nothing(
  catalog: Catalog,
  start: Machine,
  patches: PatchSet,
  goal: Goal,
  earlier: Ways,
  ways: Ways,
  machine: Machine,
  reboots: Int,
) {
  require improves(ways, earlier)
  claim if has_start(patches, start, earlier) { has_start(patches, start, ways) }
  claim every step: Step {
    if is_tried(catalog, patches, earlier, machine, reboots, step) {
      is_tried(catalog, patches, ways, machine, reboots, step)
    }
  }

  claim every at in 0..earlier.size {
    if is_done(catalog, start, patches, goal, earlier, at)
        and ways.value_at(at) == earlier.value_at(at) {
      is_done(catalog, start, patches, goal, ways, at)
    }
  }
}

proof fn done_is_complete(
  catalog: Catalog,
  start: Machine,
  goal: Goal,
  patches: PatchSet,
  ways: Ways,
  reached: Map<Machine, Int>,
  bound: Int?,
) {
  require has_reboots_of(reached, ways), has_start(patches, start, ways)
  require every at in 0..ways.size { ways.value_at(at).reboots >= 0 }
  require every at in 0..ways.size {
    if is_below(ways.value_at(at).reboots, bound) {
      is_done(catalog, start, patches, goal, ways, at)
    }
  }

  claim is_complete(catalog, start, goal, patches, reached, bound)
}
