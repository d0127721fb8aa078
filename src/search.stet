// An exact search over the states of some of a catalog's patches. Its work can grow exponentially
// with their number.
part proofs/frontier

import ./catalog { Catalog }
import ./goal { Goal, has_arrived_in }
import ./machine { Machine, Step, is_allowed_in }
import ./meaning { State, after, is_below, is_same, reboots_in }
import ./part_meaning { is_open, is_view, is_within }
import ./patch_set { PatchId, PatchSet }
import ./support { Scope }
import ./verify { cost, is_complete, is_expanded, steps_for }

// How many more steps may be tried. It bounds both time and memory.
pub data Budget { tries_left: Int }
pub data OutOfTries {}

// Keeping a state costs a try for this many of its patches, so that large ones can't fill the
// memory.
const patches_per_try = 16

fn Budget.spend(edit self, tries: Size) {
  if @tries_left < tries { fail OutOfTries {} }
  @tries_left -= tries
}

fn tries_to_keep(machine: Machine) -> Size {
  (machine.installed.ids.size + machine.running.ids.size) / patches_per_try
}

pub data Searched {
  // Has the fewest reboots, and then the fewest steps. It's none if there's no route.
  route: List<Step>?,
  // The reboots that it takes to get to each state. It has every state that takes fewer than the
  // route does, and so all that can be reached if there's no route.
  reached: Map<Machine, Int>,
}

// The best way so far to get to a state. `from` has the position of the state before it.
data Way { reboots: Int, length: Int, from: (Size, Step)? }

// The fields are in order of priority. The position breaks ties, so the result is repeatable.
data Queued { reboots: Int, length: Int, position: Size }

Queued is Ordered

// Searches for a route on which only these patches change, under the rules that concern only them.
pub fn search(
  catalog: Catalog,
  patches: PatchSet,
  start: Machine,
  goal: Goal,
  edit budget: Budget,
) -> Searched {
  claim if succeeds {
    every machine, _ in result.reached { is_within(patches, machine.state()) }
  }

  claim if succeeds {
    is_complete(catalog, start, goal, patches, result.reached, reboots_on(result.route))
  }

  scope = Scope.part(patches)
  steps = steps_for(catalog, goal, patches)
  var frontier = Frontier { ways: Map(), queue: Heap() }
  frontier.offer(start.limited_to(patches), Way { reboots: 0, length: 0, from: none })

  loop {
    invariant every seen, _ in frontier.ways { is_within(patches, seen.state()) }

    // The start is never lost.
    invariant has_start(patches, start, frontier.ways)
    invariant every at in 0..frontier.ways.size {
      frontier.is_queued(at) or is_done(catalog, start, patches, goal, frontier.ways, at)
    }

    spec unpopped = frontier
    Queued { reboots, length, position } = frontier.pop() else break
    machine = copy frontier.ways.key_at(position)
    if goal.is_reached_in(catalog, start, patches, machine) {
      route = frontier.route_to(position)
      spec ways = frontier.ways
      reached = frontier.reached()
      proof done_is_complete(catalog, start, goal, patches, ways, reached, reboots_in(route))
      return Searched { route, reached }
    }

    for tried, step in steps {
      invariant position < frontier.ways.size and frontier.ways.key_at(position) == machine
      invariant frontier.ways.value_at(position).reboots <= reboots
      invariant frontier.is_queued(position) or frontier.ways.value_at(position).reboots == reboots
      invariant every at in 0..frontier.ways.size {
        at == position
          or frontier.is_queued(at)
          or is_done(catalog, start, patches, goal, frontier.ways, at)
      }

      invariant every done in 0..tried {
        is_tried(catalog, patches, frontier.ways, machine, reboots, steps[done])
      }

      budget.spend(1)
      next = machine.take_step(catalog, scope, step) catch _ { continue }
      if not frontier.ways.has(next) { budget.spend(tries_to_keep(next)) }
      proof step_stays_within(catalog, patches, machine.state(), step)
      prove is_within(patches, next.state())
      added = if step is :reboot { 1 } else { 0 }
      way = Way { reboots: reboots + added, length: length + 1, from: (position, step) }
      spec earlier = frontier.ways
      frontier.offer(next, way)
      proof offers_undo_nothing(
        catalog, start, patches, goal, earlier, frontier.ways, machine, reboots,
      )
    }
  }

  spec ways = frontier.ways
  reached = frontier.reached()
  proof done_is_complete(catalog, start, goal, patches, ways, reached, none)
  Searched { route: none, reached }
}

pub spec fn reboots_on(route: List<Step>?) -> Int? {
  if route is some(steps) { some(reboots_in(steps)) } else { none }
}

type Frontier { ways: Map<Machine, Way>, queue: Heap<Queued> }
  claim is_heap(@queue.items(), is_sooner)
  claim every at in 0..@ways.size { is_linked(@ways, @ways.value_at(at)) }

fn is_sooner(left: Queued, right: Queued) -> Bool { left < right }

fn Frontier.offer(edit self, take machine: Machine, way: Way) {
  proved require is_linked(@ways, way)
  claim every seen, _ in @ways { seen == old machine or (old @ways).has(seen) }
  claim improves(@ways, old @ways)
  claim @ways.get(old machine) is some(best) and best.reboots <= way.reboots
  claim every at in 0..@ways.size {
    @is_queued(at)
      or (at < old @ways.size
        and not (old self).is_queued(at)
        and @ways.value_at(at) == (old @ways).value_at(at))
  }

  known = @ways.position(machine)
  if known is some(at) {
    best = @ways.value_at(at)
    if (best.reboots, best.length) <= (way.reboots, way.length) { return }
  }

  queued = Queued { reboots: way.reboots, length: way.length, position: known else @ways.size }
  @queue.push(queued, is_sooner)
  @ways.put(machine, way)
}

// Returns the nearest state that's still to be visited, skipping entries for ways since bettered.
fn Frontier.pop(edit self) -> Queued? {
  claim identical(@ways, old @ways)
  claim if result is some(next) {
    next.position < @ways.size and @ways.value_at(next.position).reboots == next.reboots
  }

  claim every at in 0..@ways.size {
    if (old self).is_queued(at) {
      result is some(next)
        and next.reboots <= @ways.value_at(at).reboots
        and (next.position == at or @is_queued(at))
    }
  }

  loop {
    invariant every at in 0..@ways.size {
      if (old self).is_queued(at) { @is_queued(at) }
    }

    queued = try @queue.pop(is_sooner)
    best = @ways.value_at(queued.position)
    if (best.reboots, best.length) == (queued.reboots, queued.length) { return queued }
  }
}

fn Frontier.route_to(self, end: Size) -> List<Step> {
  claim reboots_in(result) <= @ways.value_at(end).reboots

  var route = List<Step>(), position = end
  while @ways.value_at(position).from is some((previous, step)) {
    invariant position >= @ways.size
      or reboots_in(route) + @ways.value_at(position).reboots <= @ways.value_at(end).reboots

    route.push(step)
    position = previous
  }

  route.reversed()
}

fn Frontier.reached(take self) -> Map<Machine, Int> {
  claim has_reboots_of(result, old @ways)

  var reached = Map<Machine, Int>()
  for (machine, way) in take @ways.into_list() { reached.put(machine, way.reboots) }
  reached
}
