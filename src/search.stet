// An exact search over the states of some of a catalog's patches. Its work can grow exponentially
// with their number.
import ./blockage_meaning { is_within }
import ./catalog { Catalog }
import ./machine { Machine, Step, steps_on }
import ./meaning { State, after }
import ./patch_set { PatchSet }
import ./support { Scope }

// How many more steps may be tried. It bounds both time and memory.
pub data Budget { tries_left: Int }
pub data OutOfTries {}

fn Budget.spend_one(edit self) {
  if @tries_left <= 0 { fail OutOfTries {} }
  @tries_left -= 1
}

pub data Searched {
  // Has the fewest reboots, and then the fewest steps. It's none if there's no route.
  route: List<Step>?,
  // The reboots that it takes to get to each state. It has every state that takes fewer than the
  // route does, and so all that can be reached if there's no route.
  reached: Map<Machine, Int>,
}

// The best way so far to get to a state. `from` has the position of the state before it.
data Way { reboots: Int, length: Int, from: (Size, Step)? }

// The fields are in order of priority. The position breaks ties, so the result is repeatable.
data Queued { reboots: Int, length: Int, position: Size }

Queued is Ordered

// Searches for a route on which only these patches change, under the rules that concern only them.
pub fn search(
  catalog: Catalog,
  patches: PatchSet,
  start: Machine,
  wanted: PatchSet,
  edit budget: Budget,
) -> Searched {
  claim if succeeds {
    every machine, _ in result.reached { is_within(patches, machine.state()) }
  }

  scope = Scope.part(patches)
  steps = steps_on(patches)
  goal = wanted.intersection(patches)
  var frontier = Frontier { ways: Map(), queue: Heap() }
  frontier.offer(start.limited_to(patches), Way { reboots: 0, length: 0, from: none })

  while frontier.pop() is some(Queued { reboots, length, position }) {
    invariant every seen, _ in frontier.ways { is_within(patches, seen.state()) }

    machine = copy frontier.ways.key_at(position)
    prove is_within(patches, machine.state())
    if machine.has_arrived(goal) {
      return Searched { route: frontier.route_to(position), reached: frontier.reached() }
    }

    for step in steps {
      invariant every seen, _ in frontier.ways { is_within(patches, seen.state()) }

      budget.spend_one()
      next = machine.take_step(catalog, scope, step) catch _ { continue }
      proof step_stays_within(catalog, patches, machine.state(), step)
      prove is_within(patches, next.state())
      added = if step is :reboot { 1 } else { 0 }
      way = Way { reboots: reboots + added, length: length + 1, from: (position, step) }
      frontier.offer(next, way)
    }
  }

  Searched { route: none, reached: frontier.reached() }
}

proof fn step_stays_within(catalog: Catalog, patches: PatchSet, state: State, step: Step) {
  require is_within(patches, state), not (step is :install(id) and not patches.ids.has(id))
  claim is_within(patches, after(catalog, state, step))
}

type Frontier { ways: Map<Machine, Way>, queue: Heap<Queued> }

fn Frontier.offer(edit self, take machine: Machine, way: Way) {
  claim every seen, _ in @ways { seen == old machine or (old @ways).has(seen) }

  known = @ways.position(machine)
  if known is some(at) {
    best = @ways.value_at(at)
    if (best.reboots, best.length) <= (way.reboots, way.length) { return }
  }

  queued = Queued { reboots: way.reboots, length: way.length, position: known else @ways.size }
  @queue.push(queued, (a, b) => a < b)
  @ways.put(machine, way)
}

// Returns the nearest state that's still to be visited, skipping entries for ways since bettered.
fn Frontier.pop(edit self) -> Queued? {
  claim identical(@ways, old @ways)

  loop {
    queued = try @queue.pop((a, b) => a < b)
    best = @ways.value_at(queued.position)
    if (best.reboots, best.length) == (queued.reboots, queued.length) { return queued }
  }
}

fn Frontier.route_to(self, end: Size) -> List<Step> {
  var route = List<Step>(), position = end
  while @ways.value_at(position).from is some((previous, step)) {
    route.push(step)
    position = previous
  }

  route.reversed()
}

fn Frontier.reached(take self) -> Map<Machine, Int> {
  claim every machine, _ in result { (old @ways).has(machine) }

  var reached = Map<Machine, Int>()
  for (machine, way) in take @ways.into_list() { reached.put(machine, way.reboots) }
  reached
}
