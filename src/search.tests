import random
import ./helpers { catalog_of, goal_of, set_of, steps_of }
import ./machine { count_reboots }
import ./worlds { random_world }

fn route(
  catalog: Catalog,
  patches: Str,
  installed: Str,
  wanted: Str,
  tries: Int = 9999,
) -> List<Step>? {
  var budget = Budget { tries_left: tries }
  start = Machine.settled(set_of(catalog, installed))
  search(catalog, set_of(catalog, patches), start, goal_of(catalog, wanted), edit budget).route
}

test "a longer route wins if it has fewer reboots" {
  catalog = catalog_of(["old", "new supersedes=old reboot", "app needs=old reboot"])
  expect route(catalog, "old new app", "", "new app") == steps_of(catalog, "+old +new +app reboot")
}

test "only the given patches change" {
  catalog = catalog_of(["a reboot", "b needs=a", "c"])
  expect route(catalog, "b", "c", "a b") == steps_of(catalog, "+b")
}

test "a search that runs out of tries fails, and one that runs out of states has no route" {
  catalog = catalog_of(["a needs=b", "b needs=a"])
  expect route(catalog, "a b", "", "a b") is none
  expect route(catalog, "a b", "", "a b", tries: 4) fails OutOfTries {}
}

test "a search of all the patches agrees with the model" (seed: u64) {
  world = random_world(seed, 5)
  if not world.supports(world.wanted) { return }

  catalog = world.catalog()
  all = world.set(catalog, -1)
  var budget = Budget { tries_left: 1_000_000 }
  found = search(catalog, all, world.machine(catalog), world.goal(catalog), edit budget)
  expect found.route.map(steps => count_reboots(steps)) == world.fewest_reboots()
  if found.route is some(steps) { expect world.accepts(steps) }
}

// The states that a search keeps are nearly all of its memory.
fn expect_memory_within_tries(catalog: Catalog, start: Machine, wanted: PatchSet) {
  tries = 20_000
  var budget = Budget { tries_left: tries }
  found = search(catalog, PatchSet.of(catalog.ids()), start, Goal.exactly(wanted), edit budget)
  kept = found.reached.keys().filter(state => state != start)
  expect kept.sum(state => Int(state.installed.ids.size) + state.running.ids.size)
    <= 16 * (tries - budget.tries_left)
}

test "the tries bound the memory when a package has been split into a hundred" {
  lines = ["whole"] + List.filled_by(100, at => "part{at} supersedes=whole")
  catalog = catalog_of(lines.map(line => line[..]))
  parts = catalog.ids()[1..]
  expect_memory_within_tries(catalog, Machine.settled(PatchSet.of(parts)), PatchSet.of(parts[1..]))
}

// One step gets to the goal, so that the search ends however wide the machine is.
test "the tries bound the memory, however many patches are installed" (seed: u64, size: u8) {
  var rng = random.new(seed)
  lines = ["last"] + List.filled_by(size, at => {
    if rng.below(2) == 0 { "p{at}" } else { "p{at} reboot" }
  })

  catalog = catalog_of(lines.map(line => line[..]))
  start = Machine.settled(PatchSet.of(catalog.ids()[1..].filter(_ => rng.below(3) > 0)))
  expect_memory_within_tries(catalog, start, start.installed.union(set_of(catalog, "last")))
}
