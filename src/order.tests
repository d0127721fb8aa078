import ./helpers { catalog_of, goal_of, machine_of, steps_of }
import ./machine { count_reboots }
import ./model { Rules, World }
import ./patch_set { PatchId }
import ./planner { plan }
import ./spare { without_spare_steps }
import ./worlds {
  getting_all_wanted, tangled_world, two_way_world, versioned_world, with_bystanders, with_changes,
  with_repair,
}

// What's wanted is whatever the steps end with, unless `get` is given.
fn expect_order(
  lines: [Str],
  steps: Str,
  expected: Str,
  installed: Str = "",
  running: Str? = none,
  get: Str? = none,
) {
  catalog = catalog_of(lines)
  start = machine_of(catalog, installed, running else installed)
  given = steps_of(catalog, steps)
  end = start.after_all(catalog, given).installed
  goal = if get is some(names) { goal_of(catalog, get: names) } else { Goal.exactly(end) }
  expect verify.is_plan(catalog, start, goal, given)
  expect shortcuts_in(catalog, start, goal, given).is_empty()
  expect put_in_order(catalog, start, goal, given) == steps_of(catalog, expected)
}

test "live steps go first in each stretch, and each kind keeps its order" {
  lines = ["a reboot", "b reboot", "c reboot needs=a", "x", "y", "z", "last needs=c"]
  expect_order(lines, "", "")
  expect_order(
    lines,
    "-b +y +a -x reboot +c +z reboot +last",
    "+y -x -b +a reboot +z +c reboot +last",
    installed: "b x",
  )
}

test "live steps go first after the last reboot too" {
  expect_order(["fw reboot", "ssh"], "-fw +ssh", "+ssh -fw", installed: "fw", running: "")
}

test "a live step stays behind if a stray restart would boot an unsupported machine" {
  lines = ["a reboot", "b reboot", "x", "matrix a b x: | a | a b | x | a b x"]
  expect_order(lines, "+a +b +x reboot", "+a +b +x reboot")

  clash = ["fw reboot", "agent conflicts=fw"]
  expect_order(clash, "-fw +agent", "-fw +agent", installed: "fw", running: "")
}

test "a live step that's held back passes as many as it can, and the others keep their order" {
  lines = ["fw reboot", "agent conflicts=fw", "kernel reboot", "ssh", "editor"]
  expect_order(
    lines,
    "-fw +ssh +kernel +agent +editor reboot",
    "+ssh -fw +agent +editor +kernel reboot",
    installed: "fw",
    running: "",
  )
}

test "a clash leaves the other stretches in order, even if that takes moving two steps at once" {
  lines = [
    "fw reboot",
    "agent conflicts=fw",
    "a reboot",
    "b reboot",
    "x",
    "y",
    "matrix a b x y: | a | a b | a b x | a b x y | x | x y | a x y",
  ]
  expect_order(
    lines,
    "-fw +agent reboot +a +b +x +y reboot",
    "-fw +agent reboot +x +y +a +b reboot",
    installed: "fw",
    running: "",
  )
}

test "a deferred step stays first if it repairs the machine" {
  lines = ["a reboot", "b conflicts=a", "kernel reboot", "ssh"]
  expect_order(
    lines,
    "-a +kernel +ssh reboot",
    "-a +ssh +kernel reboot",
    installed: "a b",
    running: "b",
  )
}

test "a live step stays behind if going ahead would leave a step spare" {
  lines = ["lib-1", "lib-2 supersedes=lib-1", "driver reboot needs=lib-1"]
  expect_order(lines, "+lib-1 +driver +lib-2 reboot", "+lib-1 +driver +lib-2 reboot")
}

test "a live step stays behind just the first step that needs the one that would be spare" {
  lines = [
    "lib-1",
    "lib-2 supersedes=lib-1",
    "a reboot needs=lib-1",
    "b reboot needs=lib-1",
    "c reboot",
    "ssh",
    "editor",
  ]
  expect_order(
    lines,
    "+lib-1 +a +ssh +b +lib-2 reboot +c +editor reboot",
    "+lib-1 +ssh +a +lib-2 +b reboot +editor +c reboot",
  )
}

test "a live step stays behind if going ahead would leave an install going too far" {
  lines = [
    "lib-1",
    "lib-2 supersedes=lib-1",
    "lib-3 supersedes=lib-2 needs=lib-1",
    "driver reboot needs=lib-2",
    "ssh",
  ]
  expect_order(
    lines,
    "+lib-2 +driver +ssh +lib-3 reboot",
    "+lib-2 +ssh +driver +lib-3 reboot",
    get: "driver ssh lib-3",
  )
}

// Returns whether a rule kept some stretch out of order.
fn expect_each_stretch_ordered(world: World, known: [Step]) -> Bool {
  if not world.accepts(known) or count_reboots(known) != world.fewest_reboots() { return false }
  catalog = world.catalog()
  (start, goal) = (world.machine(catalog), world.goal(catalog))
  given = without_spare_steps(catalog, start, goal, known)
  steps = put_in_order(catalog, start, goal, given)
  expect world.keeps_rules(steps) and world.in_order(steps) == world.in_order(given)

  stretches = steps.split_where(step => step is :reboot).map(stretch => copy stretch)
  for at, stretch in stretches {
    var others = copy stretches
    others[at] = world.in_order(stretch)
    expect others[at] == stretch or not world.keeps_rules(others.join([Step.reboot]))
  }

  steps != world.in_order(steps)
}

test "in a fixed run of tangled plans, each stretch that could be in order is" {
  set_time_limit(120s)
  var clashes = 0
  for at in 0..700 {
    (world, known) = tangled_world(u64(at), 6 + at % 4)
    for request in [world, with_changes(world, u64(at))] {
      if expect_each_stretch_ordered(request, known) { clashes += 1 }
    }
  }

  expect clashes >= 30
}

// Trims a plan and puts it in order, once it has no more reboots than it needs.
fn ordered_in(world: World, known: [Step]) -> List<Step>? {
  catalog = world.catalog()
  (start, goal) = (world.machine(catalog), world.goal(catalog))
  :planned(best, _) = plan(catalog, start, goal) else return none
  var steps = copy known
  while count_reboots(steps) > count_reboots(best) {
    _ = steps.remove(steps.find_last_where(step => step is :reboot) else panic("it has some"))
  }

  if not world.accepts(steps) { return none }
  put_in_order(catalog, start, goal, without_spare_steps(catalog, start, goal, steps))
}

// Returns the positions of the live steps that stay behind for their own sake, and not just to wait
// for an earlier live step.
fn held_back(world: World, steps: [Step]) -> List<Int> {
  List.filled_by(steps.size, at => Int(at)).filter(at => {
    at > 0
      and world.defers(steps[at - 1])
      and steps[at] is not :reboot
      and not world.defers(steps[at])
  })
}

// Returns whether some step was held back.
fn expect_no_bystander_held(world: World, known: [Step], seed: u64) -> Bool {
  (crowded, longer) = with_bystanders(world, known, seed)
  steps = ordered_in(crowded, longer) else return false
  is_repaired = not world.supports(world.start.installed)
  held = held_back(crowded, steps).filter(at => not (is_repaired and at == 1))
  for at in held {
    expect steps[at] is :install(id) | :remove(id) and Int(id) < world.patches.size
  }

  not held.is_empty()
}

test "in a fixed run of plans, no step that has nothing to do with a clash is held back" {
  set_time_limit(120s)
  var clashes = 0
  for at in 0..3000 {
    seed = u64(at)
    (world, known) = if at % 4 == 0 {
      tangled_world(seed, 6)
    } else {
      versioned_world(seed, 6 + at % 4)
    }

    for request in [world, getting_all_wanted(world)] {
      if expect_no_bystander_held(request, known, seed) { clashes += 1 }
    }
  }

  expect clashes >= 100
}

test "in any drawn plan, no step that has nothing to do with a clash is held back" (seed: u64) {
  (world, known) = versioned_world(seed, 9)
  _ = expect_no_bystander_held(getting_all_wanted(world), known, seed)
}

test "two steps that can only go ahead together do so, despite a later clash in their stretch" {
  lines = [
    "a reboot",
    "b reboot",
    "x",
    "y",
    "matrix a b x y: | a | a b | a b x | a b x y | x | x y | a x y",
    "fw reboot",
    "agent conflicts=fw",
  ]
  expect_order(
    lines,
    "+a +b +x +y -fw +agent reboot",
    "+x +y +a +b -fw +agent reboot",
    installed: "fw",
    running: "",
  )
}

test "after a repair, a step that has nothing to do with it only waits for that" {
  set_time_limit(120s)
  var repairs = 0
  for at in 0..1000 {
    seed = u64(at)
    (tangle, steps) = tangled_world(seed, 6)
    (world, known) = with_repair(tangle, steps, seed)
    if not world.supports(world.start.installed) { repairs += 1 }
    for request in [world, getting_all_wanted(world)] {
      _ = expect_no_bystander_held(request, known, seed)
    }
  }

  expect repairs >= 800
}

// Adds a pending fw, and an agent that conflicts with it. Their steps end the first stretch.
fn with_late_clash(world: World, known: [Step]) -> (World, List<Step>) {
  (fw, agent) = (world.patches.size, world.patches.size + 1)
  var larger = copy world
  larger.patches.push(Rules.plain(reboot: true))
  larger.patches.push(Rules { ..Rules.plain(reboot: false), conflicts: 1 << fw })
  larger.start.installed |= 1 << fw
  larger.wanted |= 1 << agent
  end = known.find(:reboot) else known.size
  (larger, known[..end] + [Step.remove(PatchId(fw)), Step.install(PatchId(agent))] + known[end..])
}

test "a clash that comes after some steps, and is unrelated to them, doesn't change their order" {
  set_time_limit(120s)
  var compared = 0
  for at in 0..1500 {
    (seed, size) = (u64(at), 6 + at % 4)
    (world, known) = if at % 5 == 0 { two_way_world(seed, size) } else { tangled_world(seed, size) }

    // On an unsupported machine, any step can make a repair necessary by coming next.
    if not world.supports(world.start.installed) { continue }
    alone = ordered_in(world, known) else continue
    (larger, longer) = with_late_clash(world, known)
    together = ordered_in(larger, longer) else panic("the clash costs no reboot")
    expect alone == together.filter(step => {
      not (step is :install(id) | :remove(id) and Int(id) >= world.patches.size)
    })

    compared += 1
  }

  expect compared >= 500
}
