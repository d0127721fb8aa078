import ./helpers { catalog_of, changes_of, machine_of, steps_of }
import ./machine { count_reboots }
import ./model { World }
import ./spare { without_spare_steps }

// What's wanted is whatever the steps end with, unless `get` is given.
fn expect_order(
  lines: [Str],
  steps: Str,
  expected: Str,
  installed: Str = "",
  running: Str? = none,
  get: Str? = none,
) {
  catalog = catalog_of(lines)
  start = machine_of(catalog, installed, running else installed)
  given = steps_of(catalog, steps)
  end = start.after_all(catalog, given).installed
  goal = if get is some(names) { changes_of(catalog, names) } else { Goal.exactly(end) }
  expect verify.is_plan(catalog, start, goal, given)
  expect shortcuts_in(catalog, start, goal, given).is_empty()
  expect put_in_order(catalog, start, goal, given) == steps_of(catalog, expected)
}

test "live steps go first in each stretch, and each kind keeps its order" {
  lines = ["a reboot", "b reboot", "c reboot needs=a", "x", "y", "z", "last needs=c"]
  expect_order(lines, "", "")
  expect_order(
    lines,
    "-b +y +a -x reboot +c +z reboot +last",
    "+y -x -b +a reboot +z +c reboot +last",
    installed: "b x",
  )
}

test "they do after the last reboot too" {
  expect_order(["fw reboot", "ssh"], "-fw +ssh", "+ssh -fw", installed: "fw", running: "")
}

test "a live step stays behind if a stray restart would boot an unsupported machine" {
  lines = ["a reboot", "b reboot", "x", "matrix a b x: | a | a b | x | a b x"]
  expect_order(lines, "+a +b +x reboot", "+a +b +x reboot")

  clash = ["fw reboot", "agent conflicts=fw"]
  expect_order(clash, "-fw +agent", "-fw +agent", installed: "fw", running: "")
}

test "it passes as many as it can, and the other live steps keep their order" {
  lines = ["fw reboot", "agent conflicts=fw", "kernel reboot", "ssh", "editor"]
  expect_order(
    lines,
    "-fw +ssh +kernel +agent +editor reboot",
    "+ssh -fw +agent +editor +kernel reboot",
    installed: "fw",
    running: "",
  )
}

test "the other stretches are in order, even if that takes moving two steps at once" {
  lines = [
    "fw reboot",
    "agent conflicts=fw",
    "a reboot",
    "b reboot",
    "x",
    "y",
    "matrix a b x y: | a | a b | a b x | a b x y | x | x y | a x y",
  ]
  expect_order(
    lines,
    "-fw +agent reboot +a +b +x +y reboot",
    "-fw +agent reboot +x +y +a +b reboot",
    installed: "fw",
    running: "",
  )
}

test "a deferred step stays first if it repairs the machine" {
  lines = ["a reboot", "b conflicts=a", "kernel reboot", "ssh"]
  expect_order(
    lines,
    "-a +kernel +ssh reboot",
    "-a +ssh +kernel reboot",
    installed: "a b",
    running: "b",
  )
}

test "a live step stays behind if going ahead would leave a step spare" {
  lines = ["lib-1", "lib-2 supersedes=lib-1", "driver reboot needs=lib-1"]
  expect_order(lines, "+lib-1 +driver +lib-2 reboot", "+lib-1 +driver +lib-2 reboot")
}

test "it stays behind just the first step that needs the one that would be spare" {
  lines = [
    "lib-1",
    "lib-2 supersedes=lib-1",
    "a reboot needs=lib-1",
    "b reboot needs=lib-1",
    "c reboot",
    "ssh",
    "editor",
  ]
  expect_order(
    lines,
    "+lib-1 +a +ssh +b +lib-2 reboot +c +editor reboot",
    "+lib-1 +ssh +a +lib-2 +b reboot +editor +c reboot",
  )
}

test "or if going ahead would leave an install going too far" {
  lines = [
    "lib-1",
    "lib-2 supersedes=lib-1",
    "lib-3 supersedes=lib-2 needs=lib-1",
    "driver reboot needs=lib-2",
    "ssh",
  ]
  expect_order(
    lines,
    "+lib-2 +driver +ssh +lib-3 reboot",
    "+lib-2 +ssh +driver +lib-3 reboot",
    get: "driver ssh lib-3",
  )
}

// Returns whether a rule kept some stretch out of order.
fn expect_each_stretch_ordered(world: World, known: [Step]) -> Bool {
  if not world.accepts(known) or count_reboots(known) != world.fewest_reboots() { return false }
  catalog = world.catalog()
  (start, goal) = (world.machine(catalog), world.goal(catalog))
  given = without_spare_steps(catalog, start, goal, known)
  steps = put_in_order(catalog, start, goal, given)
  expect world.keeps_rules(steps) and world.in_order(steps) == world.in_order(given)

  stretches = steps.split_where(step => step is :reboot).map(stretch => copy stretch)
  for at, stretch in stretches {
    var others = copy stretches
    others[at] = world.in_order(stretch)
    expect others[at] == stretch or not world.keeps_rules(others.join([Step.reboot]))
  }

  steps != world.in_order(steps)
}

test "in a fixed run of tangled plans, each stretch that could be in order is" {
  set_time_limit(120s)
  var clashes = 0
  for at in 0..700 {
    (world, known) = World.tangled(u64(at), 6 + at % 4)
    for request in [world, world.with_changes(u64(at))] {
      if expect_each_stretch_ordered(request, known) { clashes += 1 }
    }
  }

  expect clashes >= 30
}
