import ./helpers { catalog_of, changes_of, machine_of, steps_of }

// What's wanted is whatever the steps end with, unless `get` is given.
fn expect_order(
  lines: [Str],
  steps: Str,
  expected: Str,
  installed: Str = "",
  running: Str? = none,
  get: Str? = none,
) {
  catalog = catalog_of(lines)
  start = machine_of(catalog, installed, running else installed)
  given = steps_of(catalog, steps)
  end = start.after_all(catalog, given).installed
  goal = if get is some(names) { changes_of(catalog, names) } else { Goal.exactly(end) }
  expect verify.is_plan(catalog, start, goal, given)
  expect steps_to_trim(catalog, start, goal, given).is_empty()
  expect put_in_order(catalog, start, goal, given) == steps_of(catalog, expected)
}

test "live steps go first in each stretch, and each kind keeps its order" {
  lines = ["a reboot", "b reboot", "c reboot needs=a", "x", "y", "z", "last needs=c"]
  expect_order(lines, "", "")
  expect_order(
    lines,
    "-b +y +a -x reboot +c +z reboot +last",
    "+y -x -b +a reboot +z +c reboot +last",
    installed: "b x",
  )
}

test "they do after the last reboot too" {
  expect_order(["fw reboot", "ssh"], "-fw +ssh", "+ssh -fw", installed: "fw", running: "")
}

test "a live step stays behind if a stray restart would boot an unsupported machine" {
  lines = ["a reboot", "b reboot", "x", "matrix a b x: | a | a b | x | a b x"]
  expect_order(lines, "+a +b +x reboot", "+a +b +x reboot")

  clash = ["fw reboot", "agent conflicts=fw"]
  expect_order(clash, "-fw +agent", "-fw +agent", installed: "fw", running: "")
}

test "it passes as many as it can, and the other live steps keep their order" {
  lines = ["fw reboot", "agent conflicts=fw", "kernel reboot", "ssh", "editor"]
  expect_order(
    lines,
    "-fw +ssh +kernel +agent +editor reboot",
    "+ssh -fw +agent +editor +kernel reboot",
    installed: "fw",
    running: "",
  )
}

test "the other stretches are in order, even if that takes moving two steps at once" {
  lines = [
    "fw reboot",
    "agent conflicts=fw",
    "a reboot",
    "b reboot",
    "x",
    "y",
    "matrix a b x y: | a | a b | a b x | a b x y | x | x y | a x y",
  ]
  expect_order(
    lines,
    "-fw +agent reboot +a +b +x +y reboot",
    "-fw +agent reboot +x +y +a +b reboot",
    installed: "fw",
    running: "",
  )
}

test "a deferred step stays first if it repairs the machine" {
  lines = ["a reboot", "b conflicts=a", "kernel reboot", "ssh"]
  expect_order(
    lines,
    "-a +kernel +ssh reboot",
    "-a +ssh +kernel reboot",
    installed: "a b",
    running: "b",
  )
}

test "a live step stays behind if going ahead would leave a step spare" {
  lines = ["lib-1", "lib-2 supersedes=lib-1", "driver reboot needs=lib-1"]
  expect_order(lines, "+lib-1 +driver +lib-2 reboot", "+lib-1 +driver +lib-2 reboot")
}
