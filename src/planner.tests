import ./helpers { catalog_of, machine_of, set_of, steps_of }
import ./model { World }

fn outcome(catalog: Catalog, installed: Str, wanted: Str) -> Outcome {
  plan(catalog, machine_of(catalog, installed, installed), set_of(catalog, wanted))
}

fn expect_plan(lines: [Str], installed: Str, wanted: Str, steps: Str) {
  catalog = catalog_of(lines)
  expect outcome(catalog, installed, wanted) == :planned(steps_of(catalog, steps))
}

fn is_blocked(lines: [Str], installed: Str, wanted: Str) -> Bool {
  outcome(catalog_of(lines), installed, wanted) is :blocked
}

test "a machine that has what's wanted needs no steps" {
  expect_plan([], "", "", "")
  expect_plan(["a withdrawn"], "a", "a", "")
}

test "patches share a reboot unless one needs the other" {
  expect_plan(["a reboot", "b reboot"], "", "a b", "+a +b reboot")
  expect_plan(["a reboot", "b reboot needs=a"], "", "a b", "+a reboot +b reboot")
}

test "a conflicting patch is out of effect before the other is in" {
  expect_plan(["a reboot", "b conflicts=a"], "a", "b", "-a reboot +b")
  expect_plan(["a reboot", "b conflicts=a reboot"], "a", "b", "-a +b reboot")
}

test "a patch that isn't wanted is used on the way, and then removed" {
  lines = ["a", "b", "shim", "matrix a b shim: a | a shim | shim | b shim | b"]
  expect_plan(lines, "a", "b", "+shim -a +b -shim")
}

test "a wanted patch is taken out for a while if it's in the way" {
  lines = ["app", "v1", "v2", "matrix app v1 v2: app v1 | v1 | v1 v2 | v2 | app v2"]
  expect_plan(lines, "app v1", "app v2", "-app +v2 -v1 +app")
}

test "a withdrawn patch isn't installed, even as the only way or the quickest" {
  expect is_blocked(["a withdrawn"], "", "a")
  expect is_blocked(["v1", "v2 supersedes=v1 withdrawn", "v3 supersedes=v2 needs=v2"], "v1", "v3")

  lines = ["old withdrawn", "new supersedes=old reboot", "app needs=old reboot"]
  expect_plan(lines, "", "new app", "+new reboot +app reboot")
}

test "two patches that are only supported together can't be installed" {
  expect is_blocked(["a reboot", "b reboot", "matrix a b: | a b"], "", "a b")
}

test "an unsupported machine has to be repaired by the first step" {
  expect_plan(["a", "b conflicts=a", "c"], "a b", "a c", "-b +c")
  expect is_blocked(["a", "b conflicts=a"], "a b", "a b")
  expect is_blocked(["a", "b conflicts=a", "c", "d conflicts=c"], "a b c d", "a c")
}

test "work that stopped with a reboot pending is picked up" {
  catalog = catalog_of(["a reboot", "b needs=a"])
  expect plan(catalog, machine_of(catalog, "a", ""), set_of(catalog, "a b"))
    == :planned(steps_of(catalog, "reboot +b"))
}

fn expect_same_as_model(world: World, max_tries: Int) {
  catalog = world.catalog()
  fewest = world.fewest_reboots()
  match plan(catalog, world.machine(catalog), world.set(catalog, world.wanted), max_tries) {
    :planned(steps) => expect world.accepts(steps) and count_reboots(steps) == fewest
    :blocked => expect fewest is none
    :gave_up(min_reboots) => {
      expect max_tries < default_max_tries
      if fewest is some(reboots) { expect min_reboots <= reboots }
    }
  }
}

test "agrees with the model" (seed: u64) {
  for size in 2..=7 {
    expect_same_as_model(World.random(seed, size), default_max_tries)
  }
}

test "with too few tries, it gives up or is still right" (seed: u64, max_tries: u8) {
  expect_same_as_model(World.random(seed, 5), max_tries)
}
