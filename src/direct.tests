import ./helpers { catalog_of, outcome_of, set_of, steps_of }
import ./interleave { interleave }
import ./machine { Machine, Step }
import ./worlds { random_world }

fn direct_plan(catalog: Catalog, start: Machine, wanted: PatchSet) -> List<Step>? {
  if interleave(catalog, start, wanted, PatchSet.empty(), [], 9) is :plan(steps) {
    steps
  } else {
    none
  }
}

// With no tries to search with, only direct steps can make a plan.
fn expect_direct(lines: [Str], installed: Str, wanted: Str, steps: Str?) {
  catalog = catalog_of(lines)
  found = outcome_of(catalog, installed, wanted, max_tries: 0)
  expect found
    == if steps is some(text) {
      :planned(steps_of(catalog, text), set_of(catalog, wanted))
    } else {
      :gave_up(0)
    }
}

test "a stepping stone is used only if something needs it" {
  lines: List<Str> = ["base reboot", "v1", "v2 supersedes=v1"]
  expect_direct(lines + ["v3 supersedes=v2 needs=base"], "v1", "base v3", "+base reboot +v3")
  expect_direct(lines + ["v3 supersedes=v2 needs=v2"], "v1", "v3", "+v2 +v3")
}

test "a stepping stone is used if a support matrix calls for it" {
  lines: List<Str> = ["base reboot", "v1", "v2 supersedes=v1", "v3 supersedes=v2 needs=base"]
  expect_direct(lines + ["matrix v1 v2 v3: v1 | v2 | v3"], "v1", "base v3", "+base reboot +v3")

  matrix = "matrix base v1 v2 v3: v1 | v2 | base v2 | base v3"
  expect_direct(lines + [matrix], "v1", "base v3", "+v2 +base reboot +v3")
}

test "direct steps don't find a detour" {
  expect_direct(
    ["a", "b", "shim", "matrix a b shim: a | a shim | shim | b shim | b"],
    "a",
    "b",
    none,
  )
}

test "what direct steps find is a plan" (seed: u64) {
  for size in 2..=9 {
    world = random_world(seed, size)
    catalog = world.catalog()
    found = direct_plan(catalog, world.machine(catalog), world.set(catalog, world.wanted))
    if found is some(steps) and world.supports(world.wanted) { expect world.accepts(steps) }
  }
}
