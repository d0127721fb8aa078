import ./helpers { catalog_of, machine_of, set_of }
import ./model { World }
import ./planner { plan }

fn blockage_of(catalog: Catalog, installed: Str, wanted: Str) -> Blockage {
  found = plan(catalog, machine_of(catalog, installed, installed), set_of(catalog, wanted))
  if found is :blocked(blockage) { blockage } else { panic("it isn't blocked") }
}

fn dead_end_of(catalog: Catalog, installed: Str, wanted: Str) -> DeadEnd {
  :dead_end(dead_end) = blockage_of(catalog, installed, wanted) else panic("it isn't a dead end")
  dead_end
}

test "a wanted set that's unsupported is reported as such" {
  catalog = catalog_of(["a", "b needs=a"])
  expect blockage_of(catalog, "", "b")
    == :wanted_unsupported(:missing_need(catalog.find("b"), catalog.find("a")))
}

test "a dead end names just the patches at fault, and traces a need to its withdrawal" {
  catalog = catalog_of([
    "v1",
    "v2 supersedes=v1 withdrawn",
    "v3 supersedes=v2 needs=v2",
    "app needs=v3",
    "other withdrawn",
  ])
  v2 = catalog.find("v2")
  expect dead_end_of(catalog, "v1", "v3 app") == DeadEnd {
    patches: set_of(catalog, "v2 v3"),
    nearest: machine_of(catalog, "", ""),
    refused: [(:install(catalog.find("v3")), :needs_first(v2)), (:install(v2), :withdrawn)],
    start_violation: none,
    withdrawn: set_of(catalog, "v2"),
  }
}

test "a withdrawal isn't blamed if the way is blocked without it" {
  catalog = catalog_of(["a needs=b withdrawn", "b needs=a"])
  expect dead_end_of(catalog, "", "a b").withdrawn == PatchSet.empty()
}

test "a machine that's unsupported at the start is told so" {
  catalog = catalog_of(["a reboot", "b conflicts=a reboot"])
  expect dead_end_of(catalog, "a b", "a").start_violation
    == :conflict(catalog.find("b"), catalog.find("a"))
}

test "a dead end gives a reason, and the withdrawals that it blames are at fault" (seed: u64) {
  for size in 2..=6 {
    var world = World.random(seed, size)
    catalog = world.catalog()
    found = plan(catalog, world.machine(catalog), world.set(catalog, world.wanted))
    :blocked(:dead_end(dead_end)) = found else continue

    direct = direct_steps(
      dead_end.nearest,
      world.set(catalog, world.wanted).intersection(dead_end.patches),
    )
    expect not direct.is_empty()
    expect direct.all(step => dead_end.refused.any(refused => refused.0 == step))

    blamed = dead_end.withdrawn.ids.map(id => Int(id))
    for at in 0..size {
      if blamed.is_empty() or blamed.has(at) { world.patches[at].withdrawn = false }
    }

    expect (world.fewest_reboots() is none) == blamed.is_empty()
  }
}
