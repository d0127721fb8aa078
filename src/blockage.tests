import ./helpers { catalog_of, goal_of, machine_of, outcome_of, set_of, steps_of }
import ./model { World }
import ./planner { plan }
import ./worlds { interrupted_world, random_world, with_changes, with_holds }

fn dead_end_of(catalog: Catalog, installed: Str, wanted: Str) -> DeadEnd {
  :blocked(:dead_end(dead_end)) =
    outcome_of(catalog, installed, wanted) else panic("it isn't a dead end")
  dead_end
}

test "a wanted set that's unsupported is reported as such" {
  catalog = catalog_of(["a", "b needs=a"])
  expect outcome_of(catalog, "", "b")
    == :blocked(:wanted_unsupported(:missing_need(catalog.find("b"), catalog.find("a"))))
}

test "a patch that's out of reach is traced through each form of its need" {
  catalog =
    catalog_of(["app needs=v1", "v1 withdrawn", "v2 supersedes=v1 needs=v1", "other withdrawn"])
  v1 = catalog.find("v1")
  expect outcome_of(catalog, "", "app v2") == :blocked(:out_of_reach(OutOfReach {
    patch: catalog.find("app"),
    demands: [],
    refused: [
      (:install(catalog.find("app")), :needs_first(v1)),
      (:install(v1), :withdrawn),
      (:install(catalog.find("v2")), :needs_first(v1)),
    ],
    blame: :withdrawals(set_of(catalog, "v1")),
  }))
}

test "a dead end names just the patches at fault, and traces a need to its cause" {
  catalog =
    catalog_of(["keep withdrawn", "v1 conflicts=keep", "v2 supersedes=v1 needs=v1", "app needs=v2"])
  (keep, v1) = (catalog.find("keep"), catalog.find("v1"))
  expect dead_end_of(catalog, "keep", "keep v2 app") == DeadEnd {
    patches: set_of(catalog, "keep v1 v2"),
    nearest: machine_of(catalog, "keep", "keep"),
    refused: [
      (:install(catalog.find("v2")), :needs_first(v1)),
      (:install(v1), :unsupported_now(:conflict(v1, keep))),
    ],
    further: [
      Standstill {
        need: v1,
        machine: machine_of(catalog, "v2", "v2"),
        refused: [(:install(keep), :withdrawn)],
      },
    ],
    start_violation: none,
    pending_withdrawn: PatchSet.empty(),
    held: PatchSet.empty(),
    demands: [],
    blame: :withdrawals(set_of(catalog, "keep")),
  }
}

test "a withdrawal isn't blamed if the way is blocked without it" {
  catalog = catalog_of(["a needs=b withdrawn", "b needs=a"])
  expect outcome_of(catalog, "", "a b") is :blocked(:out_of_reach(why))
    and why.blame is :other_rules
}

test "a machine that's unsupported at the start is told so" {
  catalog = catalog_of(["a reboot", "b conflicts=a reboot"])
  expect dead_end_of(catalog, "a b", "a").start_violation
    == :conflict(catalog.find("b"), catalog.find("a"))
}

fn expect_sound_block(take world: World) {
  catalog = world.catalog()
  (start, goal) = (world.machine(catalog), world.goal(catalog))
  blame = match plan(catalog, start, goal) {
    :blocked(:out_of_reach(why)) => {
      if world.changes is none {
        expect why.refused[0] is (:install(id), _) | (:reboot, :boots_withdrawn(id))
          and goal.requires(start, id)
      } else {
        expect why.demands[0] is :required(id, _) and id == why.patch
      }

      why.blame
    }
    :blocked(:dead_end(why)) => {
      aim = Demands(catalog, start, goal).aim()
      direct = Survey(catalog, start, aim, why.patches).direct_steps(why.nearest)
      expect not direct.is_empty()
      expect direct.all(step => why.refused.any(refused => refused.0 == step))
      why.blame
    }
    else => return
  }

  blamed = match blame {
    :withdrawals(patches) => patches.ids.map(id => Int(id))
    :other_rules => List<Int>()
    :gave_up => panic("there are tries to spare")
  }

  for at in 0..world.patches.size {
    if blamed.is_empty() or blamed.has(at) { world.patches[at].withdrawn = false }
  }

  expect (world.fewest_reboots() is none) == blamed.is_empty()
}

fn expect_sound_blocks(seed: u64) {
  for size in 2..=6 {
    expect_sound_block(random_world(seed, size))
    expect_sound_block(interrupted_world(seed, size))
    expect_sound_block(with_holds(random_world(seed, size), seed))
    expect_sound_block(with_holds(with_changes(random_world(seed, size), seed), seed))
    expect_sound_block(with_changes(interrupted_world(seed, size), seed))
  }
}

test "a block has a reason, and the withdrawals that it blames are at fault" (seed: u64) {
  expect_sound_blocks(seed)
}

test "a block has a reason, and blames the right withdrawals, where a needed patch is dropped" {
  expect_sound_blocks(9481363219653865950)
}

test "a pending withdrawn patch isn't blamed if it would be replaced before the reboot" {
  catalog = catalog_of(["v1 reboot withdrawn", "v2 reboot withdrawn supersedes=v1"])
  expect outcome_of(catalog, "v1", "v2", running: "") is :blocked(:out_of_reach(why))
    and why.blame == :withdrawals(set_of(catalog, "v2"))
}

test "removing a patch that has to be superseded doesn't lead on from a dead end" {
  catalog = catalog_of(["v1", "v2 supersedes=v1"])
  (goal, patches) = (goal_of(catalog, get: "v1", drop: "v1"), set_of(catalog, "v1 v2"))
  (installed, steps) = each(("v1", "+v2"), ("v1 v2", "-v1"))
  start = machine_of(catalog, installed, installed)
  expect Survey(catalog, start, goal, patches).direct_steps(start) == steps_of(catalog, steps)
}
