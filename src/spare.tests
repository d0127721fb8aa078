import ./helpers { catalog_of, goal_of, machine_of, steps_of }

fn expect_kept(
  lines: [Str],
  installed: Str,
  steps: Str,
  kept: Str,
  wanted: Str? = none,
  get: Str = "",
) {
  catalog = catalog_of(lines)
  (start, goal) = (machine_of(catalog, installed, installed), goal_of(catalog, wanted, get))
  expect without_spare_steps(catalog, start, goal, steps_of(catalog, steps))
    == steps_of(catalog, kept)
}

test "an install and a removal go together, in either order" {
  expect_kept(["a", "b reboot"], "", "+a +b reboot -a", "+b reboot", wanted: "b")
  expect_kept(["a", "b reboot"], "a", "-a +b reboot +a", "+b reboot", wanted: "a b")
  expect_kept(["a"], "", "+a -a +a -a", "", wanted: "")
}

test "a patch isn't removed just before it's replaced, unless it's in the way" {
  lines = ["v1", "v2 supersedes=v1", "agent conflicts=v1"]
  expect_kept(lines, "v1", "-v1 +v2 +agent", "+v2 +agent", wanted: "v2 agent")
  expect_kept(lines, "v1", "-v1 +agent +v2", "-v1 +agent +v2", wanted: "v2 agent")
}

test "of two steps that would each do, one is kept" {
  lines = ["v1", "v2 supersedes=v1", "v3 supersedes=v2", "agent conflicts=v1"]
  expect_kept(lines, "v1", "-v1 +v2 +agent +v3", "-v1 +agent +v3", wanted: "v3 agent")
}

test "a step is kept if the patch that it replaces would lose a need" {
  lines = ["lib", "v1 needs=lib", "v2 supersedes=v1", "v3 supersedes=v2"]
  expect_kept(lines, "lib v1", "+v2 -lib +v3", "+v2 -lib +v3", wanted: "v3")
}

test "a step is kept if it repairs the machine for an unrelated step" {
  lines = ["v1", "v2 supersedes=v1", "app needs=v1", "other"]
  expect_kept(lines, "app", "+v1 +other +v2", "+v1 +other +v2", wanted: "app v2 other")
  expect_kept(lines, "app", "+v1 +v2 +other", "+v2 +other", wanted: "app v2 other")
}

test "a step that only serves a spare one goes too, whether it's earlier or later" {
  expect_kept(["a", "b needs=a", "all supersedes=a,b"], "", "+a +b +all", "+all", wanted: "all")

  lines = ["a", "b", "c", "all supersedes=a,b", "matrix a b c: | a | b | c | a b | b c | a b c"]
  expect_kept(lines, "", "+a +b +c +all", "+c +all", wanted: "c all")
}

test "a step is spare if the rest gets to another end that's allowed" {
  lines = ["tool", "v1 needs=tool", "v2 supersedes=v1 needs=v1", "other"]
  expect_kept(lines, "", "+tool +other +v1", "+tool +v1", get: "v1")
  expect_kept(lines, "", "+tool +v1 +v2 -tool", "+tool +v1 +v2", get: "v2")
  expect_kept(lines, "tool v1", "+v2 +other", "+other", get: "other")
}

test "an install is scaled back to the oldest patch that will do" {
  lines = [
    "v1",
    "v2 supersedes=v1 withdrawn",
    "v3 supersedes=v2",
    "v4 supersedes=v3 needs=lib",
    "lib",
  ]
  expect_kept(lines, "v1", "+lib +v4", "+v3", get: "v2")
  expect_kept(lines, "v1", "+lib +v4", "+lib +v4", get: "v4")
}

test "an install is scaled back to a removal if it only served to get a patch out of the way" {
  lines = ["v1", "v2 supersedes=v1", "v3 supersedes=v2 needs=agent", "agent conflicts=v1"]
  expect_kept(lines, "v1", "+v2 +agent +v3", "-v1 +agent +v3", get: "v3")
}

test "every shortcut is listed, and not just the first for each step" {
  catalog = catalog_of(["v1", "v2 supersedes=v1", "v3 supersedes=v2", "tool"])
  steps = steps_of(catalog, "+tool +v3 -tool")
  found = shortcuts_in(catalog, machine_of(catalog, "", ""), goal_of(catalog, get: "v1"), steps)
  expect found.map(shortcut => shortcut.applied_to(steps))
    == ["+v3", "+tool +v1 -tool", "+tool +v2 -tool", "+tool +v3"].map(
      kept => steps_of(catalog, kept)
    )
}
