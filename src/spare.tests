import ./helpers { catalog_of, changes_of, goal_of, machine_of, set_of, steps_of }

fn expect_kept(lines: [Str], installed: Str, wanted: Str, steps: Str, kept: Str) {
  catalog = catalog_of(lines)
  start = machine_of(catalog, installed, installed)
  expect without_spare_steps(catalog, start, goal_of(catalog, wanted), steps_of(catalog, steps))
    == steps_of(catalog, kept)
}

test "an install and a removal go together, in either order" {
  expect_kept(["a", "b reboot"], "", "b", "+a +b reboot -a", "+b reboot")
  expect_kept(["a", "b reboot"], "a", "a b", "-a +b reboot +a", "+b reboot")
  expect_kept(["a"], "", "", "+a -a +a -a", "")
}

test "a patch isn't removed just before it's replaced, unless it's in the way" {
  lines = ["v1", "v2 supersedes=v1", "agent conflicts=v1"]
  expect_kept(lines, "v1", "v2 agent", "-v1 +v2 +agent", "+v2 +agent")
  expect_kept(lines, "v1", "v2 agent", "-v1 +agent +v2", "-v1 +agent +v2")
}

test "of two steps that would each do, one is kept" {
  lines = ["v1", "v2 supersedes=v1", "v3 supersedes=v2", "agent conflicts=v1"]
  expect_kept(lines, "v1", "v3 agent", "-v1 +v2 +agent +v3", "-v1 +agent +v3")
}

test "a step is kept if the patch that it replaces would lose a need" {
  lines = ["lib", "v1 needs=lib", "v2 supersedes=v1", "v3 supersedes=v2"]
  expect_kept(lines, "lib v1", "v3", "+v2 -lib +v3", "+v2 -lib +v3")
}

test "or if it repairs the machine for an unrelated step" {
  lines = ["v1", "v2 supersedes=v1", "app needs=v1", "other"]
  expect_kept(lines, "app", "app v2 other", "+v1 +other +v2", "+v1 +other +v2")
  expect_kept(lines, "app", "app v2 other", "+v1 +v2 +other", "+v2 +other")
}

test "a step that only serves a spare one goes too, whether it's earlier or later" {
  expect_kept(["a", "b needs=a", "all supersedes=a,b"], "", "all", "+a +b +all", "+all")

  lines = ["a", "b", "c", "all supersedes=a,b", "matrix a b c: | a | b | c | a b | b c | a b c"]
  expect_kept(lines, "", "c all", "+a +b +c +all", "+c +all")
}

fn expect_kept_to_get(lines: [Str], installed: Str, get: Str, steps: Str, kept: Str) {
  catalog = catalog_of(lines)
  start = machine_of(catalog, installed, installed)
  expect without_spare_steps(catalog, start, changes_of(catalog, get), steps_of(catalog, steps))
    == steps_of(catalog, kept)
}

test "a step is spare if the rest gets to another end that's allowed" {
  lines = ["tool", "v1 needs=tool", "v2 supersedes=v1 needs=v1", "other"]
  expect_kept_to_get(lines, "", "v1", "+tool +other +v1", "+tool +v1")
  expect_kept_to_get(lines, "", "v2", "+tool +v1 +v2 -tool", "+tool +v1 +v2")
  expect_kept_to_get(lines, "tool v1", "other", "+v2 +other", "+other")
}

test "an install is scaled back to the oldest patch that will do" {
  lines = [
    "v1",
    "v2 supersedes=v1 withdrawn",
    "v3 supersedes=v2",
    "v4 supersedes=v3 needs=lib",
    "lib",
  ]
  expect_kept_to_get(lines, "v1", "v2", "+lib +v4", "+v3")
  expect_kept_to_get(lines, "v1", "v4", "+lib +v4", "+lib +v4")
}

test "or to a removal, if it only served to get a patch out of the way" {
  lines = ["v1", "v2 supersedes=v1", "v3 supersedes=v2 needs=agent", "agent conflicts=v1"]
  expect_kept_to_get(lines, "v1", "v3", "+v2 +agent +v3", "-v1 +agent +v3")
}

test "every shortcut is listed, and not just the first for each step" {
  catalog = catalog_of(["v1", "v2 supersedes=v1", "v3 supersedes=v2", "tool"])
  steps = steps_of(catalog, "+tool +v3 -tool")
  found = shortcuts_in(catalog, machine_of(catalog, "", ""), changes_of(catalog, "v1"), steps)
  expect found.map(shortcut => shortcut.applied_to(steps))
    == ["+v3", "+tool +v1 -tool", "+tool +v2 -tool", "+tool +v3"].map(
      kept => steps_of(catalog, kept)
    )
}
