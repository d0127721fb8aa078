import ./helpers { catalog_of, goal_of, machine_of }

// `required` and `barred` include what was asked.
fn expect_aim(lines: [Str], installed: Str, get: Str, hold: Str, required: Str, barred: Str) {
  catalog = catalog_of(lines)
  (start, goal) =
    (machine_of(catalog, installed, installed), goal_of(catalog, get: get, hold: hold))
  expect Demands(catalog, start, goal).aim()
    == goal_of(catalog, get: required, drop: barred, hold: hold)
}

test "a need is required only if every option has it" {
  lines: List<Str> = [
    "lib1",
    "lib2 supersedes=lib1",
    "v1 needs=lib2",
    "v2 supersedes=v1 needs=lib1",
  ]
  expect_aim(lines, "", "v1", "", "v1 lib1", "")
  expect_aim(lines + ["v3 supersedes=v2"], "", "v1", "", "v1", "")
}

test "a conflict or a matrix bars an option, and the needs of the rest follow" {
  lines: List<Str> = ["lib", "v1", "v2 supersedes=v1 needs=lib"]
  expect_aim(lines + ["app conflicts=v1"], "v1", "app", "", "app v1 lib", "v1")
  expect_aim(
    lines + ["app", "matrix app v1 v2: v1 | v2 | app v2"],
    "v1",
    "app",
    "",
    "app v1 lib",
    "v1",
  )
}

test "a hold bars the patch's replacements, and all that need them" {
  expect_aim(
    ["top needs=app", "app needs=v2", "v1", "v2 supersedes=v1"],
    "v1",
    "",
    "v1",
    "v1",
    "v2 app top",
  )
}
