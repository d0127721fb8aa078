import ./helpers { catalog_of, goal_of, machine_of, set_of }

fn expect_guess(lines: [Str], installed: Str, get: Str, end: Str, drop: Str = "") {
  catalog = catalog_of(lines)
  start = machine_of(catalog, installed, installed)
  goal = goal_of(catalog, get: get, drop: drop)
  expect guess_end(
    catalog,
    start,
    goal,
    PatchSet.empty(),
    PatchSet.empty(),
    set_of(catalog, drop).ids,
  ) == set_of(catalog, end)
}

test "each need is met by the oldest patch that will do, but not by rolling back" {
  lines = ["v1", "v2 supersedes=v1", "v3 supersedes=v2", "app needs=v1", "other"]
  expect_guess(lines, "other", "app", "v1 app other")
  expect_guess(lines, "v2 app", "", "v3 app", drop: "v2")
}

test "a stepping stone's needs are added too" {
  expect_guess(["tool", "v1 needs=tool", "v2 supersedes=v1 needs=v1"], "", "v2", "tool v2")
}

test "a patch that loses a need is replaced" {
  expect_guess(["lib", "v1 needs=lib", "v2 supersedes=v1"], "lib v1", "", "v2", drop: "lib")
}

test "of two patches that conflict, the one with a way around gives way" {
  lines = ["a1", "a2 supersedes=a1", "b1 conflicts=a1,a2", "b2 supersedes=b1"]
  expect_guess(lines, "a1", "b1", "a1 b2")
  expect_guess(lines, "b1", "a1", "a1 b2")
}

test "a matrix is fitted without losing a patch" {
  lines = [
    "k1",
    "k2 supersedes=k1",
    "d1",
    "d2 supersedes=d1",
    "d3 supersedes=d2",
    "matrix k1 k2 d1 d2 d3: k1 d1 | k2 | k2 d3 | k2 d2",
  ]
  expect_guess(lines, "k1 d1", "k2", "k2 d2")
}
