import ./catalog
import ./helpers { catalog_of, goal_of, machine_of, set_of }

fn abc() -> Catalog { catalog_of(["a", "b", "c"]) }

test "each list is read as a set" {
  expect Request.parse(abc(), `{"installed": ["b", "a", "b"], "running": ["a"], "wanted": ["c"]}`)
    == Request { start: machine_of(abc(), "a b", "a"), goal: goal_of(abc(), "c") }
}

test "what's installed is running, unless the request says otherwise" {
  running = each("", `"running": null,`)
  expect Request.parse(abc(), "\{{running} \"installed\": [\"a\"], \"wanted\": []}").start
    == machine_of(abc(), "a", "a")
  expect Request.parse(abc(), `{"running": [], "installed": ["a"], "wanted": []}`).start
    == machine_of(abc(), "a", "")
}

test "an unknown name is refused in any list" {
  source = `{"installed": ["a"], "running": ["b"], "wanted": ["c"]}`
  expect Request.parse(
    abc(),
    source.replace(each(`"a"`, `"b"`, `"c"`), `"x"`),
  ) fails catalog.Problem.unknown_patch("x")
}

test "a list that's missing or misspelled isn't taken to be empty" {
  source = each(`{"wanted": ["a"]}`, `{"installed": ["a"], "runing": [], "wanted": []}`)
  expect Request.parse(abc(), source) fails json.Error { .. }

  aimless = each(
    `{"installed": ["a"]}`,
    `{"installed": ["a"], "wanted": null}`,
    `{"installed": ["a"], "get": null}`,
  )
  expect Request.parse(abc(), aimless) fails Problem.no_target
}

test "a held patch has to be installed, in effect and wanted" {
  source =
    `{"installed": ["a", "b"], "running": ["a", "c"], "wanted": ["a", "b", "c"], "hold": ["?"]}`
  expect Request.parse(abc(), source.replace("?", "a")).goal.hold == set_of(abc(), "a")
  expect Request.parse(abc(), source.replace("?", "b")) fails Problem.held_not_in_effect("b")
  expect Request.parse(abc(), source.replace("?", "c")) fails Problem.held_not_in_effect("c")
  expect Request.parse(abc(), source.replace("?", "x")) fails catalog.Problem.unknown_patch("x")
  expect Request.parse(
    abc(),
    `{"installed": ["a"], "wanted": [], "hold": ["a"]}`,
  ) fails Problem.held_not_wanted("a")
}

test "get and drop can each be given without the other" {
  expect Request.parse(abc(), `{"installed": [], "get": ["a"]}`).goal == goal_of(abc(), get: "a")
  expect Request.parse(abc(), `{"installed": [], "drop": []}`).goal == goal_of(abc(), drop: "")
  expect Request.parse(
    abc(),
    `{"installed": ["c"], "get": ["a"], "drop": ["b"], "hold": ["c"]}`,
  ).goal == goal_of(abc(), get: "a", drop: "b", hold: "c")
}
