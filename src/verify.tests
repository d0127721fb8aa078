import ./helpers { catalog_of, goal_of, machine_of, set_of, steps_of }
import ./search { Budget, search }
import ./timetable { timetable_for }

fn chain() -> Catalog {
  catalog_of(["a reboot", "b needs=a reboot", "c", "d supersedes=c"])
}

fn replays(steps: Str) -> Bool {
  catalog = chain()
  is_plan(catalog, machine_of(catalog, "", ""), goal_of(catalog, "a b"), steps_of(catalog, steps))
}

test "a plan has to keep the rules, and end with just the wanted patches in effect" {
  expect replays("+a reboot +b reboot")
  expect not replays(each("", "+a +b reboot", "+a reboot +b", "+a +c reboot +b reboot"))
}

// Searches some of the patches, drops the state at one position, and checks a bound with the rest.
fn shows(names: Str, bound: Int?, dropped: Int? = none) -> Bool {
  catalog = chain()
  start = machine_of(catalog, "", "")
  wanted = goal_of(catalog, "a b")
  patches = set_of(catalog, names)
  var budget = Budget { tries_left: 9999 }
  var reached = search(catalog, patches, start, wanted, edit budget).reached
  if dropped is some(at) { reached.swap_remove(copy reached.key_at(at)) }
  search_shows_bound(catalog, start, wanted, patches, reached, bound)
}

test "a search shows its own bound, and no higher one" {
  expect shows("a", 1) and not shows("a", 2)
  expect shows("a b", 2) and not shows("a b", 3) and not shows("a b", none)
}

test "a search that missed a state shows nothing" { expect not shows("a b", 2, each(0..4)) }

test "a search that left out a superseding patch shows nothing" {
  expect not shows("a c", 1) and shows("a c d", 1)
}

test "a timetable shows its own bound, but not if it's late or lacks a patch" {
  catalog = chain()
  start = machine_of(catalog, "", "")
  wanted = goal_of(catalog, "a b")
  var timetable = timetable_for(catalog, start)
  expect timetable_shows_bound(catalog, start, wanted, timetable, 2)
  expect not timetable_shows_bound(catalog, start, wanted, timetable, 3)

  id = catalog.find(each("a", "b"))
  timetable[id] = 3
  expect not timetable_shows_bound(catalog, start, wanted, timetable, 3)
  timetable.swap_remove(id)
  expect not timetable_shows_bound(catalog, start, wanted, timetable, none)
}
