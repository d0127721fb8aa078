import ./helpers { catalog_of, goal_of, machine_of }

test "each patch is due once its needs are, in any form" {
  catalog = catalog_of([
    "app needs=lib1",
    "lib1 withdrawn",
    "lib2 supersedes=lib1 needs=base reboot",
    "base reboot",
    "staged reboot needs=base",
    "recalled withdrawn reboot",
    "kept withdrawn",
    "loop needs=loop",
  ])
  start = machine_of(catalog, "staged recalled kept", "kept")
  timetable = timetable_for(catalog, start)
  expect catalog.ids().map(id => timetable.get(id) else -1) == [2, -1, 2, 1, 1, -1, 0, -1]
  expect reboots_for(catalog, start, goal_of(catalog, ""), timetable) == 0
  expect reboots_for(catalog, start, goal_of(catalog, "app base"), timetable) == 2
  expect reboots_for(catalog, start, goal_of(catalog, "app lib1"), timetable) is none
}
