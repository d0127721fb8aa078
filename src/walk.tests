import ./helpers { catalog_of, machine_of, set_of, steps_of }

test "a step is held until each of its obstacles is gone" {
  catalog = catalog_of(["a1", "a2 supersedes=a1", "b conflicts=c", "c needs=a1", "other"])
  hold = set_of(catalog, "other")
  var walk = Walk(catalog, machine_of(catalog, "b other", "b other"), hold)
  install = Step.install(catalog.find("c"))

  for _ in 0..2 { expect walk.try_step(install) == set_of(catalog, "a1 a2 c") }
  expect walk.try_step(:install(catalog.find("a2"))) is none
  expect walk.try_step(install) == set_of(catalog, "b c")
  expect walk.try_step(:remove(catalog.find("b"))) is none
  expect walk.try_step(install) is none
  expect walk.try_step(:remove(catalog.find("other"))) == hold
  expect walk.steps == steps_of(catalog, "+a2 -b +c")
}
