import ./helpers { catalog_of, machine_of, set_of, steps_of }

fn after_steps(catalog: Catalog, installed: Str, steps: Str) -> Machine {
  var machine = Machine.settled(set_of(catalog, installed))
  for step in steps_of(catalog, steps) { machine = machine.take_step(catalog, :whole, step) }
  machine
}

test "installs and removals share a reboot, and other patches don't wait for it" {
  catalog = catalog_of(["a reboot", "b reboot", "c reboot", "live", "stale"])
  steps = "+a +b -c +live -stale"
  expect after_steps(catalog, "c stale", steps) == machine_of(catalog, "a b live", "c live")
  expect after_steps(catalog, "c stale", "{steps} reboot")
    == machine_of(catalog, "a b live", "a b live")
}

test "an old patch stays in effect until its replacement takes over, and doesn't come back" {
  catalog = catalog_of(["a1", "a2 supersedes=a1 reboot", "a3 supersedes=a2"])
  expect after_steps(catalog, "a1", "+a2") == machine_of(catalog, "a2", "a1")
  expect after_steps(catalog, "a2", "+a3") == machine_of(catalog, "a3", "a3")
  expect after_steps(catalog, "a1", "+a3 -a3") == machine_of(catalog, "", "")
}

test "a need has to be in effect first" {
  catalog = catalog_of(["a reboot", "b needs=a reboot"])
  expect after_steps(catalog, "", "+a +b") fails Refusal.needs_first(catalog.find("a"))
  expect after_steps(catalog, "", "+a reboot +b") == machine_of(catalog, "a b", "a")
}

test "a patch may need the one that it replaces, which has to be there still" {
  catalog = catalog_of(["a1 reboot", "a2 needs=a1 supersedes=a1"])
  expect after_steps(catalog, "a1", "+a2") == machine_of(catalog, "a2", "a2")
  expect after_steps(catalog, "a1", "-a1 +a2") fails Refusal.needs_first(catalog.find("a1"))
}

test "a withdrawn patch can be removed, but not installed" {
  catalog = catalog_of(["a withdrawn"])
  expect after_steps(catalog, "a", "-a") == machine_of(catalog, "", "")
  expect after_steps(catalog, "a", "-a +a") fails Refusal.withdrawn
}

test "a reboot is refused while a withdrawn patch is pending" {
  catalog = catalog_of(["a withdrawn reboot"])
  expect machine_of(catalog, "a", "")
    .take_step(catalog, :whole, :reboot) fails Refusal.boots_withdrawn(catalog.find("a"))
  expect after_steps(catalog, "a", "reboot -a reboot") == machine_of(catalog, "", "")
}

test "a step has to change what's installed" {
  catalog = catalog_of(["a"])
  expect after_steps(catalog, "a", "+a") fails Refusal.already_installed
  expect after_steps(catalog, "", "-a") fails Refusal.not_installed
}

test "both what's running and what the next boot would bring have to be supported" {
  catalog = catalog_of(["a reboot", "b conflicts=a", "c conflicts=a reboot"])
  expect after_steps(catalog, "a", "-a +b") fails Refusal.unsupported_now(_)
  expect after_steps(catalog, "a", "+c") fails Refusal.unsupported_at_boot(_)
  expect after_steps(catalog, "a", "-a +c reboot") == machine_of(catalog, "c", "c")
}
