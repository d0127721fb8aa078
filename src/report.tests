import ./helpers { catalog_of, machine_of, set_of, steps_of }
import ./planner { plan }

fn explanation(lines: [Str], installed: Str, wanted: Str) -> Text {
  catalog = catalog_of(lines)
  found = plan(catalog, machine_of(catalog, installed, installed), set_of(catalog, wanted))
  if found is :blocked(blockage) { blockage_text(catalog, blockage) } else { "" }
}

test "a plan has a line for each step" {
  catalog = catalog_of(["a", "b"])
  expect plan_text(catalog, steps_of(catalog, "+a -b reboot")) == "install a\nremove b\nreboot\n"
  expect plan_text(catalog, []) == ""
}

test "giving up doesn't claim that there's no path" {
  expect gave_up_text(0) == "The search gave up early, so there may or may not be a path."
  expect gave_up_text(2) == gave_up_text(0) + " Any plan takes at least 2 reboots."
}

test "each way for the wanted set to be unsupported" {
  lines = ["a", "b needs=a", "c conflicts=a", "d supersedes=a", "matrix c d: | c | d"]
  lead = "There is no path. The wanted set is unsupported: "
  expect explanation(lines, "", "b") == lead + "b needs a."
  expect explanation(lines, "", "a c") == lead + "c conflicts with a."
  expect explanation(lines, "", "a d") == lead + "a is superseded by d."
  expect explanation(lines, "", "c d") == lead + "matrix m doesn't allow [c, d]."
}

test "a withdrawn stepping stone" {
  lines = ["v1", "v2 supersedes=v1 withdrawn", "v3 supersedes=v2 needs=v2"]
  expect explanation(lines, "v1", "v3") == """
    There is no path. A wanted patch can never be installed:
      can't install v3: it needs v2 installed and in effect first
      can't install v2: it's withdrawn
    There would be a path but for the withdrawal of [v2].
    """
}

test "a withdrawn patch that's in the way, and can't be put back" {
  lines = ["keep withdrawn", "v1 conflicts=keep", "v2 supersedes=v1 needs=v1"]
  expect explanation(lines, "keep", "keep v2") == """
    There is no path.
    The way is blocked among these patches: [keep, v1, v2].
    The nearest that they can get to what's wanted is [keep], and from there:
      can't install v2: it needs v1 installed and in effect first
      can't install v1: the machine would be unsupported, as v1 conflicts with keep
    There would be a path but for the withdrawal of [keep].
    """
}

test "two patches that are only supported together" {
  expect explanation(["a reboot", "b", "matrix a b: | a b"], "", "a b") == """
    There is no path.
    The way is blocked among these patches: [a, b].
    The nearest that they can get to what's wanted is [], and from there:
      can't install a: the next boot would be unsupported, as matrix m doesn't allow [a]
      can't install b: the machine would be unsupported, as matrix m doesn't allow [b]
    """
}

test "a machine that one step can't repair" {
  expect explanation(["a reboot", "b conflicts=a reboot"], "a b", "a") == """
    There is no path.
    The machine is unsupported already: b conflicts with a.
    A plan would have to repair that with its first step.
    The way is blocked among these patches: [a, b].
    The nearest that they can get to what's wanted is [a, b], and from there:
      can't remove b: the machine would be unsupported, as b conflicts with a
    """
}

// The matrix lets the machine get to [a] by way of the shim, but the shim can't be installed.
test "a nearest state that other rules forbid isn't said to be in reach" {
  matrix = "matrix v1 shim a b c: v1 | v1 shim | shim | shim a | a | a b c"
  lines = ["tool withdrawn", "v1", "shim needs=tool", "a", "b", "c", matrix]
  expect explanation(lines, "v1", "a").starts_with("There is no path.")
  expect explanation(lines, "v1", "a b c") == """
    There is no path.
    The way is blocked among these patches: [v1, shim, a, b, c].
    By the rules among them alone, the nearest they get to what's wanted is [a], and from there:
      can't install b: the machine would be unsupported, as matrix m doesn't allow [a, b]
      can't install c: the machine would be unsupported, as matrix m doesn't allow [a, c]
    """
}
