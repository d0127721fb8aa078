import ./helpers { catalog_of, set_of }

fn problem(catalog: Catalog, names: Str) -> Violation? {
  violation(catalog, :whole, set_of(catalog, names))
}

test "a need is met by the patch, or by any that supersedes it" {
  catalog = catalog_of(["a1", "a2 supersedes=a1", "a3 supersedes=a2", "b needs=a2"])
  expect problem(catalog, each("a2 b", "a3 b")) is none
  expect problem(catalog, each("b", "a1 b")) == :missing_need(catalog.find("b"), catalog.find("a2"))
}

test "a conflict isn't passed on to a newer patch" {
  catalog = catalog_of(["a1", "a2 supersedes=a1", "b conflicts=a1"])
  expect problem(catalog, "a1 b") == :conflict(catalog.find("b"), catalog.find("a1"))
  expect problem(catalog, "a2 b") is none
}

test "a patch can't be beside one that supersedes it" {
  catalog = catalog_of(["a1", "a2 supersedes=a1", "a3 supersedes=a2"])
  expect problem(catalog, "a1 a3") == :superseded(catalog.find("a1"), catalog.find("a3"))
}

test "a matrix allows just its combinations, and says nothing of other patches" {
  catalog = catalog_of(["a", "b", "c", "other", "matrix a b c: a | b c"])
  expect problem(catalog, each("a", "b c", "a other")) is none

  names = each("", "b", "a b c")
  expect problem(catalog, "{names} other") == :unlisted_combination(0, set_of(catalog, names))
}

test "a check of a part assumes the best of the other patches" {
  catalog = catalog_of(["a", "b needs=a", "c", "matrix a b c: a b | c"])
  scope = Scope.part(set_of(catalog, "b c"))
  expect violation(catalog, scope, set_of(catalog, "b")) is none
  expect violation(catalog, scope, set_of(catalog, "b c")) is not none
}
