type Small = Int where 0 <= it <= 7

fn set_of(numbers: [Small]) -> PatchSet { PatchSet.of(numbers.map(number => PatchId(number))) }

test "order and repeats make no difference" {
  expect set_of([3, 1, 3, 2]) == set_of([1, 2, 3])
  expect set_of([]) == PatchSet.empty()
}

test "sets agree with plain lists" (left: List<Small>, right: List<Small>, extra: Small) {
  var set = set_of(left)
  other = set_of(right)
  shared = left.filter(number => right.has(number))

  expect set.has(PatchId(extra)) == left.has(extra)
  expect set.has_all(other) == right.all(number => left.has(number))
  expect set.first_shared(other) == set_of(shared).ids.first()
  expect set.union(other) == set_of(left + right)
  expect set.intersection(other) == set_of(shared)
  expect set.difference(other) == set_of(left.filter(number => not right.has(number)))

  set.add(PatchId(extra))
  expect set == set_of(left + [extra])
}
