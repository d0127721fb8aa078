import ./helpers { catalog_of, set_of }

const sample = `
  {
    "patches": [
      {"name": "kernel-3", "supersedes": ["kernel-2"], "needs": ["loader"], "reboot": true},
      {"name": "kernel-1", "reboot": true},
      {"name": "kernel-2", "supersedes": ["kernel-1"], "withdrawn": true},
      {"name": "loader", "conflicts": ["kernel-1"]}
    ],
    "supported": [
      {"name": "boot", "patches": ["kernel-3", "loader"], "combinations": [[], ["loader"]]}
    ]
  }
  `

fn parse_patches(patches: Str) -> Catalog { Catalog.parse("\{\"patches\": [{patches}]}") }

test "every field is read, and a name may be used before it's listed" {
  catalog = Catalog.parse(sample)
  loader = catalog.find_all(["loader"])
  expect catalog.patch(catalog.find("kernel-3")) == Patch {
    name: "kernel-3",
    needs: loader.ids,
    conflicts: PatchSet.empty(),
    replaced_by: PatchSet.empty(),
    needs_reboot: true,
    is_withdrawn: false,
  }

  expect catalog.patch(catalog.find("kernel-2")).is_withdrawn
  expect catalog.patch(catalog.find("loader")).conflicts == catalog.find_all(["kernel-1"])

  patches = catalog.find_all(["loader", "kernel-3"])
  combinations: List<PatchSet> = [PatchSet.empty(), loader]
  expect catalog.matrices == [Matrix { name: "boot", patches, combinations }]
}

test "superseding carries through other patches, even withdrawn ones" {
  catalog = Catalog.parse(sample)
  expect catalog.patch(catalog.find("kernel-1")).replaced_by
    == catalog.find_all(["kernel-2", "kernel-3"])
}

test "a patch is older than each that supersedes it, directly or not" {
  catalog = catalog_of(["v3 supersedes=v2", "v1", "v2 supersedes=v1", "other"])
  expect catalog.ids().map(id => catalog.age(id)) == [0, 2, 1, 0]
  expect catalog.older_than(catalog.find("v3")) == set_of(catalog, "v1 v2").ids
}

test "an unknown name is refused wherever it's used" {
  field = each("needs", "conflicts", "supersedes")
  expect parse_patches("\{\"name\": \"a\", \"{field}\": [\"b\"]}") fails Problem.unknown_patch("b")
}

test "a catalog that contradicts itself is refused" {
  expect parse_patches(`{"name": "a"}, {"name": "a"}`) fails Problem.listed_twice("a")
  expect parse_patches(`{"name": "a", "conflicts": ["a"]}`) fails Problem.conflicts_with_itself("a")
  expect parse_patches(`{"name": "a", "supersedes": ["a"]}`) fails Problem.supersedes_itself("a")
  expect parse_patches(
    `{"name": "a", "supersedes": ["b"]}, {"name": "b", "supersedes": ["a"]}`
  ) fails Problem.supersedes_itself("a")
  expect Catalog.parse(sample.replace(`[[], `, `[["kernel-1"], `)) fails Problem.outside_matrix(
    "kernel-1",
    "boot",
  )
}

test "each contradiction is put into words" {
  expect "{Problem.supersedes_itself("a")}" == "a supersedes itself, directly or through others"
  expect "{Problem.conflicts_with_itself("a")}" == "a conflicts with itself"
  expect "{Problem.outside_matrix("a", "m")}" == "matrix m combines a, but doesn't list it"
}

test "a misspelled field is refused" {
  expect parse_patches(`{"name": "a", "withdrawm": true}`) fails json.Error { .. }
}

test "a field that's repeated, null or of the wrong kind isn't taken for false" {
  value = each(`true, "withdrawn": false`, "null", `"true"`, "1")
  expect parse_patches("\{\"name\": \"a\", \"withdrawn\": {value}}") fails json.Error { .. }
}

test "a name is one word" {
  name = each("", "a b", `a\nreboot`, `a\u001b`)
  expect parse_patches("\{\"name\": \"{name}\"}") fails json.Error { path: "patches[0].name", .. }
}

test "a list that's null is refused" {
  field = each("needs", "conflicts", "supersedes")
  expect parse_patches("\{\"name\": \"a\", \"{field}\": null}") fails json.Error { .. }
  expect Catalog.parse(`{"patches": [], "supported": null}`) fails json.Error { .. }
}
