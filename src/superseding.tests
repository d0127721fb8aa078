import ./helpers { catalog_of, set_of }

test "superseding follows every chain, in whatever order the patches are listed" {
  catalog = catalog_of([
    "left supersedes=base",
    "top supersedes=right,left,left",
    "base",
    "right supersedes=base",
    "lone",
  ])
  expect catalog.patches.map(patch => copy patch.replaced_by)
    == ["top", "", "left right top", "top", ""].map(names => set_of(catalog, names))
}
