// Finds patches by their names.
import ./catalog { Name, Problem }
import ./input_meaning { are_known, has_no_repeat, stands_for }
import ./patch_set { PatchId, PatchSet }

// A patch's id is the position of its name.
pub type NameIndex { pub readonly names: List<Name>, ids: Map<Text, PatchId> }
  claim every at, name in @names { @ids.get(name) == PatchId(at) }
  claim every name, id in @ids { 0 <= Int(id) < @names.size and @names[Int(id)] == name }

pub fn NameIndex.new(take names: List<Name>) -> NameIndex {
  claim succeeds == has_no_repeat(old names)
  claim if succeeds { result.names == old names }

  var ids = Map<Text, PatchId>()
  for at, name in names {
    invariant every done in 0..at { ids.get(names[done]) == PatchId(done) }
    invariant every known, id in ids { 0 <= Int(id) < at and names[Int(id)] == known }

    if ids.has(name) { fail Problem.listed_twice(name) }
    ids[name] = PatchId(at)
  }

  NameIndex { names, ids }
}

pub fn NameIndex.find(self, name: Str) -> PatchId {
  claim succeeds == any known in @names { known == name }
  claim if succeeds {
    0 <= Int(result) < @names.size and @names[Int(result)] == name
  }

  @ids.get(name) else fail Problem.unknown_patch(name)
}

pub fn NameIndex.find_all(self, names: [Name]) -> PatchSet {
  claim succeeds == are_known(@names, names)
  claim if succeeds { stands_for(@names, names, result.ids) }

  PatchSet.of(names.map(name => @find(name)))
}
