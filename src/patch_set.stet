// Sets of patches.

// A patch's position in its catalog.
pub type PatchId = distinct Int

// The ids are kept in order, so that equal sets have one form, and a set can be a Map's key.
pub type PatchSet { pub readonly ids: List<PatchId> }
  claim every j in 0..@ids.size {
    every i in 0..j { @ids[i] < @ids[j] }
  }

pub fn PatchSet.empty() -> PatchSet {
  claim result.ids.size == 0

  PatchSet { ids: [] }
}

pub fn PatchSet.of(ids: [PatchId]) -> PatchSet {
  claim every id: PatchId { result.ids.has(id) == ids.has(id) }

  var sorted = ids.sorted()
  sorted.dedup()
  PatchSet { ids: sorted }
}

pub proof fn has_one_form(left: PatchSet, right: PatchSet) {
  claim if every id: PatchId { left.ids.has(id) == right.ids.has(id) } { left == right }

  if every id: PatchId { left.ids.has(id) == right.ids.has(id) } {
    same_members_sorted(left.ids, right.ids, (a, b) => a < b)
  }
}

pub fn PatchSet.has(self, id: PatchId) -> Bool {
  claim result == @ids.has(id)

  at = @ids.partition_point(member => member < id)
  at < @ids.size and @ids[at] == id
}

pub fn PatchSet.has_all(self, other: PatchSet) -> Bool { other.ids.all(id => @has(id)) }

pub fn PatchSet.is_same(self, other: PatchSet) -> Bool { @has_all(other) and other.has_all(self) }

// Returns a patch that's in both sets. It takes time by the size of the smaller one.
pub fn PatchSet.first_shared(self, other: PatchSet) -> PatchId? {
  claim (result is none) == every id in @ids { not other.ids.has(id) }
  claim if result is some(id) { @ids.has(id) and other.ids.has(id) }

  if @ids.size <= other.ids.size {
    @ids.first_where(id => other.has(id))
  } else {
    other.ids.first_where(id => @has(id))
  }
}

pub fn PatchSet.add(edit self, id: PatchId) {
  claim every other: PatchId { @ids.has(other) == (other == id or (old @ids).has(other)) }

  at = @ids.partition_point(member => member < id)
  if at == @ids.size or @ids[at] != id { @ids.insert(at, id) }
}

pub fn PatchSet.filter(self, keep: pure fn(PatchId) -> Bool) -> PatchSet {
  claim every id: PatchId { result.ids.has(id) == (@ids.has(id) and keep(id)) }

  PatchSet { ids: @ids.filter(keep) }
}

pub fn PatchSet.union(self, other: PatchSet) -> PatchSet { PatchSet.of(@ids + other.ids) }

// It takes time by the size of the smaller set.
pub fn PatchSet.intersection(self, other: PatchSet) -> PatchSet {
  claim every id: PatchId { result.ids.has(id) == (@ids.has(id) and other.ids.has(id)) }

  if @ids.size <= other.ids.size {
    @filter(id => other.has(id))
  } else {
    other.filter(id => @has(id))
  }
}

pub fn PatchSet.difference(self, other: PatchSet) -> PatchSet { @filter(id => not other.has(id)) }
