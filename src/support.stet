// Decides whether a set of patches is supported.
import ./blockage_meaning { violates }
import ./catalog { Catalog, Matrix }
import ./meaning
import ./patch_set { PatchId, PatchSet }

// The patches that a check looks at. A check of a part assumes the best of all the others, so
// whatever it refuses is refused whichever of those the machine has.
pub type Scope = whole | part(PatchSet)

pub fn Scope.has(self, id: PatchId) -> Bool {
  claim result == @covers(id)

  match self {
    :whole => true
    :part(patches) => patches.has(id)
  }
}

pub spec fn Scope.covers(self, id: PatchId) -> Bool {
  match self {
    :whole => true
    :part(patches) => patches.ids.has(id)
  }
}

// Why a set of patches isn't supported.
pub type Violation =
  | missing_need(patch: PatchId, need: PatchId)
  | conflict(patch: PatchId, other: PatchId)
  | superseded(patch: PatchId, newer: PatchId)
  | unlisted_combination(matrix: Size, combination: PatchSet)

// Returns the patches that the broken rule is about.
pub fn Violation.patches(self, catalog: Catalog) -> List<PatchId> {
  match self {
    :missing_need(id, other) | :conflict(id, other) | :superseded(id, other) => [id, other]
    :unlisted_combination(matrix, _) => catalog.matrices[matrix].patches.ids
  }
}

// Returns a violation for each patch and each matrix that has one.
pub fn violations(catalog: Catalog, set: PatchSet) -> List<Violation> {
  claim if result.size == 0 { meaning.is_supported(catalog, set.ids) }

  var found = set.ids.filter_map(id => violation_by(catalog, :whole, set, id))
  for at, matrix in catalog.matrices {
    if not fits(matrix, :whole, set) {
      found.push(:unlisted_combination(at, set.intersection(matrix.patches)))
    }
  }

  found
}

pub fn violation(catalog: Catalog, scope: Scope, set: PatchSet) -> Violation? {
  claim (result is none) == is_supported_in(catalog, scope, set.ids)
  claim if result is some(found) { violates(catalog, set.ids, found) }

  for id in set.ids {
    if violation_by(catalog, scope, set, id) is some(found) { return found }
  }

  at = try catalog.matrices.find_where(matrix => not fits(matrix, scope, set))
  :unlisted_combination(at, set.filter(id => catalog.matrices[at].patches.has(id)))
}

fn violation_by(catalog: Catalog, scope: Scope, set: PatchSet, id: PatchId) -> Violation? {
  claim (result is none) == is_at_home_in(catalog, scope, set.ids, id)
  claim if set.ids.has(id) and result is some(found) { violates(catalog, set.ids, found) }

  patch = catalog.patch(id)
  if unmet_need(catalog, scope, set, id) is some(need) { return :missing_need(id, need) }
  if set.first_shared(patch.conflicts) is some(other) { return :conflict(id, other) }
  if set.first_shared(patch.replaced_by) is some(newer) { return :superseded(id, newer) }
  none
}

// Returns a patch that `id` needs, and that the set has neither itself nor in a newer form.
pub fn unmet_need(catalog: Catalog, scope: Scope, set: PatchSet, id: PatchId) -> PatchId? {
  claim (result is none) == meets_needs_in(catalog, scope, set.ids, id)
  claim if result is some(need) {
    meaning.needs(catalog, id, need)
      and scope.covers(need)
      and not meaning.satisfies(catalog, set.ids, need)
  }

  catalog.patch(id).needs.first_where(need => scope.has(need) and not satisfies(catalog, set, need))
}

pub fn satisfies(catalog: Catalog, set: PatchSet, need: PatchId) -> Bool {
  claim result == meaning.satisfies(catalog, set.ids, need)

  set.has(need) or set.first_shared(catalog.patch(need).replaced_by) is not none
}

fn fits(matrix: Matrix, scope: Scope, set: PatchSet) -> Bool {
  claim result == fits_in(matrix, scope, set.ids)

  present = matrix.patches.ids.filter(id => set.has(id))
  matrix.combinations.any(combination => {
    present.all(id => combination.has(id))
      and combination.ids.all(id => set.has(id) or not scope.has(id))
  })
}

// These are the definitions of meaning.stet, less what they ask of patches outside the scope.

pub spec fn is_supported_in(catalog: Catalog, scope: Scope, set: [PatchId]) -> Bool {
  (every id in set { is_at_home_in(catalog, scope, set, id) })
    and every matrix in catalog.matrices { fits_in(matrix, scope, set) }
}

pub spec fn is_at_home_in(catalog: Catalog, scope: Scope, set: [PatchId], id: PatchId) -> Bool {
  meaning.is_listed(catalog, id)
    and meets_needs_in(catalog, scope, set, id)
    and every other in set {
      not meaning.conflicts(catalog, id, other) and not meaning.supersedes(catalog, other, id)
    }
}

pub spec fn meets_needs_in(catalog: Catalog, scope: Scope, set: [PatchId], id: PatchId) -> Bool {
  every need: PatchId {
    if meaning.needs(catalog, id, need) and scope.covers(need) {
      meaning.satisfies(catalog, set, need)
    }
  }
}

pub spec fn fits_in(matrix: Matrix, scope: Scope, set: [PatchId]) -> Bool {
  any combination in matrix.combinations {
    (every id in combination.ids {
      if scope.covers(id) { set.has(id) }
    })
      and every id in set {
        if matrix.patches.ids.has(id) { combination.ids.has(id) }
      }
  }
}

pub proof fn order_is_ignored(catalog: Catalog, scope: Scope, left: [PatchId], right: [PatchId]) {
  require meaning.has_same(left, right)
  claim is_supported_in(catalog, scope, left) == is_supported_in(catalog, scope, right)

  // Each half of the definition is taken alone, which keeps the proof's search short.
  prove every id: PatchId {
    is_at_home_in(catalog, scope, left, id) == is_at_home_in(catalog, scope, right, id)
  } by {
    home_ignores_order(catalog, scope, left, right, id)
  }

  // This is the other half.
  prove every matrix in catalog.matrices {
    fits_in(matrix, scope, left) == fits_in(matrix, scope, right)
  }
}

proof fn home_ignores_order(
  catalog: Catalog,
  scope: Scope,
  left: [PatchId],
  right: [PatchId],
  id: PatchId,
) {
  require meaning.has_same(left, right)
  claim is_at_home_in(catalog, scope, left, id) == is_at_home_in(catalog, scope, right, id)
}

pub proof fn violations_ignore_order(
  catalog: Catalog,
  left: [PatchId],
  right: [PatchId],
  found: Violation,
) {
  require meaning.has_same(left, right)
  claim if violates(catalog, left, found) { violates(catalog, right, found) }
}
