// The catalog: which patches there are, how they relate, and which combinations are supported.
part proofs/catalog

import json { Json }
import ./blockage_meaning { has_same_rules }
import ./input_meaning {
  are_known, is_as_written, is_matrix_as_written, is_patch_as_written, is_sound, is_sound_matrix,
  is_sound_patch, stands_for,
}
import ./meaning
import ./name_index { NameIndex }
import ./part_meaning { is_closed }
import ./patch_set { PatchId, PatchSet }
import ./superseding { all_superseders }

// A name is one word, so that it can't be mistaken for more than one thing in a printed plan.
pub type Name = Text where is_word(it), "must be one word, with no spaces or control characters"

fn is_word(text: Str) -> Bool {
  claim if result { not text.bytes.has('\n') }

  not text.is_empty() and text.char_list().all(c => not c.is_space() and not c.is_unsafe_to_print())
}

// A catalog as its author writes it, in which patches go by name.
pub data Listing is Json { patches: List<ListedPatch>, supported: List<ListedMatrix> = [] }

pub data ListedPatch {
  name: Name,
  needs: List<Name> = [],
  conflicts: List<Name> = [],
  supersedes: List<Name> = [],
  reboot: Bool = false,
  withdrawn: Bool = false,
}

pub data ListedMatrix { name: Name, patches: List<Name>, combinations: List<List<Name>> }

pub data Patch {
  name: Name,
  needs: List<PatchId>,
  conflicts: PatchSet,
  // All that supersede this patch, whether directly or through others.
  replaced_by: PatchSet,
  // Whether installing or removing this patch takes effect only at the next reboot.
  needs_reboot: Bool,
  is_withdrawn: Bool,
}

// A support matrix. Of its patches, a machine has to have exactly one of the combinations.
pub data Matrix { name: Text, patches: PatchSet, combinations: List<PatchSet> }

pub spec fn Matrix.combines_its_own(self) -> Bool {
  every combination in @combinations {
    every id in combination.ids { @patches.ids.has(id) }
  }
}

pub type Catalog {
  pub readonly patches: List<Patch>,
  pub readonly matrices: List<Matrix>,
  index: NameIndex,
}
  claim @index.names == @patches.map(patch => patch.name)
  claim is_transitive(@patches)
  claim every matrix in @matrices { matrix.combines_its_own() }

pub type Problem =
  | unknown_patch(name: Text)
  | listed_twice(name: Text)
  | supersedes_itself(name: Text)
  | conflicts_with_itself(name: Text)
  | outside_matrix(name: Text, matrix: Text)

Problem is Shown {
  fn text(self) -> Text {
    match self {
      :unknown_patch(name) => "the catalog has no patch named {name}"
      :listed_twice(name) => "{name} is listed twice"
      :supersedes_itself(name) => "{name} supersedes itself, directly or through others"
      :conflicts_with_itself(name) => "{name} conflicts with itself"
      :outside_matrix(name, matrix) => "matrix {matrix} combines {name}, but doesn't list it"
    }
  }
}

// An unknown field is refused, since a misspelled "withdrawn" would let a bad patch through.
pub fn Catalog.parse(source: [u8]) -> Catalog {
  claim if succeeds { input_meaning.describes_catalog(source, result) }
  claim every listing: Listing {
    if input_meaning.is_json_for(source, listing) { succeeds == is_sound(listing) }
  }

  Catalog.new(json.decode_strict<Listing>(source))
}

pub fn Catalog.new(listing: Listing) -> Catalog {
  claim succeeds == is_sound(listing)
  claim if succeeds { is_as_written(listing, result) }

  index = NameIndex(listing.patches.map(listed => copy listed.name))
  var patches = List<Patch>()
  for at, replaced_by in take all_superseders(index, listing.patches) {
    invariant patches.size == at
    invariant every done in 0..at {
      is_sound_patch(listing.patches, done)
        and is_patch_as_written(listing.patches, done, patches[done])
    }

    listed = listing.patches[at]
    if listed.conflicts.has(listed.name) { fail Problem.conflicts_with_itself(listed.name) }
    if replaced_by.has(PatchId(at)) { fail Problem.supersedes_itself(listed.name) }

    patches.push(Patch {
      name: listed.name,
      needs: index.find_all(listed.needs).ids,
      conflicts: index.find_all(listed.conflicts),
      replaced_by,
      needs_reboot: listed.reboot,
      is_withdrawn: listed.withdrawn,
    })
  }

  proof written_is_transitive(listing.patches, patches)
  matrices = listing.supported.map(listed => resolve(index, listed))
  Catalog { patches, matrices, index }
}

fn resolve(index: NameIndex, listed: ListedMatrix) -> Matrix {
  claim succeeds == is_sound_matrix(index.names, listed)
  claim if succeeds { is_matrix_as_written(index.names, listed, result) }
  claim if succeeds { result.combines_its_own() }

  patches = index.find_all(listed.patches)
  for combination in listed.combinations {
    if combination.first_where(name => not patches.has(index.find(name))) is some(name) {
      fail Problem.outside_matrix(name, listed.name)
    }
  }

  combinations = listed.combinations.map(names => index.find_all(names))
  Matrix { name: listed.name, patches, combinations }
}

// This is only for explaining a block. A plan for the result may install withdrawn patches.
internal fn Catalog.ignoring_withdrawals(self) -> Catalog {
  claim has_same_rules(self, result)
  claim every patch in result.patches { not patch.is_withdrawn }

  Catalog { ..self, patches: @patches.map(patch => Patch { ..patch, is_withdrawn: false }) }
}

pub fn Catalog.find(self, name: Str) -> PatchId { @index.find(name) }

pub fn Catalog.find_all(self, names: [Name]) -> PatchSet {
  claim succeeds == are_known(@names(), names)
  claim if succeeds { stands_for(@names(), names, result.ids) }

  @index.find_all(names)
}

pub spec fn Catalog.names(self) -> [Name] { @patches.map(patch => patch.name) }

pub fn Catalog.ids(self) -> List<PatchId> {
  claim every id: PatchId { result.has(id) == (0 <= Int(id) < @patches.size) }

  List.filled_by(@patches.size, at => PatchId(at))
}

pub fn Catalog.ids_where(self, keep: pure fn(Patch) -> Bool) -> List<PatchId> {
  claim every id: PatchId {
    result.has(id) == (0 <= Int(id) < @patches.size and keep(@patches[Int(id)]))
  }

  var found = List<PatchId>()
  for at, patch in @patches {
    if keep(patch) { found.push(PatchId(at)) }
  }

  found
}

// Returns these patches and all that supersede them. No step on any other patch can change those.
pub fn Catalog.with_superseders(self, ids: [PatchId]) -> PatchSet {
  claim is_closed(self, result)
  claim every id in ids { result.ids.has(id) }

  // The oldest go first, so that a long chain of versions is gone through just once.
  oldest_first = ids.sorted_by(id => -@age(id))
  var all = Set<PatchId>()
  for at, id in oldest_first {
    invariant every done in oldest_first[..at] { all.has(done) }
    invariant every older: PatchId {
      every newer: PatchId {
        if all.has(older) and meaning.supersedes(self, newer, older) { all.has(newer) }
      }
    }

    if all.add(id) { all.extend(@patch(id).replaced_by.ids) }
  }

  PatchSet.of(all.keys())
}

// Returns the patch and all that supersede it, each of which meets a need for it.
pub fn Catalog.forms(self, id: PatchId) -> PatchSet {
  claim every form: PatchId {
    result.ids.has(form) == (form == id or meaning.supersedes(self, form, id))
  }

  var forms = copy @patch(id).replaced_by
  forms.add(id)
  forms
}

// Returns all that the patch supersedes. It looks through the whole catalog.
internal fn Catalog.older_than(self, id: PatchId) -> List<PatchId> {
  claim every older: PatchId { result.has(older) == meaning.supersedes(self, id, older) }

  @ids_where(patch => patch.replaced_by.has(id))
}

// A catalog has no dates, so a patch's age is how many supersede it. That's always more than for
// any one of those, since whatever supersedes the newer patch supersedes the older one too.
internal fn Catalog.age(self, id: PatchId) -> Int { @patch(id).replaced_by.ids.size }

// A conflict counts whichever of the two patches lists it.
pub fn Catalog.are_in_conflict(self, id: PatchId, other: PatchId) -> Bool {
  claim result == (meaning.conflicts(self, id, other) or meaning.conflicts(self, other, id))

  @patch(id).conflicts.has(other) or @patch(other).conflicts.has(id)
}

// The id has to come from this catalog.
pub fn Catalog.patch(self, id: PatchId) -> read Patch { @patches[Int(id)] }

pub fn Catalog.name(self, id: PatchId) -> Str { @patch(id).name }
