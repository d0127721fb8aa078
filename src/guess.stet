// Guesses a set that gets, drops and keeps what a goal asks, by adding the oldest patches that will
// do. A patch that leads to trouble is ruled out, and the guess starts again. Nothing here is
// trusted: the result may break any rule.
import ./catalog { Catalog, Matrix }
import ./goal { Goal }
import ./machine { Machine }
import ./patch_set { PatchId, PatchSet }
import ./support

// The result has all the patches that are `settled`, and no other that's `ruled_out`. Where it can,
// it makes way for the patches that are `passing`, which are only installed for a while.
pub fn guess_end(
  catalog: Catalog,
  start: Machine,
  goal: Goal,
  settled: PatchSet,
  passing: PatchSet,
  ruled_out: [PatchId],
) -> PatchSet {
  required = goal.required(start)
  var guess = Guess { catalog, start, required, settled, ruled_out: Set.of(ruled_out) }
  loop {
    ruled_out_before = guess.ruled_out.size
    guess.start_again()
    for id in passing.ids { _ = guess.meet_needs(id) }
    guess.fit_matrices()
    guess.resolve_conflicts()
    guess.make_way_for(passing)
    if guess.ruled_out.size == ruled_out_before { return guess.patches() }
  }
}

type Guess {
  catalog: read Catalog,
  start: read Machine,
  required: read PatchSet,
  settled: read PatchSet,
  ruled_out: Set<PatchId>,
  // This keeps the patches that have since been superseded.
  chosen: Set<PatchId> = Set(),
  // These will be chosen once their needs are.
  waiting: Set<PatchId> = Set(),
}

fn Guess.is_replaced(self, id: PatchId) -> Bool {
  @catalog.patch(id).replaced_by.ids.any(newer => @chosen.has(newer))
}

fn Guess.has(self, id: PatchId) -> Bool { @chosen.has(id) and not @is_replaced(id) }

fn Guess.patches(self) -> PatchSet { PatchSet.of(@chosen.keys()).filter(id => @has(id)) }

fn Guess.rule_out(edit self, id: PatchId) {
  if not @settled.has(id) { @ruled_out.add(id) }
}

fn Guess.start_again(edit self) {
  @chosen = Set.of(@settled.ids + @start.installed.ids.filter(id => not @ruled_out.has(id)))
  for id in @required.ids { _ = @provide(id) }
  for id in @patches().ids {
    if not @meet_needs(id) { @rule_out(id) }
  }
}

fn Guess.meet_needs(edit self, id: PatchId) -> Bool {
  for need in @catalog.patch(id).needs {
    if not @provide(need) { return false }
  }

  true
}

// Rolling back comes last, since all that need the patch would have to be taken out for it.
fn Guess.provide(edit self, need: PatchId) -> Bool {
  if @chosen.has(need) or @is_replaced(need) { return true }

  forms = @catalog.forms(need).ids.sorted_by(id => {
    is_rollback = @catalog.patch(id).replaced_by.first_shared(@start.installed) is not none
    (is_rollback, -@catalog.age(id))
  })

  for id in forms {
    if @add(id) { return true }
  }

  false
}

fn Guess.add(edit self, id: PatchId) -> Bool {
  if @ruled_out.has(id) { return false }
  if not @waiting.add(id) { return true }

  has_needs = @meet_needs(id)
  @waiting.swap_remove(id)
  if has_needs { @chosen.add(id) } else { @rule_out(id) }
  has_needs
}

fn Guess.fit_matrices(edit self) {
  loop {
    chosen_before = @chosen.size
    for matrix in @catalog.matrices { @fit(matrix) }
    if @chosen.size == chosen_before { return }
  }
}

// Moves to the combination that loses the least, and then adds the least.
fn Guess.fit(edit self, matrix: Matrix) {
  present = matrix.patches.filter(id => @has(id))
  if matrix.combinations.has(present) or present.ids.any(id => @ruled_out.has(id)) { return }

  open = matrix.combinations.filter(combination => {
    combination.ids.all(id => not @ruled_out.has(id) and not @is_replaced(id))
      and combination.has_all(present.intersection(@settled))
  })

  best = open.min_by(combination => {
    lost = @lost_in(present, combination).ids
    added = combination.difference(present).ids
    (
      lost.count(
        id => @is_required(id) and not @can_be_replaced(id, newer => not matrix.patches.has(newer))
      ),
      lost.size,
      added.size,
      -added.sum(id => @catalog.age(id)),
    )
  }) else return

  for id in @lost_in(present, best).ids { @rule_out(id) }
  for id in best.difference(present).ids { _ = @add(id) }
}

// Returns the patches that the combination neither has nor supersedes.
fn Guess.lost_in(self, present: PatchSet, combination: PatchSet) -> PatchSet {
  present.filter(id => not support.satisfies(@catalog, combination, id))
}

// Of two patches that conflict, it rules out one that has a way around that, or else one that isn't
// required.
fn Guess.resolve_conflicts(edit self) {
  patches = @patches()
  for id in patches.ids {
    for other in @catalog.patch(id).conflicts.intersection(patches).ids {
      if @ruled_out.has(id) or @ruled_out.has(other) { continue }
      @rule_out(if @firmness(id, other) <= @firmness(other, id) { id } else { other })
    }
  }
}

fn Guess.make_way_for(edit self, passing: PatchSet) {
  for id in @patches().ids {
    if passing.ids.any(
      rival => @catalog.are_in_conflict(id, rival) and @has_way_around(id, rival)
    ) {
      @rule_out(id)
    }
  }
}

fn Guess.has_way_around(self, id: PatchId, rival: PatchId) -> Bool {
  @can_be_replaced(id, newer => not @catalog.are_in_conflict(newer, rival))
}

fn Guess.firmness(self, id: PatchId, rival: PatchId) -> (Bool, Bool, Bool) {
  (@settled.has(id), not @has_way_around(id, rival), @is_required(id))
}

fn Guess.can_be_replaced(self, id: PatchId, will_do: fn(PatchId) -> Bool) -> Bool {
  @catalog.patch(id).replaced_by.ids.any(newer => not @ruled_out.has(newer) and will_do(newer))
}

fn Guess.is_required(self, id: PatchId) -> Bool {
  @required.has(id) or @required.ids.any(older => @catalog.patch(older).replaced_by.has(id))
}
