// Works out what follows from a request to get and drop: which other patches every end has, and
// which it lacks. Without that, a search would have to take in the whole chain of needs from the
// request to a fault. Each demand keeps its reason, so that a block can be traced to the request.
part proofs/demands

import ./blockage_meaning {
  all_conflict, all_need, always_ends_with, are_true, is_choice, is_held_end, is_true, keeps_apart,
  never_ends_with, spells_out,
}
import ./catalog { Catalog, Matrix }
import ./goal { Goal, held_patches_stay, is_required }
import ./machine { Machine, Step }
import ./meaning {
  State, has_nothing_spare, is_plan, never_goes_too_far, takes_at_least, with_swap,
}
import ./patch_set { PatchId, PatchSet }
import ./support

pub type Demand =
  // The patch, or one that supersedes it, has to be there at the end.
  | required(patch: PatchId, why: WhyRequired)
  // The patch can't be there at the end.
  | barred(patch: PatchId, why: WhyBarred)

pub type WhyRequired = asked_for | kept | needed_by(Choice)

pub type WhyBarred =
  | dropped
  | replaces_held(held: PatchId)
  | lacks_need(need: PatchId)
  | conflicts_with(Choice)
  | never_combined(matrix: Size, choice: Choice)

// A required patch, and those that could still stand for it.
pub data Choice { patch: PatchId, options: PatchSet }

pub type Demands {
  pub readonly catalog: read Catalog,
  pub readonly start: read Machine,
  pub readonly goal: read Goal,
  pub readonly required: Map<PatchId, WhyRequired> = Map(),
  pub readonly barred: Map<PatchId, WhyBarred> = Map(),
}
  claim every id, why in @required { is_true(@catalog, @start.state(), @goal, :required(id, why)) }
  claim every id, why in @barred { is_true(@catalog, @start.state(), @goal, :barred(id, why)) }

// A wanted set leaves nothing to work out, so it has no demands.
pub fn Demands.new(catalog: Catalog, start: Machine, goal: Goal) -> Demands {
  claim result.is_for(catalog, start, goal)

  var demands = Demands { catalog, start, goal }
  :changes(get, drop) = goal.target else return demands

  for id in get.ids { demands.call_for(id, :asked_for) }
  for id in start.installed.difference(drop).ids { demands.call_for(id, :kept) }
  for id in drop.ids { demands.bar(id, :dropped) }
  for held in goal.hold.ids {
    for id in catalog.patch(held).replaced_by.ids { demands.bar(id, :replaces_held(held)) }
  }

  demands.deduce()
  demands
}

pub spec fn Demands.is_for(self, catalog: Catalog, start: Machine, goal: Goal) -> Bool {
  identical(@catalog, catalog) and @start == start and @goal == goal
}

// Returns a goal with the same plans, in which every demand is spelled out.
pub fn Demands.aim(self) -> Goal {
  claim spells_out(@catalog, @start.state(), @goal, result)

  :changes(_, drop) = @goal.target else return @goal
  required = @goal.required(@start).union(PatchSet.of(@required.keys()))
  barred = drop.union(PatchSet.of(@barred.keys()))
  prove every id in required.ids { is_required(@start.state(), @goal, id) or @required.has(id) }
  prove every id in barred.ids { drop.ids.has(id) or @barred.has(id) }
  aim = Goal { target: :changes(required, barred), hold: @goal.hold }
  proof demands_spell_out(@catalog, @start.state(), @goal, aim)
  aim
}

fn Demands.call_for(edit self, id: PatchId, why: WhyRequired) {
  proved require is_true(@catalog, @start.state(), @goal, :required(id, why))
  claim @is_for(old @catalog, old @start, old @goal)

  if not @required.has(id) { @required[id] = why }
}

fn Demands.bar(edit self, id: PatchId, why: WhyBarred) {
  proved require is_true(@catalog, @start.state(), @goal, :barred(id, why))
  claim @is_for(old @catalog, old @start, old @goal)

  if not @barred.has(id) { @barred[id] = why }
}

// Stops once a required patch has no option left, since anything would follow from that.
fn Demands.deduce(edit self) {
  claim @is_for(old @catalog, old @start, old @goal)

  var options_seen = Map<PatchId, Int>()
  loop {
    barred_before = @barred.size
    var at = 0
    while at < @required.size {
      choice = @choice_for(@required.key_at(at))
      at += 1
      if choice.options.ids.is_empty() { return }
      if options_seen.get(choice.patch) == choice.options.ids.size { continue }
      options_seen[choice.patch] = choice.options.ids.size
      @follow(choice)
    }

    @bar_unmet_needs()
    if @barred.size == barred_before { return }
  }
}

fn Demands.choice_for(self, patch: PatchId) -> Choice {
  proved require @required.has(patch)
  claim is_choice(@catalog, @start.state(), @goal, result)

  Choice { patch, options: @catalog.forms(patch).filter(id => not @barred.has(id)) }
}

// Adds what holds whichever option is taken.
fn Demands.follow(edit self, choice: Choice) {
  proved require is_choice(@catalog, @start.state(), @goal, choice), @goal.target is :changes(_, _)
  claim @is_for(old @catalog, old @start, old @goal)

  for id in shared_needs(@catalog, choice.options) {
    proof need_is_required(@catalog, @start.state(), @goal, choice, id)
    @call_for(id, :needed_by(copy choice))
  }

  for id in shared_conflicts(@catalog, choice.options) { @bar(id, :conflicts_with(copy choice)) }

  for at in 0..@catalog.matrices.size {
    for id in never_combined(@catalog.matrices[at], choice.options) {
      proof uncombined_is_barred(@catalog, @start.state(), @goal, choice, at, id)
      @bar(id, :never_combined(at, copy choice))
    }
  }
}

fn Demands.bar_unmet_needs(edit self) {
  claim @is_for(old @catalog, old @start, old @goal)

  for id in @catalog.ids() {
    need = @catalog.patch(id).needs.first_where(need => @bars_every_form(need)) else continue
    proof unmet_is_barred(@catalog, @start.state(), @goal, id, need)
    @bar(id, :lacks_need(need))
  }
}

fn Demands.bars_every_form(self, id: PatchId) -> Bool {
  claim if result {
    @barred.has(id) and every form: PatchId {
      if meaning.supersedes(@catalog, form, id) { @barred.has(form) }
    }
  }

  @barred.has(id) and @catalog.patch(id).replaced_by.ids.all(newer => @barred.has(newer))
}

// Returns the patches that each option needs, or needs a newer form of.
fn shared_needs(catalog: Catalog, options: PatchSet) -> List<PatchId> {
  claim every id in result { all_need(catalog, options.ids, id) }

  named = PatchSet.of(options.ids.flat_map(option => copy catalog.patch(option).needs))
  named.ids.filter(id => {
    options.ids.all(option => {
      catalog.patch(option).needs.any(need => need == id or catalog.patch(id).replaced_by.has(need))
    }) and not support.satisfies(catalog, options, id)
  })
}

fn shared_conflicts(catalog: Catalog, options: PatchSet) -> List<PatchId> {
  claim every id in result { all_conflict(catalog, options.ids, id) }

  catalog.ids().filter(id => options.ids.all(option => catalog.are_in_conflict(id, option)))
}

// Returns the patches that the matrix allows with none of the options.
fn never_combined(matrix: Matrix, options: PatchSet) -> List<PatchId> {
  claim every id in result { keeps_apart(matrix, options.ids, id) }

  if not matrix.patches.has_all(options) { return [] }
  matrix.patches.ids.filter(id => {
    not matrix.combinations.any(
      combination => combination.has(id) and combination.first_shared(options) is not none
    )
  })
}

// Returns the demands on these patches, then those that they follow from, and so on back to the
// request.
pub fn Demands.trace(self, required: [PatchId], barred: [PatchId]) -> List<Demand> {
  claim are_true(@catalog, @start.state(), @goal, result)

  var traced = Set.of(@on(required, barred)), done = 0
  while done < traced.size {
    traced.extend(@behind(traced.key_at(done)))
    done += 1
  }

  traced.keys()
}

fn Demands.on(self, required: [PatchId], barred: [PatchId]) -> List<Demand> {
  claim are_true(@catalog, @start.state(), @goal, result)

  required.filter_map(id => Demand.required(id, try @required.get(id)))
    + barred.filter_map(id => Demand.barred(id, try @barred.get(id)))
}

fn Demands.behind(self, demand: Demand) -> List<Demand> {
  claim are_true(@catalog, @start.state(), @goal, result)

  match demand {
    :required(_, :asked_for | :kept) | :barred(_, :dropped | :replaces_held(_)) => []
    :barred(_, :lacks_need(need)) => @on([], @catalog.forms(need).ids)
    :required(_, :needed_by(choice))
      | :barred(_, :conflicts_with(choice) | :never_combined(_, choice)) =>
        @on([choice.patch], @catalog.forms(choice.patch).difference(choice.options).ids)
  }
}
