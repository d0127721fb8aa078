// Why each demand holds of every end, and why spelling them out changes no answer.
part of demands

proof fn need_is_required(catalog: Catalog, start: State, goal: Goal, choice: Choice, id: PatchId) {
  require is_choice(catalog, start, goal, choice), all_need(catalog, choice.options.ids, id)
  claim always_ends_with(catalog, start, goal, id)
}

proof fn uncombined_is_barred(
  catalog: Catalog,
  start: State,
  goal: Goal,
  choice: Choice,
  at: Int,
  id: PatchId,
) {
  require is_choice(catalog, start, goal, choice), 0 <= at < catalog.matrices.size
  require keeps_apart(catalog.matrices[at], choice.options.ids, id)
  claim never_ends_with(catalog, start, goal, id)
}

proof fn unmet_is_barred(catalog: Catalog, start: State, goal: Goal, id: PatchId, need: PatchId) {
  require meaning.needs(catalog, id, need)
  require every form: PatchId {
    if form == need or meaning.supersedes(catalog, form, need) {
      never_ends_with(catalog, start, goal, form)
    }
  }

  claim never_ends_with(catalog, start, goal, id)
}

proof fn demands_spell_out(catalog: Catalog, start: State, goal: Goal, aim: Goal) {
  require aim.hold == goal.hold
  require goal.target is :changes(get, drop)
    and aim.target is :changes(required, barred)
    and (every id in get.ids { required.ids.has(id) })
    and (every id in start.installed { drop.ids.has(id) or required.ids.has(id) })
    and (every id in drop.ids { barred.ids.has(id) })
    and (every id in required.ids {
      is_required(start, goal, id) or always_ends_with(catalog, start, goal, id)
    })
    and every id in barred.ids {
      drop.ids.has(id) or never_ends_with(catalog, start, goal, id)
    }

  claim spells_out(catalog, start, goal, aim)
}

proof fn has_same_plans(catalog: Catalog, start: State, goal: Goal, aim: Goal, steps: [Step]) {
  require spells_out(catalog, start, goal, aim), meaning.has_in_effect(start, goal.hold.ids)
  claim is_plan(catalog, start, goal, steps) == is_plan(catalog, start, aim, steps)

  if meaning.may_take(catalog, start, goal, steps) {
    held_patches_stay(catalog, start, goal, steps, steps.size)
  }
}

pub proof fn bounds_carry_over(catalog: Catalog, start: State, goal: Goal, aim: Goal) {
  require spells_out(catalog, start, goal, aim), meaning.has_in_effect(start, goal.hold.ids)
  claim every bound: Int? {
    if takes_at_least(catalog, start, aim, bound) { takes_at_least(catalog, start, goal, bound) }
  }

  prove every steps: List<Step> {
    is_plan(catalog, start, goal, steps) == is_plan(catalog, start, aim, steps)
  } by {
    has_same_plans(catalog, start, goal, aim, steps)
  }
}

pub proof fn plan_carries_over(
  catalog: Catalog,
  start: State,
  goal: Goal,
  aim: Goal,
  steps: [Step],
) {
  require spells_out(catalog, start, goal, aim), meaning.has_in_effect(start, goal.hold.ids)
  require is_plan(catalog, start, aim, steps)
  require has_nothing_spare(catalog, start, aim, steps),
    never_goes_too_far(catalog, start, aim, steps)
  claim is_plan(catalog, start, goal, steps)
  claim has_nothing_spare(catalog, start, goal, steps)
  claim never_goes_too_far(catalog, start, goal, steps)

  has_same_plans(catalog, start, goal, aim, steps)
}

pub proof fn order_carries_over(
  catalog: Catalog,
  start: State,
  goal: Goal,
  aim: Goal,
  steps: [Step],
) {
  require spells_out(catalog, start, goal, aim), meaning.has_in_effect(start, goal.hold.ids)
  claim if meaning.resists_order(catalog, start, aim, steps) {
    meaning.resists_order(catalog, start, goal, steps)
  }

  prove every other: List<Step> {
    if meaning.is_lean_plan(catalog, start, goal, other) {
      meaning.is_lean_plan(catalog, start, aim, other)
    }
  } by {
    if meaning.is_lean_plan(catalog, start, goal, other) {
      plan_carries_over(catalog, start, aim, goal, other)
    }
  }
}
