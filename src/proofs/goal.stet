// Why a goal can be judged a patch at a time, and a hold by the steps alone.
part of goal

pub proof fn end_is_by_patch(catalog: Catalog, start: State, goal: Goal, set: [PatchId]) {
  claim is_end(catalog, start, goal, set)
    == (meaning.is_supported(catalog, set)
      and every id: PatchId { is_as_asked(catalog, start, goal, set, id) })
}

pub proof fn arrival_ignores_order(
  catalog: Catalog,
  start: State,
  goal: Goal,
  left: State,
  right: State,
) {
  require is_same(left, right)
  claim has_arrived(catalog, start, goal, left) == has_arrived(catalog, start, goal, right)

  support.order_is_ignored(catalog, :whole, left.installed, right.installed)
  verify.whole_is_all(catalog, left.installed)
  prove every id: PatchId {
    meaning.satisfies(catalog, left.installed, id)
      == meaning.satisfies(catalog, right.installed, id)
  }
}

pub proof fn asked_in_part(
  catalog: Catalog,
  start: State,
  goal: Goal,
  patches: PatchSet,
  part: [PatchId],
  set: [PatchId],
) {
  require is_closed(catalog, patches), is_part(patches, part, set)
  claim every id in patches.ids {
    is_as_asked(catalog, start, goal, part, id) == is_as_asked(catalog, start, goal, set, id)
  }
}

pub proof fn arrives_in_part(
  catalog: Catalog,
  start: State,
  goal: Goal,
  patches: PatchSet,
  view: State,
  state: State,
) {
  require is_closed(catalog, patches), is_view(patches, view, state)
  require has_arrived(catalog, start, goal, state)
  claim has_arrived_in(catalog, start, goal, patches, view)
  claim support.is_supported_in(catalog, :part(patches), view.installed)

  verify.supported_in_part(catalog, patches, view.installed, state.installed)
}

pub proof fn held_patches_stay(
  catalog: Catalog,
  start: State,
  goal: Goal,
  steps: [Step],
  count: Int,
) {
  require has_in_effect(start, goal.hold.ids), 0 <= count <= steps.size
  require every step in steps { leaves_alone(catalog, step, goal.hold.ids) }
  claim has_in_effect(after_all(catalog, start, steps[..count]), goal.hold.ids)
  decreases count

  if count > 0 { held_patches_stay(catalog, start, goal, steps, count - 1) }
}

// A hold forbids just the steps after which a held patch wouldn't be installed and in effect.
pub proof fn hold_is_by_step(catalog: Catalog, state: State, step: Step, held: [PatchId]) {
  require has_in_effect(state, held)
  claim if leaves_alone(catalog, step, held) {
    has_in_effect(meaning.after(catalog, state, step), held)
  } else {
    not meaning.is_allowed(catalog, state, step)
      or not has_in_effect(meaning.after(catalog, state, step), held)
  }
}
