// Why a timetable that passes its check gives a lower bound.
part of verify

pub spec fn due_by(timetable: Timetable, id: PatchId, reboots: Int) -> Bool {
  timetable.get(id) is some(due) and due <= reboots
}

pub spec fn delay_of(catalog: Catalog, id: PatchId) -> Int {
  if meaning.needs_reboot(catalog, id) { 1 } else { 0 }
}

// The need is late enough, in any form, to account for when the patch is due.
pub spec fn holds_back(catalog: Catalog, timetable: Timetable, id: PatchId, need: PatchId) -> Bool {
  every form: PatchId {
    if (form == need or meaning.supersedes(catalog, form, need))
        and timetable.get(form) is some(due) {
      due_by(timetable, id, due + delay_of(catalog, id))
    }
  }
}

pub spec fn follows_needs(catalog: Catalog, timetable: Timetable, id: PatchId) -> Bool {
  meaning.is_withdrawn(catalog, id)
    or due_by(timetable, id, delay_of(catalog, id))
    or any need: PatchId {
      meaning.needs(catalog, id, need) and holds_back(catalog, timetable, id, need)
    }
}

pub spec fn all_follow_needs(catalog: Catalog, timetable: Timetable) -> Bool {
  every id: PatchId {
    if meaning.is_listed(catalog, id) { follows_needs(catalog, timetable, id) }
  }
}

spec fn is_not_early(
  catalog: Catalog,
  timetable: Timetable,
  start: State,
  state: State,
  reboots: Int,
) -> Bool {
  (every id in state.running { due_by(timetable, id, reboots) }) and every id in state.installed {
    due_by(timetable, id, reboots + 1) or meaning.is_pending_withdrawn(catalog, start, id)
  }
}

pub spec fn covers_start(catalog: Catalog, timetable: Timetable, start: State) -> Bool {
  is_not_early(catalog, timetable, start, start, 0)
}

proof fn step_is_not_early(
  catalog: Catalog,
  timetable: Timetable,
  start: State,
  state: State,
  reboots: Int,
  step: Step,
) {
  require all_follow_needs(catalog, timetable),
    is_not_early(catalog, timetable, start, state, reboots)
  require is_allowed(catalog, state, step), reboots >= 0
  claim is_not_early(catalog, timetable, start, after(catalog, state, step), reboots + cost(step))

  if step is :install(id) {
    prove follows_needs(catalog, timetable, id)
    prove due_by(timetable, id, reboots + delay_of(catalog, id))
  }
}

proof fn steps_are_not_early(
  catalog: Catalog,
  timetable: Timetable,
  start: State,
  steps: [Step],
  count: Int,
) {
  require all_follow_needs(catalog, timetable), covers_start(catalog, timetable, start)
  require 0 <= count <= steps.size
  require every at in 0..steps.size {
    is_allowed(catalog, after_all(catalog, start, steps[..at]), steps[at])
  }

  claim is_not_early(
    catalog,
    timetable,
    start,
    after_all(catalog, start, steps[..count]),
    reboots_in(steps[..count]),
  )
  decreases count

  if count > 0 {
    before = steps[..count - 1]
    step = steps[count - 1]
    steps_are_not_early(catalog, timetable, start, steps, count - 1)
    state = after_all(catalog, start, before)
    step_is_not_early(catalog, timetable, start, state, reboots_in(before), step)
  }
}

pub spec fn is_due_below(timetable: Timetable, id: PatchId, bound: Int?) -> Bool {
  timetable.get(id) is some(due) and is_below(due, bound)
}

// The patch is required, and none of its options is due before the bound.
pub spec fn is_awaited(
  catalog: Catalog,
  start: State,
  goal: Goal,
  timetable: Timetable,
  id: PatchId,
  bound: Int?,
) -> Bool {
  is_required(start, goal, id) and every form: PatchId {
    if is_option(catalog, goal, form, id) { not is_due_below(timetable, form, bound) }
  }
}

proof fn no_plan_is_early(
  catalog: Catalog,
  start: State,
  goal: Goal,
  timetable: Timetable,
  last: PatchId,
  bound: Int?,
) {
  require all_follow_needs(catalog, timetable),
    covers_start(catalog, timetable, start),
    is_awaited(catalog, start, goal, timetable, last, bound)
  claim takes_at_least(catalog, start, goal, bound)

  prove every steps: List<Step> {
    if meaning.is_plan(catalog, start, goal, steps) { not is_below(reboots_in(steps), bound) }
  } by {
    steps_are_not_early(catalog, timetable, start, steps, steps.size)
  }
}

proof fn rest_is_out_of_reach(catalog: Catalog, start: State, timetable: Timetable) {
  require all_follow_needs(catalog, timetable), covers_start(catalog, timetable, start)
  claim lacks_only_out_of_reach(catalog, start, timetable)

  prove every steps: List<Step> {
    if meaning.are_allowed(catalog, start, steps) {
      is_not_early(catalog, timetable, start, after_all(catalog, start, steps), reboots_in(steps))
    }
  } by {
    steps_are_not_early(catalog, timetable, start, steps, steps.size)
  }
}
