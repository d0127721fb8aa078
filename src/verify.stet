// Checks what the searches come up with. Each check is proved to pass only what's true, and the
// planner is proved to give it nothing that it would fail.
part proofs/search, proofs/timetable

import ./blockage_meaning { is_out_of_reach, lacks_only_out_of_reach, violates }
import ./catalog { Catalog }
import ./goal {
  Goal, arrival_ignores_order, arrives_in_part, has_arrived_in, held_against, held_patches_stay,
  is_option, is_required,
}
import ./machine { Machine, Step, is_allowed_in, steps_on }
import ./meaning {
  State, after, after_all, is_allowed, is_below, is_same, reboots_in, takes_at_least,
}
import ./part_meaning { concerns, is_closed, is_open, is_part, is_view }
import ./patch_set { PatchId, PatchSet }
import ./support { Scope, Violation }
import ./timetable { Timetable }

// Replays the steps, under all of the catalog's rules.
pub fn is_plan(catalog: Catalog, start: Machine, goal: Goal, steps: [Step]) -> Bool {
  claim result == meaning.is_plan(catalog, start.state(), goal, steps)

  var machine = start
  for at, step in steps {
    // The machine is in the state that the spec gives for the steps so far.
    invariant is_same(machine.state(), after_all(catalog, start.state(), steps[..at]))

    proof step_in_whole(
      catalog,
      machine.state(),
      after_all(catalog, start.state(), steps[..at]),
      step,
    )
    machine = machine.take_step(catalog, :whole, step) catch _ { return false }
  }

  proof arrival_ignores_order(
    catalog,
    start.state(),
    goal,
    machine.state(),
    after_all(catalog, start.state(), steps),
  )
  prove meaning.are_allowed(catalog, start.state(), steps)
  machine.installed.is_same(machine.running)
    and steps.all(step => held_against(catalog, goal.hold, step) is none)
    and goal.unmet(catalog, start, machine.installed).ids.is_empty()
    and violation(catalog, machine.installed) is none
}

pub fn violation(catalog: Catalog, set: PatchSet) -> Violation? {
  claim (result is none) == meaning.is_supported(catalog, set.ids)
  claim if result is some(found) { violates(catalog, set.ids, found) }

  support.violation(catalog, :whole, set)
}

// Checks that a search of some patches shows a bound for the whole catalog.
//
// Leave the steps on other patches out of any plan, and it's a route for these patches with as many
// reboots. So it's enough that the states below the bound have the start, lack the goal, and can't
// be left without reaching the bound.
pub fn search_shows_bound(
  catalog: Catalog,
  start: Machine,
  goal: Goal,
  patches: PatchSet,
  reached: Map<Machine, Int>,
  bound: Int?,
) -> Bool {
  claim if result { takes_at_least(catalog, start.state(), goal, bound) }
  claim if result and bound is none { is_exhausted(catalog, start.state(), goal, patches, reached) }

  claim if is_closed(catalog, patches)
      and is_complete(catalog, start, goal, patches, reached, bound) {
    result
  }

  // Otherwise, a step on some other patch could remove one of these.
  if not patches.ids.all(id => patches.has_all(catalog.patch(id).replaced_by)) { return false }
  first = start.limited_to(patches)
  proof reached_is_found(reached, first)
  if reached.get(first) != 0 { return false }

  for machine, reboots in reached {
    if bound is some(limit) and reboots >= limit { continue }
    if goal.is_reached_in(catalog, start, patches, machine) { return false }
    if not has_every_next(catalog, goal, patches, reached, machine, reboots) { return false }
  }

  proof no_plan_is_below(catalog, start.state(), goal, patches, reached, bound)
  prove if bound is none { is_exhausted(catalog, start.state(), goal, patches, reached) } by {
    all_is_seen(catalog, goal, start.state(), patches, reached)
  }

  true
}

// Returns the steps that a search of these patches has to try.
pub fn steps_for(catalog: Catalog, goal: Goal, patches: PatchSet) -> List<Step> {
  claim every step: Step { result.has(step) == is_open(catalog, goal, patches, step) }

  hold = goal.hold.intersection(patches)
  all = steps_on(patches)
  prove every step: Step {
    is_open(catalog, goal, patches, step)
      == (all.has(step) and meaning.leaves_alone(catalog, step, hold.ids))
  }

  all.filter(step => held_against(catalog, hold, step) is none)
}

fn has_every_next(
  catalog: Catalog,
  goal: Goal,
  patches: PatchSet,
  reached: Map<Machine, Int>,
  machine: Machine,
  reboots: Int,
) -> Bool {
  claim result == is_expanded(catalog, goal, patches, reached, machine, reboots)

  scope = Scope.part(patches)
  for step in steps_for(catalog, goal, patches) {
    next = machine.take_step(catalog, scope, step) catch _ { continue }
    proof reached_is_found(reached, next)
    known = reached.get(next) else return false
    if known > reboots + if step is :reboot { 1 } else { 0 } { return false }
  }

  true
}

// Checks that a timetable shows a bound: it promises no patch later than that patch could really be
// in effect, and it has no option for some required patch before the bound.
pub fn timetable_shows_bound(
  catalog: Catalog,
  start: Machine,
  goal: Goal,
  timetable: Timetable,
  bound: Int?,
) -> Bool {
  claim if result { takes_at_least(catalog, start.state(), goal, bound) }
  claim if result and bound is none { lacks_only_out_of_reach(catalog, start.state(), timetable) }
  claim if all_follow_needs(catalog, timetable)
      and covers_start(catalog, timetable, start.state()) {
    result
      == (bound == 0 or any id: PatchId {
        is_awaited(catalog, start.state(), goal, timetable, id, bound)
      })
  }

  if bound == 0 { return true }
  required = goal.required(start)
  last = required.ids.first_where(id => are_no_sooner(timetable, goal.options(catalog, id), bound))
    else return false
  if not start.running.ids.all(id => is_due(timetable, id, 0)) { return false }
  bootable = start.installed.difference(start.pending_withdrawn(catalog))
  if not bootable.ids.all(id => is_due(timetable, id, 1)) { return false }
  if not catalog.ids().all(id => is_due_in_time(catalog, timetable, id)) { return false }

  proof no_plan_is_early(catalog, start.state(), goal, timetable, last, bound)
  proof rest_is_out_of_reach(catalog, start.state(), timetable)
  true
}

fn are_no_sooner(timetable: Timetable, patches: PatchSet, bound: Int?) -> Bool {
  claim result == every id in patches.ids { not is_due_below(timetable, id, bound) }

  patches.ids.all(id => {
    due = timetable.get(id) else return true
    bound is some(limit) and due >= limit
  })
}

pub fn is_due(timetable: Timetable, id: PatchId, reboots: Int) -> Bool {
  claim result == due_by(timetable, id, reboots)

  timetable.get(id) is some(due) and due <= reboots
}

// The timetable has the patch as soon as it has the patch's needs, or at the reboot after that.
fn is_due_in_time(catalog: Catalog, timetable: Timetable, id: PatchId) -> Bool {
  claim result == follows_needs(catalog, timetable, id)

  patch = catalog.patch(id)
  delay = if patch.needs_reboot { 1 } else { 0 }
  if patch.is_withdrawn or is_due(timetable, id, delay) { return true }

  due = timetable.get(id)
  patch.needs.any(need => {
    comes_no_sooner(timetable, need, delay, due)
      and catalog.patch(need).replaced_by.ids
        .all(newer => { comes_no_sooner(timetable, newer, delay, due) })
  })
}

fn comes_no_sooner(timetable: Timetable, need: PatchId, delay: Int, due: Int?) -> Bool {
  need_due = timetable.get(need) else return true
  due is some(limit) and need_due + delay >= limit
}

// Each caller has to prove that its check passes. It's run too, for builds that skip the proofs.
pub fn confirm(has_passed: Bool, fault: Str) {
  proved require has_passed

  if not has_passed { panic("{fault}") }
}

pub fn confirm_bound(
  catalog: Catalog,
  start: Machine,
  goal: Goal,
  patches: PatchSet,
  reached: Map<Machine, Int>,
  bound: Int?,
) {
  proved require is_closed(catalog, patches)
  proved require is_complete(catalog, start, goal, patches, reached, bound)
  claim takes_at_least(catalog, start.state(), goal, bound)
  claim if bound is none { is_exhausted(catalog, start.state(), goal, patches, reached) }

  confirm(
    search_shows_bound(catalog, start, goal, patches, reached, bound),
    "the search skipped a state",
  )
}
