// Explains why there's no plan.
part proofs/blockage, proofs/withdrawal

import ./blockage_meaning {
  are_in_the_way, are_true, distance, explains_dead_end, explains_out_of_reach, explains_state,
  falls_short, follows_up, gets_no_nearer, has_same_rules, is_about, is_always_refused,
  is_blocked_anyway, is_lasting_reason, is_reason, is_to_blame, lacks_only_out_of_reach, meets,
  reinstates,
}
import ./catalog { Catalog }
import ./demands { Demand, Demands }
import ./goal { Goal, asked_in_part, has_arrived_in, is_option }
import ./machine { Machine, Refusal, Step }
import ./meaning { State, after_all, are_allowed, is_same, takes_at_least }
import ./part_meaning { is_closed, is_view, is_within }
import ./patch_set { PatchId, PatchSet }
import ./planner { plan }
import ./support { Violation }
import ./survey { Standstill, Survey }
import ./timetable { Timetable }
import ./verify { is_exhausted }

pub type Blockage = wanted_unsupported(Violation) | out_of_reach(OutOfReach) | dead_end(DeadEnd)

// Whether lifting withdrawals would open a path.
pub type Blame =
  // There would be a plan if these weren't withdrawn.
  | withdrawals(PatchSet)
  // There would be no plan even if no patch were withdrawn.
  | other_rules
  // The search that would tell ran out of tries.
  | gave_up

// Blames the withdrawn patches that a plan would install or boot into if it could. That plan is
// never shown.
pub fn find_blame(catalog: Catalog, start: Machine, goal: Goal, max_tries: Int) -> Blame {
  proved require takes_at_least(catalog, start.state(), goal, none)
  claim is_to_blame(catalog, start.state(), goal, result)

  if not catalog.patches.any(patch => patch.is_withdrawn) {
    proof none_is_to_blame(catalog, catalog, start.state(), goal)
    return :other_rules
  }

  lenient = catalog.ignoring_withdrawals()
  steps = match plan(lenient, start, goal, max_tries) {
    :planned(found, _) => found
    :blocked(_) => {
      // Lifting some of the withdrawals can't do more than lifting them all.
      proof none_is_to_blame(catalog, lenient, start.state(), goal)
      return :other_rules
    }
    :gave_up(_) => return :gave_up
  }

  blamed = brought_in(lenient, start, steps).filter(id => catalog.patch(id).is_withdrawn)
  proof arrivals_are_to_blame(catalog, lenient, start.state(), goal, steps, blamed.ids)
  :withdrawals(blamed)
}

// Returns the patches that the steps install or boot into.
fn brought_in(catalog: Catalog, start: Machine, steps: [Step]) -> PatchSet {
  claim every id: PatchId {
    result.ids.has(id) == is_brought_in(catalog, start.state(), steps, steps.size, id)
  }

  var found = List<PatchId>(), machine = start
  for at, step in steps {
    invariant is_same(machine.state(), after_all(catalog, start.state(), steps[..at]))
    invariant every id: PatchId {
      found.has(id) == is_brought_in(catalog, start.state(), steps, at, id)
    }

    if step is :install(id) { found.push(id) }
    if step is :reboot {
      found.extend(machine.installed.difference(machine.running).ids)
    }

    machine = machine.after(catalog, step)
  }

  PatchSet.of(found)
}

// No option for a required patch can ever be in effect, because of needs and withdrawals alone.
pub data OutOfReach {
  patch: PatchId,
  // With `get` or `drop`, why the patch is required, and why its other forms aren't options.
  demands: List<Demand>,
  // Why not, for each option and then for all that could have met its need, and so on.
  refused: List<(Step, Refusal)>,
  blame: Blame,
}

// The timetable has to lack every option for some required patch.
pub fn OutOfReach.new(
  catalog: Catalog,
  start: Machine,
  goal: Goal,
  timetable: Timetable,
  demands: Demands,
  blame: Blame,
) -> OutOfReach {
  claim result.blame == blame
  claim are_true(demands.catalog, demands.start.state(), demands.goal, result.demands)
  claim if lacks_only_out_of_reach(catalog, start.state(), timetable) {
    explains_out_of_reach(catalog, start.state(), goal, result)
  }

  in_reach = PatchSet.of(timetable.keys())
  required = goal.required(start)
  patch = required.ids.first_where(id => in_reach.first_shared(goal.options(catalog, id)) is none)
    else panic("the timetable has them all")

  var lacking = Set.of(goal.options(catalog, patch).ids)
  var refused = List<(Step, Refusal)>()
  while refused.size < lacking.size {
    invariant every form: PatchId {
      if is_option(catalog, goal, form, patch) { lacking.has(form) }
    }

    invariant goal.target is :changes(_, _) or (lacking.size > 0 and lacking.key_at(0) == patch)
    invariant every id in lacking { not timetable.has(id) }
    invariant refused.size <= lacking.size
      and every at, entry in refused { is_about(entry, lacking.key_at(at)) }
    invariant every entry in refused {
      is_reason_by(catalog, start.state(), timetable, entry.0, entry.1)
    }

    id = copy lacking.key_at(refused.size)
    if catalog.patch(id).is_withdrawn {
      if start.installed.has(id) {
        refused.push((:reboot, :boots_withdrawn(id)))
      } else {
        refused.push((:install(id), :withdrawn))
      }

      continue
    }

    need = support.unmet_need(catalog, :whole, in_reach, id) else panic("it would be in reach")
    refused.push((:install(id), :needs_first(need)))
    lacking.add(need)
    lacking.extend(catalog.patch(need).replaced_by.ids)
  }

  // What's installed at the start is reached in no steps, so it's in reach unless it's withdrawn.
  spec no_steps = List<Step>()
  prove are_allowed(catalog, start.state(), no_steps)
    and after_all(catalog, start.state(), no_steps) == start.state()
  OutOfReach { patch, demands: demands.trace([patch], catalog.forms(patch).ids), refused, blame }
}

// A search of some patches ran out of states.
pub data DeadEnd {
  // The rules among these patches are enough to block the way, whatever is done with the others.
  patches: PatchSet,
  // The nearest that those rules let them get to what's wanted.
  nearest: Machine,
  // Each step that would lead on from there, and why it can't be taken.
  refused: List<(Step, Refusal)>,
  // What would block the way instead, for each need in those reasons that the rules let them meet.
  further: List<Standstill>,
  // Why the machine is unsupported at the start, if it is.
  start_violation: Violation?,
  // Those of the patches that forbid a reboot at the start.
  pending_withdrawn: PatchSet,
  // Those of the patches that no step may touch.
  held: PatchSet,
  // With `get` or `drop`, what the request calls for among the patches, and why.
  demands: List<Demand>,
  blame: Blame,
}

pub fn DeadEnd.new(
  catalog: Catalog,
  start: Machine,
  goal: Goal,
  patches: PatchSet,
  reached: Map<Machine, Int>,
  demands: Demands,
  blame: Blame,
) -> DeadEnd {
  proved require is_exhausted(catalog, start.state(), goal, patches, reached)
  proved require every machine, _ in reached { is_within(patches, machine.state()) }
  claim result.blame == blame
  claim are_true(demands.catalog, demands.start.state(), demands.goal, result.demands)
  claim explains_dead_end(catalog, start.state(), goal, result)

  survey = Survey(catalog, start, goal, patches)
  states = reached.keys()
  nearest = survey.nearest_of(states)
  proof none_is_nearer(catalog, start.state(), goal, patches, reached, nearest.state())
  start_violation =
    verify.violation(catalog, start.running) else verify.violation(catalog, start.installed)

  refused = survey.refusals(nearest, survey.direct_steps(nearest))
  further = survey.follow_up_needs(states, nearest, refused)
  pending_withdrawn = start.pending_withdrawn(catalog).intersection(patches)
  held = goal.hold.intersection(patches)
  dead_end = DeadEnd {
    patches,
    nearest,
    refused,
    further,
    start_violation,
    pending_withdrawn,
    held,
    demands: demands.trace(patches.ids, patches.ids),
    blame,
  }

  proof reasons_are_full(survey, reached, dead_end, dead_end.nearest, dead_end.refused)
  prove every standstill in dead_end.further {
    explains_state(
      catalog,
      start.state(),
      goal,
      dead_end,
      standstill.machine.state(),
      standstill.refused,
    )
  } by {
    reasons_are_full(survey, reached, dead_end, standstill.machine, standstill.refused)
  }

  dead_end
}
