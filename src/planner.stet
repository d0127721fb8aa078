// Plans how a machine gets from its installed patches to a goal. This is the library's entry.
//
// A request to get and drop allows many ends, so demands.stet first works out what they all share.
// That's the aim, which has the same plans as the goal. Then timetable.stet gives a first bound on
// the reboots, from needs alone, and solver.stet raises that until it has a plan that meets it.
// spare.stet leaves out the plan's spare steps, and order.stet orders the rest. If there's no plan,
// blockage.stet says why.
import ./blockage { Blockage, DeadEnd, OutOfReach, find_blame }
import ./blockage_meaning {
  are_true, explains_dead_end, explains_out_of_reach, is_to_blame, lacks_only_out_of_reach,
  spells_out, violates,
}
import ./catalog { Catalog }
import ./demands { Demands, bounds_carry_over, order_carries_over, plan_carries_over }
import ./goal { Goal }
import ./machine { Machine, Step, count_reboots, is_same }
import ./meaning {
  State, after_all, has_in_effect, has_nothing_spare, is_in_order, is_lean_plan, is_plan,
  is_supported, is_withdrawn, never_goes_too_far, reboots_in, resists_order,
}
import ./order { put_in_order }
import ./patch_set { PatchSet }
import ./solver { Solver, Stuck }
import ./spare { without_spare_steps }
import ./timetable { Timetable, reboots_for, timetable_for }
import ./verify { confirm, takes_at_least }

pub const default_max_tries = 5_000_000

pub type Outcome =
  // `end` is the patches that the machine has after the steps.
  | planned(steps: List<Step>, end: PatchSet)
  | blocked(Blockage)
  // The search ran out of tries. There may be a plan, but none has fewer reboots than this.
  | gave_up(min_reboots: Int)

// The ids in `start` and `goal` have to come from this catalog, and the held patches have to be
// installed and in effect. `Request.new` sees to both.
pub fn plan(
  catalog: Catalog,
  start: Machine,
  goal: Goal,
  max_tries: Int = default_max_tries,
) -> Outcome {
  require start.installed.has_all(goal.hold), start.running.has_all(goal.hold)
  claim match result {
    :planned(steps, _) => is_plan(catalog, start.state(), goal, steps)
      and takes_at_least(catalog, start.state(), goal, reboots_in(steps))
    :blocked(_) => takes_at_least(catalog, start.state(), goal, none)
    :gave_up(min_reboots) => takes_at_least(catalog, start.state(), goal, min_reboots)
  }

  claim if result is :planned(steps, _) {
    has_nothing_spare(catalog, start.state(), goal, steps)
      and never_goes_too_far(catalog, start.state(), goal, steps)
  }

  claim if result is :planned(steps, _) {
    is_in_order(catalog, steps) or resists_order(catalog, start.state(), goal, steps)
  }

  claim if result is :planned(steps, end) {
    is_same(after_all(catalog, start.state(), steps), State {
      installed: end.ids,
      running: end.ids,
    })
  }

  // Wherever the work stops, the machine is supported, and stays so if somebody reboots it.
  claim if result is :planned(steps, _) {
    every done in 1..=steps.size {
      stopped = after_all(catalog, start.state(), steps[..done])
      is_supported(catalog, stopped.running)
        and is_supported(catalog, meaning.after(catalog, stopped, :reboot).running)
    }
  }

  claim if result is :planned(steps, _) {
    every step in steps { not (step is :install(id) and is_withdrawn(catalog, id)) }
  }

  // Wherever the work stops, each held patch is installed and in effect.
  claim if result is :planned(steps, _) {
    every done in 0..=steps.size {
      has_in_effect(after_all(catalog, start.state(), steps[..done]), goal.hold.ids)
    }
  }

  // No step of any kind brings a withdrawn patch into effect.
  claim if result is :planned(steps, _) {
    every at in 0..steps.size {
      earlier = after_all(catalog, start.state(), steps[..at])
      every id in meaning.after(catalog, earlier, steps[at]).running {
        if is_withdrawn(catalog, id) { earlier.running.has(id) }
      }
    }
  }

  claim if result is :blocked(:wanted_unsupported(violation)) {
    goal.target is :exactly(wanted) and violates(catalog, wanted.ids, violation)
  }

  claim if result is :blocked(:out_of_reach(why)) {
    is_to_blame(catalog, start.state(), goal, why.blame)
      and are_true(catalog, start.state(), goal, why.demands)
      and any aim: Goal {
        spells_out(catalog, start.state(), goal, aim)
          and explains_out_of_reach(catalog, start.state(), aim, why)
      }
  }

  claim if result is :blocked(:dead_end(why)) {
    is_to_blame(catalog, start.state(), goal, why.blame)
      and are_true(catalog, start.state(), goal, why.demands)
      and any aim: Goal {
        spells_out(catalog, start.state(), goal, aim)
          and explains_dead_end(catalog, start.state(), aim, why)
      }
  }

  if goal.target is :exactly(wanted) and verify.violation(catalog, wanted) is some(violation) {
    proof verify.unsupported_is_no_end(catalog, start.state(), goal)
    return :blocked(:wanted_unsupported(violation))
  }

  demands = Demands(catalog, start, goal)
  aim = demands.aim()
  proof bounds_carry_over(catalog, start.state(), goal, aim)

  timetable = timetable_for(catalog, start)
  min_reboots = first_bound(catalog, start, aim, timetable) else {
    blame = find_blame(catalog, start, goal, max_tries)
    return :blocked(:out_of_reach(OutOfReach(catalog, start, aim, timetable, demands, blame)))
  }

  var solver = Solver(catalog, start, aim, min_reboots, max_tries)
  found = solver.solve(timetable) catch e {
    Stuck(Stuck { patches, reached }) = e else return :gave_up(solver.min_reboots)
    blame = find_blame(catalog, start, goal, solver.budget.tries_left)
    return :blocked(:dead_end(DeadEnd(catalog, start, aim, patches, reached, demands, blame)))
  }

  steps = tidied(catalog, start, goal, aim, found)
  confirm(count_reboots(steps) <= solver.min_reboots, "the plan has a reboot too many")
  proof verify.plan_does_no_harm(catalog, start.state(), goal, steps)
  :planned(steps, start.after_all(catalog, steps).installed)
}

// Returns the reboots that needs alone call for, or none if they put the goal out of reach.
fn first_bound(catalog: Catalog, start: Machine, goal: Goal, timetable: Timetable) -> Int? {
  proved require verify.all_follow_needs(catalog, timetable)
  proved require verify.covers_start(catalog, timetable, start.state())
  claim takes_at_least(catalog, start.state(), goal, result)
  claim match result {
    some(reboots) => reboots >= 0
    none => lacks_only_out_of_reach(catalog, start.state(), timetable)
  }

  bound = reboots_for(catalog, start, goal, timetable)
  confirm(
    verify.timetable_shows_bound(catalog, start, goal, timetable, bound),
    "the timetable is too late",
  )
  bound
}

// Leaves out the spare steps of a plan for the aim, and puts the rest in order.
fn tidied(
  catalog: Catalog,
  start: Machine,
  goal: Goal,
  aim: Goal,
  take found: List<Step>,
) -> List<Step> {
  proved require spells_out(catalog, start.state(), goal, aim)
  proved require has_in_effect(start.state(), goal.hold.ids)
  proved require is_plan(catalog, start.state(), aim, found)
  proved require takes_at_least(catalog, start.state(), aim, reboots_in(found))
  claim is_lean_plan(catalog, start.state(), goal, result)
  claim reboots_in(result) <= reboots_in(old found)
  claim is_in_order(catalog, result) or resists_order(catalog, start.state(), goal, result)

  trimmed = without_spare_steps(catalog, start, aim, found)
  steps = put_in_order(catalog, start, aim, trimmed)
  proof plan_carries_over(catalog, start.state(), goal, aim, steps)
  proof order_carries_over(catalog, start.state(), goal, aim, steps)

  // A new order has been replayed already, which takes about as long as finding the plan.
  confirm(steps != trimmed or verify.is_plan(catalog, start, goal, steps), "the plan breaks a rule")
  steps
}
