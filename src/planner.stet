// Plans how a machine gets from its installed patches to a goal. This is the library's entry.
//
// A request to get and drop allows many ends, so demands.stet first works out what they all share.
// That's the aim, which has the same plans as the goal. Then timetable.stet gives a first bound on
// the reboots, from needs alone, and solver.stet raises that until it has a plan that meets it.
// spare.stet leaves out the plan's spare steps, and order.stet orders the rest. If there's no plan,
// blockage.stet says why.
import ./blockage { Blockage, DeadEnd, OutOfReach, find_blame }
import ./blockage_meaning { explains_block, lacks_only_out_of_reach, spells_out }
import ./catalog { Catalog }
import ./demands { Demands, bounds_carry_over, order_carries_over, plan_carries_over }
import ./goal { Goal }
import ./machine { Machine, Step, count_reboots }
import ./meaning {
  State, after_all, has_in_effect, installs_nothing_withdrawn, is_in_order, is_lean_plan, is_plan,
  is_same, keeps_in_effect, puts_nothing_withdrawn_into_effect, reboots_in, resists_order,
  stays_supported, takes_at_least,
}
import ./order { put_in_order }
import ./patch_set { PatchSet }
import ./search { OutOfTries }
import ./solver { Solver, Stuck }
import ./spare { without_spare_steps }
import ./timetable { Timetable, reboots_for, timetable_for }
import ./verify { confirm }

pub const default_max_tries = 5_000_000

pub type Outcome =
  // `end` is the patches that the machine has after the steps.
  | planned(steps: List<Step>, end: PatchSet)
  | blocked(Blockage)
  // The search ran out of tries. There may be a plan, but none has fewer reboots than this.
  | gave_up(min_reboots: Int)

// The ids in `start` and `goal` have to come from this catalog, and the held patches have to be
// installed and in effect. `Request.new` sees to both.
pub fn plan(
  catalog: Catalog,
  start: Machine,
  goal: Goal,
  max_tries: Int = default_max_tries,
) -> Outcome {
  require start.installed.has_all(goal.hold), start.running.has_all(goal.hold)

  spec from = start.state()
  claim match result {
    :planned(steps, end) => is_lean_plan(catalog, from, goal, steps)
      and takes_at_least(catalog, from, goal, reboots_in(steps))
      and (is_in_order(catalog, steps) or resists_order(catalog, from, goal, steps))
      and is_same(after_all(catalog, from, steps), State { installed: end.ids, running: end.ids })
    :blocked(why) =>
      takes_at_least(catalog, from, goal, none) and explains_block(catalog, from, goal, why)
    :gave_up(min_reboots) => takes_at_least(catalog, from, goal, min_reboots)
  }

  // These are the harms that a plan must never do, whatever the rules for a step may say.
  claim if result is :planned(steps, _) {
    stays_supported(catalog, from, steps)
      and installs_nothing_withdrawn(catalog, steps)
      and puts_nothing_withdrawn_into_effect(catalog, from, steps)
      and keeps_in_effect(catalog, from, steps, goal.hold.ids)
  }

  if goal.target is :exactly(wanted) and verify.violation(catalog, wanted) is some(violation) {
    proof verify.unsupported_is_no_end(catalog, start.state(), goal)
    return :blocked(:wanted_unsupported(violation))
  }

  demands = Demands(catalog, start, goal)
  aim = demands.aim()
  proof bounds_carry_over(catalog, start.state(), goal, aim)

  timetable = timetable_for(catalog, start)
  min_reboots = first_bound(catalog, start, aim, timetable) else {
    blame = find_blame(catalog, start, goal, max_tries)
    return :blocked(:out_of_reach(OutOfReach(catalog, start, aim, timetable, demands, blame)))
  }

  var solver = Solver(catalog, start, aim, min_reboots, max_tries)
  found = solver.solve(timetable) catch e {
    match e {
      OutOfTries(_) => return :gave_up(solver.min_reboots)
      Stuck(Stuck { patches, reached }) => {
        blame = find_blame(catalog, start, goal, solver.budget.tries_left)
        return :blocked(:dead_end(DeadEnd(catalog, start, aim, patches, reached, demands, blame)))
      }
    }
  }

  steps = tidied(catalog, start, goal, aim, found)
  confirm(count_reboots(steps) <= solver.min_reboots, "the plan has a reboot too many")
  proof verify.plan_does_no_harm(catalog, start.state(), goal, steps)
  :planned(steps, start.after_all(catalog, steps).installed)
}

// Returns the reboots that needs alone call for, or none if they put the goal out of reach.
fn first_bound(catalog: Catalog, start: Machine, goal: Goal, timetable: Timetable) -> Int? {
  proved require verify.all_follow_needs(catalog, timetable)
  proved require verify.covers_start(catalog, timetable, start.state())
  claim takes_at_least(catalog, start.state(), goal, result)
  claim match result {
    some(reboots) => reboots >= 0
    none => lacks_only_out_of_reach(catalog, start.state(), timetable)
  }

  bound = reboots_for(catalog, start, goal, timetable)
  confirm(
    verify.timetable_shows_bound(catalog, start, goal, timetable, bound),
    "the timetable is too late",
  )
  bound
}

// Leaves out the spare steps of a plan for the aim, and puts the rest in order.
fn tidied(
  catalog: Catalog,
  start: Machine,
  goal: Goal,
  aim: Goal,
  take found: List<Step>,
) -> List<Step> {
  proved require spells_out(catalog, start.state(), goal, aim)
  proved require has_in_effect(start.state(), goal.hold.ids)
  proved require is_plan(catalog, start.state(), aim, found)
  proved require takes_at_least(catalog, start.state(), aim, reboots_in(found))
  claim is_lean_plan(catalog, start.state(), goal, result)
  claim reboots_in(result) <= reboots_in(old found)
  claim is_in_order(catalog, result) or resists_order(catalog, start.state(), goal, result)

  trimmed = without_spare_steps(catalog, start, aim, found)
  steps = put_in_order(catalog, start, aim, trimmed)
  proof plan_carries_over(catalog, start.state(), goal, aim, steps)
  proof order_carries_over(catalog, start.state(), goal, aim, steps)

  // A new order has been replayed already, which takes about as long as finding the plan.
  confirm(steps != trimmed or verify.is_plan(catalog, start, goal, steps), "the plan breaks a rule")
  steps
}
