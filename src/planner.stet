// Plans how a machine gets from its installed patches to a goal. This is the library's entry.
//
// It raises a lower bound on the reboots until it has a plan that meets it. The first bound comes
// from a timetable of needs, and the first plan from heading straight for the wanted set.
//
// Where that falls short, it searches. One search of all the patches would founder on a few dozen,
// so just those at fault are searched, in small groups, each of which gives a bound too. If their
// routes can be interleaved with the rest within the highest bound, that's the plan, once its
// spare steps are left out and order.stet has ordered the rest. If not, groups are added or grow.
//
// A request to get and drop allows many ends. What they all share is worked out first, in
// demands.stet. Each attempt then heads for one end, which destination.stet picks, but each bound
// comes from a search that would have settled for any.
import ./blockage { Blockage, DeadEnd, OutOfReach, find_blame }
import ./blockage_meaning {
  are_true, explains_dead_end, explains_out_of_reach, is_to_blame, spells_out, violates,
}
import ./catalog { Catalog }
import ./demands { Demands, bounds_carry_over, order_carries_over, plan_carries_over }
import ./destination { destination }
import ./goal { Goal, arrival_ignores_order }
import ./interleave { Group, Woven, interleave }
import ./machine { Machine, Step, count_reboots, is_same }
import ./meaning {
  State, after_all, has_nothing_spare, is_in_order, is_plan, is_supported, is_withdrawn,
  never_goes_too_far, reboots_in, resists_order,
}
import ./order { put_in_order }
import ./patch_set { PatchSet }
import ./search { Budget, search }
import ./spare { without_spare_steps }
import ./timetable { reboots_for, timetable_for }
import ./verify { takes_at_least }

pub const default_max_tries = 5_000_000

pub type Outcome =
  // `end` is the patches that the machine has after the steps.
  | planned(steps: List<Step>, end: PatchSet)
  | blocked(Blockage)
  // The search ran out of tries. There may be a plan, but none has fewer reboots than this.
  | gave_up(min_reboots: Int)

// The ids in `start` and `goal` have to come from this catalog, and the held patches have to be
// installed and in effect. `Request.new` sees to both.
pub fn plan(
  catalog: Catalog,
  start: Machine,
  goal: Goal,
  max_tries: Int = default_max_tries,
) -> Outcome {
  require start.installed.has_all(goal.hold), start.running.has_all(goal.hold)
  claim match result {
    :planned(steps, _) => is_plan(catalog, start.state(), goal, steps)
      and takes_at_least(catalog, start.state(), goal, reboots_in(steps))
    :blocked(_) => takes_at_least(catalog, start.state(), goal, none)
    :gave_up(min_reboots) => takes_at_least(catalog, start.state(), goal, min_reboots)
  }

  claim if result is :planned(steps, _) {
    has_nothing_spare(catalog, start.state(), goal, steps)
      and never_goes_too_far(catalog, start.state(), goal, steps)
  }

  claim if result is :planned(steps, _) {
    is_in_order(catalog, steps) or resists_order(catalog, start.state(), goal, steps)
  }

  claim if result is :planned(steps, end) {
    is_same(after_all(catalog, start.state(), steps), State {
      installed: end.ids,
      running: end.ids,
    })
  }

  // Wherever the work stops, the machine is supported, and stays so if somebody reboots it.
  claim if result is :planned(steps, _) {
    every done in 1..=steps.size {
      stopped = after_all(catalog, start.state(), steps[..done])
      is_supported(catalog, stopped.running)
        and is_supported(catalog, meaning.after(catalog, stopped, :reboot).running)
    }
  }

  claim if result is :planned(steps, _) {
    every step in steps { not (step is :install(id) and is_withdrawn(catalog, id)) }
  }

  // Wherever the work stops, each held patch is installed and in effect.
  claim if result is :planned(steps, _) {
    every done in 0..=steps.size {
      meaning.has_in_effect(after_all(catalog, start.state(), steps[..done]), goal.hold.ids)
    }
  }

  // No step of any kind brings a withdrawn patch into effect.
  claim if result is :planned(steps, _) {
    every at in 0..steps.size {
      earlier = after_all(catalog, start.state(), steps[..at])
      every id in meaning.after(catalog, earlier, steps[at]).running {
        if is_withdrawn(catalog, id) { earlier.running.has(id) }
      }
    }
  }

  claim if result is :blocked(:wanted_unsupported(violation)) {
    goal.target is :exactly(wanted) and violates(catalog, wanted.ids, violation)
  }

  claim if result is :blocked(:out_of_reach(why)) {
    is_to_blame(catalog, start.state(), goal, why.blame)
      and are_true(catalog, start.state(), goal, why.demands)
      and any aim: Goal {
        spells_out(catalog, start.state(), goal, aim)
          and explains_out_of_reach(catalog, start.state(), aim, why)
      }
  }

  claim if result is :blocked(:dead_end(why)) {
    is_to_blame(catalog, start.state(), goal, why.blame)
      and are_true(catalog, start.state(), goal, why.demands)
      and any aim: Goal {
        spells_out(catalog, start.state(), goal, aim)
          and explains_dead_end(catalog, start.state(), aim, why)
      }
  }

  if goal.target is :exactly(wanted) and verify.violation(catalog, wanted) is some(violation) {
    proof verify.unsupported_is_no_end(catalog, start.state(), goal)
    return :blocked(:wanted_unsupported(violation))
  }

  demands = Demands(catalog, start, goal)
  aim = demands.aim()
  proof bounds_carry_over(catalog, start.state(), goal, aim)

  timetable = timetable_for(catalog, start)
  soonest = reboots_for(catalog, start, aim, timetable)
  confirm(
    verify.timetable_shows_bound(catalog, start, aim, timetable, soonest),
    "the timetable is too late",
  )

  var min_reboots = soonest else {
    blame = find_blame(catalog, start, goal, max_tries)
    return :blocked(:out_of_reach(OutOfReach(catalog, start, aim, timetable, demands, blame)))
  }

  var groups = List<Group>(), budget = Budget { tries_left: max_tries }
  loop {
    invariant takes_at_least(catalog, start.state(), aim, min_reboots)

    heading = destination(catalog, start, aim, groups, timetable, min_reboots)
    attempt = match heading {
      :head_for(end) => interleave(catalog, start, end, aim.hold, groups, min_reboots)
      :search_next(next) => Woven.search_next(next)
    }

    new_groups = match attempt {
      :search_next(next) => next
      :plan(woven) => {
        if heading is :head_for(end) {
          proof arrival_ignores_order(
            catalog,
            start.state(),
            aim,
            after_all(catalog, start.state(), woven),
            State { installed: end.ids, running: end.ids },
          )
        }

        trimmed = without_spare_steps(catalog, start, aim, woven)
        steps = put_in_order(catalog, start, aim, trimmed)
        proof plan_carries_over(catalog, start.state(), goal, aim, steps)
        proof order_carries_over(catalog, start.state(), goal, aim, steps)
        proof verify.plan_does_no_harm(catalog, start.state(), goal, steps)

        // A new order has been replayed already, which takes about as long as finding the plan.
        confirm(
          steps != trimmed or verify.is_plan(catalog, start, goal, steps),
          "the plan breaks a rule",
        )
        confirm(count_reboots(steps) <= min_reboots, "the plan has a reboot too many")
        return :planned(steps, start.after_all(catalog, steps).installed)
      }
    }

    for patches in new_groups {
      if aim.target is :changes(_, _)
          and heading is :head_for(end)
          and route_to_guess(
            catalog,
            patches,
            start,
            Goal { ..aim, target: :exactly(end.intersection(patches)) },
            edit budget,
          ) is some(route)
          and count_reboots(route) <= min_reboots {
        add_group(edit groups, Group(catalog, start, patches, route))
        continue
      }

      searched = search(catalog, patches, start, aim, edit budget) catch _ {
        return :gave_up(min_reboots)
      }

      route = searched.route else {
        confirm_bound(catalog, start, aim, patches, searched.reached, none)
        blame = find_blame(catalog, start, goal, budget.tries_left)
        dead_end = DeadEnd(catalog, start, aim, patches, searched.reached, demands, blame)
        return :blocked(:dead_end(dead_end))
      }

      reboots = count_reboots(route)

      // With another reboot, there may be a far easier end than the one that the groups chose.
      if reboots > min_reboots and aim.target is :changes(_, _) { groups.clear() }
      add_group(edit groups, Group(catalog, start, patches, route))

      if reboots > min_reboots {
        confirm_bound(catalog, start, aim, patches, searched.reached, reboots)
        min_reboots = reboots
        break  // The rest may only have been short of a reboot.
      }
    }
  }
}

// The newest group goes first, so that the latest delay is the first to be cleared up.
fn add_group(edit groups: List<Group>, take group: Group) {
  groups.retain(earlier => not group.patches.has_all(earlier.patches))
  groups.insert(0, group)
}

// Left to itself, a group would stop short of what other patches need from it, and then have to
// take those in. So it first tries for the end that was guessed. That may be hopeless, so it gets
// just a share of the tries.
fn route_to_guess(
  catalog: Catalog,
  patches: PatchSet,
  start: Machine,
  guess: Goal,
  edit budget: Budget,
) -> List<Step>? {
  var share = Budget { tries_left: budget.tries_left / 16 }
  budget.tries_left -= share.tries_left
  route = (search(catalog, patches, start, guess, edit share).route) catch _ { none }
  budget.tries_left += share.tries_left
  route
}

// Each caller has to prove that its check passes. It's run too, for builds that skip the proofs.
fn confirm(has_passed: Bool, fault: Str) {
  proved require has_passed

  if not has_passed { panic("{fault}") }
}

fn confirm_bound(
  catalog: Catalog,
  start: Machine,
  goal: Goal,
  patches: PatchSet,
  reached: Map<Machine, Int>,
  bound: Int?,
) {
  proved require verify.is_closed(catalog, patches)
  proved require verify.is_complete(catalog, start, goal, patches, reached, bound)
  claim takes_at_least(catalog, start.state(), goal, bound)
  claim if bound is none {
    verify.is_exhausted(catalog, start.state(), goal, patches, reached)
  }

  confirm(
    verify.search_shows_bound(catalog, start, goal, patches, reached, bound),
    "the search skipped a state",
  )
}
