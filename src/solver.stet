// Finds a plan with the fewest reboots, which may still have spare steps and be out of order.
//
// It raises a lower bound on the reboots until it has a plan that meets it. The first attempt heads
// straight for the end. Where that falls short, it searches. One search of all the patches would
// founder on a few dozen, so just those at fault are searched, in small groups, each of which gives
// a bound too. If their routes can be interleaved with the rest within the highest bound, that's
// the plan. If not, groups are added or grow.
import ./catalog { Catalog }
import ./destination { destination }
import ./goal { Goal, arrival_ignores_order }
import ./interleave { Group, Woven, interleave }
import ./machine { Machine, Step, count_reboots }
import ./meaning { State, after_all, is_end, is_plan, is_supported, reboots_in, takes_at_least }
import ./part_meaning { is_closed, is_within }
import ./patch_set { PatchSet }
import ./search { Budget, OutOfTries, search }
import ./timetable { Timetable }
import ./verify { confirm_bound, is_exhausted }

pub type Solver {
  pub readonly catalog: read Catalog,
  pub readonly start: read Machine,
  pub readonly goal: read Goal,
  pub readonly min_reboots: Int,
  pub readonly budget: Budget,
  // The newest comes first, so that the latest delay is the first to be cleared up.
  groups: List<Group> = [],
}
  claim @min_reboots >= 0 and takes_at_least(@catalog, @start.state(), @goal, @min_reboots)
  claim every method { @is_for(old @catalog, old @start, old @goal) }

// A search of these patches reached every state that it could, and none is what's wanted.
pub data Stuck { patches: PatchSet, reached: Map<Machine, Int> }

pub fn Solver.new(
  catalog: Catalog,
  start: Machine,
  goal: Goal,
  min_reboots: Int,
  max_tries: Int,
) -> Solver {
  proved require min_reboots >= 0, takes_at_least(catalog, start.state(), goal, min_reboots)
  claim result.is_for(catalog, start, goal)

  Solver { catalog, start, goal, min_reboots, budget: Budget { tries_left: max_tries } }
}

// Returns a plan that takes `min_reboots`, or fails with Stuck or OutOfTries.
pub fn Solver.solve(edit self, timetable: Timetable) -> List<Step> {
  proved require if @goal.target is :exactly(wanted) { is_supported(@catalog, wanted.ids) }
  claim if succeeds { @is_solved_by(result) }
  claim if fails Stuck(stuck) { @is_blocked_by(stuck) }

  match @goal.target {
    :exactly(wanted) => @solve_for_one_end(wanted)
    :changes(_, _) => @solve_for_any_end(timetable)
  }
}

fn Solver.solve_for_one_end(edit self, end: PatchSet) -> List<Step> {
  proved require is_end(@catalog, @start.state(), @goal, end.ids)
  claim if succeeds { @is_solved_by(result) }
  claim if fails Stuck(stuck) { @is_blocked_by(stuck) }

  loop {
    match @head_for(end) {
      :plan(steps) => return steps
      :search_next(sets) => @add_groups(sets)
    }
  }
}

// Each attempt heads for one end, which destination.stet guesses, but each bound comes from a
// search that would have settled for any.
fn Solver.solve_for_any_end(edit self, timetable: Timetable) -> List<Step> {
  claim if succeeds { @is_solved_by(result) }
  claim if fails Stuck(stuck) { @is_blocked_by(stuck) }

  loop {
    bound = @min_reboots
    match destination(@catalog, @start, @goal, @groups, timetable, bound) {
      :search_first(sets) => @add_groups(sets)
      :head_for(guess) => match @head_for(guess) {
        :plan(steps) => return steps
        :search_next(sets) => @add_groups(sets, guess)
      }
    }

    // With another reboot, there may be a far easier end than the one that the older groups chose.
    if @min_reboots > bound { @groups.truncate(1) }
  }
}

fn Solver.head_for(self, end: PatchSet) -> Woven {
  proved require is_end(@catalog, @start.state(), @goal, end.ids)
  claim match result {
    :plan(steps) => @is_solved_by(steps)
    :search_next(sets) => every patches in sets { is_closed(@catalog, patches) }
  }

  woven = interleave(@catalog, @start, end, @goal.hold, @groups, @min_reboots)
  if woven is :plan(steps) {
    spec arrived = after_all(@catalog, @start.state(), steps)
    spec settled = State { installed: end.ids, running: end.ids }
    proof arrival_ignores_order(@catalog, @start.state(), @goal, arrived, settled)
  }

  woven
}

// Finds a route for each set of patches. It stops at one that raises the bound, since the rest may
// only have been short of a reboot.
fn Solver.add_groups(edit self, sets: [PatchSet], guess: read PatchSet? = none) {
  proved require every patches in sets { is_closed(@catalog, patches) }
  claim if fails Stuck(stuck) { @is_blocked_by(stuck) }

  bound = @min_reboots
  for patches in sets {
    route = if guess is some(end) and @route_to_guess(patches, end) is some(guessed) {
      guessed
    } else {
      @best_route(patches)
    }

    @groups.retain(earlier => not patches.has_all(earlier.patches))
    @groups.insert(0, Group(@catalog, @start, patches, route))
    if @min_reboots > bound { return }
  }
}

// Left to itself, a group would stop short of what other patches need from it, and then have to
// take those in. So it first tries for the end that was guessed, within the bound. That may be
// hopeless, so it gets just a share of the tries.
fn Solver.route_to_guess(edit self, patches: PatchSet, guess: PatchSet) -> List<Step>? {
  goal = Goal { ..@goal, target: :exactly(guess.intersection(patches)) }
  var share = Budget { tries_left: @budget.tries_left / 16 }
  @budget.tries_left -= share.tries_left
  found = (search(@catalog, patches, @start, goal, edit share).route) catch _ { none }
  @budget.tries_left += share.tries_left

  route = try found
  if count_reboots(route) <= @min_reboots { route } else { none }
}

// Returns a route to any end, with the fewest reboots. If that's more than the bound, it raises it.
fn Solver.best_route(edit self, patches: PatchSet) -> List<Step> {
  proved require is_closed(@catalog, patches)
  claim if fails Stuck(stuck) { @is_blocked_by(stuck) }

  searched = search(@catalog, patches, @start, @goal, edit @budget)
  route = searched.route else {
    confirm_bound(@catalog, @start, @goal, patches, searched.reached, none)
    fail Stuck { patches, reached: take searched.reached }
  }

  reboots = count_reboots(route)
  if reboots > @min_reboots {
    confirm_bound(@catalog, @start, @goal, patches, searched.reached, reboots)
    @min_reboots = reboots
  }

  route
}

pub spec fn Solver.is_for(self, catalog: Catalog, start: Machine, goal: Goal) -> Bool {
  identical(@catalog, catalog) and @start == start and @goal == goal
}

pub spec fn Solver.is_solved_by(self, steps: [Step]) -> Bool {
  is_plan(@catalog, @start.state(), @goal, steps) and reboots_in(steps) <= @min_reboots
}

pub spec fn Solver.is_blocked_by(self, stuck: Stuck) -> Bool {
  takes_at_least(@catalog, @start.state(), @goal, none)
    and is_exhausted(@catalog, @start.state(), @goal, stuck.patches, stuck.reached)
    and every machine, _ in stuck.reached { is_within(stuck.patches, machine.state()) }
}
