// Weaves one plan from the routes of small groups of patches, and from direct steps on all the
// patches that are in no group. They share their reboots.
//
// Each route was found without a look at the other patches, and direct steps may lead nowhere. Then
// this says which patches have to be searched as groups. Groups only grow, so at worst one of them
// comes to hold the whole catalog, and its route is the plan.
import ./catalog { Catalog }
import ./direct { Direct }
import ./machine { Machine, Step }
import ./meaning { State, after_all, are_allowed, is_same, leaves_alone, reboots_in }
import ./part_meaning { is_closed }
import ./patch_set { PatchId, PatchSet }
import ./verify
import ./walk { Walk }

// With each of its patches, a group has all that supersede it, so no step on another patch changes
// them. Groups may overlap, but none may lie within another.
pub data Group { patches: PatchSet, route: List<Step>, end: PatchSet }

pub fn Group.new(
  catalog: Catalog,
  start: Machine,
  take patches: PatchSet,
  take route: List<Step>,
) -> Group {
  end = start.limited_to(patches).after_all(catalog, route).installed
  Group { patches, route, end }
}

// An attempt walks the whole machine, so one that fails names as many new groups as it can.
pub type Woven = plan(List<Step>) | search_next(NewGroups)
pub type NewGroups = List<PatchSet> where it.size > 0

// No route may have more reboots than `max_reboots`, and nor will the plan.
pub fn interleave(
  catalog: Catalog,
  start: Machine,
  wanted: PatchSet,
  hold: PatchSet,
  groups: [Group],
  max_reboots: Int,
) -> Woven {
  claim if result is :plan(steps) {
    are_allowed(catalog, start.state(), steps)
      and (every step in steps { leaves_alone(catalog, step, hold.ids) })
      and is_same(after_all(catalog, start.state(), steps), State {
        installed: wanted.ids,
        running: wanted.ids,
      })
  }

  claim if result is :plan(steps) { reboots_in(steps) <= max(max_reboots, 0) }
  claim if result is :search_next(sets) {
    every patches in sets { is_closed(catalog, patches) }
  }

  direct = Direct(catalog, wanted, PatchSet.of(groups.flat_map(group => copy group.patches.ids)))
  var run = attempt(catalog, start, hold, groups, direct, max_reboots)

  // Removing a patch early may shut a way that was open, so that's only tried once all else works.
  if run.booted_into is not none and run.walk.machine.has_arrived(wanted) {
    run = attempt(catalog, start, hold, groups, direct, max_reboots, clears_way: true)
  }

  astray = if run.walk.machine.has_arrived(wanted) {
    run.booted_into else return :plan(run.walk.steps)
  } else {
    patches_astray(run.walk.machine, wanted)
  }

  var causes = Set<Size>()
  for at, group in groups {
    if run.next_step(at) is not none or group.patches.first_shared(astray) is not none {
      causes.add(run.cause_of_delay(at))
    }
  }

  sets = if causes.is_empty() {
    first_to_search(catalog, run.walk, astray, wanted).map(id => PatchSet.of([id]))
  } else {
    causes.map(group => run.widened(group))
  }

  :search_next(as_groups(catalog, sets))
}

fn attempt(
  catalog: Catalog,
  start: Machine,
  hold: PatchSet,
  groups: [Group],
  direct: Direct,
  max_reboots: Int,
  clears_way: Bool = false,
) -> Run {
  claim if result.booted_into is none {
    identical(result.walk.catalog, catalog)
      and result.walk.start == start
      and result.walk.hold == hold
      and reboots_in(result.walk.steps) <= max(max_reboots, 0)
  }

  var run = Run.new(catalog, start, hold, groups)
  run.go_until_stuck(direct)
  if clears_way { run.clear_way_for_reboot(direct) }
  for reboots in 0..max_reboots {
    invariant run.booted_into is not none
      or (identical(run.walk.catalog, catalog)
        and run.walk.start == start
        and run.walk.hold == hold
        and reboots_in(run.walk.steps) <= reboots)

    if run.walk.machine.has_arrived(direct.wanted) or not run.reboot() { break }
    run.go_until_stuck(direct)
  }

  run
}

// Adds to each set all that supersede its patches, and drops any that lies within an earlier one.
pub fn as_groups(catalog: Catalog, sets: [PatchSet]) -> List<PatchSet> {
  claim every patches in result { is_closed(catalog, patches) }

  var kept = List<PatchSet>()
  for set in sets {
    patches = catalog.with_superseders(set.ids)
    if not kept.any(earlier => earlier.has_all(patches)) { kept.push(patches) }
  }

  kept
}

fn patches_astray(machine: Machine, wanted: PatchSet) -> PatchSet {
  in_any = machine.installed.union(machine.running).union(wanted)
  in_any.difference(machine.installed.intersection(machine.running).intersection(wanted))
}

// Picks the patches to start new groups with. It follows what held each one up to where that began,
// since the others may then need no search.
fn first_to_search(
  catalog: Catalog,
  walk: Walk,
  astray: PatchSet,
  wanted: PatchSet,
) -> List<PatchId> {
  // A patch that's only waiting to be replaced isn't at fault.
  arriving = astray.intersection(wanted)
  suspects = astray.filter(id => catalog.patch(id).replaced_by.first_shared(arriving) is none)

  var origins = List<PatchId>(), traced = Set<PatchId>()
  for first in suspects.ids {
    var suspect = first, trail = Set<PatchId>()
    while not traced.has(suspect) and trail.add(suspect) {
      step = if wanted.has(suspect) { Step.install(suspect) } else { Step.remove(suspect) }
      obstacle = walk.obstacles.get(step) else break
      suspect = obstacle.ids.first_where(id => id != suspect and suspects.has(id)) else break
    }

    if not traced.has(suspect) { origins.push(suspect) }
    traced.add_all(trail)
  }

  origins
}

// An attempt to follow every group's route on the whole machine. Groups go by their positions.
type Run {
  walk: Walk,
  groups: [Group],
  groups_with: Map<PatchId, List<Size>>,
  // How far each group has got along its route.
  progress: List<Size>,
  // The patches outside each group that last made it miss a reboot or stop short, if any did.
  delayed_by: List<PatchSet>,
  // Any withdrawn patches that were still pending at the first reboot. They spoil the attempt, but
  // it goes on, since what kept them from being replaced may be a fault that's cheaper to search.
  booted_into: PatchSet? = none,
}

fn Run.new(catalog: Catalog, start: Machine, hold: PatchSet, groups: [Group]) -> Run {
  var groups_with = Map<PatchId, List<Size>>()
  for at, group in groups {
    for id in group.patches.ids { groups_with.get_or_insert(id, []).push(at) }
  }

  Run {
    walk: Walk(catalog, start, hold),
    groups,
    groups_with,
    progress: List.filled(groups.size, Size(0)),
    delayed_by: List.filled(groups.size, PatchSet.empty()),
  }
}

fn Run.next_step(self, group: Size) -> Step? { @groups[group].route.get(@progress[group]) }

// Takes all the steps that can be taken without a reboot. The groups take turns, so that each gets
// to use the states that another only passes through.
fn Run.go_until_stuck(edit self, direct: Direct) {
  claim @walk.follows(old @walk, 0)

  loop {
    steps_before = @walk.steps.size
    var held = List<(Size, PatchSet)>()
    for group in 0..@groups.size {
      step = @next_step(group) else continue
      if step is :install(id) | :remove(id) and @take_together(id, step) is some(culprits) {
        held.push((group, culprits))
      }
    }

    direct.try_wanted(edit @walk)
    if @walk.steps.size == steps_before { direct.try_stones(edit @walk) }
    if @walk.steps.size == steps_before {
      for (group, culprits) in held { @note_delay(group, culprits) }
      return
    }
  }
}

// Removes the withdrawn patches that are still pending, and takes any steps that they held up.
fn Run.clear_way_for_reboot(edit self, direct: Direct) {
  claim @walk.follows(old @walk, 0)

  loop {
    steps_before = @walk.steps.size
    direct.try_removing_pending_withdrawn(edit @walk)
    if @walk.steps.size == steps_before { return }
    @go_until_stuck(direct)
  }
}

// Takes a step on a patch once all the groups with that patch are ready for it, so that none is led
// off its route. If it can't, it returns the patches that stand in the way.
fn Run.take_together(edit self, id: PatchId, step: Step) -> PatchSet? {
  claim if step is not :reboot { @walk.follows(old @walk, 0) }

  if @groups_with[id].first_where(group => @next_step(group) != step) is some(unready) {
    return @groups[unready].patches
  }

  if @walk.try_step(step) is some(culprits) { return culprits }
  for group in @groups_with[id] { @progress[group] += 1 }
  none
}

// Returns false if the reboot is refused, which takes a machine that was unsupported at the start.
fn Run.reboot(edit self) -> Bool {
  claim if @booted_into is none { old @booted_into is none and @walk.follows(old @walk, 1) }

  ready = List.filled_by(@groups.size, at => Size(at)).filter(at => @next_step(at) == :reboot)
  pending = @walk.machine.pending_withdrawn(@walk.catalog)
  if not pending.ids.is_empty()
      and verify.violation(@walk.catalog, @walk.machine.installed) is none {
    @booted_into = pending
    @walk.restart_after_reboot()
  } else if @walk.try_step(:reboot) is some(culprits) {
    for group in ready { @note_delay(group, culprits) }
    return false
  }

  for group in ready { @progress[group] += 1 }
  true
}

// A group that has missed a reboot may then trip over its own patches. The earlier delay is kept,
// since that's the cause.
fn Run.note_delay(edit self, group: Size, culprits: PatchSet) {
  outside = culprits.difference(@groups[group].patches)
  if not outside.ids.is_empty() { @delayed_by[group] = outside }
}

// Follows a delay back to the group where it began, so that the many groups that may be waiting for
// that one stay small. Of groups that wait for each other, it picks the one that grows to the
// least.
fn Run.cause_of_delay(self, late: Size) -> Size {
  var trail: List<Size> = [late], group = late
  loop {
    holders = @delayed_by[group].ids.filter_map(id => @groups_with.get(id)).join([])
    group = holders.first_where(holder => not @delayed_by[holder].ids.is_empty()) else return group
    if trail.find(group) is some(at) {
      return trail[at..].min_by(member => @widened(member).ids.size) else panic("it has `group`")
    }

    trail.push(group)
  }
}

fn Run.widened(self, group: Size) -> PatchSet {
  if @delayed_by[group].ids.is_empty() { panic("a group that nothing delays ends its route") }
  @groups[group].patches.union(@delayed_by[group])
}
