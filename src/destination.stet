// Picks the set to head for, out of all those that a request to get and drop allows. It has to
// agree with where each group's route ends. The rest is a guess, and the patches that it gets wrong
// are searched first.
import ./catalog { Catalog }
import ./goal { Goal }
import ./guess { guess_end }
import ./interleave { Group, NewGroups, as_groups }
import ./machine { Machine }
import ./meaning { is_end }
import ./part_meaning { is_closed }
import ./patch_set { PatchId, PatchSet }
import ./support
import ./timetable { Timetable }
import ./verify

pub type Destination = head_for(PatchSet) | search_first(NewGroups)

pub fn destination(
  catalog: Catalog,
  start: Machine,
  goal: Goal,
  groups: [Group],
  timetable: Timetable,
  max_reboots: Int,
) -> Destination {
  claim match result {
    :head_for(end) => is_end(catalog, start.state(), goal, end.ids)
    :search_first(sets) => every patches in sets { is_closed(catalog, patches) }
  }

  reserved = PatchSet.of(groups.flat_map(group => copy group.patches.ids))
  settled = PatchSet.of(groups.flat_map(group => copy group.end.ids))
  disputes = disputes_among(groups, settled)
  if not disputes.is_empty() { return :search_first(as_groups(catalog, disputes)) }

  ruled_out = catalog.ids().filter(id => {
    if reserved.has(id) { return not settled.has(id) }
    goal.bars(id)
      or not verify.is_due(timetable, id, max_reboots)
      or (catalog.patch(id).is_withdrawn and not start.installed.has(id))
  })

  steps = groups.flat_map(group => copy group.route)
  installs = PatchSet.of(steps.filter_map(step => if step is :install(id) { id } else { none }))
  end = guess_end(catalog, start, goal, settled, installs.difference(settled), ruled_out)
  faults = faults_in(catalog, start, goal, end)
  if faults.is_empty() { :head_for(end) } else { :search_first(as_groups(catalog, faults)) }
}

// Joins each group that ends without one of its patches to a group that ends with it.
fn disputes_among(groups: [Group], settled: PatchSet) -> List<PatchSet> {
  groups.filter_map(group => {
    id = try group.patches.difference(group.end).first_shared(settled)
    other = groups.first_where(other => other.end.has(id)) else panic("some group settled it")
    group.patches.union(other.patches)
  })
}

// Returns the patches of each rule that the set breaks. None lies within a group that the set
// agrees with, since that group's search has kept those rules.
fn faults_in(catalog: Catalog, start: Machine, goal: Goal, set: PatchSet) -> List<PatchSet> {
  claim if result.size == 0 { is_end(catalog, start.state(), goal, set.ids) }

  goal.unmet(catalog, start, set).ids.map(id => PatchSet.of([id]))
    + support.violations(catalog, set).map(violation => PatchSet.of(violation.patches(catalog)))
}
