// Works out how soon each patch could be in effect, going only by needs and withdrawals. That takes
// no search, and often gives the true number of reboots.
part proofs/timetable_is_on_time

import ./catalog { Catalog, Patch }
import ./goal { Goal }
import ./machine { Machine }
import ./meaning { State, is_listed, is_withdrawn, needs, needs_reboot, satisfies, supersedes }
import ./patch_set { PatchId, PatchSet }
import ./verify {
  all_follow_needs, covers_start, delay_of, due_by, follows_needs, holds_back, is_awaited,
  is_due_below,
}

// Has the fewest reboots before each patch can be in effect. It lacks those that never can be.
pub type Timetable = Map<PatchId, Int>

pub fn timetable_for(catalog: Catalog, start: Machine) -> Timetable {
  claim all_follow_needs(catalog, result)
  claim covers_start(catalog, result, start.state())

  var timetable = Timetable(), reboots = 0, arriving = start.running.ids
  var is_met = List.filled(catalog.patches.size, false)  // Says which needs the timetable meets.
  loop {
    // No patch is entered, or left waiting, later than its needs account for.
    invariant is_on_time(catalog, timetable, arriving, reboots)
    invariant keeps_start(catalog, start.state(), timetable, arriving, reboots)

    spec earlier = timetable
    spec was_met = is_met
    enter(edit timetable, arriving, reboots)
    arrived = PatchSet.of(arriving)
    mark_met(catalog, edit is_met, arrived)
    proof arrivals_are_on_time(catalog, earlier, timetable, arriving, reboots)
    proof arrivals_meet_needs(catalog, earlier, timetable, arrived.ids, was_met, is_met)

    (live, deferred) = ready_patches(catalog, timetable, is_met)
    arriving = live
    if not arriving.is_empty() { continue }

    reboots += 1
    pending = start.installed.filter(id => not timetable.has(id))
    arriving = deferred + pending.filter(id => not catalog.patch(id).is_withdrawn).ids
    proof reboot_is_on_time(catalog, timetable, arriving, reboots - 1)
    if arriving.is_empty() { return timetable }
  }
}

fn enter(edit timetable: Timetable, arriving: [PatchId], reboots: Int) {
  claim every id: PatchId {
    timetable.get(id) == if arriving.has(id) { some(reboots) } else { (old timetable).get(id) }
  }

  for id in arriving { timetable[id] = reboots }
}

fn mark_met(catalog: Catalog, edit is_met: List<Bool>, arrived: PatchSet) {
  claim is_met.size == old is_met.size
  claim every at in 0..min(is_met.size, catalog.patches.size) {
    is_met[at] == ((old is_met)[at] or satisfies(catalog, arrived.ids, PatchId(at)))
  }

  for at, patch in catalog.patches {
    if arrived.has(PatchId(at)) or arrived.first_shared(patch.replaced_by) is not none {
      is_met[at] = true
    }
  }
}

// Returns the patches that could be installed next: those that take no reboot, and those that do.
fn ready_patches(
  catalog: Catalog,
  timetable: Timetable,
  is_met: [Bool],
) -> (List<PatchId>, List<PatchId>) {
  proved require shows_needs_met(catalog, timetable, is_met)
  claim are_ready(catalog, timetable, catalog.patches.size, result.0, result.1)

  var live = List<PatchId>(), deferred = List<PatchId>()
  for at, patch in catalog.patches {
    id = PatchId(at)
    if timetable.has(id) or not can_install(patch, is_met) { continue }
    if patch.needs_reboot { deferred.push(id) } else { live.push(id) }
  }

  (live, deferred)
}

fn can_install(patch: Patch, is_met: [Bool]) -> Bool {
  claim result == looks_ready(patch, is_met)

  not patch.is_withdrawn and patch.needs.all(need => is_met[Int(need)])
}

// Returns none if some required patch has no option that can ever be in effect.
pub fn reboots_for(catalog: Catalog, start: Machine, goal: Goal, timetable: Timetable) -> Int? {
  claim result == 0 or any id: PatchId {
    is_awaited(catalog, start.state(), goal, timetable, id, result)
  }

  claim if result is some(reboots) { reboots >= 0 }

  var latest = 0
  for id in goal.required(start).ids {
    latest = max(latest, try first_due(timetable, goal.options(catalog, id)))
  }

  latest
}

pub fn first_due(timetable: Timetable, patches: PatchSet) -> Int? {
  claim every id in patches.ids { not is_due_below(timetable, id, result) }

  patches.ids.filter_map(id => timetable.get(id)).min()
}
