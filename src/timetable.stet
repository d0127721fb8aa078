// Works out how soon each patch could be in effect, going only by needs and withdrawals. That takes
// no search, and often gives the true number of reboots.
import ./catalog { Catalog, Patch }
import ./machine { Machine }
import ./patch_set { PatchId, PatchSet }

// Has the fewest reboots before each patch can be in effect. It lacks those that never can be.
pub type Timetable = Map<PatchId, Int>

pub fn timetable_for(catalog: Catalog, start: Machine) -> Timetable {
  var timetable = Timetable(), reboots = 0, arriving = start.running.ids
  var is_met = List.filled(catalog.patches.size, false)  // Says which needs the timetable meets.
  loop {
    for id in arriving { timetable[id] = reboots }

    arrived = PatchSet.of(arriving)
    for at, patch in catalog.patches {
      if arrived.has(PatchId(at)) or arrived.first_shared(patch.replaced_by) is not none {
        is_met[at] = true
      }
    }

    waiting = catalog.ids().filter(id => not timetable.has(id))
    arriving = waiting.filter(
      id => not catalog.patch(id).needs_reboot and can_install(catalog.patch(id), is_met)
    )
    if not arriving.is_empty() { continue }

    reboots += 1
    arriving =
      waiting.filter(id => start.installed.has(id) or can_install(catalog.patch(id), is_met))
    if arriving.is_empty() { return timetable }
  }
}

fn can_install(patch: Patch, is_met: [Bool]) -> Bool {
  not patch.is_withdrawn and patch.needs.all(need => is_met[Int(need)])
}

// Returns none if some of the patches can never be in effect.
pub fn reboots_for(timetable: Timetable, patches: PatchSet) -> Int? {
  var latest = 0
  for id in patches.ids { latest = max(latest, try timetable.get(id)) }
  latest
}
