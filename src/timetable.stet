// Works out how soon each patch could be in effect, going only by needs and withdrawals. That takes
// no search, and often gives the true number of reboots.
import ./catalog { Catalog }
import ./machine { Machine }
import ./patch_set { PatchId, PatchSet }
import ./support

// Has the fewest reboots before each patch can be in effect. It lacks those that never can be.
pub type Timetable = Map<PatchId, Int>

pub fn timetable_for(catalog: Catalog, start: Machine) -> Timetable {
  var timetable = Timetable(), reboots = 0, arriving = start.running.ids
  loop {
    for id in arriving { timetable[id] = reboots }

    in_effect = PatchSet.of(timetable.keys())
    waiting = catalog.ids().filter(id => not in_effect.has(id))
    arriving = waiting.filter(id => {
      not catalog.patch(id).needs_reboot and can_install(catalog, in_effect, id)
    })

    if not arriving.is_empty() { continue }

    reboots += 1
    arriving = waiting.filter(id => start.installed.has(id) or can_install(catalog, in_effect, id))
    if arriving.is_empty() { return timetable }
  }
}

fn can_install(catalog: Catalog, in_effect: PatchSet, id: PatchId) -> Bool {
  not catalog.patch(id).is_withdrawn and support.unmet_need(catalog, :whole, in_effect, id) is none
}

// Returns none if some of the patches can never be in effect.
pub fn reboots_for(timetable: Timetable, patches: PatchSet) -> Int? {
  var latest = 0
  for id in patches.ids { latest = max(latest, try timetable.get(id)) }
  latest
}
