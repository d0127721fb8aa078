// The obvious way, with no search: take whatever step leads toward the wanted set. That's enough
// for most patches of a real upgrade, however many there are.
import ./catalog { Catalog }
import ./patch_set { PatchId, PatchSet }
import ./walk { Walk }

pub type Direct {
  pub readonly catalog: read Catalog,
  pub readonly wanted: read PatchSet,
  // These patches are left alone, since a search has found their steps.
  reserved: PatchSet,
  // A stepping stone is a patch that a wanted one will replace. The newest come first.
  stones: List<PatchId>,
}

pub fn Direct.new(catalog: Catalog, wanted: PatchSet, take reserved: PatchSet) -> Direct {
  stones = catalog.ids()
    .filter(id => is_superseded_in(catalog, wanted, id) and not reserved.has(id))
    .sorted_by(id => catalog.age(id))
  Direct { catalog, wanted, reserved, stones }
}

// Tries once to remove each patch that's in excess, and to install each that's missing.
pub fn Direct.try_wanted(self, edit walk: Walk) {
  claim walk.follows(old walk, 0)

  // Patches tend to be listed after those that they need, so removals go from the end.
  excess = walk.machine.installed.difference(@wanted).difference(@reserved)
  for _, id in reverse excess.ids {
    if not is_superseded_in(@catalog, @wanted, id) { _ = walk.try_step(:remove(id)) }
  }

  missing = @wanted.difference(walk.machine.installed).difference(@reserved)
  for id in missing.ids { _ = walk.try_step(:install(id)) }
}

pub fn Direct.try_stones(self, edit walk: Walk) {
  claim walk.follows(old walk, 0)

  for id in @stones {
    if not is_superseded_in(@catalog, walk.machine.installed, id) {
      _ = walk.try_step(:install(id))
    }
  }
}

// These can't wait to be replaced any longer once it's time to reboot.
pub fn Direct.try_removing_pending_withdrawn(self, edit walk: Walk) {
  claim walk.follows(old walk, 0)

  pending = walk.machine.pending_withdrawn(@catalog).difference(@reserved)
  for _, id in reverse pending.ids { _ = walk.try_step(:remove(id)) }
}

fn is_superseded_in(catalog: Catalog, set: PatchSet, id: PatchId) -> Bool {
  set.first_shared(catalog.patch(id).replaced_by) is not none
}
