// What it means to look at just some of a catalog's patches, as a search, a check for spare steps
// and a dead end all do. Nothing here is ever run.
import ./catalog { Catalog }
import ./goal { Goal }
import ./machine { Step }
import ./meaning { State, supersedes, touches }
import ./patch_set { PatchId, PatchSet }

// The part is the set, without any but these patches.
pub spec fn is_part(patches: PatchSet, part: [PatchId], set: [PatchId]) -> Bool {
  every id: PatchId { part.has(id) == (set.has(id) and patches.ids.has(id)) }
}

// The view is the state, without any but these patches.
pub spec fn is_view(patches: PatchSet, view: State, state: State) -> Bool {
  is_part(patches, view.installed, state.installed)
    and is_part(patches, view.running, state.running)
}

pub spec fn is_within(patches: PatchSet, view: State) -> Bool {
  (every id in view.installed { patches.ids.has(id) })
    and every id in view.running { patches.ids.has(id) }
}

// The patches include all that supersede any of them.
pub spec fn is_closed(catalog: Catalog, patches: PatchSet) -> Bool {
  every older in patches.ids {
    every newer: PatchId {
      if supersedes(catalog, newer, older) { patches.ids.has(newer) }
    }
  }
}

pub spec fn concerns(patches: PatchSet, step: Step) -> Bool {
  match step {
    :install(id) | :remove(id) => patches.ids.has(id)
    :reboot => true
  }
}

// The step concerns these patches, and touches none of them that's held.
pub spec fn is_open(catalog: Catalog, goal: Goal, patches: PatchSet, step: Step) -> Bool {
  concerns(patches, step) and every id in goal.hold.ids {
    if patches.ids.has(id) { not touches(catalog, step, id) }
  }
}
