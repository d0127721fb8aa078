// The obvious way, with no search: take whatever step leads toward the wanted set. That's enough
// for most patches of a real upgrade, however many there are.
import ./catalog { Catalog }
import ./machine { Machine, Step }
import ./meaning { is_plan, reboots_in }
import ./patch_set { PatchId, PatchSet }
import ./support { Scope }
import ./verify
import ./walk { Walk }

pub type Direct {
  pub readonly catalog: read Catalog,
  pub readonly wanted: read PatchSet,
  // These patches are left alone, since a search has found their steps.
  reserved: PatchSet,
  // A stepping stone is a patch that a wanted one will replace. The newest come first.
  stones: List<PatchId>,
}

pub fn Direct.new(catalog: Catalog, wanted: PatchSet, take reserved: PatchSet) -> Direct {
  stones = catalog.ids()
    .filter(id => is_superseded_in(catalog, wanted, id) and not reserved.has(id))
    .sorted_by(id => catalog.patch(id).replaced_by.ids.size)
  Direct { catalog, wanted, reserved, stones }
}

// Tries once to remove each patch that's in excess, and to install each that's missing.
pub fn Direct.try_wanted(self, edit walk: Walk) {
  claim walk.follows(old walk, 0)

  // Patches tend to be listed after those that they need, so removals go from the end.
  excess = walk.machine.installed.difference(@wanted).difference(@reserved)
  for _, id in reverse excess.ids {
    if not is_superseded_in(@catalog, @wanted, id) { _ = walk.try_step(:remove(id)) }
  }

  missing = @wanted.difference(walk.machine.installed).difference(@reserved)
  for id in missing.ids { _ = walk.try_step(:install(id)) }
}

pub fn Direct.try_stones(self, edit walk: Walk) {
  claim walk.follows(old walk, 0)

  for id in @stones {
    if not is_superseded_in(@catalog, walk.machine.installed, id) {
      _ = walk.try_step(:install(id))
    }
  }
}

// These can't wait to be replaced any longer once it's time to reboot.
pub fn Direct.try_removing_pending_withdrawn(self, edit walk: Walk) {
  claim walk.follows(old walk, 0)

  pending = walk.machine.pending_withdrawn(@catalog).difference(@reserved)
  for _, id in reverse pending.ids { _ = walk.try_step(:remove(id)) }
}

// Returns the plan without the stones that turned out to be of no use.
pub fn Direct.tidy(self, start: Machine, plan: [Step]) -> List<Step> {
  claim result == plan or is_plan(@catalog, start.state(), @wanted.ids, result)
  claim reboots_in(result) <= reboots_in(plan)

  // What's spare is only an estimate, so the longer plan stands if the shorter one breaks a rule.
  shorter = @without_spare_stones(start, plan)
  is_better = shorter.size < plan.size and verify.is_plan(@catalog, start, @wanted, shorter)
  if is_better { shorter } else { copy plan }
}

fn is_superseded_in(catalog: Catalog, set: PatchSet, id: PatchId) -> Bool {
  set.first_shared(catalog.patch(id).replaced_by) is not none
}

// Leaves out each stone that no later install needs, and that no support matrix calls for.
fn Direct.without_spare_stones(self, start: Machine, steps: [Step]) -> List<Step> {
  claim reboots_in(result) <= reboots_in(steps)

  var positions = Map<PatchId, Int>()
  for at, step in steps {
    if step is :install(id) { positions[id] = at }
  }

  var kept = copy steps, needed = Set.of(@wanted.ids + @reserved.ids)
  for at, step in reverse steps {
    :install(id) = step else continue
    if not needed.has(id) and matrices_allow_skipping(@catalog, start, kept, id) {
      _ = kept.remove(at)
      continue
    }

    for need in @catalog.patch(id).needs {
      forms = @catalog.with_superseders([need])
      if forms.first_shared(start.running) is not none { continue }
      first = forms.ids.filter(form => positions.has(form)).min_by(form => positions[form])
      if first is some(form) { needed.add(form) }
    }
  }

  kept
}

// Replays just the steps on the patches that share a matrix with the stone, less its own.
fn matrices_allow_skipping(
  catalog: Catalog,
  start: Machine,
  steps: [Step],
  stone: PatchId,
) -> Bool {
  matrices = catalog.matrices.filter(matrix => matrix.patches.has(stone))
  if matrices.is_empty() { return true }

  patches = catalog.with_superseders(matrices.flat_map(matrix => copy matrix.patches.ids))
  scope = Scope.part(patches)
  var machine = start.limited_to(patches)
  for step in steps {
    if step is :install(id) | :remove(id) and (id == stone or not patches.has(id)) { continue }
    machine = machine.take_step(catalog, scope, step) catch _ { return false }
  }

  true
}
