// Tries the obvious way, with no search: do whatever leads toward the wanted set, and reboot when
// nothing more can be done. That solves most real upgrades, however many patches they have.
import ./catalog { Catalog }
import ./machine { Machine, Step }
import ./patch_set { PatchId, PatchSet }
import ./support { Scope }
import ./verify
import ./walk { Walk }

// The plan needn't have the fewest reboots, and none doesn't mean that there's no plan.
pub fn direct_plan(catalog: Catalog, start: Machine, wanted: PatchSet) -> List<Step>? {
  // A stepping stone is a patch that a wanted one will replace. The newest are tried first.
  stones = catalog.ids()
    .filter(id => is_superseded_in(catalog, wanted, id))
    .sorted_by(id => catalog.patch(id).replaced_by.ids.size)

  var walk = Walk(catalog, start)
  while not walk.machine.has_arrived(wanted) {
    steps_before = walk.steps.size
    for id in walk.machine.installed.difference(wanted).ids.reversed() {
      if not is_superseded_in(catalog, wanted, id) { _ = walk.try_step(:remove(id)) }
    }

    for id in wanted.difference(walk.machine.installed).ids { _ = walk.try_step(:install(id)) }
    if walk.steps.size > steps_before { continue }

    for id in stones {
      if not is_superseded_in(catalog, walk.machine.installed, id) {
        _ = walk.try_step(:install(id))
      }
    }

    if walk.steps.size > steps_before { continue }

    is_pending = walk.machine.installed != walk.machine.running
    if not is_pending or walk.try_step(:reboot) is not none { return none }
  }

  // What's spare is only an estimate, so the longer plan stands if the shorter one breaks a rule.
  shorter = without_spare_stones(catalog, start, wanted, walk.steps)
  is_sound = shorter.size == walk.steps.size or verify.is_plan(catalog, start, wanted, shorter)
  if is_sound { shorter } else { walk.steps }
}

fn is_superseded_in(catalog: Catalog, set: PatchSet, id: PatchId) -> Bool {
  set.first_shared(catalog.patch(id).replaced_by) is not none
}

// Leaves out each stone that no later install needs, and that no support matrix calls for.
fn without_spare_stones(
  catalog: Catalog,
  start: Machine,
  wanted: PatchSet,
  steps: [Step],
) -> List<Step> {
  var positions = Map<PatchId, Int>()
  for at, step in steps {
    if step is :install(id) { positions[id] = at }
  }

  var kept = copy steps, needed = Set.of(wanted.ids)
  for at, step in reverse steps {
    :install(id) = step else continue
    if not needed.has(id) and matrices_allow_skipping(catalog, start, kept, id) {
      _ = kept.remove(at)
      continue
    }

    for need in catalog.patch(id).needs {
      forms = catalog.with_superseders([need])
      if forms.first_shared(start.running) is not none { continue }
      first = forms.ids.filter(form => positions.has(form)).min_by(form => positions[form])
      if first is some(form) { needed.add(form) }
    }
  }

  kept
}

// Replays just the steps on the patches that share a matrix with the stone, less its own.
fn matrices_allow_skipping(
  catalog: Catalog,
  start: Machine,
  steps: [Step],
  stone: PatchId,
) -> Bool {
  matrices = catalog.matrices.filter(matrix => matrix.patches.has(stone))
  if matrices.is_empty() { return true }

  patches = catalog.with_superseders(matrices.flat_map(matrix => copy matrix.patches.ids))
  scope = Scope.part(patches)
  var machine = start.limited_to(patches)
  for step in steps {
    if step is :install(id) | :remove(id) and (id == stone or not patches.has(id)) { continue }
    machine = machine.take_step(catalog, scope, step) catch _ { return false }
  }

  true
}
