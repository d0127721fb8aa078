// Ways to draw worlds for the model, and to vary one that's been drawn.
import random { Rng }
import ./machine { Step }
import ./model { Changes, Masks, Rules, Table, World, has }
import ./patch_set { PatchId }

fn random_set(edit rng: Rng, size: Int, one_in: Int) -> Int {
  var set = 0
  for patch in 0..size {
    if rng.below(one_in) == 0 { set |= 1 << patch }
  }

  set
}

// Most sets are supported, since the others make for short searches.
fn likely_set(world: World, edit rng: Rng) -> Int {
  for _ in 0..30 {
    set = random_set(edit rng, world.patches.size, 2)
    if world.supports(set) or rng.below(60) == 0 { return set }
  }

  0
}

fn empty_world() -> World {
  World { patches: [], tables: [], start: Masks { installed: 0, running: 0 }, wanted: 0 }
}

pub fn random_world(seed: u64, size: Int) -> World {
  var rng = random.new(seed)
  var world = empty_world()
  for patch in 0..size {
    world.patches.push(Rules {
      needs: random_set(edit rng, patch, 3) | random_set(edit rng, size, 30),
      conflicts: random_set(edit rng, size, 14) & ~(1 << patch),
      supersedes: random_set(edit rng, patch, 5),
      reboot: rng.below(3) > 0,
      withdrawn: rng.below(14) == 0,
    })
  }

  for _ in 0..rng.below(3) {
    patches = random_set(edit rng, size, 2)
    combinations = List.filled_by(3 + rng.below(10), _ => random_set(edit rng, size, 2) & patches)
    world.tables.push(Table { patches, combinations })
  }

  installed = likely_set(world, edit rng)
  running = if rng.below(5) == 0 { likely_set(world, edit rng) } else { installed }
  world.start = Masks { installed, running }
  world.wanted = likely_set(world, edit rng)
  world
}

// Takes random steps from the start, and ends with a reboot. Returns them, and each state on the
// way. In each run of three patches, one is changed first and changed back last, as a shim would
// be.
fn wander(world: World, edit rng: Rng) -> (List<Step>, List<Masks>) {
  var turns = List.filled_by(world.patches.size / 3 * 4, at => at / 4)
  rng.shuffle(edit turns)

  var changes = List<Int?>()
  for at, run in turns {
    changes.push(3 * run + (run + turns[..at].count(earlier => earlier == run)) % 3)
    if rng.below(4) == 0 { changes.push(none) }
  }

  changes.push(none)

  var steps = List<Step>(), states: List<Masks> = [world.start]
  for toggled in changes {
    now = copy states[states.size - 1]
    states.push(world.next(now, toggled) else continue)
    steps.push(match toggled {
      some(patch) if has(now.installed, patch) => Step.remove(PatchId(patch))
      some(patch) => Step.install(PatchId(patch))
      none => Step.reboot
    })
  }

  (steps, states)
}

// Returns a world with a plan for it, so that it can be too large for `fewest_reboots`. The plan is
// drawn first. Then come small matrices, some overlapping, that allow only what the plan passes
// through, and any other rules that it keeps. That makes for several detours that get in each
// other's way.
pub fn tangled_world(seed: u64, size: Int) -> (World, List<Step>) {
  var rng = random.new(seed)
  var world = empty_world(), installed = 0
  for patch in 0..size {
    world.patches.push(Rules {
      needs: 0,
      conflicts: 0,
      supersedes: if patch > 0 and rng.below(6) == 0 { 1 << rng.below(patch) } else { 0 },
      reboot: rng.below(2) == 0,
      withdrawn: false,
    })

    if rng.below(2) == 0 { installed = world.change(installed, patch, true) }
  }

  world.start = Masks { installed, running: installed }
  (steps, states) = wander(world, edit rng)
  world.wanted = states[states.size - 1].installed

  sets = states.map(state => state.installed) + states.map(state => state.running)
  for first in 0..size - 2 by 3 {
    patches = (7 << first) | if rng.below(3) == 0 { 1 << rng.below(size) } else { 0 }
    world.tables.push(Table {
      patches,
      combinations: Set.of(sets.map(set => set & patches)).keys(),
    })
  }

  for _ in 0..rng.below(2 * size) {
    stricter = with_random_rule(world, edit rng)
    if stricter.accepts(steps) { world = stricter }
  }

  (world, steps)
}

// Returns a world of packages in three versions, with a plan for it that's drawn at random. Most
// needs are for old versions, so whether a step is spare or goes too far often turns on the order.
pub fn versioned_world(seed: u64, size: Int) -> (World, List<Step>) {
  var rng = random.new(seed)
  var world = empty_world()
  for patch in 0..size {
    need = if patch % 3 == 2 { patch - 2 } else { rng.below(size) / 3 * 3 + rng.below(3) / 2 }
    world.patches.push(Rules {
      needs: if need < size and need != patch and rng.below(3) > 0 { 1 << need } else { 0 },
      conflicts: 0,
      supersedes: if patch % 3 == 0 { 0 } else { 1 << (patch - 1) },
      reboot: rng.below(2) == 0,
      withdrawn: false,
    })
  }

  var steps = List<Step>(), now = copy world.start
  for _ in 0..2 {
    for _ in 0..2 * size {
      patch = rng.below(size)
      if has(now.installed, patch) { continue }
      now = world.next(now, patch) else continue
      steps.push(:install(PatchId(patch)))
    }

    now.running = now.installed
    steps.push(:reboot)
  }

  world.wanted = now.installed
  (world, steps)
}

// Returns a world with a plan that installs every patch, and a matrix that allows just the states
// that it passes through, as it's given or once it's in order.
pub fn two_way_world(seed: u64, size: Int) -> (World, List<Step>) {
  var rng = random.new(seed)
  var world = World { ..empty_world(), wanted: (1 << size) - 1 }
  for _ in 0..size { world.patches.push(Rules.plain(reboot: rng.below(2) == 0)) }

  given = world.members(world.wanted)
  var combinations: List<Int> = [0]
  for order in [copy given, given.sorted_by(patch => world.patches[patch].reboot)] {
    for done in 1..=size { combinations.push(order[..done].sum(patch => 1 << patch)) }
  }

  world.tables.push(Table { patches: world.wanted, combinations })
  (world, given.map(patch => Step.install(PatchId(patch))) + [Step.reboot])
}

// Starts the plan on a machine that's unsupported, as it has a pending patch that conflicts with
// some others and may need some more. The first step removes that patch.
pub fn with_repair(base: World, known: [Step], seed: u64) -> (World, List<Step>) {
  var rng = random.new(seed ^ 0xf1c)
  var world = copy base
  broken = base.patches.size
  world.patches.push(Rules {
    ..Rules.plain(reboot: true),
    needs: random_set(edit rng, broken, 6),
    conflicts: random_set(edit rng, broken, 2),
  })

  world.start.installed |= 1 << broken
  (world, [Step.remove(PatchId(broken))] + known)
}

// Adds two live and two deferred patches that no rule names, and slips their installs into the plan
// anywhere between its first step and its last.
pub fn with_bystanders(base: World, known: [Step], seed: u64) -> (World, List<Step>) {
  var rng = random.new(seed ^ 0xb15)
  var world = copy base, steps = copy known
  for patch in base.patches.size..base.patches.size + 4 {
    world.patches.push(Rules.plain(reboot: patch % 2 == 0))
    world.wanted |= 1 << patch
    if edit world.changes is some(changes) { changes.get |= 1 << patch }
    steps.insert(1 + rng.below(max(steps.size - 1, 1)), :install(PatchId(patch)))
  }

  (world, steps)
}

// Asks to get all the wanted patches, and drops the other installed ones.
pub fn getting_all_wanted(world: World) -> World {
  World {
    ..world,
    changes: Changes { get: world.wanted, drop: world.start.installed & ~world.wanted },
  }
}

// Asks to get just the wanted patches that aren't installed, so that the rest are only kept. It
// drops the other installed ones.
pub fn getting_new_wanted(world: World) -> World {
  (installed, wanted) = (world.start.installed, world.wanted)
  World { ..world, changes: Changes { get: wanted & ~installed, drop: installed & ~wanted } }
}

// Adds a need, a conflict or a withdrawal, or takes a combination out of a matrix.
pub fn with_random_rule(base: World, edit rng: Rng) -> World {
  var world = copy base
  (patch, other) = (rng.below(base.patches.size), rng.below(base.patches.size))
  match rng.below(6) {
    0 | 1 | 2 => world.patches[patch].needs |= 1 << other
    3 => world.patches[patch].conflicts |= (1 << other) & ~(1 << patch)
    4 => world.patches[patch].withdrawn = true
    else => {
      edit combinations = world.tables[rng.below(base.tables.size)].combinations
      if not combinations.is_empty() { _ = combinations.remove(rng.below(combinations.size)) }
    }
  }

  world
}

// Returns a world where work stopped with a reboot pending, and most of the patches that were
// waiting for it have since been withdrawn.
pub fn interrupted_world(seed: u64, size: Int) -> World {
  var rng = random.new(~seed)
  var world = random_world(seed, size)
  world.start.running = likely_set(world, edit rng)
  for patch in world.members(world.start.installed & ~world.start.running) {
    if rng.below(3) > 0 { world.patches[patch].withdrawn = true }
  }

  world
}

// Asks for some of the wanted patches, and drops most of the installed ones that aren't wanted. Now
// and then, it also names any patch at all.
pub fn with_changes(world: World, seed: u64) -> World {
  var rng = random.new(seed ^ 0x9e7)
  size = world.patches.size
  get = (world.wanted & random_set(edit rng, size, 2)) | random_set(edit rng, size, 4 * size)
  unwanted = world.start.installed & ~world.wanted & ~random_set(edit rng, size, 4)
  World { ..world, changes: Changes { get, drop: unwanted | random_set(edit rng, size, 2 * size) } }
}

// Holds about half of the patches that may be held.
pub fn with_holds(world: World, seed: u64) -> World {
  var rng = random.new(seed ^ 0x401d)
  staying = if world.changes is some(changes) { ~changes.drop } else { world.wanted }
  may_hold = world.start.installed & world.start.running & staying
  World { ..world, hold: may_hold & random_set(edit rng, world.patches.size, 2) }
}
