// A slow and obvious planner for small random catalogs, written from the spec's words. It shares no
// code with the real one. A set of patches is a bit mask.
import random { Rng }
import ./catalog { Catalog, ListedMatrix, ListedPatch, Listing, Name }
import ./goal { Goal, Target }
import ./machine { Machine, Step }
import ./patch_set { PatchId, PatchSet }

pub data Rules { needs: Int, conflicts: Int, supersedes: Int, reboot: Bool, withdrawn: Bool }
pub data Table { patches: Int, combinations: List<Int> }
pub data Masks { installed: Int, running: Int }

pub data Changes { get: Int, drop: Int }

pub data World {
  patches: List<Rules>,
  tables: List<Table>,
  start: Masks,
  wanted: Int,
  changes: Changes? = none,  // If it's given, it takes the place of `wanted`.
  hold: Int = 0,
}

pub fn Rules.plain(reboot: Bool) -> Rules {
  Rules { needs: 0, conflicts: 0, supersedes: 0, reboot, withdrawn: false }
}

fn has(set: Int, patch: Int) -> Bool { (set >> patch) & 1 == 1 }

fn World.members(self, set: Int) -> List<Int> {
  List.filled_by(@patches.size, patch => Int(patch)).filter(patch => has(set, patch))
}

fn World.replaces(self, patch: Int) -> Int {
  var all = @patches[patch].supersedes
  for older in @members(@patches[patch].supersedes) { all |= @replaces(older) }
  all
}

pub fn World.provided_by(self, set: Int) -> Int {
  var all = set
  for patch in @members(set) { all |= @replaces(patch) }
  all
}

pub fn World.supports(self, set: Int) -> Bool {
  provided = @provided_by(set)
  @members(set).all(patch => {
    rules = @patches[patch]
    rules.needs & ~provided == 0 and (rules.conflicts | @replaces(patch)) & set == 0
  }) and @tables.all(table => table.combinations.has(set & table.patches))
}

fn World.change(self, set: Int, patch: Int, is_install: Bool) -> Int {
  if is_install { (set & ~@replaces(patch)) | (1 << patch) } else { set & ~(1 << patch) }
}

// Installs the patch if it isn't installed, and otherwise removes it. With none, it reboots.
pub fn World.next(self, now: Masks, toggled: Int?) -> Masks? {
  var next = Masks { installed: now.installed, running: now.installed }
  if toggled is some(patch) {
    rules = @patches[patch]
    is_install = not has(now.installed, patch)
    provided = @provided_by(now.installed) & @provided_by(now.running)
    if is_install and (rules.withdrawn or rules.needs & ~provided != 0) { return none }
    next.installed = @change(now.installed, patch, is_install)
    next.running = if rules.reboot { now.running } else { @change(now.running, patch, is_install) }
  }

  if @hold & ~(next.installed & next.running) != 0 { return none }
  arriving = @members(next.running & ~now.running)
  if arriving.any(patch => @patches[patch].withdrawn) { return none }
  if @supports(next.installed) and @supports(next.running) { next } else { none }
}

fn World.may_end_at(self, now: Masks) -> Bool {
  set = now.installed
  if now.running != set { return false }
  Changes { get, drop } = @changes else return set == @wanted and @supports(set)
  kept = @start.installed & ~drop
  set & drop == 0 and (get | kept) & ~@provided_by(set) == 0 and @supports(set)
}

pub fn World.accepts(self, steps: [Step]) -> Bool {
  var now = @start
  for step in steps {
    toggled: Int? = match step {
      :install(id) => if has(now.installed, Int(id)) { return false } else { Int(id) }
      :remove(id) => if has(now.installed, Int(id)) { Int(id) } else { return false }
      :reboot => none
    }

    now = @next(now, toggled) else return false
  }

  @may_end_at(now)
}

// Tries leaving out each step, and each install together with each removal of the same patch.
pub fn World.finds_spare(self, steps: [Step]) -> Bool {
  for at, step in steps {
    rest = steps[..at] + steps[at + 1..]
    if @accepts(rest) { return true }
    :install(id) = step else continue
    for other in 0..rest.size {
      if rest[other] == :remove(id) and @accepts(rest[..other] + rest[other + 1..]) { return true }
    }
  }

  false
}

// Tries swapping each install for the install or the removal of each patch that its patch
// supersedes.
pub fn World.finds_too_far(self, steps: [Step]) -> Bool {
  if @changes is none { return false }
  for at, step in steps {
    :install(id) = step else continue
    for older in @members(@replaces(Int(id))) {
      for other in [Step.install(PatchId(older)), Step.remove(PatchId(older))] {
        if @accepts(steps[..at] + [other] + steps[at + 1..]) { return true }
      }
    }
  }

  false
}

pub fn World.keeps_rules(self, steps: [Step]) -> Bool {
  @accepts(steps) and not @finds_spare(steps) and not @finds_too_far(steps)
}

// In each stretch, puts the steps on patches that take no reboot before those that take one.
pub fn World.in_order(self, steps: [Step]) -> List<Step> {
  stretches = steps.split_where(step => step is :reboot)
  stretches.map(stretch => stretch.sorted_by(step => @defers(step))).join([Step.reboot])
}

pub fn World.defers(self, step: Step) -> Bool {
  step is :install(id) | :remove(id) and @patches[Int(id)].reboot
}

// Grows the set of all the states that can be reached, allowing one more reboot in each round.
pub fn World.fewest_reboots(self) -> Int? {
  if @changes is none and not @supports(@wanted) { return none }

  var states = Set.of([@start]), reboots = 0, done = 0
  while done < states.size {
    first = done
    while done < states.size {
      for patch in 0..@patches.size {
        if @next(states.key_at(done), patch) is some(next) { states.add(next) }
      }

      done += 1
    }

    if states.any(state => @may_end_at(state)) { return reboots }
    for at in first..done {
      if @next(states.key_at(at), none) is some(next) { states.add(next) }
    }

    reboots += 1
  }

  none
}

pub fn World.reachable(self) -> Set<Masks> {
  var states = Set.of([@start]), done = 0
  while done < states.size {
    for patch in 0..@patches.size {
      if @next(states.key_at(done), patch) is some(next) { states.add(next) }
    }

    if @next(states.key_at(done), none) is some(next) { states.add(next) }
    done += 1
  }

  states
}

// Keeps just the rules among these patches, and keeps all other patches off the machine.
pub fn World.among(self, kept: Int) -> World {
  World {
    patches: List.filled_by(@patches.size, at => Rules {
      ..@patches[at],
      needs: @patches[at].needs & kept,
      withdrawn: @patches[at].withdrawn or not has(kept, at),
    }),
    tables: @tables.map(table => Table {
      patches: table.patches & kept,
      combinations: table.combinations.map(set => set & kept),
    }),
    start: Masks { installed: @start.installed & kept, running: @start.running & kept },
    wanted: @wanted & kept,
    hold: @hold & kept,
  }
}

fn random_set(edit rng: Rng, size: Int, one_in: Int) -> Int {
  var set = 0
  for patch in 0..size {
    if rng.below(one_in) == 0 { set |= 1 << patch }
  }

  set
}

// Most sets are supported, since the others make for short searches.
fn World.likely_set(self, edit rng: Rng) -> Int {
  for _ in 0..30 {
    set = random_set(edit rng, @patches.size, 2)
    if @supports(set) or rng.below(60) == 0 { return set }
  }

  0
}

fn World.empty() -> World {
  World { patches: [], tables: [], start: Masks { installed: 0, running: 0 }, wanted: 0 }
}

pub fn World.random(seed: u64, size: Int) -> World {
  var rng = random.new(seed)
  var world = World.empty()
  for patch in 0..size {
    world.patches.push(Rules {
      needs: random_set(edit rng, patch, 3) | random_set(edit rng, size, 30),
      conflicts: random_set(edit rng, size, 14) & ~(1 << patch),
      supersedes: random_set(edit rng, patch, 5),
      reboot: rng.below(3) > 0,
      withdrawn: rng.below(14) == 0,
    })
  }

  for _ in 0..rng.below(3) {
    patches = random_set(edit rng, size, 2)
    combinations = List.filled_by(3 + rng.below(10), _ => random_set(edit rng, size, 2) & patches)
    world.tables.push(Table { patches, combinations })
  }

  installed = world.likely_set(edit rng)
  running = if rng.below(5) == 0 { world.likely_set(edit rng) } else { installed }
  world.start = Masks { installed, running }
  world.wanted = world.likely_set(edit rng)
  world
}

// Takes random steps from the start, and ends with a reboot. Returns them, and each state on the
// way. In each run of three patches, one is changed first and changed back last, as a shim would
// be.
fn World.wander(self, edit rng: Rng) -> (List<Step>, List<Masks>) {
  var turns = List.filled_by(@patches.size / 3 * 4, at => at / 4)
  rng.shuffle(edit turns)

  var changes = List<Int?>()
  for at, run in turns {
    changes.push(3 * run + (run + turns[..at].count(earlier => earlier == run)) % 3)
    if rng.below(4) == 0 { changes.push(none) }
  }

  changes.push(none)

  var steps = List<Step>(), states: List<Masks> = [@start]
  for toggled in changes {
    now = copy states[states.size - 1]
    states.push(@next(now, toggled) else continue)
    steps.push(match toggled {
      some(patch) if has(now.installed, patch) => Step.remove(PatchId(patch))
      some(patch) => Step.install(PatchId(patch))
      none => Step.reboot
    })
  }

  (steps, states)
}

// Returns a world with a plan for it, so that it can be too large for `fewest_reboots`. The plan is
// drawn first. Then come small matrices, some overlapping, that allow only what the plan passes
// through, and any other rules that it keeps. That makes for several detours that get in each
// other's way.
pub fn World.tangled(seed: u64, size: Int) -> (World, List<Step>) {
  var rng = random.new(seed)
  var world = World.empty(), installed = 0
  for patch in 0..size {
    world.patches.push(Rules {
      needs: 0,
      conflicts: 0,
      supersedes: if patch > 0 and rng.below(6) == 0 { 1 << rng.below(patch) } else { 0 },
      reboot: rng.below(2) == 0,
      withdrawn: false,
    })

    if rng.below(2) == 0 { installed = world.change(installed, patch, true) }
  }

  world.start = Masks { installed, running: installed }
  (steps, states) = world.wander(edit rng)
  world.wanted = states[states.size - 1].installed

  sets = states.map(state => state.installed) + states.map(state => state.running)
  for first in 0..size - 2 by 3 {
    patches = (7 << first) | if rng.below(3) == 0 { 1 << rng.below(size) } else { 0 }
    world.tables.push(Table {
      patches,
      combinations: Set.of(sets.map(set => set & patches)).keys(),
    })
  }

  for _ in 0..rng.below(2 * size) {
    stricter = world.with_random_rule(edit rng)
    if stricter.accepts(steps) { world = stricter }
  }

  (world, steps)
}

// Returns a world of packages in three versions, with a plan for it that's drawn at random. Most
// needs are for old versions, so whether a step is spare or goes too far often turns on the order.
pub fn World.versioned(seed: u64, size: Int) -> (World, List<Step>) {
  var rng = random.new(seed)
  var world = World.empty()
  for patch in 0..size {
    need = if patch % 3 == 2 { patch - 2 } else { rng.below(size) / 3 * 3 + rng.below(3) / 2 }
    world.patches.push(Rules {
      needs: if need < size and need != patch and rng.below(3) > 0 { 1 << need } else { 0 },
      conflicts: 0,
      supersedes: if patch % 3 == 0 { 0 } else { 1 << (patch - 1) },
      reboot: rng.below(2) == 0,
      withdrawn: false,
    })
  }

  var steps = List<Step>(), now = copy world.start
  for _ in 0..2 {
    for _ in 0..2 * size {
      patch = rng.below(size)
      if has(now.installed, patch) { continue }
      now = world.next(now, patch) else continue
      steps.push(:install(PatchId(patch)))
    }

    now.running = now.installed
    steps.push(:reboot)
  }

  world.wanted = now.installed
  (world, steps)
}

// Returns a world with a plan that installs every patch, and a matrix that allows just the states
// that it passes through, as it's given or once it's in order.
pub fn World.two_ways(seed: u64, size: Int) -> (World, List<Step>) {
  var rng = random.new(seed)
  var world = World { ..World.empty(), wanted: (1 << size) - 1 }
  for _ in 0..size { world.patches.push(Rules.plain(reboot: rng.below(2) == 0)) }

  given = world.members(world.wanted)
  var combinations: List<Int> = [0]
  for order in [copy given, given.sorted_by(patch => world.patches[patch].reboot)] {
    for done in 1..=size { combinations.push(order[..done].sum(patch => 1 << patch)) }
  }

  world.tables.push(Table { patches: world.wanted, combinations })
  (world, given.map(patch => Step.install(PatchId(patch))) + [Step.reboot])
}

// Starts the plan on a machine that's unsupported, as it has a pending patch that conflicts with
// some others and may need some more. The first step removes that patch.
pub fn World.with_repair(self, known: [Step], seed: u64) -> (World, List<Step>) {
  var rng = random.new(seed ^ 0xf1c)
  var world = copy self
  broken = @patches.size
  world.patches.push(Rules {
    ..Rules.plain(reboot: true),
    needs: random_set(edit rng, broken, 6),
    conflicts: random_set(edit rng, broken, 2),
  })

  world.start.installed |= 1 << broken
  (world, [Step.remove(PatchId(broken))] + known)
}

// Adds two live and two deferred patches that no rule names, and slips their installs into the plan
// anywhere between its first step and its last.
pub fn World.with_bystanders(self, known: [Step], seed: u64) -> (World, List<Step>) {
  var rng = random.new(seed ^ 0xb15)
  var world = copy self, steps = copy known
  for patch in @patches.size..@patches.size + 4 {
    world.patches.push(Rules.plain(reboot: patch % 2 == 0))
    world.wanted |= 1 << patch
    if edit world.changes is some(changes) { changes.get |= 1 << patch }
    steps.insert(1 + rng.below(max(steps.size - 1, 1)), :install(PatchId(patch)))
  }

  (world, steps)
}

// Asks for the wanted patches, and drops the other installed ones.
pub fn World.as_changes(self) -> World {
  World { ..self, changes: Changes { get: @wanted, drop: @start.installed & ~@wanted } }
}

// Adds a need, a conflict or a withdrawal, or takes a combination out of a matrix.
pub fn World.with_random_rule(self, edit rng: Rng) -> World {
  var world = copy self
  (patch, other) = (rng.below(@patches.size), rng.below(@patches.size))
  match rng.below(6) {
    0 | 1 | 2 => world.patches[patch].needs |= 1 << other
    3 => world.patches[patch].conflicts |= (1 << other) & ~(1 << patch)
    4 => world.patches[patch].withdrawn = true
    else => {
      edit combinations = world.tables[rng.below(@tables.size)].combinations
      if not combinations.is_empty() { _ = combinations.remove(rng.below(combinations.size)) }
    }
  }

  world
}

// Returns a world where work stopped with a reboot pending, and most of the patches that were
// waiting for it have since been withdrawn.
pub fn World.interrupted(seed: u64, size: Int) -> World {
  var rng = random.new(~seed)
  var world = World.random(seed, size)
  world.start.running = world.likely_set(edit rng)
  for patch in world.members(world.start.installed & ~world.start.running) {
    if rng.below(3) > 0 { world.patches[patch].withdrawn = true }
  }

  world
}

// Asks for some of the wanted patches, and drops most of the installed ones that aren't wanted. Now
// and then, it also names any patch at all.
pub fn World.with_changes(self, seed: u64) -> World {
  var rng = random.new(seed ^ 0x9e7)
  size = @patches.size
  get = (@wanted & random_set(edit rng, size, 2)) | random_set(edit rng, size, 4 * size)
  unwanted = @start.installed & ~@wanted & ~random_set(edit rng, size, 4)
  World { ..self, changes: Changes { get, drop: unwanted | random_set(edit rng, size, 2 * size) } }
}

// Holds about half of the patches that may be held.
pub fn World.with_holds(self, seed: u64) -> World {
  var rng = random.new(seed ^ 0x401d)
  staying = if @changes is some(changes) { ~changes.drop } else { @wanted }
  may_hold = @start.installed & @start.running & staying
  World { ..self, hold: may_hold & random_set(edit rng, @patches.size, 2) }
}

// The rest turns a World into the real code's inputs.

fn World.names(self, set: Int) -> List<Name> { @members(set).map(patch => Name("p{patch}")) }

pub fn World.catalog(self) -> Catalog {
  patches = List.filled_by(@patches.size, at => ListedPatch {
    name: Name("p{at}"),
    needs: @names(@patches[at].needs),
    conflicts: @names(@patches[at].conflicts),
    supersedes: @names(@patches[at].supersedes),
    reboot: @patches[at].reboot,
    withdrawn: @patches[at].withdrawn,
  })

  supported = @tables.map(table => ListedMatrix {
    name: "table",
    patches: @names(table.patches),
    combinations: table.combinations.map(set => @names(set)),
  })

  Catalog.new(Listing { patches, supported })
}

pub fn World.set(self, catalog: Catalog, set: Int) -> PatchSet { catalog.find_all(@names(set)) }

pub fn World.machine(self, catalog: Catalog) -> Machine {
  Machine { installed: @set(catalog, @start.installed), running: @set(catalog, @start.running) }
}

pub fn World.goal(self, catalog: Catalog) -> Goal {
  target = if @changes is some(Changes { get, drop }) {
    Target.changes(@set(catalog, get), @set(catalog, drop))
  } else {
    Target.exactly(@set(catalog, @wanted))
  }

  Goal { target, hold: @set(catalog, @hold) }
}
