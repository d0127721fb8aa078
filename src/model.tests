// A slow and obvious planner for small random catalogs, written from the spec's words. It shares no
// code with the real one. A set of patches is a bit mask. worlds.tests draws the catalogs.
import ./catalog { Catalog, ListedMatrix, ListedPatch, Listing, Name }
import ./goal { Goal, Target }
import ./machine { Machine, Step }
import ./patch_set { PatchId, PatchSet }

pub data Rules { needs: Int, conflicts: Int, supersedes: Int, reboot: Bool, withdrawn: Bool }
pub data Table { patches: Int, combinations: List<Int> }
pub data Masks { installed: Int, running: Int }

pub data Changes { get: Int, drop: Int }

pub data World {
  patches: List<Rules>,
  tables: List<Table>,
  start: Masks,
  wanted: Int,
  changes: Changes? = none,  // If it's given, it takes the place of `wanted`.
  hold: Int = 0,
}

pub fn Rules.plain(reboot: Bool) -> Rules {
  Rules { needs: 0, conflicts: 0, supersedes: 0, reboot, withdrawn: false }
}

pub fn has(set: Int, patch: Int) -> Bool { (set >> patch) & 1 == 1 }

pub fn World.members(self, set: Int) -> List<Int> {
  List.filled_by(@patches.size, patch => Int(patch)).filter(patch => has(set, patch))
}

fn World.replaces(self, patch: Int) -> Int {
  var all = @patches[patch].supersedes
  for older in @members(@patches[patch].supersedes) { all |= @replaces(older) }
  all
}

pub fn World.provided_by(self, set: Int) -> Int {
  var all = set
  for patch in @members(set) { all |= @replaces(patch) }
  all
}

pub fn World.supports(self, set: Int) -> Bool {
  provided = @provided_by(set)
  @members(set).all(patch => {
    rules = @patches[patch]
    rules.needs & ~provided == 0 and (rules.conflicts | @replaces(patch)) & set == 0
  }) and @tables.all(table => table.combinations.has(set & table.patches))
}

pub fn World.change(self, set: Int, patch: Int, is_install: Bool) -> Int {
  if is_install { (set & ~@replaces(patch)) | (1 << patch) } else { set & ~(1 << patch) }
}

// Installs the patch if it isn't installed, and otherwise removes it. With none, it reboots.
pub fn World.next(self, now: Masks, toggled: Int?) -> Masks? {
  var next = Masks { installed: now.installed, running: now.installed }
  if toggled is some(patch) {
    rules = @patches[patch]
    is_install = not has(now.installed, patch)
    provided = @provided_by(now.installed) & @provided_by(now.running)
    if is_install and (rules.withdrawn or rules.needs & ~provided != 0) { return none }
    next.installed = @change(now.installed, patch, is_install)
    next.running = if rules.reboot { now.running } else { @change(now.running, patch, is_install) }
  }

  if @hold & ~(next.installed & next.running) != 0 { return none }
  arriving = @members(next.running & ~now.running)
  if arriving.any(patch => @patches[patch].withdrawn) { return none }
  if @supports(next.installed) and @supports(next.running) { next } else { none }
}

fn World.may_end_at(self, now: Masks) -> Bool {
  set = now.installed
  if now.running != set { return false }
  Changes { get, drop } = @changes else return set == @wanted and @supports(set)
  kept = @start.installed & ~drop
  set & drop == 0 and (get | kept) & ~@provided_by(set) == 0 and @supports(set)
}

pub fn World.accepts(self, steps: [Step]) -> Bool {
  var now = @start
  for step in steps {
    toggled: Int? = match step {
      :install(id) => if has(now.installed, Int(id)) { return false } else { Int(id) }
      :remove(id) => if has(now.installed, Int(id)) { Int(id) } else { return false }
      :reboot => none
    }

    now = @next(now, toggled) else return false
  }

  @may_end_at(now)
}

// Tries leaving out each step, and each install together with each removal of the same patch.
pub fn World.finds_spare(self, steps: [Step]) -> Bool {
  for at, step in steps {
    rest = steps[..at] + steps[at + 1..]
    if @accepts(rest) { return true }
    :install(id) = step else continue
    for other in 0..rest.size {
      if rest[other] == :remove(id) and @accepts(rest[..other] + rest[other + 1..]) { return true }
    }
  }

  false
}

// Tries swapping each install for the install or the removal of each patch that its patch
// supersedes.
pub fn World.finds_too_far(self, steps: [Step]) -> Bool {
  if @changes is none { return false }
  for at, step in steps {
    :install(id) = step else continue
    for older in @members(@replaces(Int(id))) {
      for other in [Step.install(PatchId(older)), Step.remove(PatchId(older))] {
        if @accepts(steps[..at] + [other] + steps[at + 1..]) { return true }
      }
    }
  }

  false
}

pub fn World.keeps_rules(self, steps: [Step]) -> Bool {
  @accepts(steps) and not @finds_spare(steps) and not @finds_too_far(steps)
}

// In each stretch, puts the steps on patches that take no reboot before those that take one.
pub fn World.in_order(self, steps: [Step]) -> List<Step> {
  stretches = steps.split_where(step => step is :reboot)
  stretches.map(stretch => stretch.sorted_by(step => @defers(step))).join([Step.reboot])
}

pub fn World.defers(self, step: Step) -> Bool {
  step is :install(id) | :remove(id) and @patches[Int(id)].reboot
}

// Grows the set of all the states that can be reached, allowing one more reboot in each round.
pub fn World.fewest_reboots(self) -> Int? {
  if @changes is none and not @supports(@wanted) { return none }

  var states = Set.of([@start]), reboots = 0, done = 0
  while done < states.size {
    first = done
    while done < states.size {
      for patch in 0..@patches.size {
        if @next(states.key_at(done), patch) is some(next) { states.add(next) }
      }

      done += 1
    }

    if states.any(state => @may_end_at(state)) { return reboots }
    for at in first..done {
      if @next(states.key_at(at), none) is some(next) { states.add(next) }
    }

    reboots += 1
  }

  none
}

pub fn World.reachable(self) -> Set<Masks> {
  var states = Set.of([@start]), done = 0
  while done < states.size {
    for patch in 0..@patches.size {
      if @next(states.key_at(done), patch) is some(next) { states.add(next) }
    }

    if @next(states.key_at(done), none) is some(next) { states.add(next) }
    done += 1
  }

  states
}

// Keeps just the rules among these patches, and keeps all other patches off the machine.
pub fn World.among(self, kept: Int) -> World {
  World {
    patches: List.filled_by(@patches.size, at => Rules {
      ..@patches[at],
      needs: @patches[at].needs & kept,
      withdrawn: @patches[at].withdrawn or not has(kept, at),
    }),
    tables: @tables.map(table => Table {
      patches: table.patches & kept,
      combinations: table.combinations.map(set => set & kept),
    }),
    start: Masks { installed: @start.installed & kept, running: @start.running & kept },
    wanted: @wanted & kept,
    hold: @hold & kept,
  }
}

// The rest turns a World into the real code's inputs.

fn World.names(self, set: Int) -> List<Name> { @members(set).map(patch => Name("p{patch}")) }

pub fn World.catalog(self) -> Catalog {
  patches = List.filled_by(@patches.size, at => ListedPatch {
    name: Name("p{at}"),
    needs: @names(@patches[at].needs),
    conflicts: @names(@patches[at].conflicts),
    supersedes: @names(@patches[at].supersedes),
    reboot: @patches[at].reboot,
    withdrawn: @patches[at].withdrawn,
  })

  supported = @tables.map(table => ListedMatrix {
    name: "table",
    patches: @names(table.patches),
    combinations: table.combinations.map(set => @names(set)),
  })

  Catalog.new(Listing { patches, supported })
}

pub fn World.set(self, catalog: Catalog, set: Int) -> PatchSet { catalog.find_all(@names(set)) }

pub fn World.machine(self, catalog: Catalog) -> Machine {
  Machine { installed: @set(catalog, @start.installed), running: @set(catalog, @start.running) }
}

pub fn World.goal(self, catalog: Catalog) -> Goal {
  target = if @changes is some(Changes { get, drop }) {
    Target.changes(@set(catalog, get), @set(catalog, drop))
  } else {
    Target.exactly(@set(catalog, @wanted))
  }

  Goal { target, hold: @set(catalog, @hold) }
}
