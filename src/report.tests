import ./helpers { catalog_of, outcome_of, steps_of }
import ./model { Changes, Masks, World }
import ./planner { plan }
import ./worlds { interrupted_world, random_world, with_changes, with_holds }

fn explanation(
  lines: [Str],
  installed: Str,
  wanted: Str? = none,
  running: Str? = none,
  get: Str = "",
  drop: Str = "",
  hold: Str = "",
) -> Text {
  catalog = catalog_of(lines)
  :blocked(why) =
    outcome_of(catalog, installed, wanted, running, get, drop, hold) else panic("it isn't blocked")
  blockage_text(catalog, why)
}

test "a plan has a line for each step" {
  catalog = catalog_of(["a", "b"])
  expect plan_text(catalog, steps_of(catalog, "+a -b reboot")) == "install a\nremove b\nreboot\n"
  expect plan_text(catalog, []) == ""
}

test "giving up doesn't claim that there's no path" {
  expect gave_up_text(0) == "The search gave up early, so there may or may not be a path."
  expect gave_up_text(2) == gave_up_text(0) + " Any plan takes at least 2 reboots."
}

test "each way for the wanted set to be unsupported is put into words" {
  lines = ["a", "b needs=a", "c conflicts=a", "d supersedes=a", "matrix c d: | c | d"]
  lead = "There is no path. The wanted set is unsupported: "
  expect explanation(lines, "", "b") == lead + "b needs a."
  expect explanation(lines, "", "a c") == lead + "c conflicts with a."
  expect explanation(lines, "", "a d") == lead + "a is superseded by d."
  expect explanation(lines, "", "c d") == lead + "matrix m doesn't allow [c, d]."
}

test "a block is traced to a withdrawn stepping stone" {
  lines = ["v1", "v2 supersedes=v1 withdrawn", "v3 supersedes=v2 needs=v2"]
  expect explanation(lines, "v1", "v3") == """
    There is no path. A wanted patch can never be installed:
      can't install v3: it needs v2 installed and in effect first
      can't install v2: it's withdrawn
    There would be a path but for the withdrawal of [v2].
    """
}

test "a dead end says that a withdrawn patch is in the way, and can't be put back" {
  lines = ["keep withdrawn", "v1 conflicts=keep", "v2 supersedes=v1 needs=v1"]
  expect explanation(lines, "keep", "keep v2") == """
    There is no path.
    The way is blocked among these patches: [keep, v1, v2].
    By the rules among them alone, the nearest they get to what's wanted is [keep], and from there:
      can't install v2: it needs v1 installed and in effect first
      can't install v1: the machine would be unsupported, as v1 conflicts with keep
    By those rules, they could meet the need for v1 by getting to [v2], but from there:
      can't install keep: it's withdrawn
    There would be a path but for the withdrawal of [keep].
    """
}

test "a wanted patch that was withdrawn while it was pending is said never to take effect" {
  expect explanation(["mc-1 reboot withdrawn"], "mc-1", "mc-1", running: "") == """
    There is no path. A wanted patch can never take effect:
      can't reboot: mc-1 would take effect, and it's withdrawn
    There would be a path but for the withdrawal of [mc-1].
    """
}

test "a dead end says that a pending withdrawn patch has to go, and why it can't" {
  lines = [
    "fw reboot",
    "v0",
    "v1 reboot withdrawn supersedes=v0",
    "v2 supersedes=v1 needs=fw",
    "matrix v0 v1 v2: v0 | v1 | v2",
  ]
  expect explanation(lines, "v1", "fw v2", running: "v0") == """
    There is no path.
    The way is blocked among these patches: [fw, v0, v1, v2].
    v1 has to go before any reboot, as it's withdrawn and not yet in effect.
    By the rules among them alone, the nearest they get to what's wanted is [fw, v1], and from there:
      can't install v2: it needs fw installed and in effect first
      can't remove v1: the next boot would be unsupported, as matrix m doesn't allow []
      can't reboot: v1 would take effect, and it's withdrawn
    There would be a path but for the withdrawal of [v1].
    """
}

// The last line isn't enough, since the search for it may give up or find other patches to blame.
test "if pending withdrawn patches are all that block the way, one is named as withdrawn" {
  set_time_limit(120s)
  var blocks = 0
  for seed in 0..3000 {
    var world = interrupted_world(u64(seed), 5)
    catalog = world.catalog()
    start = world.machine(catalog)
    :blocked(why) = plan(catalog, start, world.goal(catalog)) else continue
    pending = start.installed.difference(start.running).ids
    for id in pending { world.patches[Int(id)].withdrawn = false }
    if world.fewest_reboots() is none { continue }
    blocks += 1

    expect blockage_text(catalog, why).lines().any(line => {
      line.contains("it's withdrawn") and pending.any(id => line.contains(catalog.name(id)))
    })
  }

  expect blocks >= 200
}

test "a dead end says why neither of two patches that are only supported together can go first" {
  expect explanation(["a reboot", "b", "matrix a b: | a b"], "", "a b") == """
    There is no path.
    The way is blocked among these patches: [a, b].
    By the rules among them alone, the nearest they get to what's wanted is [], and from there:
      can't install a: the next boot would be unsupported, as matrix m doesn't allow [a]
      can't install b: the machine would be unsupported, as matrix m doesn't allow [b]
    """
}

test "a dead end names the held patch that would have to be taken out for a while" {
  lines = ["lib-1", "lib-2 supersedes=lib-1", "app needs=lib-1"]
  expect explanation(lines, "lib-2 app", "lib-1 app", hold: "app") == """
    There is no path.
    The way is blocked among these patches: [lib-1, lib-2, app].
    app is held, so no step may remove or replace it.
    By the rules among them alone, the nearest they get to what's wanted is [lib-2, app], and from there:
      can't install lib-1: the machine would be unsupported, as lib-1 is superseded by lib-2
      can't remove lib-2: the machine would be unsupported, as app needs lib-1
    """
}

fn reissued(tls_2: Str, tls_2a: Str) -> Text {
  lines: List<Str> = ["tls-1", tls_2, tls_2a, "tls-3 supersedes=tls-2a needs=tls-2", "agent"]
  explanation(lines, "tls-1 agent", "tls-3 agent", hold: "agent")
}

test "a dead end says why the replacement for a withdrawn need can't be installed" {
  expect reissued("tls-2 supersedes=tls-1 withdrawn", "tls-2a supersedes=tls-2 conflicts=agent")
    == """
      There is no path.
      The way is blocked among these patches: [tls-2, tls-2a, tls-3, agent].
      agent is held, so no step may remove or replace it.
      By the rules among them alone, the nearest they get to what's wanted is [agent], and from there:
        can't install tls-3: it needs tls-2 installed and in effect first
        can't install tls-2: it's withdrawn
        can't install tls-2a: the machine would be unsupported, as tls-2a conflicts with agent
      There would be a path but for the withdrawal of [tls-2].
      """
}

test "a dead end says that a need and its replacement both conflict with a held patch" {
  expect reissued(
    "tls-2 supersedes=tls-1 conflicts=agent",
    "tls-2a supersedes=tls-2 conflicts=agent",
  ) == """
    There is no path.
    The way is blocked among these patches: [tls-2, tls-2a, tls-3, agent].
    agent is held, so no step may remove or replace it.
    By the rules among them alone, the nearest they get to what's wanted is [agent], and from there:
      can't install tls-3: it needs tls-2 installed and in effect first
      can't install tls-2: the machine would be unsupported, as tls-2 conflicts with agent
      can't install tls-2a: the machine would be unsupported, as tls-2a conflicts with agent
    """
}

test "a dead end refuses a replacement that would replace a held patch too" {
  lines = ["v1 withdrawn", "agent", "bundle supersedes=v1,agent", "v2 supersedes=v1 needs=v1"]
  expect explanation(lines, "agent", "v2 agent", hold: "agent")
    .lines()
    .has("  can't install bundle: it would remove or replace agent, and agent is held")
}

test "a dead end refuses to remove a held patch that a library's caller doesn't want" {
  expect explanation(["agent"], "agent", "", hold: "agent")
    .ends_with("can't remove agent: it would remove or replace agent, and agent is held")
}

test "a dead end explains the replacement for a wanted patch that an installed one needs" {
  lines = ["v1", "v2 supersedes=v1", "v3 supersedes=v2 withdrawn", "app needs=v1"]
  expect explanation(lines, "v2 app", "v1 app", hold: "app")
    .lines()
    .has("  can't install v3: it's withdrawn")
}

test "a patch is tried with all of its needs met at once" {
  lines = [
    "x",
    "y",
    "a needs=x",
    "b needs=y",
    "all supersedes=a,b needs=a,b",
    "matrix x y all: | x | y | x y | all | x all | y all",
  ]
  expect explanation(lines, "", "all").ends_with("""
    By those rules, they could meet the need for a by getting to [x, y, a, b], but from there:
      can't install all: the machine would be unsupported, as matrix m doesn't allow [x, y, all]
      can't remove x: the machine would be unsupported, as a needs x
      can't remove y: the machine would be unsupported, as b needs y
    """)
}

test "a dead end follows up a need that stops a removal, if another patch could meet it" {
  lines = [
    "mail withdrawn",
    "old supersedes=mail",
    "bridge supersedes=mail",
    "new supersedes=mail conflicts=old,bridge",
    "app needs=mail",
  ]
  expect explanation(lines, "old app", "new app", hold: "app").ends_with("""
    By those rules, they could meet the need for mail by getting to [bridge, app], but from there:
      can't install new: the machine would be unsupported, as new conflicts with bridge
      can't remove bridge: the machine would be unsupported, as app needs mail
    """)
}

test "a dead end says so if the machine is unsupported, and one step can't repair it" {
  expect explanation(["a reboot", "b conflicts=a reboot"], "a b", "a") == """
    There is no path.
    The machine is unsupported already: b conflicts with a.
    A plan would have to repair that with its first step.
    The way is blocked among these patches: [a, b].
    By the rules among them alone, the nearest they get to what's wanted is [a, b], and from there:
      can't remove b: the machine would be unsupported, as b conflicts with a
    """
}

// The matrix lets the machine get to [a] by way of the shim, but the shim can't be installed.
test "a nearest state that other rules forbid isn't said to be in reach" {
  matrix = "matrix v1 shim a b c: v1 | v1 shim | shim | shim a | a | a b c"
  lines = ["tool withdrawn", "v1", "shim needs=tool", "a", "b", "c", matrix]
  expect explanation(lines, "v1", "a").starts_with("There is no path.")
  expect explanation(lines, "v1", "a b c") == """
    There is no path.
    The way is blocked among these patches: [v1, shim, a, b, c].
    By the rules among them alone, the nearest they get to what's wanted is [a], and from there:
      can't install b: the machine would be unsupported, as matrix m doesn't allow [a, b]
      can't install c: the machine would be unsupported, as matrix m doesn't allow [a, c]
    """
}

// Reads the model's set from a line that has one such as "[p0, p3]".
fn mask_in(line: Str, size: Int) -> Int {
  List.filled_by(size, at => if line.contains("p{at}") { 1 << at } else { 0 }).sum()
}

test "the nearest state can be reached, by the rules that its sentence speaks of" {
  set_time_limit(120s)
  var dead_ends = 0
  for seed in 0..2000 {
    world = random_world(u64(seed), 6)
    catalog = world.catalog()
    found = plan(catalog, world.machine(catalog), world.goal(catalog))
    :blocked(:dead_end(dead_end)) = found else continue
    dead_ends += 1

    text = dead_end_text(catalog, dead_end)
    [listing, sentence] = text.lines()
        .filter(line => { line.contains("these patches") or line.contains("nearest") })
      else panic("a dead end has both lines")

    (patches, nearest) = (mask_in(listing, 6), mask_in(sentence, 6))
    ruled = if sentence.contains("rules among them alone") { world.among(patches) } else { world }
    expect ruled.reachable().any(state => state.installed & patches == nearest)
  }

  expect dead_ends >= 200
}

test "a dead end shows how the request leads to its patches" {
  lines = ["app needs=v2", "v1", "v2", "matrix v1 v2: v1 | v2"]
  expect explanation(lines, "v1", get: "app", drop: "v1") == """
    There is no path.
    The way is blocked among these patches: [v1, v2].
    This is what's wanted of them at the end:
      must have v2 or a replacement: app needs that
      can't have v1: you asked to drop it
      must have app or a replacement: you asked to get it
    By the rules among them alone, the nearest they get to what's wanted is [v1], and from there:
      can't install v2: the machine would be unsupported, as matrix m doesn't allow [v1, v2]
      can't remove v1: the machine would be unsupported, as matrix m doesn't allow []
    """
}

test "if a hold or a kept patch is all that blocks the way, that patch is named as such" {
  set_time_limit(120s)
  var holds = 0, keeps = 0
  for at in 0..6000 {
    seed = u64(at)
    world = with_holds(with_changes(random_world(seed, 6), seed), seed)
    changes = world.changes else panic("it was given some")
    catalog = world.catalog()
    :blocked(why) = plan(catalog, world.machine(catalog), world.goal(catalog)) else continue
    text = blockage_text(catalog, why)
    for id in world.machine(catalog).installed.ids {
      (name, bit) = (catalog.name(id), 1 << Int(id))
      if world.hold & bit != 0 {
        if World { ..world, hold: world.hold & ~bit }.fewest_reboots() is none { continue }
        holds += 1
        expect text.contains("{name} is held")
      } else {
        without = World { ..world, changes: Changes { ..changes, drop: changes.drop | bit } }
        if without.fewest_reboots() is none { continue }
        keeps += 1
        expect text.contains("{name} or a replacement: it's installed, and you didn't drop it")
      }
    }
  }

  expect holds >= 30 and keeps >= 30
}

// A state that a dead end shows, and the lines that say what can't be done from there.
data Shown { installed: Int, reasons: List<Text> }

// A dead end as it's read. `world` has just the rules among its patches.
data Reading { world: World, patches: Int, states: List<Masks>, shown: List<Shown> }

fn read_dead_end(world: World) -> Reading? {
  catalog = world.catalog()
  found = plan(catalog, world.machine(catalog), world.goal(catalog))
  :blocked(:dead_end(dead_end)) = found else return none

  var patches = 0, shown = List<Shown>()
  for line in dead_end_text(catalog, dead_end).lines() {
    set = mask_in(line.cut('[').1 else "", world.patches.size)
    if line.contains("these patches") {
      patches = set
    } else if line.ends_with("from there:") {
      shown.push(Shown { installed: set, reasons: [] })
    } else if line.strip_prefix("  can't ") is some(reason) and edit shown.last() is some(last) {
      last.reasons.push(reason)
    }
  }

  ruled = world.among(patches)
  Reading { world: ruled, patches, states: ruled.reachable().keys(), shown }
}

// Returns each patch that's said to lack a need, with that need.
fn Shown.lacks(self) -> List<(Int, Int)> {
  @reasons.filter_map(reason => {
    (step, rest) = reason.cut_text(": it needs p")
    (try step.trim_prefix("install p").to_int(), try (try rest).cut(' ').0.to_int())
  })
}

fn drawn_dead_ends(seed: u64) -> List<Reading> {
  var world = random_world(seed, 7)

  // A patch that needs one that it supersedes can't be reached directly.
  for edit rules in world.patches { rules.needs |= rules.supersedes }
  [
    with_holds(world, seed),
    with_holds(with_changes(world, seed), seed),
    interrupted_world(seed, 6),
  ].filter_map(request => read_dead_end(request))
}

// Returns how many replacements there were to ask about.
fn Reading.expect_replacements_explained(self) -> Int {
  var count = 0
  for shown in @shown {
    states = @states.filter(state => state.installed == shown.installed)
    for (_, need) in shown.lacks() {
      for form in 0..@world.patches.size {
        if @world.provided_by(1 << form) & (1 << need) == 0 { continue }
        expect shown.installed & (1 << form) != 0
          or states.any(state => @world.next(state, form) is not none)
          or shown.reasons.any(reason => reason.starts_with("install p{form}:"))
        if form != need { count += 1 }
      }
    }
  }

  count
}

test "in a fixed run of dead ends, each replacement for a need is explained, or can be installed" {
  set_time_limit(120s)
  var replacements = 0
  for seed in 0..4000 {
    for reading in drawn_dead_ends(u64(seed)) {
      replacements += reading.expect_replacements_explained()
    }
  }

  expect replacements >= 2000
}

fn Reading.could_meet(self, needs: Int) -> Bool {
  @states.any(state => {
    needs & ~(@world.provided_by(state.installed) & @world.provided_by(state.running)) == 0
  })
}

// Returns how many of the needs could be met.
fn Reading.expect_needs_followed_up(self) -> Int {
  var count = 0
  for shown in @shown {
    expect @states.any(state => state.installed == shown.installed)
    expect not shown.reasons.is_empty()
    for (patch, need) in shown.lacks() {
      if not @could_meet(1 << need) {
        // If it can be installed, then it's taking effect that's refused.
        expect @world.provided_by(shown.installed) & (1 << need) == 0
          or shown.reasons.any(reason => reason.starts_with("reboot:"))
        continue
      }

      count += 1
      expect @shown.any(other => @world.provided_by(other.installed) & (1 << need) != 0)

      // If the patch can't go in even once it has all that it needs, I'm told what stops it.
      if @could_meet(@world.patches[patch].needs)
          and @states.all(state => state.installed & (1 << patch) == 0) {
        expect @shown.any(other => other.reasons.any(reason => {
          reason.starts_with("install p{patch}:") and not reason.contains(": it needs")
        }))
      }
    }
  }

  // Meeting all the needs that are named never leaves me with nothing to go on.
  expect @shown.any(shown => {
    shown.lacks().size < shown.reasons.size
      or shown.lacks().all(((_, need)) => not @could_meet(1 << need))
  })

  count
}

test "in a fixed run of dead ends, no explanation ends at a need that could be met" {
  set_time_limit(120s)
  var needs = 0
  for seed in 0..4000 {
    for reading in drawn_dead_ends(u64(seed)) { needs += reading.expect_needs_followed_up() }
  }

  expect needs >= 400
}

test "no drawn dead end stops at a need that could be met, or leaves out a replacement" (
  seed: u64,
) {
  for reading in drawn_dead_ends(seed) {
    _ = reading.expect_needs_followed_up()
    _ = reading.expect_replacements_explained()
  }
}
