import random
import ./helpers { catalog_of, outcome_of, set_of, steps_of }
import ./model { World }
import ./worlds {
  getting_new_wanted, interrupted_world, random_world, tangled_world, with_changes, with_holds,
  with_random_rule,
}

fn planned(catalog: Catalog, steps: Str, end: Str) -> Outcome {
  :planned(steps_of(catalog, steps), set_of(catalog, end))
}

fn expect_plan(lines: [Str], installed: Str, wanted: Str, steps: Str) {
  catalog = catalog_of(lines)
  expect outcome_of(catalog, installed, wanted) == planned(catalog, steps, wanted)
}

fn is_blocked(lines: [Str], installed: Str, wanted: Str) -> Bool {
  outcome_of(catalog_of(lines), installed, wanted) is :blocked(_)
}

test "a machine that has what's wanted needs no steps" {
  expect_plan([], "", "", "")
  expect_plan(["a withdrawn"], "a", "a", "")
}

test "patches share a reboot unless one needs the other" {
  expect_plan(["a reboot", "b reboot"], "", "a b", "+a +b reboot")
  expect_plan(["a reboot", "b reboot needs=a"], "", "a b", "+a reboot +b reboot")
}

test "the steps that wait for a reboot come just before it" {
  catalog = catalog_of([
    "kernel reboot",
    "ssh",
    "microcode reboot",
    "editor",
    "driver reboot needs=kernel",
    "monitor needs=kernel",
  ])
  expect outcome_of(catalog, "", get: "ssh driver monitor")
    == planned(catalog, "+ssh +kernel reboot +monitor +driver reboot", "kernel ssh driver monitor")
}

test "a clash holds back no step that's before it, or in a later stretch" {
  catalog = catalog_of([
    "firmware reboot",
    "ssh",
    "lib-1",
    "lib-2 supersedes=lib-1",
    "lib-3 supersedes=lib-2",
    "lib-4 supersedes=lib-3",
    "db-1",
    "db-2 supersedes=db-1",
    "driver-1 reboot needs=lib-2",
    "driver-2 reboot supersedes=driver-1",
    "driver-3 reboot supersedes=driver-2 needs=firmware",
    "tool needs=driver-1",
    "monitor needs=firmware",
    "matrix lib-1 lib-2 lib-3 lib-4 db-1 db-2: lib-1 db-1 | lib-2 db-1 | lib-2 db-2 | lib-3 db-2 | lib-4 db-2",
  ])
  expect outcome_of(catalog, "lib-1 db-1", get: "ssh lib-4 driver-3 tool monitor") == planned(
    catalog,
    "+ssh +firmware +driver-2 +lib-2 +db-2 +lib-4 reboot +tool +monitor +driver-3 reboot",
    "firmware ssh lib-4 db-2 driver-3 tool monitor",
  )
}

test "a conflicting patch is out of effect before the other is in" {
  expect_plan(["a reboot", "b conflicts=a"], "a", "b", "-a reboot +b")
  expect_plan(["a reboot", "b conflicts=a reboot"], "a", "b", "-a +b reboot")
}

test "a patch that isn't wanted is used on the way, and then removed" {
  lines = ["a", "b", "shim", "matrix a b shim: a | a shim | shim | b shim | b"]
  expect_plan(lines, "a", "b", "+shim -a +b -shim")
}

test "a wanted patch is taken out for a while if it's in the way" {
  lines = ["app", "v1", "v2", "matrix app v1 v2: app v1 | v1 | v1 v2 | v2 | app v2"]
  expect_plan(lines, "app v1", "app v2", "-app +v2 -v1 +app")
}

test "a withdrawn patch isn't installed, even as the only way or the quickest" {
  expect is_blocked(["a withdrawn"], "", "a")
  expect is_blocked(["v1", "v2 supersedes=v1 withdrawn", "v3 supersedes=v2 needs=v2"], "v1", "v3")

  lines = ["old withdrawn", "new supersedes=old reboot", "app needs=old reboot"]
  expect_plan(lines, "", "new app", "+new reboot +app reboot")
}

test "two patches that are only supported together can't be installed" {
  expect is_blocked(["a reboot", "b reboot", "matrix a b: | a b"], "", "a b")
}

test "an unsupported machine has to be repaired by the first step" {
  expect_plan(["a", "b conflicts=a", "c"], "a b", "a c", "-b +c")
  expect is_blocked(["a", "b conflicts=a"], "a b", "a b")
  expect is_blocked(["a", "b conflicts=a", "c", "d conflicts=c"], "a b c d", "a c")
}

test "after the repair, the usual order holds" {
  catalog = catalog_of(["kernel reboot", "ssh", "a", "b", "fw reboot conflicts=a,b"])
  expect outcome_of(catalog, "a b fw", "kernel ssh b", running: "a b")
    == planned(catalog, "-fw -a +ssh +kernel reboot", "kernel ssh b")
}

test "work that stopped with a reboot pending is picked up" {
  catalog = catalog_of(["a reboot", "b needs=a"])
  expect outcome_of(catalog, "a", "a b", running: "") == planned(catalog, "reboot +b", "a b")
}

fn microcode() -> Catalog {
  catalog_of(["fw reboot", "mc-1 reboot withdrawn", "mc-2 reboot supersedes=mc-1 needs=fw"])
}

test "a withdrawn patch that isn't yet in effect is removed before a reboot" {
  catalog = microcode()
  expect outcome_of(catalog, "mc-1", "mc-2 fw", running: "")
    == planned(catalog, "+fw -mc-1 reboot +mc-2 reboot", "mc-2 fw")
}

test "a pending withdrawn patch isn't removed if it can be replaced before the reboot" {
  catalog = microcode()
  expect outcome_of(catalog, "mc-1 fw", "mc-2 fw", running: "fw")
    == planned(catalog, "+mc-2 reboot", "mc-2 fw")
}

test "a withdrawn patch that's in effect may stay through a reboot" {
  catalog = microcode()
  expect outcome_of(catalog, "mc-1", "mc-1 fw") == planned(catalog, "+fw reboot", "mc-1 fw")
}

test "avoiding a pending withdrawn patch may take a detour, or another reboot" {
  catalog = catalog_of([
    "fw reboot",
    "v1 reboot withdrawn",
    "v2 reboot supersedes=v1 needs=fw",
    "app reboot needs=v1",
  ])
  expect outcome_of(catalog, "v1 app", "fw v2 app", running: "")
    == planned(catalog, "+fw -app -v1 reboot +v2 reboot +app reboot", "fw v2 app")
}

test "a pending withdrawn patch that's replaced in time costs no more tries" {
  catalog = catalog_of([
    "old withdrawn",
    "base",
    "tool needs=base",
    "app reboot needs=old,base supersedes=tool",
    "new reboot needs=old,tool supersedes=old,tool",
  ])
  expect outcome_of(catalog, "old base", "base app new", running: "new", max_tries: 30)
    == planned(catalog, "-base +base +app +new reboot", "base app new")
}

test "a pending withdrawn patch costs no more tries on a machine that needs a repair" {
  catalog = catalog_of([
    "a1 reboot",
    "b1 reboot",
    "c reboot",
    "d reboot",
    "app needs=a1",
    "lib reboot",
    "b2 needs=lib supersedes=b1",
    "recalled needs=b2 withdrawn",
    "a2 reboot supersedes=a1",
    "matrix c lib a2: | lib | c lib a2 | lib a2 | c | a2",
    "matrix a1 d b2: | a1 | d b2 | a1 b2 | a1 d b2",
  ])
  found =
    outcome_of(catalog, "a1 app b2 recalled", "b1 app a2", running: "d lib b2", max_tries: 100)
  expect reboots_of(found) == 2
}

test "an old version that one package needs doesn't bring in another's" {
  lines = [
    "fw reboot",
    "web-1",
    "web-2 supersedes=web-1",
    "web-3 supersedes=web-2 needs=fw",
    "db-1",
    "db-2 supersedes=db-1",
    "db-3 supersedes=db-2 needs=agent",
    "agent conflicts=db-1",
  ]
  expect_plan(lines, "web-1 db-1", "web-3 fw db-3 agent", "+db-2 +agent +db-3 +fw reboot +web-3")
}

test "an old version that saves a reboot isn't spare" {
  lines = ["old", "new reboot supersedes=old", "app reboot needs=old"]
  expect_plan(lines, "", "new app", "+old +new +app reboot")
}

// The model accepts the plan, and finds no shortcut. It's in order, unless that would break a rule.
fn expect_good_plan(world: World, steps: [Step]) {
  expect world.accepts(steps)
  expect not world.finds_spare(steps) and not world.finds_too_far(steps)

  ordered = world.in_order(steps)
  expect steps == ordered or not world.keeps_rules(ordered)
}

fn expect_same_as_model(world: World, max_tries: Int) {
  catalog = world.catalog()
  fewest = world.fewest_reboots()
  match plan(catalog, world.machine(catalog), world.goal(catalog), max_tries) {
    :planned(steps, _) => {
      expect_good_plan(world, steps)
      expect count_reboots(steps) == fewest
    }
    :blocked(_) => expect fewest is none
    :gave_up(min_reboots) => {
      expect max_tries < default_max_tries
      if fewest is some(reboots) { expect min_reboots <= reboots }
    }
  }
}

test "agrees with the model" (seed: u64) {
  for size in 2..=7 {
    expect_same_as_model(random_world(seed, size), default_max_tries)
  }
}

// About a quarter of these need a search, and few generated seeds would reach its rarer cases.
test "agrees with the model on a fixed run of catalogs" {
  set_time_limit(120s)
  for seed in 0..5000 {
    expect_same_as_model(random_world(u64(seed), 3 + seed % 6), default_max_tries)
  }
}

test "agrees with the model where pending patches have been withdrawn" {
  set_time_limit(120s)
  for seed in 0..4000 {
    expect_same_as_model(interrupted_world(u64(seed), 3 + seed % 6), default_max_tries)
  }
}

test "agrees with the model where patches are held" {
  set_time_limit(120s)
  for seed in 0..2000 {
    expect_same_as_model(
      with_holds(random_world(u64(seed), 3 + seed % 6), u64(seed)),
      default_max_tries,
    )
  }

  for seed in 0..100 {
    expect_same_as_model(with_holds(tangled_world(u64(seed), 9).0, u64(seed)), default_max_tries)
  }
}

test "with too few tries, it gives up or is still right" (seed: u64, max_tries: u8) {
  expect_same_as_model(random_world(seed, 5), max_tries)
}

// The last rule that's added may block the way, or call for another one.
fn expect_tangle_same_as_model(seed: u64, size: Int) {
  var rng = random.new(seed)
  (world, _) = tangled_world(seed, size)
  expect_same_as_model(world, default_max_tries)
  expect_same_as_model(with_random_rule(world, edit rng), default_max_tries)
}

test "agrees with the model where detours get in each other's way" (seed: u64) {
  expect_tangle_same_as_model(seed, 9)
}

test "agrees with the model on a fixed run of tangled catalogs" {
  set_time_limit(120s)
  for seed in 0..120 { expect_tangle_same_as_model(u64(seed), 9 + seed % 3) }
}

fn expect_changes_same_as_model(world: World, seed: u64, max_tries: Int = default_max_tries) {
  expect_same_as_model(with_changes(world, seed), max_tries)
  expect_same_as_model(with_holds(with_changes(world, seed), seed), max_tries)
}

test "agrees with the model on getting and dropping" (seed: u64, max_tries: u8) {
  for size in 2..=7 { expect_changes_same_as_model(random_world(seed, size), seed) }
  expect_changes_same_as_model(random_world(seed, 5), seed, max_tries)
}

test "agrees with the model on a fixed run of requests to get and drop" {
  set_time_limit(120s)
  for at in 0..2000 {
    seed = u64(at)
    expect_changes_same_as_model(random_world(seed, 3 + at % 6), seed)
    expect_changes_same_as_model(interrupted_world(seed, 3 + at % 6), seed)
    if at < 100 { expect_changes_same_as_model(tangled_world(seed, 9).0, seed) }
  }
}

// Returns false if the search gave up.
fn solves_tangle(world: World, known: [Step]) -> Bool {
  catalog = world.catalog()
  match plan(catalog, world.machine(catalog), world.goal(catalog), 20_000) {
    :planned(steps, _) => {
      expect_good_plan(world, steps)
      expect count_reboots(steps) <= count_reboots(known)
    }
    :blocked(_) => panic("there is a plan")
    :gave_up(min_reboots) => {
      expect min_reboots <= count_reboots(known)
      return false
    }
  }

  true
}

// These are too large for the model's search, or for one search of all their patches. Their plans
// join up to nine groups. The rest give up, as tries are few, but that mustn't become more common.
test "joins the routes of many groups" {
  set_time_limit(120s)
  var solved = 0
  for seed in 0..200 {
    (world, known) = tangled_world(u64(seed), 15 + seed % 22)
    if solves_tangle(world, known) { solved += 1 }
  }

  expect solved >= 140
}

// A few more of these give up, since the end that's known to be in reach isn't given.
test "joins the routes of many groups to get and drop" {
  set_time_limit(120s)
  var solved = 0
  for seed in 0..200 {
    (world, known) = tangled_world(u64(seed), 15 + seed % 22)
    if solves_tangle(getting_new_wanted(world), known) { solved += 1 }
  }

  expect solved >= 130
}

test "a large tangle is solved or given up on, and never fails a check" (seed: u64) {
  (world, known) = tangled_world(seed, 24)
  _ = solves_tangle(world, known)
}

// A search of any of the following catalogs as a whole would give up.

fn numbered(pattern: Str, separator: Str = " ") -> Text {
  List.filled_by(40, at => pattern.replace("#", "{at}")).join(separator)
}

// Each line with a # stands for 40 patches.
fn wide_catalog(lines: [Str]) -> Catalog {
  all = lines.map(line => if line.has('#') { numbered(line, "\n") } else { Text(line) }).join("\n")
  catalog_of(all.lines())
}

fn reboots_of(found: Outcome) -> Int? {
  if found is :planned(steps, _) { count_reboots(steps) } else { none }
}

test "many patches wait for one, and one waits for them all" {
  lines = ["base reboot", "p# reboot needs=base", "top reboot needs=" + numbered("p#", ",")]
  catalog = wide_catalog(lines.map(line => line[..]))
  expect reboots_of(outcome_of(catalog, "", "base top " + numbered("p#"))) == 3
}

test "a rollup replaces many patches, or is passed over for them" {
  rollup = "rollup reboot supersedes=" + numbered("p#", ",")
  catalog = wide_catalog(["p# reboot", rollup])
  expect reboots_of(outcome_of(catalog, numbered("p#"), "rollup")) == 1
  expect reboots_of(outcome_of(catalog, "", numbered("p#"))) == 1
}

test "many patches each save a reboot by using an old patch before its rollup" {
  lines: List<Str> = ["old#", "app# reboot needs=old#"]
  rollup = "rollup reboot supersedes=" + numbered("old#", ",")
  catalog = wide_catalog(lines + [rollup])
  expect reboots_of(outcome_of(catalog, "", "rollup " + numbered("app#"))) == 1
}

test "many drivers climb their own matrices along with one kernel" {
  catalog = wide_catalog([
    "k1 reboot",
    "k2 reboot supersedes=k1",
    "k3 reboot supersedes=k2",
    "a#",
    "b# supersedes=a#",
    "c# supersedes=b#",
    "matrix k1 k2 k3 a# b# c#: k1 a# | k1 b# | k2 b# | k2 c# | k3 c#",
  ])
  expect reboots_of(outcome_of(catalog, "k1 " + numbered("a#"), "k3 " + numbered("c#"))) == 2
}

test "a block is found among many patches that wait for it" {
  catalog = wide_catalog(["v1 withdrawn", "v2 supersedes=v1 needs=v1", "p# needs=v2"])
  expect outcome_of(catalog, "", "v2 " + numbered("p#")) is :blocked(_)
}

test "one detour doesn't drag long chains of versions into the search" {
  var lines: List<Text> = ["a", "b", "shim", "matrix a b shim: a | a shim | shim | b shim | b"]
  var installed = "a", wanted = "b"
  for part in 0..8 {
    lines.push("p{part}v0 reboot")
    for version in 1..10 {
      need = if part == 0 { "b" } else { "p{part - 1}v{version}" }
      lines.push("p{part}v{version} reboot needs={need} supersedes=p{part}v{version - 1}")
    }

    installed += " p{part}v0"
    wanted += " p{part}v9"
  }

  expect reboots_of(outcome_of(catalog_of(lines.map(line => line[..])), installed, wanted)) == 8
}

test "many separate detours share their reboots" {
  catalog =
    wide_catalog(["a# reboot", "b#", "s# reboot", "matrix a# b# s#: a# | a# s# | s# | b# s# | b#"])
  expect reboots_of(outcome_of(catalog, numbered("a#"), numbered("b#"))) == 2
}

test "many pending withdrawn patches each take a detour" {
  catalog =
    wide_catalog(["fw reboot", "a# withdrawn", "b# supersedes=a# needs=fw", "app# needs=a#"])
  expect reboots_of(
    outcome_of(catalog, numbered("a# app#"), "fw " + numbered("b# app#"), running: "")
  ) == 1
}

test "a pending withdrawn patch is replaced in time by one that waits for many detours" {
  lines: List<Str> = [
    "old withdrawn",
    "app needs=old",
    "tool#",
    "a# needs=tool#",
    "b# supersedes=a# needs=a#",
  ]
  newer = "new reboot supersedes=old needs=" + numbered("b#", ",")
  catalog = wide_catalog(lines + [newer])
  expect reboots_of(outcome_of(catalog, "old app", "new app " + numbered("b#"), running: "")) == 1
}

test "getting a kernel brings many drivers up their matrices" {
  catalog = wide_catalog([
    "k1 reboot",
    "k2 reboot supersedes=k1",
    "k3 reboot supersedes=k2",
    "a#",
    "b# supersedes=a#",
    "c# supersedes=b#",
    "matrix k1 k2 k3 a# b# c#: k1 a# | k1 b# | k2 b# | k2 c# | k3 c#",
  ])
  expect reboots_of(outcome_of(catalog, "k1 " + numbered("a#"), get: "k3")) == 2
}

test "the needs of one option each take a detour" {
  lines: List<Str> = [
    "s# conflicts=a#",
    "a#",
    "b# supersedes=a# needs=a#",
    "app2 reboot supersedes=app1",
  ]
  catalog = wide_catalog(lines + ["app1 needs=" + numbered("b#", ",")])
  expect reboots_of(outcome_of(catalog, numbered("s#"), get: "app1")) == 0
}

test "a widely used patch isn't rolled back if there's a reboot to share" {
  catalog = wide_catalog([
    "v1",
    "v2 supersedes=v1",
    "v3 reboot supersedes=v2",
    "app# needs=v1",
    "fw reboot",
  ])
  expect reboots_of(outcome_of(catalog, "v2 " + numbered("app#"), get: "fw", drop: "v2")) == 1
  expect reboots_of(outcome_of(catalog, "fw v2 " + numbered("app#"), drop: "v2 fw")) == 1
}

test "a stepping stone brings in what it needs, and upgrades what it conflicts with" {
  lines: List<Str> = [
    "k1",
    "k3 supersedes=k2",
    "d1",
    "d2 supersedes=d1",
    "matrix k1 k2 k3 d1 d2: k1 d1 | k2 d1 | k2 d2 | k3 d2",
    "tool#",
    "a# conflicts=k2",
    "b# supersedes=a#",
  ]
  stone = "k2 supersedes=k1 needs=" + numbered("tool#", ",")
  catalog = wide_catalog(lines + [stone])
  expect reboots_of(outcome_of(catalog, "k1 d1 " + numbered("a#"), get: "k3")) == 0
}
