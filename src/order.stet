// Leaves the steps that wait for a reboot until just before it.
//
// A step is deferred if its patch takes a reboot, and live if it doesn't. A stretch is the steps
// before the first reboot, between two, or after the last.
//
// At first, each live step passes all the deferred ones of its stretch. If that breaks a rule, the
// live steps at fault are limited to passing fewer, and the plan is checked again.
import ./catalog { Catalog }
import ./goal { Goal }
import ./impact { Impact }
import ./machine { Machine, Step }
import ./meaning {
  has_same_end, has_same_stretches, is_in_order, is_lean_plan, reboots_in, resists_order,
}
import ./patch_set { PatchSet }
import ./reorder { Limits, is_deferred, reboots_are_kept, release, reordered }
import ./spare { Shortcut, shortcuts_in }
import ./support { Scope }
import ./verify { takes_at_least }

// Puts the live steps of each stretch before its deferred ones, unless that would break a rule.
pub fn put_in_order(catalog: Catalog, start: Machine, goal: Goal, steps: [Step]) -> List<Step> {
  proved require is_lean_plan(catalog, start.state(), goal, steps)
  proved require takes_at_least(catalog, start.state(), goal, reboots_in(steps))
  claim is_lean_plan(catalog, start.state(), goal, result)
  claim has_same_stretches(catalog, steps, result) and reboots_in(result) == reboots_in(steps)
  claim has_same_end(catalog, start.state(), steps, result)
  claim is_in_order(catalog, result) or resists_order(catalog, start.state(), goal, result)

  end = start.after_all(catalog, steps).installed
  var limits = Limits.unlimited(steps.size)
  loop {
    invariant limits.is_unlimited() or resists_order(catalog, start.state(), goal, steps)

    proposal = reordered(catalog, steps, limits)
    if proposal == steps { return steps }
    proof reboots_are_kept(catalog, steps)
    proof reboots_are_kept(catalog, proposal)

    tried = copy limits
    if not verify.is_plan(catalog, start, goal, proposal)
        or not start.after_all(catalog, proposal).installed.is_same(end) {
      limit_to_safe(catalog, start, steps, edit limits)
    } else {
      shortcuts = shortcuts_in(catalog, start, goal, proposal)
      if shortcuts.is_empty() { return proposal }
      for shortcut in shortcuts {
        Clash { catalog, start, goal, steps, proposal, shortcut }.limit_to_need(edit limits)
      }
    }

    if limits == tried {
      panic("some live step is at fault, as the order that was found works")
    }
  }
}

fn is_among(step: Step, patches: PatchSet) -> Bool {
  step is :install(id) | :remove(id) and patches.has(id)
}

// Returns the steps as a check of just these patches sees them.
fn limited_to(steps: [Step], patches: PatchSet) -> List<Step> {
  steps.filter(step => step is :reboot or is_among(step, patches))
}

// Lowers the limits in each stretch that would have a step refused, or end with other patches.
fn limit_to_safe(catalog: Catalog, start: Machine, steps: [Step], edit limits: Limits) {
  var machine = start, from: Size = 0
  for stretch in steps.split_where(step => step is :reboot) {
    to = from + stretch.size
    end = machine.after_all(catalog, stretch)
    var within = limits.slice(from, to)
    if replay(catalog, :whole, machine, reordered(catalog, stretch, within)) != end {
      limit_stretch(catalog, machine, stretch, edit within)
      limits.lower_slice(from, within)
    }

    machine = end.after(catalog, :reboot)
    from = to + 1
  }
}

fn limit_stretch(catalog: Catalog, start: Machine, stretch: [Step], edit limits: Limits) {
  // No step can go ahead of the one that repairs an unsupported machine, unless it does so too.
  // That turns on every rule, and not just those that the step could matter to.
  if stretch.find_where(step => not is_deferred(catalog, step)) is some(first)
      and replay(catalog, :whole, start, [stretch[first]]) is none {
    limits.lower(first, first - 1)
  }

  var machine = start, waiting = List<Step>(), risky = List<(Size, Size)>()
  for at, step in stretch {
    if is_deferred(catalog, step) {
      waiting.push(step)
      continue
    }

    // A step that can't go ahead alone may still do so together with a later one.
    passable = count_passable(catalog, machine, waiting, step)
    if passable < limits.allowed(at, waiting.size) {
      if is_safe(catalog, start, stretch, limits, step) {
        risky.push((at, passable))
      } else {
        limits.lower(at, passable)
      }
    }

    passed = limits.allowed(at, waiting.size)
    machine = machine.after_all(catalog, release(edit waiting, passed) + [step])
  }

  // That one may have been limited since. Going backward saves a round for each in a chain of them.
  for _, (at, passable) in reverse risky {
    if not is_safe(catalog, start, stretch, limits, stretch[at]) { limits.lower(at, passable) }
  }
}

// Says whether the patches that the live step could matter to would keep their rules within these
// limits, and end the stretch as they did before.
fn is_safe(catalog: Catalog, start: Machine, stretch: [Step], limits: Limits, live: Step) -> Bool {
  patches = affected(catalog, start, stretch, live)
  view = start.limited_to(patches)
  replay(catalog, :part(patches), view, limited_to(reordered(catalog, stretch, limits), patches))
    == view.after_all(catalog, limited_to(stretch, patches))
}

// Returns how many of the waiting steps the live one can pass, from the last. Trying each on the
// whole machine would take cubic time, so it looks only at the patches that could be affected.
fn count_passable(catalog: Catalog, machine: Machine, waiting: [Step], live: Step) -> Size {
  patches = affected(catalog, machine, waiting + [live], live)
  scope = Scope.part(patches)

  var view = machine.limited_to(patches), count: Size = waiting.size
  for at, deferred in waiting {
    if not is_among(deferred, patches) { continue }
    next = view.after(catalog, deferred)
    if replay(catalog, scope, view, [live, deferred]) != next.after(catalog, live) {
      count = waiting.size - at - 1
    }

    view = next
  }

  count
}

// The proposed order leaves a step spare, or an install going too far. So the shortcut works for
// `proposal`, though it doesn't for `steps`, which are in the order that they were found in.
data Clash {
  catalog: read Catalog,
  start: read Machine,
  goal: read Goal,
  steps: [Step],
  proposal: [Step],
  shortcut: read Shortcut,
}

// Lowers limits until the shortcut breaks the rule that it broke before. Only the steps on that
// rule's patches can matter, and both of the searches among them go by halves.
fn Clash.limit_to_need(self, edit limits: Limits) {
  patches = @cause()
  related = positions_where(@steps, step => is_among(step, patches))
  live = related.filter(at => not is_deferred(@catalog, @steps[at]))
  while @works(patches, limits) {
    // This is the last live step such that it's enough to put it back, with all that follow.
    enough = live.partition_point(from => not @works(patches, limits.put_back_from(from)))

    at = live[enough - 1]

    // It goes behind the first deferred step that will do, or else behind them all.
    options = related
      .filter(other => other < at and is_deferred(@catalog, @steps[other]))
      .map(other => limits.allowed(at, count_deferred(@catalog, @steps[other + 1..at])))
    too_loose = options[..options.size - 1].partition_point(limit => {
      @works(patches, limits.lowered(at, limit))
    })

    limits.lower(at, options[too_loose])
  }
}

// Returns patches whose rules are enough to spoil the shortcut in the order that was found.
fn Clash.cause(self) -> PatchSet {
  trimmed = @trimmed(@steps)
  impact = Impact(@catalog, @start, @steps + trimmed, @shortcut.patch)
  var ids = impact.patches_to_check(@catalog).ids

  // Whichever step comes first may be refused for leaving the machine unrepaired.
  if trimmed.first() is some(:install(id) | :remove(id)) { ids.push(id) }
  patches = @catalog.with_superseders(ids)
  scope = Scope.part(patches)

  var view = @start.limited_to(patches)
  for step in limited_to(trimmed, patches) {
    view = view.take_step(@catalog, scope, step) catch refusal {
      return refusal.patches(@catalog, step)
    }
  }

  patches  // No step is refused, so it's where they end that's wrong.
}

// Says whether the shortcut works within these limits, as far as these patches can tell.
fn Clash.works(self, patches: PatchSet, limits: Limits) -> Bool {
  steps = limited_to(@trimmed(reordered(@catalog, @steps, limits)), patches)
  replay(@catalog, :part(patches), @start.limited_to(patches), steps) is some(end)
    and @goal.is_reached_in(@catalog, @start, patches, end)
}

// Takes the shortcut in any order of the steps.
fn Clash.trimmed(self, order: [Step]) -> List<Step> {
  first = position_in(order, @proposal, @shortcut.first)
  second = position_in(order, @proposal, @shortcut.second)
  Shortcut { ..@shortcut, first, second }.applied_to(order)
}

// Finds one of the steps in another order of them. Steps on one patch never pass each other.
fn position_in(order: [Step], steps: [Step], at: Size) -> Size {
  repeats = positions_where(order, step => step == steps[at])
  repeats[steps[..at].count(step => step == steps[at])]
}

fn positions_where(steps: [Step], keep: fn(Step) -> Bool) -> List<Size> {
  List.filled_by(steps.size, at => Size(at)).filter(at => keep(steps[at]))
}

fn count_deferred(catalog: Catalog, steps: [Step]) -> Size {
  steps.count(step => is_deferred(catalog, step))
}

// Returns the patches of each rule that this one of the steps could matter to.
fn affected(catalog: Catalog, machine: Machine, steps: [Step], step: Step) -> PatchSet {
  :install(id) | :remove(id) = step else panic("a reboot is never moved")
  Impact(catalog, machine, steps, id).patches_to_check(catalog)
}

// Returns the machine after the steps, or none if one is refused.
fn replay(catalog: Catalog, scope: Scope, start: Machine, steps: [Step]) -> Machine? {
  var machine = start
  for step in steps {
    machine = machine.take_step(catalog, scope, step) catch _ { return none }
  }

  machine
}
