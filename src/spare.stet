// Leaves the spare steps out of a plan, and scales back any install that goes too far.
part proofs/spare

import ./catalog { Catalog }
import ./goal {
  Goal, arrival_ignores_order, arrives_in_part, has_arrived_in, is_barred, is_required,
}
import ./impact {
  Impact, shared_step_is_accounted_for, short_plan_arrives, skipped_step_is_accounted_for,
  step_is_allowed, swapped_step_is_accounted_for,
}
import ./machine { Machine, Step, can_change, is_allowed_in }
import ./meaning {
  State, after, after_all, are_allowed, goes_beyond, goes_too_far, has_nothing_spare, is_allowed,
  is_plan, is_same, is_spare, leaves_alone, never_goes_too_far, reboots_in, satisfies,
  takes_at_least, touches, with_swap, without_steps,
}
import ./part_meaning { concerns, is_closed, is_view }
import ./patch_set { PatchId, PatchSet }
import ./support { Scope, is_supported_in }
import ./verify

// Reboots are left alone, since a plan with the fewest has none to spare.
pub fn without_spare_steps(
  catalog: Catalog,
  start: Machine,
  goal: Goal,
  take steps: List<Step>,
) -> List<Step> {
  proved require is_plan(catalog, start.state(), goal, steps)
  proved require takes_at_least(catalog, start.state(), goal, reboots_in(steps))
  claim is_plan(catalog, start.state(), goal, result)
  claim reboots_in(result) <= reboots_in(old steps)
  claim has_nothing_spare(catalog, start.state(), goal, result)
  claim never_goes_too_far(catalog, start.state(), goal, result)

  // Leaving out one step can make another spare, on either side of it.
  var draft = Draft { catalog, start, goal, steps }
  loop {
    draft.sweep_backward(start, 0, draft.steps.size)
    if not draft.sweep_forward() { return draft.steps }
  }
}

// Returns every way to leave out spare steps, or to scale back an install that goes too far.
pub fn shortcuts_in(catalog: Catalog, start: Machine, goal: Goal, steps: [Step]) -> List<Shortcut> {
  proved require is_plan(catalog, start.state(), goal, steps)
  proved require takes_at_least(catalog, start.state(), goal, reboots_in(steps))
  claim (result.size == 0) == meaning.is_lean_plan(catalog, start.state(), goal, steps)

  draft = Draft { catalog, start, goal, steps }
  var found = List<Shortcut>(), machine = start
  for at in 0..steps.size {
    invariant (found.size == 0)
      == every earlier in 0..at { draft.is_essential(earlier) and draft.is_modest(earlier) }

    found.append(draft.shortcuts_at(machine, at))
    machine = draft.advance(machine, at)
  }

  found
}

// Leaves out a plan's steps at two positions, or one step if they're the same. It may put another
// step in place of that one.
pub data Shortcut { patch: PatchId, first: Size, second: Size, instead: Step? = none }

pub fn Shortcut.applied_to(self, steps: [Step]) -> List<Step> {
  require @first <= @second < steps.size
  claim result
    == if @instead is some(lesser) {
      with_swap(steps, @first, lesser)
    } else {
      without_steps(steps, @first, @second)
    }

  claim @first <= result.size and result[..@first] == steps[..@first]

  proof without_is_slices(steps, @first, @second)
  if @instead is some(lesser) { return steps[..@first] + [lesser] + steps[@first + 1..] }
  steps[..@first] + steps[min(@first + 1, @second)..@second] + steps[@second + 1..]
}

type Draft { catalog: read Catalog, start: read Machine, goal: read Goal, steps: List<Step> }
  claim is_plan(@catalog, @start.state(), @goal, @steps)
  claim takes_at_least(@catalog, @start.state(), @goal, reboots_in(@steps))

// Goes from the last of these steps to the first, so that a chain of patches that only serve each
// other goes in one sweep. Steps can't be undone, and halving saves keeping a machine for each.
fn Draft.sweep_backward(edit self, machine: Machine, from: Size, to: Size) {
  proved require from <= to <= @steps.size, @is_at(machine, from)
  claim @shortens(old self, from)

  if to - from <= 1 {
    if from < to { _ = @trim(machine, from) }
    return
  }

  middle = from + (to - from) / 2
  var halfway = @advance(machine, from)
  for at in from + 1..middle { halfway = @advance(halfway, at) }

  @sweep_backward(halfway, middle, to)
  @sweep_backward(machine, from, middle)
}

// Returns whether it left out or swapped any step.
fn Draft.sweep_forward(edit self) -> Bool {
  claim @shortens(old self, 0)
  claim result or every at in 0..@steps.size { @is_essential(at) and @is_modest(at) }

  var machine = copy @start, at: Size = 0, has_trimmed = false
  while at < @steps.size {
    if @trim(machine, at) {
      has_trimmed = true
    } else {
      machine = @advance(machine, at)
      at += 1
    }
  }

  has_trimmed
}

fn Draft.advance(self, machine: Machine, at: Size) -> Machine {
  proved require at < @steps.size, @is_at(machine, at)
  claim @is_at(result, at + 1)

  proof verify.step_in_whole(@catalog, machine.state(), @state_at(at), @steps[at])
  machine.after(@catalog, @steps[at])
}

// Leaves out the step if it's spare, or else scales it back if it goes too far.
fn Draft.trim(edit self, machine: Machine, at: Size) -> Bool {
  proved require at < @steps.size, @is_at(machine, at)
  claim @shortens(old self, at)
  claim result or (identical(self, old self) and @is_essential(at) and @is_modest(at))

  for shortcut in @candidates(machine, at) {
    if not @works(machine, shortcut) { continue }
    proof reboots_only_fall(@steps, shortcut.first, shortcut.second)
    @steps = shortcut.applied_to(@steps)
    return true
  }

  false
}

fn Draft.shortcuts_at(self, machine: Machine, at: Size) -> List<Shortcut> {
  proved require at < @steps.size, @is_at(machine, at)
  claim (result.size == 0) == (@is_essential(at) and @is_modest(at))

  candidates = @candidates(machine, at)
  var found = List<Shortcut>()
  for tried, shortcut in candidates {
    invariant (found.size == 0) == every other in candidates[..tried] { not @allows(other) }

    if @works(machine, shortcut) { found.push(shortcut) }
  }

  found
}

// Returns what might work for this step: leaving it out, alone or with a later one that undoes it,
// and then swapping it for a lesser one.
fn Draft.candidates(self, machine: Machine, at: Size) -> List<Shortcut> {
  proved require at < @steps.size, @is_at(machine, at)
  claim every shortcut in result { shortcut.first == at and @suits(shortcut) }
  claim if every shortcut in result { not @allows(shortcut) } {
    @is_essential(at) and @is_modest(at)
  }

  (patch, opposite) = match @steps[at] {
    :install(id) => (id, Step.remove(id))
    :remove(id) => (id, Step.install(id))
    :reboot => {
      proof reboot_is_essential(self, at)
      return []
    }
  }

  if @is_last_chance(at, patch) {
    proof last_change_is_essential(self, at, patch)
    return []
  }

  var found = List<Shortcut>()
  for second in at..@steps.size {
    if second == at or @steps[second] == opposite {
      found.push(Shortcut { patch, first: at, second })
    }
  }

  if @steps[at] is :remove(_) or @goal.target is :exactly(_) { return found }
  for lesser in lesser_steps(@catalog, machine, patch) {
    found.push(Shortcut { patch, first: at, second: at, instead: lesser })
  }

  prove if every shortcut in found { not @allows(shortcut) } { @is_modest(at) } by {
    no_swap_works(self, machine.state(), at)
  }

  found
}

// Returns the steps that the machine could take on the patches that this one supersedes, oldest
// first.
fn lesser_steps(catalog: Catalog, machine: Machine, id: PatchId) -> List<Step> {
  claim every step in result { goes_beyond(catalog, :install(id), step) }
  claim every step: Step {
    if goes_beyond(catalog, :install(id), step) and is_allowed(catalog, machine.state(), step) {
      result.has(step)
    }
  }

  oldest_first = catalog.older_than(id).sorted_by(older => -catalog.age(older))
  present = oldest_first.filter(older => machine.installed.has(older))
  lacking = oldest_first.filter(older => not support.satisfies(catalog, machine.installed, older))
  prove every older: PatchId {
    if meaning.supersedes(catalog, id, older)
        and is_allowed(catalog, machine.state(), :install(older)) {
      lacking.has(older)
    }
  } by {
    install_is_news(catalog, machine.state(), older)
  }

  removals = present.map(older => Step.remove(older))
  installs = lacking.map(older => Step.install(older))
  prove every older: PatchId {
    oldest_first.has(older) == meaning.supersedes(catalog, id, older)
  }

  prove every older in present { removals.has(:remove(older)) }
  prove every older in lacking { installs.has(:install(older)) }
  prove every older in machine.installed.ids {
    if meaning.supersedes(catalog, id, older) { present.has(older) }
  }

  removals + installs
}

// The goal calls for this step on the patch, and no later one could make up for it. That settles
// most steps, and takes no replay.
fn Draft.is_last_chance(self, at: Size, id: PatchId) -> Bool {
  proved require at < @steps.size, is_on(@steps[at], id)
  claim if result { @must_take(at, id) }

  is_called_for = if @steps[at] is :install(_) {
    @goal.requires(@start, id)
  } else {
    @goal.bars(id)
  }

  is_called_for and not @steps[at + 1..].any(step => can_change(@catalog, step, id))
}

// Replays the plan with the shortcut, until that breaks a rule, rejoins the full plan or ends.
// Doing so on the whole machine, for each step, would take cubic time, so it looks only at the
// patches that could be affected.
fn Draft.works(self, machine: Machine, shortcut: Shortcut) -> Bool {
  proved require @suits(shortcut), @is_at(machine, shortcut.first)
  claim result == @allows(shortcut)

  Shortcut { patch, first, second, instead } = shortcut
  proof revised_is_without(@steps, first, second)
  proof revised_is_swap(@steps, first, instead else :reboot)

  var rest = copy @steps[first..]
  if instead is some(lesser) { rest.push(lesser) }
  impact = Impact(@catalog, machine, rest, patch)
  patches = impact.patches_to_check(@catalog)
  scope = Scope.part(patches)
  var view = machine.limited_to(patches), full_view = view

  // If the machine starts out unsupported, the step that's left out may be the one that repairs it.
  var is_supported = support.violation(@catalog, scope, view.installed) is none
    and support.violation(@catalog, scope, view.running) is none

  spec trial = Trial { draft: self, first, second, instead, impact, patches }
  proof trial_starts(trial, machine.state(), view.state())
  for at in first..@steps.size {
    // `view` follows the shorter plan, which is valid so far.
    invariant trial.has_reached(view.state(), at)

    // `full_view` follows the full one.
    invariant is_view(patches, full_view.state(), @state_at(at))
    invariant is_supported == trial.supports(view.state())

    full_step = @steps[at]
    step = if at == first { instead else full_step } else { full_step }
    spec seen = view.state()
    if instead is none and (at == first or at == second) {
      proof trial_skips(trial, seen, at)
    } else if has_no_effect(step, patches, view) {
      proof trial_idles(trial, seen, at)
      if not is_supported { return false }
    } else {
      view = view.take_step(@catalog, scope, step) catch _ {
        proof trial_fails(trial, seen, at)
        return false
      }

      proof trial_steps(trial, seen, view.state(), at)
      is_supported = true
    }

    proof view_follows(self, patches, full_view.state(), at)
    if not has_no_effect(full_step, patches, full_view) {
      full_view = full_view.after(@catalog, full_step)
    }

    proof views_tell_all(trial, full_view, view, at + 1)
    if at >= second and view == full_view {
      proof trial_rejoins(trial, at + 1)
      return true
    }
  }

  proof trial_ends(trial, view.state())
  is_supported and @goal.is_reached_in(@catalog, @start, patches, view)
}

fn has_no_effect(step: Step, patches: PatchSet, view: Machine) -> Bool {
  claim if result { is_idle(patches, view.state(), step) } else { concerns(patches, step) }

  match step {
    :install(id) | :remove(id) => not patches.has(id)
    :reboot => view.installed == view.running
  }
}
