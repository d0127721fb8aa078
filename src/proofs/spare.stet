// Why a step is left out just when it's spare.
part of spare

spec fn Draft.state_at(self, count: Int) -> State {
  after_all(@catalog, @start.state(), @steps[..count.clamp(0, @steps.size)])
}

spec fn Draft.is_at(self, machine: Machine, count: Int) -> Bool {
  is_same(machine.state(), @state_at(count))
}

// It's a plan for the same task as the earlier one, and has the same first `count` steps.
spec fn Draft.shortens(self, earlier: Draft, count: Int) -> Bool {
  identical(@catalog, earlier.catalog)
    and @start == earlier.start
    and @goal == earlier.goal
    and 0 <= count <= min(@steps.size, earlier.steps.size)
    and @steps[..count] == earlier.steps[..count]
}

spec fn Draft.has_spare(self, first: Int, second: Int) -> Bool {
  is_spare(@catalog, @start.state(), @goal, @steps, first, second)
}

spec fn Draft.is_essential(self, first: Int) -> Bool {
  every second in first..@steps.size { not @has_spare(first, second) }
}

spec fn Draft.works_with(self, at: Int, other: Step) -> Bool {
  is_plan(@catalog, @start.state(), @goal, with_swap(@steps, at, other))
}

spec fn Draft.is_modest(self, at: Int) -> Bool {
  not goes_too_far(@catalog, @start.state(), @goal, @steps, at)
}

// The shortcut is about steps that are spare, or an install that goes too far, if it works.
spec fn Draft.suits(self, shortcut: Shortcut) -> Bool {
  Shortcut { patch, first, second, instead } = shortcut
  meaning.is_step_or_pair(@steps, first, second)
    and is_on(@steps[first], patch)
    and if instead is some(lesser) {
      first == second
        and @goal.target is :changes(_, _)
        and goes_beyond(@catalog, @steps[first], lesser)
    } else {
      true
    }
}

spec fn Draft.allows(self, shortcut: Shortcut) -> Bool {
  if shortcut.instead is some(lesser) { return @works_with(shortcut.first, lesser) }
  @has_spare(shortcut.first, shortcut.second)
}

// Leaves out the steps at two positions, or puts another step there if one is given.
spec fn revised(steps: [Step], first: Int, second: Int, instead: Step?) -> [Step] {
  last = steps.last() else return []
  at = steps.size - 1
  earlier = revised(steps[..at], first, second, instead)
  if at != first and at != second { return earlier + [last] }
  if instead is some(other) { earlier + [other] } else { earlier }
}

spec fn is_on(step: Step, id: PatchId) -> Bool { step == :install(id) or step == :remove(id) }

spec fn is_idle(patches: PatchSet, view: State, step: Step) -> Bool {
  not concerns(patches, step)
    or (step is :reboot and meaning.has_same(view.installed, view.running))
}

proof fn without_is_slices(steps: [Step], first: Int, second: Int) {
  require 0 <= first <= second
  claim without_steps(steps, first, second)
    == if steps.size <= first {
      steps
    } else if steps.size <= second {
      steps[..first] + steps[first + 1..]
    } else {
      steps[..first] + steps[min(first + 1, second)..second] + steps[second + 1..]
    }

  decreases steps.size

  if steps.size > 0 { without_is_slices(steps[..steps.size - 1], first, second) }
}

proof fn reboots_only_fall(steps: [Step], first: Int, second: Int) {
  claim reboots_in(without_steps(steps, first, second)) <= reboots_in(steps)
  claim if steps.get(first) == :reboot {
    reboots_in(without_steps(steps, first, second)) < reboots_in(steps)
  }

  claim without_steps(steps, first, second).size <= steps.size
  decreases steps.size

  if steps.size > 0 { reboots_only_fall(steps[..steps.size - 1], first, second) }
}

proof fn one_more_step(catalog: Catalog, start: State, steps: [Step], step: Step) {
  claim after_all(catalog, start, steps + [step])
    == after(catalog, after_all(catalog, start, steps), step)
  claim are_allowed(catalog, start, steps + [step])
    == (are_allowed(catalog, start, steps)
      and is_allowed(catalog, after_all(catalog, start, steps), step))
}

proof fn reboot_is_essential(draft: Draft, at: Int) {
  require draft.steps.get(at) == :reboot
  claim draft.is_essential(at)

  reboots_only_fall(draft.steps, at, at)
}

proof fn revised_is_without(steps: [Step], first: Int, second: Int) {
  claim revised(steps, first, second, none) == without_steps(steps, first, second)
  decreases steps.size

  if steps.size > 0 { revised_is_without(steps[..steps.size - 1], first, second) }
}

proof fn revised_is_swap(steps: [Step], at: Int, other: Step) {
  claim revised(steps, at, at, other) == with_swap(steps, at, other)
  decreases steps.size

  if steps.size > 0 { revised_is_swap(steps[..steps.size - 1], at, other) }
}

proof fn revised_keeps_rest(steps: [Step], first: Int, second: Int, instead: Step?) {
  claim every step in revised(steps, first, second, instead) { steps.has(step) or instead == step }
  claim if steps.size <= first <= second { revised(steps, first, second, instead) == steps }
  decreases steps.size

  if steps.size > 0 {
    revised_keeps_rest(steps[..steps.size - 1], first, second, instead)
  }
}

proof fn no_swap_works(draft: Draft, state: State, at: Int) {
  require 0 <= at < draft.steps.size, is_same(state, draft.state_at(at))
  require every other: Step {
    if goes_beyond(draft.catalog, draft.steps[at], other)
        and is_allowed(draft.catalog, state, other) {
      not draft.works_with(at, other)
    }
  }

  claim draft.is_modest(at)

  prove every other: Step {
    if draft.works_with(at, other) { is_allowed(draft.catalog, state, other) }
  } by {
    swapped = with_swap(draft.steps, at, other)
    prove swapped[..at] == draft.steps[..at] and swapped[at] == other
    verify.step_in_whole(draft.catalog, state, draft.state_at(at), other)
  }
}

proof fn install_is_news(catalog: Catalog, state: State, id: PatchId) {
  require is_allowed(catalog, state, :install(id))
  claim not satisfies(catalog, state.installed, id) and not meaning.supersedes(catalog, id, id)
}

// The goal calls for the step on this patch, and no later step touches it.
spec fn Draft.must_take(self, first: Int, id: PatchId) -> Bool {
  0 <= first < @steps.size
    and is_on(@steps[first], id)
    and (if @steps[first] is :install(_) {
      is_required(@start.state(), @goal, id)
    } else {
      is_barred(@goal, id)
    })
    and every at in first + 1..@steps.size { not touches(@catalog, @steps[at], id) }
}

// The set is as it would be if the step were still to be taken.
spec fn awaits(catalog: Catalog, set: [PatchId], step: Step) -> Bool {
  match step {
    :install(id) => not satisfies(catalog, set, id)
    :remove(id) => set.has(id)
    :reboot => false
  }
}

proof fn untouched_stays(catalog: Catalog, state: State, step: Step, id: PatchId, awaited: Step) {
  require not touches(catalog, step, id),
    is_on(awaited, id),
    awaits(catalog, state.installed, awaited)
  claim awaits(catalog, after(catalog, state, step).installed, awaited)
}

// Without the last step that changes a patch, or with a lesser one, that patch ends up the wrong
// way.
proof fn last_change_is_essential(draft: Draft, first: Int, id: PatchId) {
  require draft.must_take(first, id)
  claim draft.is_essential(first)
  claim draft.is_modest(first)

  revised_is_without(draft.steps, first, first)
  patch_ends_wrong(draft, first, id, none)
  prove every other: Step {
    if goes_beyond(draft.catalog, draft.steps[first], other) { not draft.works_with(first, other) }
  } by {
    revised_is_swap(draft.steps, first, other)
    patch_ends_wrong(draft, first, id, other)
  }
}

proof fn patch_ends_wrong(draft: Draft, first: Int, id: PatchId, instead: Step?) {
  require draft.must_take(first, id)
  require instead is none
    or (instead is some(other) and goes_beyond(draft.catalog, draft.steps[first], other))
  claim not is_plan(
    draft.catalog,
    draft.start.state(),
    draft.goal,
    revised(draft.steps, first, first, instead),
  )

  patch_stays_wrong(draft, first, id, instead, draft.steps.size)
}

proof fn patch_stays_wrong(draft: Draft, first: Int, id: PatchId, instead: Step?, count: Int) {
  require draft.must_take(first, id), first < count <= draft.steps.size
  require instead is none
    or (instead is some(other) and goes_beyond(draft.catalog, draft.steps[first], other))
  claim awaits(
    draft.catalog,
    after_all(
      draft.catalog,
      draft.start.state(),
      revised(draft.steps[..count], first, first, instead),
    ).installed,
    draft.steps[first],
  )
  decreases count

  catalog = draft.catalog
  kept = revised(draft.steps[..count - 1], first, first, instead)
  state = after_all(catalog, draft.start.state(), kept)
  if count == first + 1 {
    revised_keeps_rest(draft.steps[..first], first, first, instead)
    if draft.steps[first] is :install(_) { install_is_news(catalog, state, id) }
    if instead is some(other) {
      untouched_stays(catalog, state, other, id, draft.steps[first])
    }
  } else {
    patch_stays_wrong(draft, first, id, instead, count - 1)
    one_more_step(catalog, draft.start.state(), kept, draft.steps[count - 1])
  }
}

// A replay of a draft without the steps at `first` and `second`, or with another `instead`, which
// looks only at `patches`.
spec data Trial {
  draft: Draft,
  first: Int,
  second: Int,
  instead: Step?,
  impact: Impact,
  patches: PatchSet,
}

spec fn Trial.is_fair(self) -> Bool {
  0 <= @first <= @second < @draft.steps.size
    and is_on(@draft.steps[@first], @impact.patch)
    and is_on(@draft.steps[@second], @impact.patch)
    and (if @instead is some(other) {
      @first == @second
        and goes_beyond(@draft.catalog, @draft.steps[@first], other)
        and @impact.foresees(@draft.catalog, other)
    } else {
      true
    })
    and @impact.is_sound(@draft.catalog)
    and @impact.is_covered_by(@draft.catalog, @patches)
    and every at in @first..@draft.steps.size { @impact.foresees(@draft.catalog, @draft.steps[at]) }
}

// What's kept of the draft's first `count` steps.
spec fn Trial.kept(self, count: Int) -> [Step] {
  revised(@draft.steps[..count.clamp(0, @draft.steps.size)], @first, @second, @instead)
}

spec fn Trial.skips(self, at: Int) -> Bool { @instead is none and (at == @first or at == @second) }

spec fn Trial.step_at(self, at: Int) -> Step {
  if (at == @first or at == @second) and @instead is some(other) { return other }
  @draft.steps.get(at) else :reboot
}

spec fn Trial.state_at(self, count: Int) -> State {
  after_all(@draft.catalog, @draft.start.state(), @kept(count))
}

spec fn Trial.is_allowed_to(self, count: Int) -> Bool {
  are_allowed(@draft.catalog, @draft.start.state(), @kept(count))
}

spec fn Trial.has_reached(self, view: State, count: Int) -> Bool {
  @is_allowed_to(count)
    and is_view(@patches, view, @state_at(count))
    and @impact.accounts_for(@draft.catalog, @draft.state_at(count), @state_at(count))
}

spec fn Trial.supports(self, view: State) -> Bool {
  is_supported_in(@draft.catalog, :part(@patches), view.installed)
    and is_supported_in(@draft.catalog, :part(@patches), view.running)
}

proof fn trial_starts(trial: Trial, state: State, view: State) {
  require trial.is_fair(), is_same(state, trial.draft.state_at(trial.first))
  require is_view(trial.patches, view, state),
    trial.impact.accounts_for(trial.draft.catalog, state, state)
  claim trial.has_reached(view, trial.first)

  revised_keeps_rest(trial.draft.steps[..trial.first], trial.first, trial.second, trial.instead)
  prove trial.state_at(trial.first) == trial.draft.state_at(trial.first)
  prove trial.is_allowed_to(trial.first)
}

// What one more of the draft's steps does to the full plan and to the shorter one.
proof fn trial_unfolds(trial: Trial, at: Int) {
  require 0 <= at < trial.draft.steps.size

  spec catalog = trial.draft.catalog
  spec step = trial.step_at(at)
  claim is_allowed(catalog, trial.draft.state_at(at), trial.draft.steps[at])
  claim trial.draft.state_at(at + 1)
    == after(catalog, trial.draft.state_at(at), trial.draft.steps[at])
  claim if trial.skips(at) {
    trial.kept(at + 1) == trial.kept(at)
  } else {
    trial.state_at(at + 1) == after(catalog, trial.state_at(at), step)
      and trial.is_allowed_to(at + 1)
        == (trial.is_allowed_to(at) and is_allowed(catalog, trial.state_at(at), step))
  }

  one_more_step(catalog, trial.draft.start.state(), trial.kept(at), step)
}

proof fn refusal_is_final(trial: Trial, count: Int) {
  require 0 <= count <= trial.draft.steps.size
  claim if trial.is_allowed_to(trial.draft.steps.size) { trial.is_allowed_to(count) }
  decreases trial.draft.steps.size - count

  if count < trial.draft.steps.size { refusal_is_final(trial, count + 1) }
}

proof fn trial_skips(trial: Trial, view: State, at: Int) {
  require trial.is_fair(), trial.has_reached(view, at), trial.skips(at)
  claim trial.has_reached(view, at + 1)

  skipped_step_is_accounted_for(
    trial.draft.catalog,
    trial.impact,
    trial.draft.state_at(at),
    trial.state_at(at),
    trial.draft.steps[at],
  )
}

spec fn Trial.keeps(self, at: Int) -> Bool { @first <= at < @draft.steps.size and not @skips(at) }

proof fn trial_moves(trial: Trial, view: State, next: State, at: Int) {
  require trial.is_fair(), trial.keeps(at), trial.has_reached(view, at), trial.supports(next)

  spec catalog = trial.draft.catalog
  spec step = trial.step_at(at)

  require is_view(trial.patches, next, after(catalog, trial.state_at(at), step))
  require not concerns(trial.patches, step)
    or machine.can_start_in(catalog, :part(trial.patches), view, step)

  claim trial.has_reached(next, at + 1)

  (full, short) = (trial.draft.state_at(at), trial.state_at(at))
  trial_unfolds(trial, at)
  if at == trial.first {
    swapped_step_is_accounted_for(catalog, trial.impact, trial.patches, full, short, step)
  } else {
    shared_step_is_accounted_for(catalog, trial.impact, full, short, step)
  }

  step_is_allowed(
    catalog,
    trial.impact,
    trial.patches,
    full,
    short,
    view,
    next,
    trial.draft.steps[at],
    step,
  )
}

proof fn trial_idles(trial: Trial, view: State, at: Int) {
  require trial.is_fair(), trial.keeps(at), trial.has_reached(view, at)
  require is_idle(trial.patches, view, trial.step_at(at))
  claim if trial.supports(view) {
    trial.has_reached(view, at + 1)
  } else {
    not trial.is_allowed_to(trial.draft.steps.size)
  }

  catalog = trial.draft.catalog
  next = after(catalog, trial.state_at(at), trial.step_at(at))
  verify.view_after(catalog, trial.patches, view, trial.state_at(at), trial.step_at(at))
  if trial.supports(view) {
    trial_moves(trial, view, view, at)
  } else if trial.is_allowed_to(trial.draft.steps.size) {
    refusal_is_final(trial, at + 1)
    trial_unfolds(trial, at)
    verify.supported_in_part(catalog, trial.patches, view.installed, next.installed)
    verify.supported_in_part(catalog, trial.patches, view.running, next.running)  // So is this set.
  }
}

proof fn trial_steps(trial: Trial, view: State, next: State, at: Int) {
  require trial.is_fair(), trial.keeps(at), trial.has_reached(view, at)

  spec catalog = trial.draft.catalog
  spec step = trial.step_at(at)

  require concerns(trial.patches, step), is_allowed_in(catalog, :part(trial.patches), view, step)
  require is_same(next, after(catalog, view, step))

  claim trial.has_reached(next, at + 1) and trial.supports(next)

  verify.view_after(catalog, trial.patches, view, trial.state_at(at), step)
  support.order_is_ignored(
    catalog,
    :part(trial.patches),
    next.installed,
    after(catalog, view, step).installed,
  )

  // The same goes for what's running.
  support.order_is_ignored(
    catalog,
    :part(trial.patches),
    next.running,
    after(catalog, view, step).running,
  )
  trial_moves(trial, view, next, at)
}

proof fn trial_fails(trial: Trial, view: State, at: Int) {
  require trial.is_fair(), trial.keeps(at), trial.has_reached(view, at)

  spec catalog = trial.draft.catalog
  spec step = trial.step_at(at)

  require concerns(trial.patches, step),
    not is_allowed_in(catalog, :part(trial.patches), view, step)

  claim not trial.is_allowed_to(trial.draft.steps.size)

  refusal_is_final(trial, at + 1)
  if is_allowed(catalog, trial.state_at(at), step) {
    verify.step_in_part(catalog, trial.patches, view, trial.state_at(at), step)
  }
}

proof fn view_follows(draft: Draft, patches: PatchSet, view: State, at: Int) {
  require 0 <= at < draft.steps.size, is_closed(draft.catalog, patches)
  require is_view(patches, view, draft.state_at(at))

  spec step = draft.steps[at]
  claim if is_idle(patches, view, step) { is_view(patches, view, draft.state_at(at + 1)) }
  claim if concerns(patches, step) {
    is_view(patches, after(draft.catalog, view, step), draft.state_at(at + 1))
  }

  verify.view_after(draft.catalog, patches, view, draft.state_at(at), step)
}

proof fn views_tell_all(trial: Trial, full_view: Machine, view: Machine, count: Int) {
  require trial.is_fair(), trial.has_reached(view.state(), count)
  require is_view(trial.patches, full_view.state(), trial.draft.state_at(count))
  claim (view == full_view) == is_same(trial.state_at(count), trial.draft.state_at(count))

  machine.has_one_form(view, full_view)
}

// From the same state, the same steps are allowed, and end the same way.
proof fn trial_rejoins(trial: Trial, count: Int) {
  spec draft = trial.draft

  require trial.is_fair(), trial.second < count <= draft.steps.size
  require trial.is_allowed_to(count), is_same(trial.state_at(count), draft.state_at(count))

  claim is_plan(draft.catalog, draft.start.state(), draft.goal, trial.kept(draft.steps.size))

  decreases trial.draft.steps.size - count

  if count < draft.steps.size {
    (full, short) = (draft.state_at(count), trial.state_at(count))
    trial_unfolds(trial, count)
    verify.step_in_whole(draft.catalog, short, full, draft.steps[count])
    verify.step_in_whole(draft.catalog, short, short, draft.steps[count])
    trial_rejoins(trial, count + 1)
  } else {
    trial_leaves_held_alone(trial)
    arrival_ignores_order(
      draft.catalog,
      draft.start.state(),
      draft.goal,
      trial.state_at(count),
      draft.state_at(count),
    )
  }
}

// A lesser step touches no patch that the step it stands for doesn't.
proof fn trial_leaves_held_alone(trial: Trial) {
  spec draft = trial.draft

  require trial.is_fair()

  claim every step in trial.kept(draft.steps.size) {
    leaves_alone(draft.catalog, step, draft.goal.hold.ids)
  }

  revised_keeps_rest(draft.steps, trial.first, trial.second, trial.instead)
}

// A trial that never rejoins the draft may still get to another end, and its view tells whether it
// has.
proof fn trial_ends(trial: Trial, view: State) {
  spec draft = trial.draft
  spec catalog = draft.catalog
  spec start = draft.start.state()

  require trial.is_fair(), trial.has_reached(view, draft.steps.size)

  claim is_plan(catalog, start, draft.goal, trial.kept(draft.steps.size))
    == (trial.supports(view) and has_arrived_in(catalog, start, draft.goal, trial.patches, view))

  (full, short) = (draft.state_at(draft.steps.size), trial.state_at(draft.steps.size))
  trial_leaves_held_alone(trial)
  if meaning.has_arrived(catalog, start, draft.goal, short) {
    arrives_in_part(catalog, start, draft.goal, trial.patches, view, short)
  } else if trial.supports(view)
      and has_arrived_in(catalog, start, draft.goal, trial.patches, view) {
    short_plan_arrives(catalog, start, draft.goal, trial.impact, trial.patches, full, short, view)
  }
}
