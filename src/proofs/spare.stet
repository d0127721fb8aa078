// Why a step is left out just when it's spare.
part of spare

spec fn Draft.state_at(self, count: Int) -> State {
  after_all(@catalog, @start.state(), @steps[..count.clamp(0, @steps.size)])
}

spec fn Draft.is_at(self, machine: Machine, count: Int) -> Bool {
  is_same(machine.state(), @state_at(count))
}

// It's a plan for the same task as the earlier one, and has the same first `count` steps.
spec fn Draft.shortens(self, earlier: Draft, count: Int) -> Bool {
  identical(@catalog, earlier.catalog)
    and @start == earlier.start
    and @goal == earlier.goal
    and 0 <= count <= min(@steps.size, earlier.steps.size)
    and @steps[..count] == earlier.steps[..count]
}

spec fn Draft.has_spare(self, first: Int, second: Int) -> Bool {
  is_spare(@catalog, @start.state(), @goal, @steps, first, second)
}

spec fn Draft.is_essential(self, first: Int) -> Bool {
  every second in first..@steps.size { not @has_spare(first, second) }
}

spec fn Draft.is_modest(self, at: Int) -> Bool {
  not goes_too_far(@catalog, @start.state(), @goal, @steps, at)
}

// Leaves out the steps at two positions, or puts another step there if one is given.
spec fn revised(steps: [Step], first: Int, second: Int, instead: Step?) -> [Step] {
  last = steps.last() else return []
  at = steps.size - 1
  earlier = revised(steps[..at], first, second, instead)
  if at != first and at != second { return earlier + [last] }
  if instead is some(other) { earlier + [other] } else { earlier }
}

spec fn is_on(step: Step, id: PatchId) -> Bool { step == :install(id) or step == :remove(id) }

spec fn is_idle(patches: PatchSet, view: State, step: Step) -> Bool {
  not concerns(patches, step)
    or (step is :reboot and meaning.has_same(view.installed, view.running))
}

proof fn without_is_slices(steps: [Step], first: Int, second: Int) {
  require 0 <= first <= second
  claim without_steps(steps, first, second)
    == if steps.size <= first {
      steps
    } else if steps.size <= second {
      steps[..first] + steps[first + 1..]
    } else {
      steps[..first] + steps[min(first + 1, second)..second] + steps[second + 1..]
    }

  decreases steps.size

  if steps.size > 0 { without_is_slices(steps[..steps.size - 1], first, second) }
}

proof fn reboots_only_fall(steps: [Step], first: Int, second: Int) {
  claim reboots_in(without_steps(steps, first, second)) <= reboots_in(steps)
  claim if steps.get(first) == :reboot {
    reboots_in(without_steps(steps, first, second)) < reboots_in(steps)
  }

  claim without_steps(steps, first, second).size <= steps.size
  decreases steps.size

  if steps.size > 0 { reboots_only_fall(steps[..steps.size - 1], first, second) }
}

proof fn one_more_step(catalog: Catalog, start: State, steps: [Step], step: Step) {
  claim after_all(catalog, start, steps + [step])
    == after(catalog, after_all(catalog, start, steps), step)
  claim are_allowed(catalog, start, steps + [step])
    == (are_allowed(catalog, start, steps)
      and is_allowed(catalog, after_all(catalog, start, steps), step))
}

proof fn draft_unfolds(draft: Draft, at: Int) {
  require 0 <= at < draft.steps.size
  claim draft.state_at(at + 1) == after(draft.catalog, draft.state_at(at), draft.steps[at])
}

proof fn untouched_stays(catalog: Catalog, state: State, step: Step, id: PatchId) {
  require not touches(catalog, step, id)
  claim after(catalog, state, step).installed.has(id) == state.installed.has(id)
}

// Without the last step that changes a patch, that patch ends up the wrong way.
proof fn last_change_is_essential(draft: Draft, first: Int, id: PatchId) {
  require 0 <= first < draft.steps.size, is_on(draft.steps[first], id)
  require every at in first + 1..draft.steps.size {
    not touches(draft.catalog, draft.steps[at], id)
  }

  claim draft.is_essential(first)

  patch_stays_wrong(draft, first, id, draft.steps.size)
}

proof fn patch_stays_wrong(draft: Draft, first: Int, id: PatchId, count: Int) {
  require 0 <= first < count <= draft.steps.size, is_on(draft.steps[first], id)
  require every at in first + 1..count { not touches(draft.catalog, draft.steps[at], id) }
  claim draft.state_at(count).installed.has(id)
    != after_all(
      draft.catalog,
      draft.start.state(),
      without_steps(draft.steps[..count], first, first),
    ).installed.has(id)
  decreases count

  earlier = draft.steps[..count - 1]
  if count == first + 1 {
    without_is_slices(earlier, first, first)
  } else {
    patch_stays_wrong(draft, first, id, count - 1)
    kept = without_steps(earlier, first, first)
    step = draft.steps[count - 1]
    one_more_step(draft.catalog, draft.start.state(), kept, step)
    draft_unfolds(draft, count - 1)
    untouched_stays(draft.catalog, after_all(draft.catalog, draft.start.state(), kept), step, id)
  }
}

// A replay of a draft without the steps at `first` and `second`, which looks only at `patches`.
spec data Trial {
  draft: Draft,
  first: Int,
  second: Int,
  instead: Step?,
  impact: Impact,
  patches: PatchSet,
}

spec fn Trial.is_fair(self) -> Bool {
  0 <= @first <= @second < @draft.steps.size
    and is_on(@draft.steps[@first], @impact.patch)
    and is_on(@draft.steps[@second], @impact.patch)
    and @impact.is_sound(@draft.catalog)
    and @impact.is_covered_by(@draft.catalog, @patches)
    and every at in @first..@draft.steps.size { @impact.foresees(@draft.catalog, @draft.steps[at]) }
}

// What's kept of the draft's first `count` steps.
spec fn Trial.kept(self, count: Int) -> [Step] {
  without_steps(@draft.steps[..count.clamp(0, @draft.steps.size)], @first, @second)
}

spec fn Trial.state_at(self, count: Int) -> State {
  after_all(@draft.catalog, @draft.start.state(), @kept(count))
}

spec fn Trial.is_allowed_to(self, count: Int) -> Bool {
  are_allowed(@draft.catalog, @draft.start.state(), @kept(count))
}

spec fn Trial.has_reached(self, view: State, count: Int) -> Bool {
  @is_allowed_to(count)
    and is_view(@patches, view, @state_at(count))
    and @impact.accounts_for(@draft.catalog, @draft.state_at(count), @state_at(count))
}

spec fn Trial.supports(self, view: State) -> Bool {
  is_supported_in(@draft.catalog, :part(@patches), view.installed)
    and is_supported_in(@draft.catalog, :part(@patches), view.running)
}

proof fn trial_starts(trial: Trial, state: State, view: State) {
  require trial.is_fair(), is_same(state, trial.draft.state_at(trial.first))
  require is_view(trial.patches, view, state),
    trial.impact.accounts_for(trial.draft.catalog, state, state)
  claim trial.has_reached(view, trial.first)

  without_is_slices(trial.draft.steps[..trial.first], trial.first, trial.second)
  prove trial.state_at(trial.first) == trial.draft.state_at(trial.first)
  prove trial.is_allowed_to(trial.first)
}

// What one more of the draft's steps does to the full plan and to the shorter one.
proof fn trial_unfolds(trial: Trial, at: Int) {
  require 0 <= at < trial.draft.steps.size

  spec catalog = trial.draft.catalog
  spec step = trial.draft.steps[at]
  claim is_allowed(catalog, trial.draft.state_at(at), step)
  claim trial.draft.state_at(at + 1) == after(catalog, trial.draft.state_at(at), step)
  claim if at == trial.first or at == trial.second {
    trial.kept(at + 1) == trial.kept(at)
  } else {
    trial.state_at(at + 1) == after(catalog, trial.state_at(at), step)
      and trial.is_allowed_to(at + 1)
        == (trial.is_allowed_to(at) and is_allowed(catalog, trial.state_at(at), step))
  }

  one_more_step(catalog, trial.draft.start.state(), trial.kept(at), step)
}

proof fn refusal_is_final(trial: Trial, count: Int) {
  require 0 <= count <= trial.draft.steps.size
  claim if trial.is_allowed_to(trial.draft.steps.size) { trial.is_allowed_to(count) }
  decreases trial.draft.steps.size - count

  if count < trial.draft.steps.size { refusal_is_final(trial, count + 1) }
}

proof fn trial_skips(trial: Trial, view: State, at: Int) {
  require trial.is_fair(), trial.has_reached(view, at), at == trial.first or at == trial.second
  claim trial.has_reached(view, at + 1)

  skipped_step_is_accounted_for(
    trial.draft.catalog,
    trial.impact,
    trial.draft.state_at(at),
    trial.state_at(at),
    trial.draft.steps[at],
  )
}

spec fn Trial.keeps(self, at: Int) -> Bool { @first < at < @draft.steps.size and at != @second }

proof fn trial_moves(trial: Trial, view: State, next: State, at: Int) {
  require trial.is_fair(), trial.keeps(at), trial.has_reached(view, at), trial.supports(next)

  spec catalog = trial.draft.catalog
  spec step = trial.draft.steps[at]

  require is_view(trial.patches, next, after(catalog, trial.state_at(at), step))
  require not concerns(trial.patches, step)
    or machine.can_start_in(catalog, :part(trial.patches), view, step)

  claim trial.has_reached(next, at + 1)

  (full, short) = (trial.draft.state_at(at), trial.state_at(at))
  trial_unfolds(trial, at)
  shared_step_is_accounted_for(catalog, trial.impact, full, short, step)
  step_is_allowed(catalog, trial.impact, trial.patches, full, short, view, next, step)
}

proof fn trial_idles(trial: Trial, view: State, at: Int) {
  require trial.is_fair(), trial.keeps(at), trial.has_reached(view, at)
  require is_idle(trial.patches, view, trial.draft.steps[at])
  claim if trial.supports(view) {
    trial.has_reached(view, at + 1)
  } else {
    not trial.is_allowed_to(trial.draft.steps.size)
  }

  catalog = trial.draft.catalog
  next = after(catalog, trial.state_at(at), trial.draft.steps[at])
  verify.view_after(catalog, trial.patches, view, trial.state_at(at), trial.draft.steps[at])
  if trial.supports(view) {
    trial_moves(trial, view, view, at)
  } else if trial.is_allowed_to(trial.draft.steps.size) {
    refusal_is_final(trial, at + 1)
    trial_unfolds(trial, at)
    verify.supported_in_part(catalog, trial.patches, view.installed, next.installed)
    verify.supported_in_part(catalog, trial.patches, view.running, next.running)  // So is this set.
  }
}

proof fn trial_steps(trial: Trial, view: State, next: State, at: Int) {
  require trial.is_fair(), trial.keeps(at), trial.has_reached(view, at)

  spec catalog = trial.draft.catalog
  spec step = trial.draft.steps[at]

  require concerns(trial.patches, step), is_allowed_in(catalog, :part(trial.patches), view, step)
  require is_same(next, after(catalog, view, step))

  claim trial.has_reached(next, at + 1) and trial.supports(next)

  verify.view_after(catalog, trial.patches, view, trial.state_at(at), step)
  support.order_is_ignored(
    catalog,
    :part(trial.patches),
    next.installed,
    after(catalog, view, step).installed,
  )

  // The same goes for what's running.
  support.order_is_ignored(
    catalog,
    :part(trial.patches),
    next.running,
    after(catalog, view, step).running,
  )
  trial_moves(trial, view, next, at)
}

proof fn trial_fails(trial: Trial, view: State, at: Int) {
  require trial.is_fair(), trial.keeps(at), trial.has_reached(view, at)

  spec catalog = trial.draft.catalog
  spec step = trial.draft.steps[at]

  require concerns(trial.patches, step),
    not is_allowed_in(catalog, :part(trial.patches), view, step)

  claim not trial.is_allowed_to(trial.draft.steps.size)

  refusal_is_final(trial, at + 1)
  if is_allowed(catalog, trial.state_at(at), step) {
    verify.step_in_part(catalog, trial.patches, view, trial.state_at(at), step)
  }
}

proof fn view_follows(draft: Draft, patches: PatchSet, view: State, at: Int) {
  require 0 <= at < draft.steps.size, verify.is_closed(draft.catalog, patches)
  require is_view(patches, view, draft.state_at(at))

  spec step = draft.steps[at]
  claim if is_idle(patches, view, step) { is_view(patches, view, draft.state_at(at + 1)) }
  claim if concerns(patches, step) {
    is_view(patches, after(draft.catalog, view, step), draft.state_at(at + 1))
  }

  verify.view_after(draft.catalog, patches, view, draft.state_at(at), step)
}

proof fn views_tell_all(trial: Trial, full_view: Machine, view: Machine, count: Int) {
  require trial.is_fair(), trial.has_reached(view.state(), count)
  require is_view(trial.patches, full_view.state(), trial.draft.state_at(count))
  claim (view == full_view) == is_same(trial.state_at(count), trial.draft.state_at(count))

  machine.has_one_form(view, full_view)
}

// From the same state, the same steps are allowed, and end the same way.
proof fn trial_rejoins(trial: Trial, count: Int) {
  spec draft = trial.draft

  require 0 <= trial.first <= trial.second < count <= draft.steps.size
  require trial.is_allowed_to(count), is_same(trial.state_at(count), draft.state_at(count))

  claim is_plan(draft.catalog, draft.start.state(), draft.goal, trial.kept(draft.steps.size))

  decreases trial.draft.steps.size - count

  if count < draft.steps.size {
    (full, short) = (draft.state_at(count), trial.state_at(count))
    trial_unfolds(trial, count)
    verify.step_in_whole(draft.catalog, short, full, draft.steps[count])
    verify.step_in_whole(draft.catalog, short, short, draft.steps[count])
    trial_rejoins(trial, count + 1)
  }
}
