// A machine's patches, and the steps that change them.
import ./blockage_meaning { is_reason }
import ./catalog { Catalog }
import ./meaning { State, has_same, is_same }
import ./patch_set { PatchId, PatchSet }
import ./support { Scope, Violation }

// `installed` is what the next boot would bring, and `running` is what's in effect now. They differ
// while a reboot is pending.
pub data Machine { installed: PatchSet, running: PatchSet }

pub type Step = install(PatchId) | remove(PatchId) | reboot

// Why a step can't be taken.
pub type Refusal =
  | already_installed
  | not_installed
  | withdrawn
  | boots_withdrawn(patch: PatchId)
  | needs_first(need: PatchId)
  | unsupported_now(Violation)
  | unsupported_at_boot(Violation)
  // Only a dead end gives this one, since a machine doesn't know what's held.
  | touches_held(patch: PatchId)

// Returns the need that the step is refused for, if it's refused for one.
pub fn Refusal.need(self) -> PatchId? {
  match self {
    :needs_first(need)
      | :unsupported_now(:missing_need(_, need))
      | :unsupported_at_boot(:missing_need(_, need)) => need
    else => none
  }
}

// Returns patches whose rules are enough to refuse the step.
pub fn Refusal.patches(self, catalog: Catalog, step: Step) -> PatchSet {
  var named: List<PatchId> = match self {
    :already_installed | :not_installed | :withdrawn => []
    :boots_withdrawn(id) | :needs_first(id) | :touches_held(id) => [id]
    :unsupported_now(violation) | :unsupported_at_boot(violation) => violation.patches(catalog)
  }

  if step is :install(id) | :remove(id) { named.push(id) }
  catalog.with_superseders(named)
}

// Returns a machine with no reboot pending.
pub fn Machine.settled(patches: PatchSet) -> Machine {
  Machine { installed: copy patches, running: copy patches }
}

pub fn Machine.has_arrived(self, wanted: PatchSet) -> Bool {
  claim result == is_same(@state(), State { installed: wanted.ids, running: wanted.ids })

  @installed.is_same(wanted) and @running.is_same(wanted)
}

// Returns the machine as a check of just these patches sees it.
pub fn Machine.limited_to(self, patches: PatchSet) -> Machine {
  Machine { installed: patches.intersection(@installed), running: patches.intersection(@running) }
}

// Returns the withdrawn patches that a reboot would put into effect.
pub fn Machine.pending_withdrawn(self, catalog: Catalog) -> PatchSet {
  claim every id: PatchId {
    result.ids.has(id) == meaning.is_pending_withdrawn(catalog, @state(), id)
  }

  @installed.filter(id => catalog.patch(id).is_withdrawn and not @running.has(id))
}

// Returns every step that could change one of these patches.
pub fn steps_on(patches: PatchSet) -> List<Step> {
  claim result.has(:reboot)
  claim every step in result {
    if step is :install(id) | :remove(id) { patches.ids.has(id) }
  }

  claim every id in patches.ids { result.has(:install(id)) and result.has(:remove(id)) }

  installs = patches.ids.map(id => Step.install(id))
  removals = patches.ids.map(id => Step.remove(id))
  installs + removals + [Step.reboot]
}

pub fn can_change(catalog: Catalog, step: Step, id: PatchId) -> Bool {
  claim result == meaning.touches(catalog, step, id)

  match step {
    :install(other) => other == id or catalog.patch(id).replaced_by.has(other)
    :remove(other) => other == id
    :reboot => false
  }
}

pub fn count_reboots(steps: [Step]) -> Int { steps.count(step => step is :reboot) }

pub spec fn Machine.state(self) -> State {
  State { installed: @installed.ids, running: @running.ids }
}

// Returns the machine after the step, or fails if a rule in the scope forbids that step.
pub fn Machine.take_step(self, catalog: Catalog, scope: Scope, step: Step) -> Machine {
  claim succeeds == is_allowed_in(catalog, scope, @state(), step)
  claim if fails Refusal(refusal) { is_reason(catalog, @state(), step, refusal) }
  claim if fails Refusal.needs_first(need) { scope.covers(need) }
  claim never fails Refusal.touches_held(_)
  claim if succeeds {
    is_same(result.state(), meaning.after(catalog, @state(), step))
  }

  if step is not :reboot { @check_can_start(catalog, scope, step) }
  next = @after(catalog, step)

  spec meant = meaning.after(catalog, @state(), step)
  proof support.order_is_ignored(catalog, scope, next.installed.ids, meant.installed)

  // The same goes for what's running.
  proof support.order_is_ignored(catalog, scope, next.running.ids, meant.running)

  if support.violation(catalog, scope, next.running) is some(violation) {
    proof support.violations_ignore_order(catalog, next.running.ids, meant.running, violation)
    fail Refusal.unsupported_now(violation)
  }

  // Work may stop here, and then whoever reboots the machine next gets what's installed.
  if next.installed != next.running
      and support.violation(catalog, scope, next.installed) is some(violation) {
    // The violation is one of the set that the spec gives, too.
    proof support.violations_ignore_order(catalog, next.installed.ids, meant.installed, violation)
    fail Refusal.unsupported_at_boot(violation)
  }

  // An unsupported machine has to be repaired before anything else, so that's the better reason.
  if step is :reboot { @check_can_start(catalog, scope, step) }
  next
}

fn Machine.check_can_start(self, catalog: Catalog, scope: Scope, step: Step) {
  claim succeeds == can_start_in(catalog, scope, @state(), step)
  claim if fails Refusal(refusal) { is_reason(catalog, @state(), step, refusal) }
  claim if fails Refusal.needs_first(need) { scope.covers(need) }
  claim never fails Refusal.touches_held(_)

  match step {
    :install(id) => {
      if @installed.has(id) { fail Refusal.already_installed }
      if catalog.patch(id).is_withdrawn { fail Refusal.withdrawn }
      unmet = support.unmet_need(catalog, scope, @running, id)
        else support.unmet_need(catalog, scope, @installed, id)
      if unmet is some(need) { fail Refusal.needs_first(need) }
    }
    :remove(id) => if not @installed.has(id) { fail Refusal.not_installed }
    :reboot => if @pending_withdrawn(catalog).ids.first() is some(id) {
      fail Refusal.boots_withdrawn(id)
    }
  }
}

// Returns the machine after the step, without asking whether that's allowed.
internal fn Machine.after(self, catalog: Catalog, step: Step) -> Machine {
  claim is_same(result.state(), meaning.after(catalog, @state(), step))

  match step {
    :install(id) => {
      is_deferred = catalog.patch(id).needs_reboot
      Machine {
        installed: with_patch(catalog, @installed, id),
        running: if is_deferred { copy @running } else { with_patch(catalog, @running, id) },
      }
    }
    :remove(id) => {
      is_deferred = catalog.patch(id).needs_reboot
      Machine {
        installed: @installed.filter(other => other != id),
        running: if is_deferred { copy @running } else { @running.filter(other => other != id) },
      }
    }
    :reboot => Machine.settled(@installed)
  }
}

internal fn Machine.after_all(self, catalog: Catalog, steps: [Step]) -> Machine {
  claim is_same(result.state(), meaning.after_all(catalog, @state(), steps))

  var machine = copy self
  for at, step in steps {
    invariant is_same(machine.state(), meaning.after_all(catalog, @state(), steps[..at]))

    machine = machine.after(catalog, step)
  }

  machine
}

fn with_patch(catalog: Catalog, set: PatchSet, id: PatchId) -> PatchSet {
  claim has_same(result.ids, meaning.with_patch(catalog, set.ids, id))

  var next = set.filter(older => not catalog.patch(older).replaced_by.has(id))
  next.add(id)
  next
}

pub proof fn has_one_form(left: Machine, right: Machine) {
  claim if is_same(left.state(), right.state()) { left == right }

  patch_set.has_one_form(left.installed, right.installed)
  patch_set.has_one_form(left.running, right.running)
}

// This is meaning.is_allowed, less what it asks of patches outside the scope.
pub spec fn is_allowed_in(catalog: Catalog, scope: Scope, state: State, step: Step) -> Bool {
  next = meaning.after(catalog, state, step)
  can_start_in(catalog, scope, state, step)
    and support.is_supported_in(catalog, scope, next.installed)
    and support.is_supported_in(catalog, scope, next.running)
}

pub spec fn can_start_in(catalog: Catalog, scope: Scope, state: State, step: Step) -> Bool {
  match step {
    :install(id) => not state.installed.has(id)
      and not meaning.is_withdrawn(catalog, id)
      and support.meets_needs_in(catalog, scope, state.installed, id)
      and support.meets_needs_in(catalog, scope, state.running, id)
    :remove(id) => state.installed.has(id)
    :reboot => meaning.can_reboot(catalog, state)
  }
}
