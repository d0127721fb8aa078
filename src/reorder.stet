// Moves each live step ahead of the deferred ones of its stretch, as far as its limit allows. It
// doesn't ask whether the result keeps any rule.
part proofs/reorder

import ./catalog { Catalog }
import ./machine { Step }
import ./meaning {
  deferred_and_reboots, has_same_stretches, is_in_order, live_and_reboots, reboots_in,
}

// The most deferred steps that each live step may pass. Steps go by their positions in the order
// that they were found in. A limit is only ever lowered.
pub type Limits { most_passed: List<Size?> }

pub fn Limits.unlimited(step_count: Size) -> Limits {
  claim result.is_unlimited()

  Limits { most_passed: List<Size?>.filled(step_count, none) }
}

pub spec fn Limits.is_unlimited(self) -> Bool {
  every limit in @most_passed { limit is none }
}

// Returns how many of the deferred steps that are ahead of it the live step may pass.
pub fn Limits.allowed(self, at: Size, ahead: Size) -> Size {
  if @most_passed[at] is some(limit) { min(limit, ahead) } else { ahead }
}

pub fn Limits.lower(edit self, at: Size, limit: Size) { @most_passed[at] = @allowed(at, limit) }

pub fn Limits.lowered(self, at: Size, limit: Size) -> Limits {
  var limits = copy self
  limits.lower(at, limit)
  limits
}

// Returns limits that leave the step at this position where it was found, and all that follow it.
pub fn Limits.put_back_from(self, at: Size) -> Limits {
  Limits { most_passed: @most_passed[..at] + List<Size?>.filled(@most_passed.size - at, 0) }
}

// Returns the limits for a slice of the steps.
pub fn Limits.slice(self, from: Size, to: Size) -> Limits {
  Limits { most_passed: @most_passed[from..to] }
}

// Lowers the limits for the slice that begins at this position to the given ones.
pub fn Limits.lower_slice(edit self, from: Size, slice: Limits) {
  for at, most_passed in slice.most_passed {
    if most_passed is some(limit) { @lower(from + at, limit) }
  }
}

pub fn reordered(catalog: Catalog, steps: [Step], limits: Limits) -> List<Step> {
  claim has_same_stretches(catalog, steps, result)
  claim if limits.is_unlimited() { is_in_order(catalog, result) }

  var done = List<Step>(), waiting = List<Step>()
  for at, step in steps {
    invariant has_same_stretches(catalog, steps[..at], done + waiting)
    invariant every other in waiting { meaning.is_deferred(catalog, other) }
    invariant if limits.is_unlimited() {
      is_in_order(catalog, done)
        and (done.size == 0 or not meaning.is_deferred(catalog, done[done.size - 1]))
    }

    proof step_is_added(catalog, steps[..at], done + waiting, step)
    if is_deferred(catalog, step) {
      waiting.push(step)
    } else {
      passed = if step is :reboot { 0 } else { limits.allowed(at, waiting.size) }
      done.append(release(edit waiting, passed))
      proof live_step_passes(catalog, done, waiting, step)
      done.push(step)
    }
  }

  done + waiting
}

// Takes out and returns the waiting steps that go before a step which passes just the last few.
pub fn release(edit waiting: List<Step>, passed: Size) -> List<Step> {
  require passed <= waiting.size
  claim result + waiting == old waiting
  claim waiting.size == passed

  if passed == waiting.size { return [] }
  still_waiting = waiting.split_off(waiting.size - passed)
  replace(edit waiting, still_waiting)
}

pub fn is_deferred(catalog: Catalog, step: Step) -> Bool {
  claim result == meaning.is_deferred(catalog, step)

  step is :install(id) | :remove(id) and catalog.patch(id).needs_reboot
}
