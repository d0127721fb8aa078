// Leaves the steps that wait for a reboot until just before it.
//
// A step is deferred if its patch takes a reboot, and live if it doesn't. A stretch is the steps
// before the first reboot, between two, or after the last.
import ./catalog { Catalog }
import ./goal { Goal }
import ./machine { Machine, Step }
import ./spare { steps_to_trim }
import ./verify

// Puts the live steps of each stretch before its deferred ones, unless that would break a rule.
pub fn put_in_order(catalog: Catalog, start: Machine, goal: Goal, steps: [Step]) -> List<Step> {
  proposal = reordered(catalog, steps)
  is_sound = proposal != steps
    and verify.is_plan(catalog, start, goal, proposal)
    and start.after_all(catalog, proposal) == start.after_all(catalog, steps)
    and steps_to_trim(catalog, start, goal, proposal).is_empty()
  if is_sound { proposal } else { steps }
}

fn reordered(catalog: Catalog, steps: [Step]) -> List<Step> {
  var done = List<Step>(), waiting = List<Step>()
  for step in steps {
    if is_deferred(catalog, step) {
      waiting.push(step)
      continue
    }

    if step is :reboot { done.append(replace(edit waiting, [])) }
    done.push(step)
  }

  done + waiting
}

fn is_deferred(catalog: Catalog, step: Step) -> Bool {
  step is :install(id) | :remove(id) and catalog.patch(id).needs_reboot
}
