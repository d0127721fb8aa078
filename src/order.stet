// Leaves the steps that wait for a reboot until just before it.
//
// A step is deferred if its patch takes a reboot, and live if it doesn't. A stretch is the steps
// before the first reboot, between two, or after the last.
//
// At first, reorder.stet has each live step pass all the deferred ones of its stretch. If that
// breaks a rule, the live steps at fault are held back, and the plan is checked again. stretch.stet
// finds them if the order isn't safe, and clash.stet if it allows a shortcut. Neither is trusted.
import ./catalog { Catalog }
import ./clash { Clash }
import ./goal { Goal }
import ./machine { Machine, Step }
import ./meaning {
  has_same_end, has_same_stretches, is_in_order, is_lean_plan, reboots_in, resists_order,
  takes_at_least,
}
import ./reorder { Limits, reboots_are_kept, reordered }
import ./spare { shortcuts_in }
import ./stretch { hold_back_unsafe }
import ./verify

// Puts the live steps of each stretch before its deferred ones, unless that would break a rule.
pub fn put_in_order(catalog: Catalog, start: Machine, goal: Goal, steps: [Step]) -> List<Step> {
  proved require is_lean_plan(catalog, start.state(), goal, steps)
  proved require takes_at_least(catalog, start.state(), goal, reboots_in(steps))
  claim is_lean_plan(catalog, start.state(), goal, result)
  claim has_same_stretches(catalog, steps, result) and reboots_in(result) == reboots_in(steps)
  claim has_same_end(catalog, start.state(), steps, result)
  claim is_in_order(catalog, result) or resists_order(catalog, start.state(), goal, result)

  end = start.after_all(catalog, steps).installed
  var limits = Limits.unlimited(steps.size)
  loop {
    invariant limits.is_unlimited() or resists_order(catalog, start.state(), goal, steps)

    proposal = reordered(catalog, steps, limits)
    if proposal == steps { return steps }
    proof reboots_are_kept(catalog, steps)
    proof reboots_are_kept(catalog, proposal)

    tried = copy limits
    if not verify.is_plan(catalog, start, goal, proposal)
        or not start.after_all(catalog, proposal).installed.is_same(end) {
      hold_back_unsafe(catalog, start, steps, edit limits)
    } else {
      shortcuts = shortcuts_in(catalog, start, goal, proposal)
      if shortcuts.is_empty() { return proposal }
      for shortcut in shortcuts {
        Clash { catalog, start, goal, steps, proposal, shortcut }.hold_back(edit limits)
      }
    }

    if limits == tried {
      panic("some live step is at fault, as the order that was found works")
    }
  }
}
