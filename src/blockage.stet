// Explains why there's no plan.
import ./catalog { Catalog }
import ./machine { Machine, Refusal, Step }
import ./patch_set { PatchSet }
import ./support { Scope, Violation }

pub type Blockage = wanted_unsupported(Violation) | dead_end(DeadEnd)

pub data DeadEnd {
  // The rules among these patches are enough to block the way, whatever is done with the others.
  patches: PatchSet,
  // The nearest that those rules let them get to what's wanted.
  nearest: Machine,
  // Each step that would lead on from there, and why it can't be taken.
  refused: List<(Step, Refusal)>,
  // Why the machine is unsupported at the start, if it is.
  start_violation: Violation?,
  // There would be a plan if these weren't withdrawn. It's empty if no such plan was found.
  withdrawn: PatchSet,
}

// Describes a search of these patches that ran out of states.
pub fn DeadEnd.new(
  catalog: Catalog,
  start: Machine,
  wanted: PatchSet,
  patches: PatchSet,
  reached: Map<Machine, Int>,
  withdrawn: PatchSet,
) -> DeadEnd {
  goal = wanted.intersection(patches)
  nearest = nearest_to(goal, reached)
  start_violation = support.violation(catalog, :whole, start.running)
    else support.violation(catalog, :whole, start.installed)

  refused = refusals(catalog, patches, nearest, goal)
  DeadEnd { patches, nearest, refused, start_violation, withdrawn }
}

// It prefers a state with no reboot pending, so that no refusal is just for want of one.
fn nearest_to(goal: PatchSet, reached: Map<Machine, Int>) -> Machine {
  ranks = reached.map((machine, _) => {
    (direct_steps(machine, goal).size, machine.installed != machine.running)
  })

  reached.key_at(ranks.find_min_by(rank => rank) else panic("a search reaches its start"))
}

fn direct_steps(machine: Machine, goal: PatchSet) -> List<Step> {
  installs = goal.difference(machine.installed).ids.map(id => Step.install(id))
  removals = machine.installed.difference(goal).ids.map(id => Step.remove(id))
  installs + removals
}

// Where a step lacks a need, it goes on to ask why that can't be installed.
fn refusals(
  catalog: Catalog,
  patches: PatchSet,
  machine: Machine,
  goal: PatchSet,
) -> List<(Step, Refusal)> {
  scope = Scope.part(patches)
  var steps = direct_steps(machine, goal), refused = List<(Step, Refusal)>(), done = 0
  while done < steps.size {
    step = steps[done]
    done += 1
    _ = machine.take_step(catalog, scope, step) catch refusal {
      if refusal is :needs_first(need) and not machine.installed.has(need) {
        steps.push_unique(:install(need))
      }

      refused.push((step, refusal))
    }
  }

  refused
}
