// Works out what blocks the way, from the states that a search reached before it ran out.
part proofs/survey

import ./blockage_meaning { distance, is_always_refused, is_reason, is_view }
import ./catalog { Catalog }
import ./goal { Goal }
import ./machine { Machine, Refusal, Step }
import ./meaning { State }
import ./patch_set { PatchId, PatchSet }
import ./support { Scope }
import ./verify { concerns, is_closed }

pub type Survey {
  pub readonly catalog: read Catalog,
  pub readonly start: read Machine,
  pub readonly goal: read Goal,
  pub readonly patches: read PatchSet,
}
  claim is_closed(@catalog, @patches)

pub fn Survey.new(catalog: Catalog, start: Machine, goal: Goal, patches: PatchSet) -> Survey {
  proved require is_closed(catalog, patches)

  Survey { catalog, start, goal, patches }
}

// It prefers a state with no reboot pending, so that no refusal is just for want of one.
pub fn Survey.nearest_of(self, states: [Machine]) -> Machine {
  claim states.has(result)
  claim every machine in states {
    distance(@catalog, @start.state(), @goal, @patches, machine.installed.ids)
      >= distance(@catalog, @start.state(), @goal, @patches, result.installed.ids)
  }

  ranks = states.map(machine => {
    (
      @patches.ids.count(id => not @goal.is_met_for(@catalog, @start, machine.installed, id)),
      machine.installed != machine.running,
    )
  })

  states[ranks.find_min_by(rank => rank) else panic("there's a state to choose")]
}

pub fn Survey.direct_steps(self, machine: Machine) -> List<Step> {
  claim every step in result { concerns(@patches, step) }

  unmet = @patches.filter(id => not @goal.is_met_for(@catalog, @start, machine.installed, id))
  lacking = unmet.ids.filter(id => @goal.requires(@start, id))
  options =
    @patches.intersection(PatchSet.of(lacking.flat_map(id => @goal.options(@catalog, id).ids)))
  installs = options.difference(machine.installed).ids.map(id => Step.install(id))

  // Removing a patch that has to be superseded gets no nearer, unless its replacement is there.
  excess = unmet.intersection(machine.installed).filter(id => {
    not @goal.requires(@start, id)
      or machine.installed.first_shared(@goal.options(@catalog, id)) is not none
  })

  removals = excess.ids.map(id => Step.remove(id))
  if unmet.ids.is_empty() { [:reboot] } else { installs + removals }
}

// Where a step lacks a need, it goes on to ask why that can't be installed.
pub fn Survey.refusals(self, machine: Machine, take steps: List<Step>) -> List<(Step, Refusal)> {
  proved require every step in steps { concerns(@patches, step) }
  claim every entry in result {
    is_reason(@catalog, machine.state(), entry.0, entry.1)
      and is_always_refused(@catalog, @patches, machine.state(), entry.0)
  }

  scope = Scope.part(@patches)
  var refused = List<(Step, Refusal)>(), done = 0
  while done < steps.size {
    invariant every step in steps { concerns(@patches, step) }

    step = steps[done]
    done += 1
    _ = machine.take_step(@catalog, scope, step) catch refusal {
      if refusal is :needs_first(need) and not machine.installed.has(need) {
        steps.push_unique(:install(need))
      }

      proof refused_in_whole(@catalog, @patches, machine.state(), step)
      refused.push((step, refusal))
    }
  }

  refused
}
