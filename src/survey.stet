// Works out what blocks the way, from the states that a search reached before it ran out.
part proofs/survey

import ./blockage_meaning {
  are_refused, covers_replacements, distance, is_always_refused, is_refused, is_view,
}
import ./catalog { Catalog }
import ./goal { Goal, held_against }
import ./machine { Machine, Refusal, Step, is_allowed_in }
import ./meaning { State }
import ./patch_set { PatchId, PatchSet }
import ./support { Scope }
import ./verify { concerns, is_closed }

pub type Survey {
  pub readonly catalog: read Catalog,
  pub readonly start: read Machine,
  pub readonly goal: read Goal,
  pub readonly patches: read PatchSet,
}
  claim is_closed(@catalog, @patches)

pub fn Survey.new(catalog: Catalog, start: Machine, goal: Goal, patches: PatchSet) -> Survey {
  proved require is_closed(catalog, patches)

  Survey { catalog, start, goal, patches }
}

// It prefers a state with no reboot pending, so that no refusal is just for want of one.
pub fn Survey.nearest_of(self, states: [Machine]) -> Machine {
  claim states.has(result)
  claim every machine in states {
    distance(@catalog, @start.state(), @goal, @patches, machine.installed.ids)
      >= distance(@catalog, @start.state(), @goal, @patches, result.installed.ids)
  }

  ranks = states.map(machine => {
    (
      @patches.ids.count(id => not @goal.is_met_for(@catalog, @start, machine.installed, id)),
      machine.installed != machine.running,
    )
  })

  states[ranks.find_min_by(rank => rank) else panic("there's a state to choose")]
}

pub fn Survey.direct_steps(self, machine: Machine) -> List<Step> {
  claim every step in result { concerns(@patches, step) }

  unmet = @patches.filter(id => not @goal.is_met_for(@catalog, @start, machine.installed, id))
  lacking = unmet.ids.filter(id => @goal.requires(@start, id))
  options =
    @patches.intersection(PatchSet.of(lacking.flat_map(id => @goal.options(@catalog, id).ids)))
  installs = options.difference(machine.installed).ids.map(id => Step.install(id))

  // Removing a patch that has to be superseded gets no nearer, unless its replacement is there.
  excess = unmet.intersection(machine.installed).filter(id => {
    not @goal.requires(@start, id)
      or machine.installed.first_shared(@goal.options(@catalog, id)) is not none
  })

  removals = excess.ids.map(id => Step.remove(id))
  if unmet.ids.is_empty() { [:reboot] } else { installs + removals }
}

// Says why these steps are refused. Where one lacks a need, it goes on to ask why neither that nor
// a replacement for it can be installed.
pub fn Survey.refusals(self, machine: Machine, first: [Step]) -> List<(Step, Refusal)> {
  proved require every step in first { concerns(@patches, step) }
  claim @explains(machine, result)

  var steps = Set.of(first), refused = List<(Step, Refusal)>(), done = 0
  while done < steps.size {
    invariant every step in steps { concerns(@patches, step) }
    invariant are_refused(@catalog, @goal, @patches, machine.state(), refused)
    invariant 0 <= done <= steps.size
      and every at in 0..done { @is_answered(machine, refused, steps.key_at(at)) }

    invariant every entry in refused { @asks_about_forms(machine, steps, entry.1) }

    step = copy steps.key_at(done)
    done += 1
    refusal = @refusal(machine, step) else continue
    refused.push((step, refusal))
    need = refusal.need() else continue
    if refusal is :needs_first(_) or steps.has(:install(need)) {
      steps.extend(@steps_to_meet(machine, need))
    }
  }

  refused
}

fn Survey.refusal(self, machine: Machine, step: Step) -> Refusal? {
  proved require concerns(@patches, step)
  claim if result is some(refusal) {
    is_refused(@catalog, @goal, @patches, machine.state(), step, refusal)
  } else {
    is_allowed_in(@catalog, :part(@patches), machine.state(), step)
      and verify.is_open(@catalog, @goal, @patches, step)
  }

  _ = machine.take_step(@catalog, Scope.part(@patches), step) catch refusal {
    proof refused_in_whole(@catalog, @patches, machine.state(), step)
    return refusal
  }

  :touches_held(try held_against(@catalog, @goal.hold.intersection(@patches), step))
}

fn Survey.steps_to_meet(self, machine: Machine, need: PatchId) -> List<Step> {
  proved require @patches.ids.has(need)
  claim every step in result { concerns(@patches, step) }
  claim every form: PatchId {
    if form == need or meaning.supersedes(@catalog, form, need) {
      machine.installed.ids.has(form) or result.has(:install(form))
    }
  }

  @catalog.forms(need).difference(machine.installed).ids.map(form => Step.install(form))
}
