// Works out what blocks the way, from the states that a search reached before it ran out.
//
// It starts from the state that's nearest to what's wanted, and says why each step that would lead
// on from there is refused. Where that's for a need which some other state meets, it follows the
// need up, by saying what's refused from such a state.
part proofs/survey

import ./blockage_meaning {
  are_refused, covers_replacements, distance, is_always_refused, is_refused, meets,
}
import ./catalog { Catalog }
import ./goal { Goal, held_against }
import ./machine { Machine, Refusal, Step, is_allowed_in }
import ./meaning { State }
import ./part_meaning { concerns, is_closed, is_open, is_view }
import ./patch_set { PatchId, PatchSet }
import ./support { Scope }
import ./verify

pub type Survey {
  pub readonly catalog: read Catalog,
  pub readonly start: read Machine,
  pub readonly goal: read Goal,
  pub readonly patches: read PatchSet,
}
  claim is_closed(@catalog, @patches)

// A state that meets a need for which some step was refused, and what's refused from there.
pub data Standstill { need: PatchId, machine: Machine, refused: List<(Step, Refusal)> }

// What's left to explain once a step's need is met. Each is best answered from another state.
type Question =
  // No state has this patch, so something besides the need keeps it out. The barest state shows
  // what, as that has nothing in the way that could just be removed.
  | why_never(install: PatchId)
  // The step may then be possible, so it's the way on that's blocked. The nearest state shows how.
  | what_next

pub fn Survey.new(catalog: Catalog, start: Machine, goal: Goal, patches: PatchSet) -> Survey {
  proved require is_closed(catalog, patches)

  Survey { catalog, start, goal, patches }
}

// It prefers a state with no reboot pending, so that no refusal is just for want of one.
pub fn Survey.nearest_of(self, states: [Machine]) -> Machine {
  claim states.has(result)
  claim every machine in states {
    distance(@catalog, @start.state(), @goal, @patches, machine.installed.ids)
      >= distance(@catalog, @start.state(), @goal, @patches, result.installed.ids)
  }

  ranks = states.map(machine => {
    (
      @patches.ids.count(id => not @goal.is_met_for(@catalog, @start, machine.installed, id)),
      machine.installed != machine.running,
    )
  })

  states[ranks.find_min_by(rank => rank) else panic("there's a state to choose")]
}

pub fn Survey.direct_steps(self, machine: Machine) -> List<Step> {
  claim every step in result { concerns(@patches, step) }

  unmet = @patches.filter(id => not @goal.is_met_for(@catalog, @start, machine.installed, id))
  lacking = unmet.ids.filter(id => @goal.requires(@start, id))
  options =
    @patches.intersection(PatchSet.of(lacking.flat_map(id => @goal.options(@catalog, id).ids)))
  installs = options.difference(machine.installed).ids.map(id => Step.install(id))

  // Removing a patch that has to be superseded gets no nearer, unless its replacement is there.
  excess = unmet.intersection(machine.installed).filter(id => {
    not @goal.requires(@start, id)
      or machine.installed.first_shared(@goal.options(@catalog, id)) is not none
  })

  removals = excess.ids.map(id => Step.remove(id))
  if unmet.ids.is_empty() { [:reboot] } else { installs + removals }
}

// Says why these steps are refused. Where one lacks a need, it goes on to ask why neither that nor
// a replacement for it can be installed, or else take effect.
pub fn Survey.refusals(self, machine: Machine, first: [Step]) -> List<(Step, Refusal)> {
  proved require every step in first { concerns(@patches, step) }
  claim @explains(machine, result)

  var steps = Set.of(first), refused = List<(Step, Refusal)>(), done = 0
  while done < steps.size {
    invariant every step in steps { concerns(@patches, step) }
    invariant are_refused(@catalog, @goal, @patches, machine.state(), refused)
    invariant 0 <= done <= steps.size
      and every at in 0..done { @is_answered(machine, refused, steps.key_at(at)) }

    invariant every entry in refused { @asks_about_forms(machine, steps, entry.1) }

    step = copy steps.key_at(done)
    done += 1
    refusal = @refusal(machine, step) else {
      if step is :install(id) and @catalog.patch(id).needs_reboot { steps.add(:reboot) }
      continue
    }

    refused.push((step, refusal))
    need = refusal.need() else continue
    if refusal is :needs_first(_) or steps.has(:install(need)) {
      steps.extend(@steps_to_meet(machine, need))
    }
  }

  refused
}

fn Survey.refusal(self, machine: Machine, step: Step) -> Refusal? {
  proved require concerns(@patches, step)
  claim if result is some(refusal) {
    is_refused(@catalog, @goal, @patches, machine.state(), step, refusal)
  } else {
    is_allowed_in(@catalog, :part(@patches), machine.state(), step)
      and is_open(@catalog, @goal, @patches, step)
  }

  _ = machine.take_step(@catalog, Scope.part(@patches), step) catch refusal {
    proof refused_in_whole(@catalog, @patches, machine.state(), step)
    return refusal
  }

  :touches_held(try held_against(@catalog, @goal.hold.intersection(@patches), step))
}

fn Survey.steps_to_meet(self, machine: Machine, need: PatchId) -> List<Step> {
  proved require @patches.ids.has(need)
  claim every step in result { concerns(@patches, step) }
  claim every form: PatchId {
    if form == need or meaning.supersedes(@catalog, form, need) {
      machine.installed.ids.has(form) or result.has(:install(form))
    }
  }

  forms = @catalog.forms(need)
  var steps = forms.difference(machine.installed).ids.map(form => Step.install(form))
  if not machine.running.has_all(forms.intersection(machine.installed)) { steps.push(:reboot) }
  steps
}

// Says what would block the way if a need in the reasons were met, for each that some state meets.
// The same goes for the needs in what it says.
pub fn Survey.follow_up_needs(
  self,
  states: [Machine],
  nearest: Machine,
  refused: [(Step, Refusal)],
) -> List<Standstill> {
  proved require are_refused(@catalog, @goal, @patches, nearest.state(), refused)
  claim every standstill in result { @is_sound(states, standstill) }
  claim every entry in refused { @is_followed_up(states, nearest, result, entry) }
  claim every standstill in result {
    every entry in standstill.refused { @is_followed_up(states, nearest, result, entry) }
  }

  var found = List<Standstill>(), reasons = Set.of(refused), done = 0
  var explained: List<Machine> = [nearest]  // What's next has been said for each of these.
  while done < reasons.size {
    invariant every standstill in found { @is_sound(states, standstill) }
    invariant every entry in reasons { concerns(@patches, entry.0) }
    invariant every entry in refused { reasons.has(entry) }
    invariant every standstill in found {
      every entry in standstill.refused { reasons.has(entry) }
    }

    invariant every machine in explained {
      machine == nearest or any standstill in found { standstill.machine == machine }
    }

    invariant 0 <= done <= reasons.size
      and every at in 0..done { @is_followed_up(states, nearest, found, reasons.key_at(at)) }

    (step, refusal) = copy reasons.key_at(done)
    done += 1
    need = refusal.need() else continue
    question = question_for(states, step)
    if question is :what_next and not @states_meeting(explained, step, need).is_empty() { continue }
    meeting = @states_meeting(states, step, need)
    if meeting.is_empty() { continue }

    standstill = @answer_past_needs(question, meeting, need)
    if question is :what_next { explained.push(standstill.machine) }
    reasons.extend(standstill.refused)
    found.push(standstill)
  }

  found
}

fn question_for(states: [Machine], step: Step) -> Question {
  claim if result is :why_never(id) { step == :install(id) }

  :install(id) = step else return :what_next
  if states.any(machine => machine.installed.has(id)) { :what_next } else { :why_never(id) }
}

// Returns the states in which the step wouldn't lack the need. If it's a removal, that can't be
// thanks to the patch that's in the way, or a newer form of it.
fn Survey.states_meeting(self, states: [Machine], step: Step, need: PatchId) -> List<Machine> {
  claim every machine in result {
    states.has(machine) and meets(@catalog, machine.state(), need)
  }

  claim step is :remove(_) or every machine in states {
    if meets(@catalog, machine.state(), need) { result.has(machine) }
  }

  var forms = @catalog.forms(need)
  if step is :remove(id) { forms = forms.difference(@catalog.forms(id)) }
  states.filter(machine => {
    machine.installed.first_shared(forms) is not none
      and machine.running.first_shared(forms) is not none
  })
}

// Answers the question from one of the states, which all meet the need. If an install there lacks
// another need that some of them meet too, it answers from those instead, and so on.
fn Survey.answer_past_needs(
  self,
  question: Question,
  take states: List<Machine>,
  need: PatchId,
) -> Standstill {
  proved require if question is :why_never(id) { @patches.ids.has(id) }
  claim result.need == need and (old states).has(result.machine)
  claim @explains(result.machine, result.refused)

  var best = @answer(question, states, need)
  loop {
    invariant every machine in states { (old states).has(machine) }

    states = @narrowed_by_next_need(states, best.refused) else return best
    next = @answer(question, states, need)
    if next.refused.is_empty() { return best }
    best = next
  }
}

// Finds the first need that an install lacks and some of the states meet, and returns those states.
fn Survey.narrowed_by_next_need(
  self,
  states: [Machine],
  refused: [(Step, Refusal)],
) -> List<Machine>? {
  claim if result is some(fewer) {
    every machine in fewer { states.has(machine) }
  }

  for (step, refusal) in refused {
    :needs_first(need) = refusal else continue
    meeting = @states_meeting(states, step, need)
    if not meeting.is_empty() { return meeting }
  }

  none
}

// Picks the state that suits the question, and says why the steps that it asks about are refused.
fn Survey.answer(self, question: Question, states: [Machine], need: PatchId) -> Standstill {
  proved require if question is :why_never(id) { @patches.ids.has(id) }
  claim result.need == need and states.has(result.machine)
  claim @explains(result.machine, result.refused)

  match question {
    :why_never(id) => {
      barest = states.min_by(machine => machine.installed.ids.size + machine.running.ids.size)
        else panic("there's a state to choose")
      removals = @direct_steps(barest).filter(step => step is :remove(_))
      Standstill {
        need,
        machine: barest,
        refused: @refusals(barest, [Step.install(id)] + removals),
      }
    }
    :what_next => {
      nearest = @nearest_of(states)
      Standstill { need, machine: nearest, refused: @refusals(nearest, @direct_steps(nearest)) }
    }
  }
}
