// Why what's refused among some patches is refused on the whole machine, and why no need is missed.
part of survey

pub spec fn Survey.explains(self, machine: Machine, refused: [(Step, Refusal)]) -> Bool {
  are_refused(@catalog, @goal, @patches, machine.state(), refused)
    and covers_replacements(@catalog, @goal, @patches, machine.state(), refused)
}

spec fn Survey.is_answered(self, machine: Machine, refused: [(Step, Refusal)], step: Step) -> Bool {
  blockage_meaning.is_listed_or_open(@catalog, @goal, @patches, machine.state(), refused, step)
}

spec fn Survey.asks_about_forms(
  self,
  machine: Machine,
  steps: Set<Step>,
  refusal: Refusal,
) -> Bool {
  :needs_first(need) = refusal else return true
  every form: PatchId {
    if form == need or meaning.supersedes(@catalog, form, need) {
      machine.installed.ids.has(form) or steps.has(:install(form))
    }
  }
}

pub spec fn Survey.is_sound(self, states: [Machine], standstill: Standstill) -> Bool {
  states.has(standstill.machine)
    and meets(@catalog, standstill.machine.state(), standstill.need)
    and @explains(standstill.machine, standstill.refused)
}

pub spec fn Survey.is_followed_up(
  self,
  states: [Machine],
  nearest: Machine,
  further: [Standstill],
  entry: (Step, Refusal),
) -> Bool {
  (:install(_), :needs_first(need)) = entry else return true
  meets(@catalog, nearest.state(), need)
    or (any standstill in further { meets(@catalog, standstill.machine.state(), need) })
    or every machine in states { not meets(@catalog, machine.state(), need) }
}

proof fn refused_in_whole(catalog: Catalog, patches: PatchSet, view: State, step: Step) {
  require is_closed(catalog, patches), concerns(patches, step)
  require not machine.is_allowed_in(catalog, :part(patches), view, step)
  claim is_always_refused(catalog, patches, view, step)

  prove every state: State {
    if is_view(patches, view, state) { not meaning.is_allowed(catalog, state, step) }
  } by {
    if meaning.is_allowed(catalog, state, step) {
      verify.step_in_part(catalog, patches, view, state, step)
    }
  }
}
