// Why what a timetable or a search of some patches shows is true of the whole machine.
part of blockage

spec fn is_reason_by(
  catalog: Catalog,
  start: State,
  timetable: Timetable,
  step: Step,
  refusal: Refusal,
) -> Bool {
  if refusal is :boots_withdrawn(pending) {
    return step is :reboot
      and not timetable.has(pending)
      and meaning.is_withdrawn(catalog, pending)
      and start.installed.has(pending)
  }

  step is :install(id) and not timetable.has(id) and match refusal {
    :withdrawn => meaning.is_withdrawn(catalog, id) and not start.installed.has(id)
    :needs_first(need) => not meaning.is_withdrawn(catalog, id)
      and meaning.needs(catalog, id, need)
      and not meaning.satisfies(catalog, timetable.keys(), need)
    else => false
  }
}

proof fn none_is_nearer(
  catalog: Catalog,
  start: State,
  goal: Goal,
  patches: PatchSet,
  reached: Map<Machine, Int>,
  nearest: State,
) {
  require is_exhausted(catalog, start, goal, patches, reached)
  require every seen, _ in reached {
    distance(catalog, start, goal, patches, seen.installed.ids)
      >= distance(catalog, start, goal, patches, nearest.installed)
  }

  claim gets_no_nearer(catalog, start, goal, patches, nearest)

  prove every state: State {
    every seen, _ in reached {
      if is_view(patches, seen.state(), state) {
        distance(catalog, start, goal, patches, state.installed)
            >= distance(catalog, start, goal, patches, nearest.installed)
          and falls_short(catalog, start, goal, patches, state)
      }
    }
  } by {
    asked_in_part(catalog, start, goal, patches, seen.installed.ids, state.installed)
    view_falls_short(catalog, start, goal, patches, seen.state(), state)
  }
}

proof fn view_falls_short(
  catalog: Catalog,
  start: State,
  goal: Goal,
  patches: PatchSet,
  view: State,
  state: State,
) {
  require is_closed(catalog, patches), is_view(patches, view, state)
  require not has_arrived_in(catalog, start, goal, patches, view)
  claim falls_short(catalog, start, goal, patches, state)

  if meaning.is_supported(catalog, state.installed) {
    verify.supported_in_part(catalog, patches, view.installed, state.installed)
  }
}

proof fn reasons_are_full(
  survey: Survey,
  reached: Map<Machine, Int>,
  why: DeadEnd,
  machine: Machine,
  refused: [(Step, Refusal)],
) {
  spec catalog = survey.catalog
  spec start = survey.start.state()

  require why.patches == survey.patches,
    is_exhausted(catalog, start, survey.goal, why.patches, reached)
  require survey.explains(machine, refused)
  require every entry in refused {
    survey.is_followed_up(reached.keys(), why.nearest, why.further, entry)
  }

  claim explains_state(catalog, start, survey.goal, why, machine.state(), refused)

  prove every entry in refused {
    if entry.1 is :needs_first(need) { follows_up(catalog, start, survey.goal, why, need) }
  } by {
    if entry.1 is :needs_first(need) {
      unmet_in_whole(catalog, start, survey.goal, why.patches, reached, need)
    }
  }
}

// What no state of the search meets, no steps can.
proof fn unmet_in_whole(
  catalog: Catalog,
  start: State,
  goal: Goal,
  patches: PatchSet,
  reached: Map<Machine, Int>,
  need: PatchId,
) {
  require is_exhausted(catalog, start, goal, patches, reached), patches.ids.has(need)
  claim (any seen in reached.keys() { meets(catalog, seen.state(), need) })
    or every steps: List<Step> {
      if meaning.may_take(catalog, start, goal, steps) {
        not meets(catalog, after_all(catalog, start, steps), need)
      }
    }
}
