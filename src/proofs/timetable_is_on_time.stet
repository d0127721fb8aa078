// Why the timetable that's worked out always passes its check.
part of timetable

// The timetable has the need in no form before this many reboots.
spec fn is_unmet_before(
  catalog: Catalog,
  timetable: Timetable,
  need: PatchId,
  reboots: Int,
) -> Bool {
  every form, due in timetable {
    if form == need or supersedes(catalog, form, need) { due >= reboots }
  }
}

// The patch can't be in effect before this many reboots, for all that the timetable shows.
spec fn has_to_wait(catalog: Catalog, timetable: Timetable, id: PatchId, reboots: Int) -> Bool {
  is_withdrawn(catalog, id) or reboots <= delay_of(catalog, id) or any need: PatchId {
    needs(catalog, id, need)
      and is_unmet_before(catalog, timetable, need, reboots - delay_of(catalog, id))
  }
}

spec fn is_met_in(catalog: Catalog, timetable: Timetable, need: PatchId) -> Bool {
  any form, _ in timetable { form == need or supersedes(catalog, form, need) }
}

spec fn is_stuck(catalog: Catalog, timetable: Timetable, id: PatchId) -> Bool {
  is_withdrawn(catalog, id) or any need: PatchId {
    needs(catalog, id, need) and not is_met_in(catalog, timetable, need)
  }
}

spec fn shows_needs_met(catalog: Catalog, timetable: Timetable, is_met: [Bool]) -> Bool {
  is_met.size == catalog.patches.size
    and every at, met in is_met { met == is_met_in(catalog, timetable, PatchId(at)) }
}

spec fn looks_ready(patch: Patch, is_met: [Bool]) -> Bool {
  not patch.is_withdrawn and every need in patch.needs { is_met.get(Int(need)) != false }
}

// Of the first `count` patches, each is in the timetable, is stuck, or is in the list for its kind.
spec fn are_ready(
  catalog: Catalog,
  timetable: Timetable,
  count: Int,
  live: [PatchId],
  deferred: [PatchId],
) -> Bool {
  (every id in live { not timetable.has(id) and not needs_reboot(catalog, id) })
    and (every id in deferred { not timetable.has(id) and needs_reboot(catalog, id) })
    and every id: PatchId {
      if 0 <= Int(id) < count {
        timetable.has(id) or is_stuck(catalog, timetable, id) or live.has(id) or deferred.has(id)
      }
    }
}

// When the patch is due, or else the soonest that it could still be entered.
spec fn soonest(
  catalog: Catalog,
  timetable: Timetable,
  arriving: [PatchId],
  reboots: Int,
  id: PatchId,
) -> Int {
  if timetable.get(id) is some(due) { return due }
  if arriving.has(id) { reboots } else { reboots + delay_of(catalog, id) }
}

spec fn is_on_time(
  catalog: Catalog,
  timetable: Timetable,
  arriving: [PatchId],
  reboots: Int,
) -> Bool {
  every id: PatchId {
    if is_listed(catalog, id) {
      has_to_wait(catalog, timetable, id, soonest(catalog, timetable, arriving, reboots, id))
    }
  }
}

proof fn arrivals_are_on_time(
  catalog: Catalog,
  earlier: Timetable,
  timetable: Timetable,
  arriving: [PatchId],
  reboots: Int,
) {
  require is_on_time(catalog, earlier, arriving, reboots)
  require every id in arriving { not earlier.has(id) }
  require every _, due in earlier { due <= reboots }
  require every id: PatchId {
    timetable.get(id) == if arriving.has(id) { some(reboots) } else { earlier.get(id) }
  }

  claim is_on_time(catalog, timetable, [], reboots)
}

proof fn reboot_is_on_time(
  catalog: Catalog,
  timetable: Timetable,
  arriving: [PatchId],
  reboots: Int,
) {
  require is_on_time(catalog, timetable, [], reboots)
  require every id: PatchId {
    if is_listed(catalog, id) and not timetable.has(id) {
      is_stuck(catalog, timetable, id) or (needs_reboot(catalog, id) and arriving.has(id))
    }
  }

  claim is_on_time(catalog, timetable, arriving, reboots + 1)
  claim if arriving.is_empty() { all_follow_needs(catalog, timetable) }
}

proof fn arrivals_meet_needs(
  catalog: Catalog,
  earlier: Timetable,
  timetable: Timetable,
  arrived: [PatchId],
  was_met: [Bool],
  is_met: [Bool],
) {
  require shows_needs_met(catalog, earlier, was_met), is_met.size == was_met.size
  require every id: PatchId { timetable.has(id) == (earlier.has(id) or arrived.has(id)) }
  require every at, met in is_met {
    met == (was_met[at] or satisfies(catalog, arrived, PatchId(at)))
  }

  claim shows_needs_met(catalog, timetable, is_met)
}

// What the machine starts with is entered in time, or still can be.
spec fn keeps_start(
  catalog: Catalog,
  start: State,
  timetable: Timetable,
  arriving: [PatchId],
  reboots: Int,
) -> Bool {
  (every id in start.running {
    due_by(timetable, id, 0) or (reboots == 0 and arriving.has(id))
  })
    and every id in start.installed {
      is_withdrawn(catalog, id)
        or reboots == 0
        or due_by(timetable, id, 1)
        or (reboots == 1 and arriving.has(id))
    }
}
