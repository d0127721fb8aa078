// Why reordering keeps each stretch's steps.
part of reorder

proof fn kinds_join(catalog: Catalog, left: [Step], right: [Step]) {
  claim live_and_reboots(catalog, left + right)
    == live_and_reboots(catalog, left) + live_and_reboots(catalog, right)
  claim deferred_and_reboots(catalog, left + right)
    == deferred_and_reboots(catalog, left) + deferred_and_reboots(catalog, right)
}

proof fn step_is_added(catalog: Catalog, left: [Step], right: [Step], step: Step) {
  require has_same_stretches(catalog, left, right)
  claim has_same_stretches(catalog, left + [step], right + [step])
}

proof fn live_step_passes(catalog: Catalog, done: [Step], passed: [Step], step: Step) {
  require every other in passed { meaning.is_deferred(catalog, other) }
  require passed.size == 0 or meaning.is_live(catalog, step)
  claim has_same_stretches(catalog, done + passed + [step], done + [step] + passed)

  kinds_join(catalog, done, passed)
  kinds_join(catalog, done + [step], passed)
  kinds_join(catalog, done, [step])
  prove live_and_reboots(catalog, passed).size == 0
}

pub proof fn reboots_are_kept(catalog: Catalog, steps: [Step]) {
  claim reboots_in(live_and_reboots(catalog, steps)) == reboots_in(steps)
}
