// What ordering has to do for a machine that starts out unsupported.
//
// The first step has to repair such a machine. So whichever step comes first can be refused for a
// rule that has nothing to do with its patch, and an excerpt would miss that. An excerpt of the
// step's rules lacks the broken one, and an excerpt that has the broken rule skips the step.
import ./catalog { Catalog }
import ./excerpt { replay }
import ./machine { Machine, Step }
import ./patch_set { PatchSet }
import ./reorder { Limits, is_deferred }

// The first live step stays behind the stretch's first step, unless the whole machine would let it
// go first.
pub fn keep_repair_first(catalog: Catalog, start: Machine, stretch: [Step], edit limits: Limits) {
  live = stretch.find_where(step => not is_deferred(catalog, step)) else return
  if replay(catalog, :whole, start, [stretch[live]]) is not none { return }
  between = Size.of(live - 1) else panic("the step that was found first is allowed to go first")
  limits.lower(live, between)
}

// Widens the patches of an excerpt, so that it doesn't skip the first of these steps.
pub fn with_repair(catalog: Catalog, patches: PatchSet, steps: [Step]) -> PatchSet {
  some(:install(id) | :remove(id)) = steps.first() else return patches
  patches.union(catalog.forms(id))
}
