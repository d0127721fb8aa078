// Plans how a machine gets from its installed patches to a wanted set. This is the library's entry.
import ./catalog { Catalog }
import ./machine { Machine, Step, count_reboots }
import ./meaning { after_all, is_plan, is_supported, is_withdrawn, reboots_in }
import ./patch_set { PatchId, PatchSet }
import ./search { Budget, search }
import ./verify { takes_at_least }

pub const default_max_tries = 5_000_000

pub type Outcome =
  | planned(List<Step>)
  | blocked
  // The search ran out of tries. There may be a plan, but none has fewer reboots than this.
  | gave_up(min_reboots: Int)

// The ids in `start` and `wanted` have to come from this catalog.
pub fn plan(
  catalog: Catalog,
  start: Machine,
  wanted: PatchSet,
  max_tries: Int = default_max_tries,
) -> Outcome {
  claim match result {
    :planned(steps) => is_plan(catalog, start.state(), wanted.ids, steps)
      and takes_at_least(catalog, start.state(), wanted.ids, reboots_in(steps))
    :blocked => takes_at_least(catalog, start.state(), wanted.ids, none)
    :gave_up(min_reboots) => takes_at_least(catalog, start.state(), wanted.ids, min_reboots)
  }

  // Wherever the work stops, the machine is supported, and stays so if somebody reboots it.
  claim if result is :planned(steps) {
    every done in 1..=steps.size {
      stopped = after_all(catalog, start.state(), steps[..done])
      is_supported(catalog, stopped.running)
        and is_supported(catalog, meaning.after(catalog, stopped, :reboot).running)
    }
  }

  claim if result is :planned(steps) {
    every step in steps { not (step is :install(id) and is_withdrawn(catalog, id)) }
  }

  if not verify.is_supported(catalog, wanted) { return :blocked }

  patches = PatchSet.of(List.filled_by(catalog.patches.size, at => PatchId(at)))
  var budget = Budget { tries_left: max_tries }
  searched = search(catalog, patches, start, wanted, edit budget) catch _ { return :gave_up(0) }
  bound = searched.route.map(steps => count_reboots(steps))
  if not verify.shows_bound(catalog, start, wanted, patches, searched.reached, bound) {
    panic("the search skipped a state")
  }

  steps = searched.route else return :blocked
  if not verify.is_plan(catalog, start, wanted, steps) { panic("the plan breaks a rule") }
  :planned(steps)
}
