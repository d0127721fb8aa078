// Holds back the live steps that aren't safe to move ahead, a stretch at a time. An order is safe
// if no step is refused, and the stretch ends with the same patches as in the order that was found.
import ./catalog { Catalog }
import ./excerpt { Excerpt, replay }
import ./impact { Impact }
import ./machine { Machine, Step }
import ./patch_set { PatchSet }
import ./reorder { Limits, is_deferred, release, reordered }
import ./repair { keep_repair_first }

// Lowers the limits in each stretch that isn't safe within them.
pub fn hold_back_unsafe(catalog: Catalog, start: Machine, plan: [Step], edit limits: Limits) {
  var machine = start, from: Size = 0
  for steps in plan.split_where(step => step is :reboot) {
    to = from + steps.size
    end = machine.after_all(catalog, steps)
    var stretch = Stretch { catalog, start: machine, steps, limits: limits.slice(from, to) }
    if replay(catalog, :whole, machine, stretch.proposal()) != end {
      keep_repair_first(catalog, machine, steps, edit stretch.limits)
      stretch.hold_back()
      limits.lower_slice(from, stretch.limits)
    }

    machine = end.after(catalog, :reboot)
    from = to + 1
  }
}

// `steps` are in the order that they were found in, and `start` is the machine before them.
type Stretch { catalog: read Catalog, start: read Machine, steps: [Step], limits: Limits }

fn Stretch.proposal(self) -> List<Step> { reordered(@catalog, @steps, @limits) }

fn Stretch.hold_back(edit self) {
  var machine = copy @start, waiting = List<Step>(), risky = List<(Size, Size)>()
  for at, step in @steps {
    if is_deferred(@catalog, step) {
      waiting.push(step)
      continue
    }

    // A step that can't go ahead alone may still do so together with a later one.
    passable = count_passable(@catalog, machine, waiting, step)
    if passable < @limits.allowed(at, waiting.size) {
      if @is_safe_around(step) { risky.push((at, passable)) } else { @limits.lower(at, passable) }
    }

    passed = @limits.allowed(at, waiting.size)
    machine = machine.after_all(@catalog, release(edit waiting, passed) + [step])
  }

  // The later step may have been held back since. Going backward saves a round for each in a chain.
  for _, (at, passable) in reverse risky {
    if not @is_safe_around(@steps[at]) { @limits.lower(at, passable) }
  }
}

// Says whether the proposal is safe for the patches that the live step could matter to.
fn Stretch.is_safe_around(self, live: Step) -> Bool {
  patches = affected(@catalog, @start, @steps, live)
  excerpt = Excerpt(@catalog, @start, patches)
  excerpt.end_of(@proposal()) == excerpt.start.after_all(@catalog, excerpt.steps_from(@steps))
}

// Returns how many of the waiting steps the live one can pass by itself, from the last.
fn count_passable(catalog: Catalog, machine: Machine, waiting: [Step], live: Step) -> Size {
  patches = affected(catalog, machine, waiting + [live], live)
  excerpt = Excerpt(catalog, machine, patches)

  var view = copy excerpt.start, count: Size = waiting.size
  for at, deferred in waiting {
    if not excerpt.has(deferred) { continue }
    next = view.after(catalog, deferred)
    if replay(catalog, excerpt.scope, view, [live, deferred]) != next.after(catalog, live) {
      count = waiting.size - at - 1
    }

    view = next
  }

  count
}

// Returns the patches of each rule that this one of the steps could matter to.
fn affected(catalog: Catalog, machine: Machine, steps: [Step], step: Step) -> PatchSet {
  :install(id) | :remove(id) = step else panic("a reboot is never moved")
  Impact(catalog, machine, steps, id).patches_to_check(catalog)
}
