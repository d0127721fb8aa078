// Holds back the live steps whose moving ahead leaves a step spare, or an install going too far.
import ./catalog { Catalog }
import ./excerpt { Excerpt }
import ./goal { Goal }
import ./impact { Impact }
import ./machine { Machine, Step }
import ./patch_set { PatchSet }
import ./reorder { Limits, is_deferred, reordered }
import ./repair { with_repair }
import ./spare { Shortcut }

// The shortcut works for `proposal`, though it doesn't for `steps`, which are in the order that
// they were found in.
pub data Clash {
  catalog: read Catalog,
  start: read Machine,
  goal: read Goal,
  steps: [Step],
  proposal: [Step],
  shortcut: read Shortcut,
}

// Lowers limits until the shortcut breaks the rule that it broke before. Only the steps on that
// rule's patches can matter, and both of the searches among them go by halves.
pub fn Clash.hold_back(self, edit limits: Limits) {
  patches = @cause()
  excerpt = Excerpt(@catalog, @start, patches)
  related = positions_where(@steps, step => excerpt.has(step))
  deferred = related.filter(at => is_deferred(@catalog, @steps[at]))
  live = related.filter(at => not is_deferred(@catalog, @steps[at]))
  while @works(excerpt, limits) {
    at = @culprit(excerpt, limits, live)
    limits.lower(at, @limit_for(excerpt, limits, at, deferred.filter(other => other < at)))
  }
}

// Returns the last of the live steps such that it's enough to put it back, with all that follow.
fn Clash.culprit(self, excerpt: Excerpt, limits: Limits, live: [Size]) -> Size {
  enough = live.partition_point(from => not @works(excerpt, limits.put_back_from(from)))
  live[..enough].last()
    else panic("putting them all back is enough, as that's the order that was found")
}

// Returns the limit that puts the culprit behind the first of the earlier deferred steps that will
// do, or else behind them all.
fn Clash.limit_for(self, excerpt: Excerpt, limits: Limits, culprit: Size, earlier: [Size]) -> Size {
  options = earlier.map(at => count_deferred(@catalog, @steps[at + 1..culprit]))
  last = Size.of(options.size - 1)
    else panic("putting the culprit back makes a difference, so it passes some related step")
  too_loose =
    options[..last].partition_point(limit => @works(excerpt, limits.lowered(culprit, limit)))

  options[too_loose]
}

// Returns patches whose rules are enough to spoil the shortcut in the order that was found.
fn Clash.cause(self) -> PatchSet {
  trimmed = @trimmed(@steps)
  impact = Impact(@catalog, @start, @steps + trimmed, @shortcut.patch)
  patches = with_repair(@catalog, impact.patches_to_check(@catalog), trimmed)
  excerpt = Excerpt(@catalog, @start, patches)

  var view = copy excerpt.start
  for step in excerpt.steps_from(trimmed) {
    view = view.take_step(@catalog, excerpt.scope, step) catch refusal {
      return refusal.patches(@catalog, step)
    }
  }

  patches  // No step is refused, so it's where they end that's wrong.
}

// Says whether the shortcut works within these limits, as far as the excerpt can tell.
fn Clash.works(self, excerpt: Excerpt, limits: Limits) -> Bool {
  excerpt.end_of(@trimmed(reordered(@catalog, @steps, limits))) is some(end)
    and @goal.is_reached_in(@catalog, @start, excerpt.patches, end)
}

// Takes the shortcut in any order of the steps.
fn Clash.trimmed(self, order: [Step]) -> List<Step> {
  first = position_in(order, @proposal, @shortcut.first)
  second = position_in(order, @proposal, @shortcut.second)
  Shortcut { ..@shortcut, first, second }.applied_to(order)
}

// Finds one of the steps in another order of them. Steps on one patch never pass each other.
fn position_in(order: [Step], steps: [Step], at: Size) -> Size {
  repeats = positions_where(order, step => step == steps[at])
  repeats[steps[..at].count(step => step == steps[at])]
}

fn positions_where(steps: [Step], keep: fn(Step) -> Bool) -> List<Size> {
  List.filled_by(steps.size, at => Size(at)).filter(at => keep(steps[at]))
}

fn count_deferred(catalog: Catalog, steps: [Step]) -> Size {
  steps.count(step => is_deferred(catalog, step))
}
