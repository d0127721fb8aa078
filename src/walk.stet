// Builds up a plan by trying steps on the whole machine.
import ./catalog { Catalog }
import ./machine { Machine, Refusal, Step }
import ./patch_set { PatchId, PatchSet }
import ./support { Scope }

pub type Walk {
  catalog: read Catalog,
  pub readonly machine: Machine,
  pub readonly steps: List<Step> = [],
  // The patches that last stood in the way of each step.
  pub readonly obstacles: Map<Step, PatchSet> = Map(),
}

pub fn Walk.new(catalog: Catalog, start: Machine) -> Walk { Walk { catalog, machine: start } }

// Takes the step and returns none, or else returns patches whose rules are enough to forbid it.
pub fn Walk.try_step(edit self, step: Step) -> PatchSet? {
  // A step is often tried many times, and its last obstacle is far quicker to check than the whole.
  if @obstacles.get(step) is some(patches) {
    _ = @machine.limited_to(patches).take_step(@catalog, Scope.part(patches), step) catch _ {
      return patches
    }
  }

  @machine = @machine.take_step(@catalog, :whole, step) catch refusal {
    var named = @named_by(refusal)
    if step is :install(id) | :remove(id) { named.push(id) }
    @obstacles[step] = @catalog.with_superseders(named)
    return @obstacles[step]
  }

  @steps.push(step)
  none
}

fn Walk.named_by(self, refusal: Refusal) -> List<PatchId> {
  match refusal {
    :already_installed | :not_installed | :withdrawn => []
    :needs_first(need) => [need]
    :unsupported_now(violation) | :unsupported_at_boot(violation) => match violation {
      :missing_need(id, other) | :conflict(id, other) | :superseded(id, other) => [id, other]
      :unlisted_combination(matrix, _) => @catalog.matrices[matrix].patches.ids
    }
  }
}
