// Builds up a plan by trying steps on the whole machine.
import ./catalog { Catalog }
import ./goal { held_against }
import ./machine { Machine, Step }
import ./meaning { after_all, are_allowed, is_same, leaves_alone, reboots_in }
import ./patch_set { PatchId, PatchSet }
import ./support { Scope }
import ./verify

pub type Walk {
  pub readonly catalog: read Catalog,
  pub readonly start: ProofOnly<Machine>,
  pub readonly hold: read PatchSet,
  pub readonly machine: Machine,
  pub readonly steps: List<Step> = [],
  // The patches that last stood in the way of each step.
  pub readonly obstacles: Map<Step, PatchSet> = Map(),
}
  claim are_allowed(@catalog, @start.state(), @steps)
  claim every step in @steps { leaves_alone(@catalog, step, @hold.ids) }
  claim is_same(@machine.state(), after_all(@catalog, @start.state(), @steps))

pub fn Walk.new(catalog: Catalog, start: Machine, hold: PatchSet) -> Walk {
  Walk { catalog, start: proof_only(start), hold, machine: start }
}

// The walk goes on from an earlier one, with no more than this many reboots since.
pub spec fn Walk.follows(self, earlier: Walk, reboots: Int) -> Bool {
  identical(@catalog, earlier.catalog)
    and @start == earlier.start
    and @hold == earlier.hold
    and reboots_in(@steps) <= reboots_in(earlier.steps) + reboots
}

// Takes the step and returns none, or else returns patches whose rules are enough to forbid it.
pub fn Walk.try_step(edit self, step: Step) -> PatchSet? {
  claim @follows(old self, if step is :reboot { 1 } else { 0 })

  // A step is often tried many times, and its last obstacle is far quicker to check than the whole.
  if @obstacles.get(step) is some(patches) {
    _ = @machine.limited_to(patches).take_step(@catalog, Scope.part(patches), step) catch _ {
      return patches
    }
  }

  if held_against(@catalog, @hold, step) is some(id) { return @catalog.with_superseders([id]) }

  proof verify.step_extends(@catalog, @start.state(), @steps, @machine.state(), step)
  @machine = @machine.take_step(@catalog, :whole, step) catch refusal {
    @obstacles[step] = refusal.patches(@catalog, step)
    return @obstacles[step]
  }

  @steps.push(step)
  none
}

// Starts a new walk from where a reboot would lead, even if that reboot isn't allowed.
pub fn Walk.restart_after_reboot(edit self) {
  @machine = Machine.settled(@machine.installed)
  @start = proof_only(@machine)
  @steps.clear()
}
