// Tries an order of steps on just some of the patches. Trying each order on the whole machine would
// take cubic time.
import ./catalog { Catalog }
import ./machine { Machine, Step }
import ./patch_set { PatchSet }
import ./support { Scope }

// A machine as a check of just these patches sees it.
pub type Excerpt {
  catalog: read Catalog,
  pub readonly patches: read PatchSet,
  pub readonly scope: Scope,
  pub readonly start: Machine,
}

pub fn Excerpt.new(catalog: Catalog, machine: Machine, patches: PatchSet) -> Excerpt {
  Excerpt { catalog, patches, scope: :part(patches), start: machine.limited_to(patches) }
}

// Says whether the step installs or removes one of the patches.
pub fn Excerpt.has(self, step: Step) -> Bool {
  step is :install(id) | :remove(id) and @patches.has(id)
}

// Returns the reboots, and the steps on the patches.
pub fn Excerpt.steps_from(self, steps: [Step]) -> List<Step> {
  steps.filter(step => step is :reboot or @has(step))
}

// Returns where the patches are after their steps among these, or none if one is refused.
pub fn Excerpt.end_of(self, steps: [Step]) -> Machine? {
  replay(@catalog, @scope, @start, @steps_from(steps))
}

// Returns the machine after the steps, or none if one is refused.
pub fn replay(catalog: Catalog, scope: Scope, start: Machine, steps: [Step]) -> Machine? {
  var machine = start
  for step in steps {
    machine = machine.take_step(catalog, scope, step) catch _ { return none }
  }

  machine
}
