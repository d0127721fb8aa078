// What a printed plan means. Nothing here is ever run.
import ./catalog { Catalog }
import ./machine { Step }
import ./meaning { is_listed }
import ./patch_set { PatchId }

pub spec fn name_of(catalog: Catalog, id: PatchId) -> [u8] {
  if is_listed(catalog, id) { catalog.patches[Int(id)].name.bytes } else { [] }
}

pub spec fn line_for(catalog: Catalog, step: Step) -> [u8] {
  match step {
    :install(id) => "install " + name_of(catalog, id)
    :remove(id) => "remove " + name_of(catalog, id)
    :reboot => "reboot"
  }
}

pub spec fn text_for(catalog: Catalog, steps: [Step]) -> [u8] {
  steps.flat_map(step => line_for(catalog, step) + "\n")
}

// No name can add a line to a plan, or hide one.
pub proof fn has_a_line_for_each_step(catalog: Catalog, steps: [Step]) {
  claim text_for(catalog, steps).parts('\n') == steps.map(step => line_for(catalog, step)) + [""]
  decreases steps.size

  if steps.first() is some(step) {
    has_a_line_for_each_step(catalog, steps[1..])

    prove steps == [step] + steps[1..]
    prove text_for(catalog, steps)
      == line_for(catalog, step) + ['\n'] + text_for(catalog, steps[1..])
    parts_join(line_for(catalog, step), '\n', text_for(catalog, steps[1..]))
  }
}

// A line can't be taken for any other step.
pub proof fn line_names_one_step(catalog: Catalog, step: Step, other: Step) {
  require not (step is :install(id) | :remove(id) and not is_listed(catalog, id))
  require not (other is :install(id) | :remove(id) and not is_listed(catalog, id))
  claim if line_for(catalog, step) == line_for(catalog, other) { step == other }
}
