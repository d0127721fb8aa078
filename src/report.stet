// Puts a plan, or the lack of one, into words.
import ./blockage { Blame, Blockage, DeadEnd, OutOfReach }
import ./catalog { Catalog }
import ./demands { Choice, Demand, WhyBarred, WhyRequired }
import ./machine { Machine, Refusal, Step }
import ./output_meaning { line_for, text_for }
import ./patch_set { PatchSet }
import ./support { Violation }
import ./survey { Standstill }

// Has a line for each step.
pub fn plan_text(catalog: Catalog, steps: [Step]) -> Text {
  claim result == text_for(catalog, steps)

  steps.map(step => step_text(catalog, step) + "\n").join("")
}

pub fn also_added_text(catalog: Catalog, added: PatchSet) -> Text {
  claim result.starts_with("Also added: ")

  "Also added: {set_text(catalog, added)}."
}

pub fn gave_up_text(min_reboots: Int) -> Text {
  claim result.starts_with("The search gave up early, so there may or may not be a path.")

  lead = "The search gave up early, so there may or may not be a path."
  if min_reboots == 0 { return lead }
  "{lead} Any plan takes at least {min_reboots.with_noun("reboot", "reboots")}."
}

pub fn blockage_text(catalog: Catalog, blockage: Blockage) -> Text {
  claim result.starts_with("There is no path.")

  match blockage {
    :wanted_unsupported(violation) =>
      "There is no path. The wanted set is unsupported: {violation_text(catalog, violation)}."
    :out_of_reach(why) => out_of_reach_text(catalog, why)
      + refused_text(catalog, why.refused)
      + blame_text(catalog, why.blame)
    :dead_end(dead_end) => dead_end_text(catalog, dead_end)
  }
}

fn out_of_reach_text(catalog: Catalog, why: OutOfReach) -> Text {
  if why.demands.is_empty() {
    fate = if why.refused[0].0 is :reboot { "take effect" } else { "be installed" }
    return "There is no path. A wanted patch can never {fate}:"
  }

  "There is no path. The machine can't end up with {catalog.name(why.patch)} or a replacement:"
    + demands_text(catalog, why.demands)
}

fn dead_end_text(catalog: Catalog, dead_end: DeadEnd) -> Text {
  var lines: List<Text> = ["There is no path."]
  if dead_end.start_violation is some(violation) {
    lines.push("The machine is unsupported already: {violation_text(catalog, violation)}.")
    lines.push("A plan would have to repair that with its first step.")
  }

  lines.push("The way is blocked among these patches: {set_text(catalog, dead_end.patches)}.")
  for id in dead_end.pending_withdrawn.ids {
    lines.push(
      "{catalog.name(id)} has to go before any reboot, as it's withdrawn and not yet in effect."
    )
  }

  for id in dead_end.held.ids {
    lines.push("{catalog.name(id)} is held, so no step may remove or replace it.")
  }

  if not dead_end.demands.is_empty() {
    lines.push(
      "This is what's wanted of them at the end:" + demands_text(catalog, dead_end.demands)
    )
  }

  nearest = set_text(catalog, dead_end.nearest.installed)
  lines.push(
    "By the rules among them alone, the nearest they get to what's wanted is {nearest}, "
      + "and from there:"
  )
  lines.join("\n") + standstills_text(catalog, dead_end) + blame_text(catalog, dead_end.blame)
}

// Says what's refused from the nearest state, and then from each further one. A state that comes up
// for several needs is shown just once.
fn standstills_text(catalog: Catalog, dead_end: DeadEnd) -> Text {
  var from_nearest = copy dead_end.refused, from_others = ""
  for machine, standstills in dead_end.further.group_by(standstill => copy standstill.machine) {
    refused = standstills.flat_map(standstill => copy standstill.refused)
    if machine == dead_end.nearest {
      from_nearest.append(refused)
    } else {
      from_others += need_met_text(catalog, standstills[0]) + reasons_text(catalog, refused)
    }
  }

  reasons_text(catalog, from_nearest) + from_others
}

fn need_met_text(catalog: Catalog, standstill: Standstill) -> Text {
  "\nBy those rules, they could meet the need for {catalog.name(standstill.need)} "
    + "by getting to {set_text(catalog, standstill.machine.installed)}, but from there:"
}

// Gives each reason just once.
fn reasons_text(catalog: Catalog, refused: [(Step, Refusal)]) -> Text {
  refused_text(catalog, Set.of(refused).keys())
}

fn demands_text(catalog: Catalog, demands: [Demand]) -> Text {
  demands
    .map(demand => match demand {
      :required(id, why) =>
        "\n  must have {catalog.name(id)} or a replacement: {required_text(catalog, why)}"
      :barred(id, why) => "\n  can't have {catalog.name(id)}: {barred_text(catalog, why)}"
    })
    .join("")
}

fn required_text(catalog: Catalog, why: WhyRequired) -> Text {
  match why {
    :asked_for => "you asked to get it"
    :kept => "it's installed, and you didn't drop it"
    :needed_by(choice) => "{options_text(catalog, choice, "each")} needs that"
  }
}

fn barred_text(catalog: Catalog, why: WhyBarred) -> Text {
  match why {
    :dropped => "you asked to drop it"
    :replaces_held(held) =>
      "it would replace {catalog.name(held)}, and {catalog.name(held)} is held"
    :lacks_need(need) => "it needs {catalog.name(need)}"
    :conflicts_with(choice) => "it conflicts with {options_text(catalog, choice, "each")}"
    :never_combined(matrix, choice) =>
      "matrix {catalog.matrices[matrix].name} doesn't allow it with "
        + options_text(catalog, choice, "any")
  }
}

fn options_text(catalog: Catalog, choice: Choice, quantifier: Str) -> Text {
  if choice.options.ids is [only] { return catalog.name(only) }
  "{quantifier} of {set_text(catalog, choice.options)}"
}

fn refused_text(catalog: Catalog, refused: [(Step, Refusal)]) -> Text {
  refused
    .map(
      ((step, refusal)) => "\n  can't {step_text(catalog, step)}: {refusal_text(catalog, refusal)}"
    )
    .join("")
}

fn blame_text(catalog: Catalog, blame: Blame) -> Text {
  match blame {
    :withdrawals(patches) =>
      "\nThere would be a path but for the withdrawal of {set_text(catalog, patches)}."
    :other_rules => ""
    :gave_up =>
      "\nA further search gave up early, so lifting withdrawals may or may not open a path."
  }
}

fn step_text(catalog: Catalog, step: Step) -> Text {
  claim result == line_for(catalog, step)

  match step {
    :install(id) => "install {catalog.name(id)}"
    :remove(id) => "remove {catalog.name(id)}"
    :reboot => "reboot"
  }
}

fn refusal_text(catalog: Catalog, refusal: Refusal) -> Text {
  match refusal {
    :already_installed => "it's installed already"
    :not_installed => "it isn't installed"
    :withdrawn => "it's withdrawn"
    :boots_withdrawn(id) => "{catalog.name(id)} would take effect, and it's withdrawn"
    :needs_first(need) => "it needs {catalog.name(need)} installed and in effect first"
    :unsupported_now(violation) =>
      "the machine would be unsupported, as {violation_text(catalog, violation)}"
    :unsupported_at_boot(violation) =>
      "the next boot would be unsupported, as {violation_text(catalog, violation)}"
    :touches_held(id) =>
      "it would remove or replace {catalog.name(id)}, and {catalog.name(id)} is held"
  }
}

fn violation_text(catalog: Catalog, violation: Violation) -> Text {
  match violation {
    :missing_need(id, need) => "{catalog.name(id)} needs {catalog.name(need)}"
    :conflict(id, other) => "{catalog.name(id)} conflicts with {catalog.name(other)}"
    :superseded(id, newer) => "{catalog.name(id)} is superseded by {catalog.name(newer)}"
    :unlisted_combination(matrix, combination) =>
      "matrix {catalog.matrices[matrix].name} doesn't allow {set_text(catalog, combination)}"
  }
}

fn set_text(catalog: Catalog, set: PatchSet) -> Text {
  "[{set.ids.map(id => catalog.name(id)).join(", ")}]"
}
