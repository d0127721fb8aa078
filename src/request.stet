// Reads what a machine has, and what it should have.
import json { Json }
import ./catalog { Catalog, Name }
import ./goal { Goal, Target }
import ./input_meaning {
  are_known, describes_request, given, is_json_for, is_request_as_written, is_sound_request,
  is_sound_target, is_target_as_written, stands_for,
}
import ./machine { Machine }
import ./patch_set { PatchSet }

pub data Request { start: Machine, goal: Goal }

// `running` is only needed while a reboot is pending. `get` and `drop` take the place of `wanted`.
pub data ListedRequest is Json {
  installed: List<Name>,
  running: List<Name>?,
  wanted: List<Name>?,
  get: List<Name>?,
  drop: List<Name>?,
  hold: List<Name>?,
}

pub type Problem =
  | no_target
  | two_targets
  | held_and_dropped(name: Text)
  | held_not_in_effect(name: Text)
  | held_not_wanted(name: Text)

Problem is Shown {
  fn text(self) -> Text {
    match self {
      :no_target => `one of "wanted", "get" and "drop" is needed`
      :two_targets => `"wanted" can't be given together with "get" or "drop"`
      :held_and_dropped(name) => "{name} is held, but is in \"drop\""
      :held_not_in_effect(name) => "{name} is held, but isn't both installed and in effect"
      :held_not_wanted(name) => "{name} is held, but is missing from \"wanted\""
    }
  }
}

pub fn Request.parse(catalog: Catalog, source: [u8]) -> Request {
  claim if succeeds { describes_request(source, catalog, result) }
  claim every listed: ListedRequest {
    if is_json_for(source, listed) { succeeds == is_sound_request(catalog.names(), listed) }
  }

  Request.new(catalog, json.decode_strict<ListedRequest>(source))
}

pub fn Request.new(catalog: Catalog, listed: ListedRequest) -> Request {
  claim succeeds == is_sound_request(catalog.names(), listed)
  claim if succeeds { is_request_as_written(catalog.names(), listed, result) }

  installed = catalog.find_all(listed.installed)
  running = if listed.running is some(names) { catalog.find_all(names) } else { installed }
  goal = Goal { target: find_target(catalog, listed), hold: find_given(catalog, listed.hold) }

  for id in goal.hold.ids {
    if not installed.has(id) or not running.has(id) {
      fail Problem.held_not_in_effect(catalog.name(id))
    }

    match goal.target {
      :exactly(wanted) => if not wanted.has(id) { fail Problem.held_not_wanted(catalog.name(id)) }
      :changes(_, drop) => if drop.has(id) { fail Problem.held_and_dropped(catalog.name(id)) }
    }
  }

  Request { start: Machine { installed, running }, goal }
}

fn find_target(catalog: Catalog, listed: ListedRequest) -> Target {
  claim succeeds == is_sound_target(catalog.names(), listed)
  claim if succeeds { is_target_as_written(catalog.names(), listed, result) }

  has_changes = listed.get is not none or listed.drop is not none
  if listed.wanted is some(names) {
    if has_changes { fail Problem.two_targets }
    return :exactly(catalog.find_all(names))
  }

  if not has_changes { fail Problem.no_target }
  :changes(find_given(catalog, listed.get), find_given(catalog, listed.drop))
}

fn find_given(catalog: Catalog, names: List<Name>?) -> PatchSet {
  claim succeeds == are_known(catalog.names(), given(names))
  claim if succeeds { stands_for(catalog.names(), given(names), result.ids) }

  if names is some(list) { catalog.find_all(list) } else { PatchSet.empty() }
}
