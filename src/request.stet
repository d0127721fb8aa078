// Reads what a machine has, and what it should have.
import json { Json }
import ./catalog { Catalog, Name }
import ./goal { Goal }
import ./input_meaning { describes_request, is_json_for, is_request_as_written, is_sound_request }
import ./machine { Machine }
import ./patch_set { PatchSet }

pub data Request { start: Machine, goal: Goal }

// `running` is only needed while a reboot is pending.
pub data ListedRequest is Json { installed: List<Name>, running: List<Name>?, wanted: List<Name> }

pub fn Request.parse(catalog: Catalog, source: [u8]) -> Request {
  claim if succeeds { describes_request(source, catalog, result) }
  claim every listed: ListedRequest {
    if is_json_for(source, listed) { succeeds == is_sound_request(catalog.names(), listed) }
  }

  Request.new(catalog, json.decode_strict<ListedRequest>(source))
}

fn Request.new(catalog: Catalog, listed: ListedRequest) -> Request {
  claim succeeds == is_sound_request(catalog.names(), listed)
  claim if succeeds { is_request_as_written(catalog.names(), listed, result) }

  installed = catalog.find_all(listed.installed)
  running = if listed.running is some(names) { catalog.find_all(names) } else { installed }
  Request {
    start: Machine { installed, running },
    goal: Goal.exactly(catalog.find_all(listed.wanted)),
  }
}
