// Reads what a machine has, and what it should have.
import json { Json }
import ./catalog { Catalog, Name }
import ./machine { Machine }
import ./patch_set { PatchSet }

pub data Request { start: Machine, wanted: PatchSet }

// `running` is only needed while a reboot is pending.
data Written is Json { installed: List<Name>, running: List<Name>?, wanted: List<Name> }

pub fn Request.parse(catalog: Catalog, source: [u8]) -> Request {
  written = json.decode_strict<Written>(source)
  installed = catalog.find_all(written.installed)
  running = if written.running is some(names) { catalog.find_all(names) } else { installed }
  Request { start: Machine { installed, running }, wanted: catalog.find_all(written.wanted) }
}
