// Short ways for tests to write catalogs, sets, steps and requests.
import ./catalog { Catalog, ListedMatrix, ListedPatch, Listing, Name }
import ./goal { Goal, Target }
import ./machine { Machine, Step }
import ./patch_set { PatchSet }
import ./planner { Outcome, default_max_tries, plan }

// Each line is a patch, as in "b reboot needs=a,c conflicts=d supersedes=e withdrawn", or a support
// matrix, as in "matrix a b c: a | a b | c".
pub fn catalog_of(lines: [Str]) -> Catalog {
  var listing = Listing { patches: [] }
  for line in lines {
    if line.strip_prefix("matrix ") is some(matrix) {
      listing.supported.push(matrix_of(matrix))
    } else {
      listing.patches.push(patch_of(line))
    }
  }

  Catalog.new(listing)
}

fn matrix_of(line: Str) -> ListedMatrix {
  (patches, some(combinations)) = line.cut(':') else panic("a matrix has a colon")
  ListedMatrix {
    name: "m",
    patches: names_in(patches),
    combinations: combinations.split('|').map(names => names_in(names)),
  }
}

fn patch_of(line: Str) -> ListedPatch {
  words = names_in(line)
  var patch = ListedPatch { name: words[0] }
  for word in words[1..] {
    (field, value) = word.cut('=')
    names = names_in((value else "").replace(",", " "))
    match field {
      "reboot" => patch.reboot = true
      "withdrawn" => patch.withdrawn = true
      "needs" => patch.needs = names
      "conflicts" => patch.conflicts = names
      "supersedes" => patch.supersedes = names
      else => panic("a patch has no such field")
    }
  }

  patch
}

fn names_in(text: Str) -> List<Name> { text.words().map(word => Name(word)) }

pub fn set_of(catalog: Catalog, names: Str) -> PatchSet { catalog.find_all(names_in(names)) }

// Without `wanted`, it's a request to get and drop.
pub fn goal_of(
  catalog: Catalog,
  wanted: Str? = none,
  get: Str = "",
  drop: Str = "",
  hold: Str = "",
) -> Goal {
  target = if wanted is some(names) {
    Target.exactly(set_of(catalog, names))
  } else {
    Target.changes(set_of(catalog, get), set_of(catalog, drop))
  }

  Goal { target, hold: set_of(catalog, hold) }
}

pub fn machine_of(catalog: Catalog, installed: Str, running: Str) -> Machine {
  Machine { installed: set_of(catalog, installed), running: set_of(catalog, running) }
}

// Reads steps such as "+a -b reboot".
pub fn steps_of(catalog: Catalog, text: Str) -> List<Step> {
  text.words().map(word => match word[0] {
    '+' => Step.install(catalog.find(word[1..]))
    '-' => Step.remove(catalog.find(word[1..]))
    else => Step.reboot
  })
}

// Plans for a request. What's installed is running too, unless `running` is given.
pub fn outcome_of(
  catalog: Catalog,
  installed: Str,
  wanted: Str? = none,
  running: Str? = none,
  get: Str = "",
  drop: Str = "",
  hold: Str = "",
  max_tries: Int = default_max_tries,
) -> Outcome {
  start = machine_of(catalog, installed, running else installed)
  plan(catalog, start, goal_of(catalog, wanted, get, drop, hold), max_tries)
}
