// What a written catalog and request mean. Nothing here is ever run. It ties what the administrator
// wrote, in which patches go by name, to the catalog and the sets that meaning.stet speaks of.
import json { Json }
import ./catalog { Catalog, ListedMatrix, ListedPatch, Listing, Matrix, Name, Patch }
import ./goal { Target }
import ./patch_set { PatchId }
import ./request { ListedRequest, Request }

// A patch's id is its position in the listing. From here on, `all` is this list of every name.
pub spec fn names_of(listed: [ListedPatch]) -> [Name] { listed.map(patch => patch.name) }

pub spec fn has_no_repeat(all: [Name]) -> Bool {
  every j in 0..all.size {
    every i in 0..j { all[i] != all[j] }
  }
}

pub spec fn are_known(all: [Name], names: [Name]) -> Bool {
  every name in names { all.has(name) }
}

// The set has a patch for each of the names, and no other patch.
pub spec fn stands_for(all: [Name], names: [Name], set: [PatchId]) -> Bool {
  are_known(all, names) and every id: PatchId {
    set.has(id) == (0 <= Int(id) < all.size and names.has(all[Int(id)]))
  }
}

pub spec fn supersedes_directly(listed: [ListedPatch], newer: Int, older: Int) -> Bool {
  0 <= newer < listed.size
    and 0 <= older < listed.size
    and listed[newer].supersedes.has(listed[older].name)
}

// A chain of this many links leads from the newer patch down to the older.
pub spec fn is_chained(listed: [ListedPatch], newer: Int, older: Int, links: Int) -> Bool {
  decreases links

  if links <= 1 {
    return links == 1 and supersedes_directly(listed, newer, older)
  }

  any between in 0..listed.size {
    supersedes_directly(listed, newer, between) and is_chained(listed, between, older, links - 1)
  }
}

// Unlike an Int's, its range has no limit.
pub spec data Length { links: Int }

pub spec fn supersedes(listed: [ListedPatch], newer: Int, older: Int) -> Bool {
  any length: Length { is_chained(listed, newer, older, length.links) }
}

pub spec fn is_patch_as_written(listed: [ListedPatch], at: Int, patch: Patch) -> Bool {
  0 <= at < listed.size
    and patch.name == listed[at].name
    and patch.is_withdrawn == listed[at].withdrawn
    and patch.needs_reboot == listed[at].reboot
    and stands_for(names_of(listed), listed[at].needs, patch.needs)
    and stands_for(names_of(listed), listed[at].conflicts, patch.conflicts.ids)
    and every newer: PatchId {
      patch.replaced_by.ids.has(newer) == supersedes(listed, Int(newer), at)
    }
}

pub spec fn is_matrix_as_written(all: [Name], listed: ListedMatrix, matrix: Matrix) -> Bool {
  matrix.name == listed.name
    and stands_for(all, listed.patches, matrix.patches.ids)
    and matrix.combinations.size == listed.combinations.size
    and every at, names in listed.combinations {
      stands_for(all, names, matrix.combinations[at].ids)
    }
}

pub spec fn is_as_written(listing: Listing, catalog: Catalog) -> Bool {
  catalog.patches.size == listing.patches.size
    and (every at, patch in catalog.patches { is_patch_as_written(listing.patches, at, patch) })
    and catalog.matrices.size == listing.supported.size
    and every at, matrix in catalog.matrices {
      is_matrix_as_written(names_of(listing.patches), listing.supported[at], matrix)
    }
}

pub spec fn is_sound_patch(listed: [ListedPatch], at: Int) -> Bool {
  0 <= at < listed.size
    and are_known(names_of(listed), listed[at].needs)
    and are_known(names_of(listed), listed[at].conflicts)
    and are_known(names_of(listed), listed[at].supersedes)
    and not listed[at].conflicts.has(listed[at].name)
    and not supersedes(listed, at, at)
}

pub spec fn is_sound_matrix(all: [Name], listed: ListedMatrix) -> Bool {
  are_known(all, listed.patches)
    and every names in listed.combinations { are_known(listed.patches, names) }
}

// The listing doesn't contradict itself, or name a patch that it lacks.
pub spec fn is_sound(listing: Listing) -> Bool {
  has_no_repeat(names_of(listing.patches))
    and (every at in 0..listing.patches.size { is_sound_patch(listing.patches, at) })
    and every matrix in listing.supported { is_sound_matrix(names_of(listing.patches), matrix) }
}

pub spec fn is_json_for<T: Json>(source: [u8], value: T) -> Bool {
  is_utf8(json.unmarked(source)) and json.means_strictly(json.unmarked(source), value)
}

pub spec fn describes_catalog(source: [u8], catalog: Catalog) -> Bool {
  any listing: Listing {
    is_json_for(source, listing) and is_sound(listing) and is_as_written(listing, catalog)
  }
}

pub spec fn given(names: List<Name>?) -> [Name] {
  if names is some(list) { list } else { [] }
}

pub spec fn is_target_as_written(all: [Name], listed: ListedRequest, target: Target) -> Bool {
  match target {
    :exactly(wanted) => listed.wanted is some(names) and stands_for(all, names, wanted.ids)
    :changes(get, drop) => listed.wanted is none
      and stands_for(all, given(listed.get), get.ids)
      and stands_for(all, given(listed.drop), drop.ids)
  }
}

pub spec fn is_request_as_written(all: [Name], listed: ListedRequest, request: Request) -> Bool {
  stands_for(all, listed.installed, request.start.installed.ids)
    and stands_for(all, listed.running else listed.installed, request.start.running.ids)
    and is_target_as_written(all, listed, request.goal.target)
    and stands_for(all, given(listed.hold), request.goal.hold.ids)
}

pub spec fn is_sound_target(all: [Name], listed: ListedRequest) -> Bool {
  (listed.wanted is none) == (listed.get is not none or listed.drop is not none)
    and are_known(all, given(listed.wanted))
    and are_known(all, given(listed.get))
    and are_known(all, given(listed.drop))
}

pub spec fn may_hold(listed: ListedRequest, name: Name) -> Bool {
  listed.installed.has(name)
    and (listed.running is none or given(listed.running).has(name))
    and (listed.wanted is none or given(listed.wanted).has(name))
    and not given(listed.drop).has(name)
}

pub spec fn is_sound_request(all: [Name], listed: ListedRequest) -> Bool {
  are_known(all, listed.installed)
    and are_known(all, given(listed.running))
    and is_sound_target(all, listed)
    and every name in given(listed.hold) { may_hold(listed, name) }
}

pub spec fn describes_request(source: [u8], catalog: Catalog, request: Request) -> Bool {
  any listed: ListedRequest {
    is_json_for(source, listed) and is_request_as_written(catalog.names(), listed, request)
  }
}
