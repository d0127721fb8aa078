// What a written catalog and request mean. Nothing here is ever run. It ties what the administrator
// wrote, in which patches go by name, to the catalog and the sets that meaning.stet speaks of.
import ./catalog { Name }
import ./patch_set { PatchId }

// In these, `all` has the name of every patch, and a patch's id is its position there.

pub spec fn has_no_repeat(all: [Name]) -> Bool {
  every j in 0..all.size {
    every i in 0..j { all[i] != all[j] }
  }
}

pub spec fn are_known(all: [Name], names: [Name]) -> Bool {
  every name in names { all.has(name) }
}

// The set has a patch for each of the names, and no other patch.
pub spec fn stands_for(all: [Name], names: [Name], set: [PatchId]) -> Bool {
  are_known(all, names) and every id: PatchId {
    set.has(id) == (0 <= Int(id) < all.size and names.has(all[Int(id)]))
  }
}
