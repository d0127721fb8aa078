// Why a loaded catalog's superseding needs no further following.
part of catalog

// Whatever supersedes a patch's superseder supersedes that patch too.
spec fn is_transitive(patches: [Patch]) -> Bool {
  opaque
  every patch in patches {
    every between in patch.replaced_by.ids {
      patches.get(Int(between)) is some(newer)
        and every id in newer.replaced_by.ids { patch.replaced_by.ids.has(id) }
    }
  }
}

proof fn written_is_transitive(listed: [ListedPatch], patches: [Patch]) {
  require patches.size == listed.size
  require every at, patch in patches { is_patch_as_written(listed, at, patch) }
  claim is_transitive(patches)

  prove every older in 0..listed.size {
    every between: PatchId {
      every newer: PatchId {
        if input_meaning.supersedes(listed, Int(between), older)
            and input_meaning.supersedes(listed, Int(newer), Int(between)) {
          input_meaning.supersedes(listed, Int(newer), older)
        }
      }
    }
  } by {
    superseding.carries_through(listed, Int(newer), Int(between), older)
  }
}

pub proof fn Catalog.superseding_carries_through(self) {
  claim every older: PatchId {
    every between: PatchId {
      every newer: PatchId {
        if meaning.supersedes(self, newer, between) and meaning.supersedes(self, between, older) {
          meaning.supersedes(self, newer, older)
        }
      }
    }
  }
}
