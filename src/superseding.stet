// Works out what supersedes what, whether directly or through other patches.
part proofs/superseding

import graph { Graph }
import ./catalog { ListedPatch }
import ./input_meaning { Length, are_known, is_chained, names_of, supersedes, supersedes_directly }
import ./name_index { NameIndex }
import ./patch_set { PatchId, PatchSet }

// Returns, for each patch, all that supersede it.
pub fn all_superseders(index: NameIndex, listed: [ListedPatch]) -> List<PatchSet> {
  proved require index.names == names_of(listed)
  claim succeeds == every patch in listed { are_known(index.names, patch.supersedes) }
  claim if succeeds {
    result.size == listed.size and every older, set in result {
      every newer: PatchId { set.ids.has(newer) == supersedes(listed, Int(newer), older) }
    }
  }

  links = direct_links(index, listed)
  upward = Graph.from_edges(listed.size, links) else panic("there are over 2^30 patches or links")
  List.filled_by(listed.size, older => superseders_of(listed, upward, older))
}

// Returns a pair (older, newer) for each patch that another directly supersedes.
fn direct_links(index: NameIndex, listed: [ListedPatch]) -> List<(Int, Int)> {
  proved require index.names == names_of(listed)
  claim succeeds == every patch in listed { are_known(index.names, patch.supersedes) }
  claim if succeeds {
    every older: Int {
      every newer: Int {
        result.has((older, newer)) == supersedes_directly(listed, newer, older)
      }
    }
  }

  var links = List<(Int, Int)>()
  for at, patch in listed {
    invariant every older: Int {
      every newer: Int {
        links.has((older, newer)) == (newer < at and supersedes_directly(listed, newer, older))
      }
    }

    links += index.find_all(patch.supersedes).ids.map(older => (Int(older), Int(at)))
  }

  links
}

spec fn has_direct_links(listed: [ListedPatch], upward: Graph) -> Bool {
  upward.node_count == listed.size and every older in 0..listed.size {
    every newer: u32 {
      upward.has_edge(older, newer) == supersedes_directly(listed, Int(newer), older)
    }
  }
}

fn superseders_of(listed: [ListedPatch], upward: Graph, older: Size) -> PatchSet {
  proved require has_direct_links(listed, upward), older < listed.size
  claim every newer: PatchId {
    result.ids.has(newer) == supersedes(listed, Int(newer), older)
  }

  // allow(slow-guard): it only checks the starting nodes, which the search then visits anyway.
  found = upward.reachable(upward.successors(older).map(newer => Int(newer)))

  // These two facts about the search are all that the rest of the proof uses.
  prove misses_no_link(listed, older, found) and follows_only_links(listed, older, found)
  prove every at in 0..found.size { supersedes(listed, Int(found[at]), older) } by {
    found_are_chained(listed, older, found, at)
  }

  prove every newer: Int {
    every length: Length {
      if is_chained(listed, newer, older, length.links) {
        0 <= newer < listed.size and found.has(u32(newer))
      }
    }
  } by {
    chained_are_found(listed, older, found, newer, length.links)
  }

  PatchSet.of(found.map(newer => PatchId(Int(newer))))
}
