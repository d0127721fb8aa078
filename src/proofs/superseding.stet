// Why a search of the direct links finds just the patches that a chain of them leads to.
part of superseding

// Whatever directly supersedes the older patch, or one that was found, was found too.
spec fn misses_no_link(listed: [ListedPatch], older: Int, found: [u32]) -> Bool {
  listed.size <= 1 << 32 and every newer in 0..listed.size {
    if supersedes_directly(listed, newer, older)
        or any between in found { supersedes_directly(listed, newer, Int(between)) } {
      found.has(u32(newer))
    }
  }
}

// Each patch that was found directly supersedes the older one, or one that was found before it.
spec fn follows_only_links(listed: [ListedPatch], older: Int, found: [u32]) -> Bool {
  every at, newer in found {
    supersedes_directly(listed, Int(newer), older)
      or any earlier in 0..at { supersedes_directly(listed, Int(newer), Int(found[earlier])) }
  }
}

proof fn chained_are_found(
  listed: [ListedPatch],
  older: Int,
  found: [u32],
  newer: Int,
  links: Int,
) {
  require misses_no_link(listed, older, found)
  claim if is_chained(listed, newer, older, links) {
    0 <= newer < listed.size and found.has(u32(newer))
  }

  decreases links

  if links > 1 {
    prove every between in 0..listed.size {
      if is_chained(listed, between, older, links - 1) { found.has(u32(between)) }
    } by {
      chained_are_found(listed, older, found, between, links - 1)
    }
  }
}

proof fn found_are_chained(listed: [ListedPatch], older: Int, found: [u32], at: Int) {
  require follows_only_links(listed, older, found), 0 <= at < found.size
  claim any links in 1..=at + 1 { is_chained(listed, Int(found[at]), older, links) }
  decreases at

  newer = Int(found[at])
  if range_list(0, at)
        .first_where(earlier => supersedes_directly(listed, newer, Int(found[earlier])))
      is some(earlier) {
    found_are_chained(listed, older, found, earlier)
    prove every links in 1..=earlier + 1 {
      if is_chained(listed, Int(found[earlier]), older, links) {
        is_chained(listed, newer, older, links + 1)
      }
    }
  }
}

proof fn chains_join(
  listed: [ListedPatch],
  newer: Int,
  between: Int,
  older: Int,
  upper: Int,
  lower: Int,
) {
  require is_chained(listed, newer, between, upper), is_chained(listed, between, older, lower)
  claim is_chained(listed, newer, older, upper + lower)
  decreases upper

  if upper > 1 {
    prove every next in 0..listed.size {
      if is_chained(listed, next, between, upper - 1) {
        is_chained(listed, next, older, upper - 1 + lower)
      }
    } by {
      chains_join(listed, next, between, older, upper - 1, lower)
    }
  }
}

pub proof fn carries_through(listed: [ListedPatch], newer: Int, between: Int, older: Int) {
  require supersedes(listed, newer, between), supersedes(listed, between, older)
  claim supersedes(listed, newer, older)

  prove every upper: Length {
    every lower: Length {
      if is_chained(listed, newer, between, upper.links)
          and is_chained(listed, between, older, lower.links) {
        supersedes(listed, newer, older)
      }
    }
  } by {
    chains_join(listed, newer, between, older, upper.links, lower.links)
  }
}
