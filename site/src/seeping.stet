// One round of seeping. It's outside plumbing.stet, so it can only move water a link at a time.
import ./parts { gets_no_fuller, gets_no_thirstier, holds_the_same, is_severed, trade_stays_within }
import ./plumbing { Plumbing }

// Lets water through each of the first `link_count` links in turn.
pub fn seep(edit plumbing: Plumbing, link_count: Size) {
  require link_count <= plumbing.links.size
  spec was = old plumbing.cells
  claim plumbing.differs_only_in_cells(old plumbing) and plumbing.cells.size == was.size

  // A part of the flower that cuts have severed from the rest can't gain or lose anything.
  claim every part: Set<Int> {
    if is_severed(part, plumbing.links) { holds_the_same(part, plumbing.cells, was) }
  }

  // Its water only evens out.
  claim every part: Set<Int> {
    if is_severed(part, plumbing.links) {
      gets_no_fuller(part, plumbing.cells, was) and gets_no_thirstier(part, plumbing.cells, was)
    }
  }

  for number in 0..link_count {
    // Each link is either cut, or has both of its ends on the same side of the part's border.
    invariant every part: Set<Int> {
      if is_severed(part, plumbing.links) { holds_the_same(part, plumbing.cells, was) }
    }

    spec before = plumbing.cells
    spec link = plumbing.links[number]
    plumbing.seep_through(number)
    prove every part: Set<Int> {
      if part.has(link.a) == part.has(link.b) { holds_the_same(part, plumbing.cells, before) }
    } by {
      trade_stays_within(part, plumbing.cells, before, link.a, link.b)
    }
  }
}
