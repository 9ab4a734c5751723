// What a score's brackets mean, as the claims state it. Nothing here runs.

import ./game { Item }

// The main line or a variation, as far as it has been read.
pub spec data Line {
  // The ply that its next move answers, or none for the starting position.
  latest: Size? = none,
  has_moved: Bool = false,
  // The ply that its own latest move answered.
  answered: Size? = none,
}

// The line that's being read, and those that wait for it to end, with the innermost last.
pub spec data Nesting { line: Line = Line {}, outer: List<Line> = [], ply_count: Int = 0 }

pub spec fn nesting_after(items: [Item]) -> Nesting {
  last = items.last() else return Nesting {}
  followed_by(nesting_after(items[..items.size - 1]), last)
}

pub spec fn followed_by(nesting: Nesting, item: Item) -> Nesting {
  Nesting { line, outer, ply_count } = nesting
  match item {
    :ply(index) => Nesting {
      line: Line { latest: index, has_moved: true, answered: line.latest },
      outer,
      ply_count: ply_count + 1,
    }

    // A variation replaces the latest move, so it answers what that move answered.
    :variation_start => Nesting {
      line: Line { latest: line.answered },
      outer: outer + [line],
      ply_count,
    }

    // The outer line goes on as if the variation weren't there.
    :variation_end if outer.last() is some(resumed) => Nesting {
      line: resumed,
      outer: outer[..outer.size - 1],
      ply_count,
    }
    else => nesting
  }
}

pub spec fn may_come_next(nesting: Nesting, item: Item) -> Bool {
  match item {
    :ply(index) => index == nesting.ply_count
    :comment(_) => true
    :mark(_) | :variation_start => nesting.line.has_moved
    :variation_end => nesting.line.has_moved and not nesting.outer.is_empty()
  }
}
