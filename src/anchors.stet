// Decides which anchors can be trusted, and where they put each stretch.

// An anchor says that in its stretch, the true time is the elapsed time plus `shift`. So a shift
// is the same all through a stretch, and can only grow from one stretch to the next, by the time
// that went unrecorded between them.
pub data Anchor { stretch: Int, shift: Int }

fn is_ahead_of(first: Anchor, second: Anchor, tolerance: Int) -> Bool {
  first.stretch <= second.stretch and first.shift > second.shift + tolerance
}

pub fn contradict(first: Anchor, second: Anchor, tolerance: Int) -> Bool {
  claim result
    == if first.stretch == second.stretch {
      (first.shift - second.shift).abs() > tolerance
    } else if first.stretch < second.stretch {
      first.shift - second.shift > tolerance
    } else {
      second.shift - first.shift > tolerance
    }

  is_ahead_of(first, second, tolerance) or is_ahead_of(second, first, tolerance)
}

pub spec fn clash(first: Anchor, second: Anchor, tolerance: Int) -> Bool {
  (first.stretch <= second.stretch and first.shift - second.shift > tolerance)
    or (second.stretch <= first.stretch and second.shift - first.shift > tolerance)
}

pub spec fn all_agree(anchors: [Anchor], tolerance: Int) -> Bool {
  every first in anchors {
    every second in anchors { not clash(first, second, tolerance) }
  }
}

// Returns the stretches whose own anchors contradict each other.
pub fn torn_stretches(anchors: [Anchor], tolerance: Int) -> List<Int> {
  claim every stretch: Int {
    result.has(stretch) == any first in anchors {
      any second in anchors {
        first.stretch == stretch and second.stretch == stretch and clash(first, second, tolerance)
      }
    }
  }

  torn = anchors.filter(anchor => {
    anchors.any(other => other.stretch == anchor.stretch and contradict(anchor, other, tolerance))
  })

  torn.map(anchor => anchor.stretch)
}

// Returns the anchors that aren't in dispute. No vote is taken, since the odd one out may be right.
//
// A torn stretch loses all its anchors first, so that its one bad line doesn't also bring down the
// anchors of the stretches around it.
pub fn trusted(anchors: [Anchor], torn: [Int], tolerance: Int) -> List<Anchor> {
  claim every anchor in result { anchors.has(anchor) and not torn.has(anchor.stretch) }
  claim all_agree(result, tolerance)

  // Neither side of a contradiction wins, unless the other's stretch is torn.
  claim every kept in result {
    every other in anchors {
      if clash(kept, other, tolerance) { torn.has(other.stretch) }
    }
  }

  // An anchor is set aside only if its stretch is torn, or it contradicts one whose stretch isn't.
  claim every anchor in anchors {
    result.has(anchor) or torn.has(anchor.stretch) or any other in anchors {
      not torn.has(other.stretch) and clash(anchor, other, tolerance)
    }
  }

  candidates = anchors.filter(anchor => not torn.has(anchor.stretch))
  candidates.filter(anchor => candidates.all(other => not contradict(anchor, other, tolerance)))
}

// The least shift that a stretch can have, or none if no anchor comes in it or before it.
//
// Anchors that agree may still differ a little. Taking the largest shift keeps a stretch from
// starting before the last one has ended, and it's always one anchor's own, never a blend.
pub fn least_shift(trusted: [Anchor], stretch: Int) -> Int? {
  claim every anchor in trusted {
    if anchor.stretch <= stretch { result is some(shift) and anchor.shift <= shift }
  }

  claim if result is some(shift) {
    any anchor in trusted { anchor.stretch <= stretch and anchor.shift == shift }
  }

  trusted.filter(anchor => anchor.stretch <= stretch).map(anchor => anchor.shift).max()
}

// The greatest shift that a stretch can have, which is that of the next anchored stretch, counting
// itself. It's none if there is no such stretch.
pub fn greatest_shift(trusted: [Anchor], stretch: Int) -> Int? {
  claim if result is some(shift) {
    any anchor in trusted { anchor.stretch >= stretch and anchor.shift <= shift }
  }

  // For each anchor that comes later, it's the shift of one that comes no later than that.
  claim every anchor in trusted {
    if anchor.stretch >= stretch {
      result is some(shift)
        and any other in trusted { other.stretch <= anchor.stretch and other.shift == shift }
    }
  }

  next = try trusted.filter(anchor => anchor.stretch >= stretch).min_by(anchor => anchor.stretch)
  least_shift(trusted, next.stretch)
}
