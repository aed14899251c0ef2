// Finds which anchors each one contradicts, and by how much, for the report.
//
// A torn stretch, whose own anchors contradict each other, takes no time between two others. But
// its clock does count for its own anchors, since that can show which of them is the wrong one.
import ./anchors { Anchor }
import ./stretches { Position }

// `other` is an index among the anchors.
pub data Clash { other: Int, seconds: Size }

// An anchor as it's seen from earlier stretches and from later ones, which differ if its is torn.
data Sides { before: Anchor, after: Anchor }

fn Sides.facing(self, other: Sides) -> Anchor {
  if @before.stretch < other.before.stretch { @after } else { @before }
}

fn sides_of(anchor: Anchor, recorded: [Position], checked: [Position]) -> Sides {
  first = recorded.partition_point(position => position.stretch < anchor.stretch)
  last = recorded.partition_point(position => position.stretch <= anchor.stretch) - 1
  Sides {
    before: Anchor {
      ..anchor,
      shift: anchor.shift + recorded[first].elapsed - checked[first].elapsed,
    },
    after: Anchor {
      ..anchor,
      shift: anchor.shift + recorded[last].elapsed - checked[last].elapsed,
    },
  }
}

// Returns a list for each anchor. They're measured from `recorded`, and `checked` are the same
// positions with the torn stretches collapsed.
pub fn find(
  all: [Anchor],
  recorded: [Position],
  checked: [Position],
  tolerance: Int,
) -> List<List<Clash>> {
  sides = all.map(anchor => sides_of(anchor, recorded, checked))
  sides.map(own => {
    var clashes = List<Clash>()
    for index, other in sides {
      first = own.facing(other)
      second = other.facing(own)
      if anchors.contradict(first, second, tolerance) {
        clashes.push(Clash { other: index, seconds: (first.shift - second.shift).abs() })
      }
    }

    clashes
  })
}
