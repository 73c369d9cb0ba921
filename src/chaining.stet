// Chains the groups' monthly means into an index.
import ./prices { Change }
import ./ratios { Ratio, WeightedMean }
import ./state { Weight }

// How a group moved in a month. `shown` is the mean for that month's point, and is of `products`.
// Later months go on from `regular`, so a sale lasts no longer in the index than on the shelf.
pub data Move { regular: Change, shown: Change, products: Size }

// Returns a group's index in each month, from its first.
pub fn group_levels(moves: [Move]) -> List<Ratio> {
  claim result.size == moves.size

  var levels = List<Ratio>(), regular = Ratio.one()
  for at, move in moves {
    if at == 0 {
      levels.push(regular)
    } else {
      levels.push(regular.times(Ratio.of(move.shown)))
      regular = regular.times(Ratio.of(move.regular))
    }
  }

  levels
}

// One of a basket's groups, in one month.
pub data Part { group: Text, weight: Weight, move: Move }

// The overall index, as far as some month.
pub type Overall {
  pub readonly level: Ratio = Ratio.one(),
  regular: Ratio = Ratio.one(),
  regular_at_link: Ratio = Ratio.one(),

  // Each group's regular index, over what it was in the link month. It's 1 if it isn't here.
  since_link: Map<Text, Ratio> = Map(),
}

// The first month is its own link month, so each group starts from where it was a month before.
pub fn Overall.start(parts: [Part]) -> Overall {
  var overall = Overall {}
  for part in parts {
    overall.since_link.put(part.group, Ratio.of(part.move.regular.inverse()))
  }

  overall.add_month(parts)
  overall
}

// Makes the latest month the link month, for a basket that begins in the next.
pub fn Overall.link(edit self) {
  @regular_at_link = @regular
  @since_link = Map()
}

// A group has no means until after its first price, so it counts as 100 before its start.
pub fn Overall.add_month(edit self, parts: [Part]) {
  var shown = WeightedMean(), regular = WeightedMean()
  for part in parts {
    last_month = @since_link.get(part.group) else Ratio.one()
    this_month = last_month.times(Ratio.of(part.move.regular))
    shown.add(last_month.times(Ratio.of(part.move.shown)), part.weight)
    regular.add(this_month, part.weight)
    @since_link.put(part.group, this_month)
  }

  @level = @regular_at_link.times(shown.value)
  @regular = @regular_at_link.times(regular.value)
}
