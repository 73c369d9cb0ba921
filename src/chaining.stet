// Chains the groups' monthly means into an index.
import ./prices { Change }
import ./ratios { Ratio }

// How a group moved in a month. `shown` is the mean for that month's point, and is of `products`.
// Later months go on from `regular`, so a sale lasts no longer in the index than on the shelf.
pub data Move { regular: Change, shown: Change, products: Size }

// Returns a group's index in each month, from its first.
pub fn group_levels(moves: [Move]) -> List<Ratio> {
  claim result.size == moves.size

  var levels = List<Ratio>(), regular = Ratio.one()
  for at, move in moves {
    if at == 0 {
      levels.push(regular)
    } else {
      levels.push(regular.times(Ratio.of(move.shown)))
      regular = regular.times(Ratio.of(move.regular))
    }
  }

  levels
}
