// Prices, and changes in unit price. The change from one price to another is exact.

pub type Cents = Int where 1 <= it <= 1_000_000_000

// The size of a package, in its group's unit.
pub type Amount = Decimal(3)
pub type PackageSize = Amount where 0.001 <= it <= 1_000_000

// What a shopper pays, and for how much.
pub data Price { cents: Cents, size: PackageSize, on_sale: Bool = false }

// The largest price times the largest size in thousandths. Two of these multiply within an i128.
pub const max_term = 1_000_000_000_000_000_000
pub type Term = Int where 1 <= it <= max_term

// The fraction `after / before`, so a rise of a quarter may be 5 / 4 or 500 / 400.
pub data Change { after: Term, before: Term }

pub const no_change = Change { after: 1, before: 1 }

pub fn unit_price_change(then: Price, now: Price) -> Change {
  // The unit price now, which is cents / size, is the one before times the result.
  claim now.cents * then.size.units * result.before == then.cents * now.size.units * result.after

  // A smaller package at the same price is a rise, and so is a higher price for the same package.
  claim if now.cents == then.cents { (result.after > result.before) == (now.size < then.size) }
  claim if now.size == then.size { (result.after > result.before) == (now.cents > then.cents) }

  Change { after: now.cents * then.size.units, before: then.cents * now.size.units }
}

pub fn Change.is_below(self, other: Change) -> Bool {
  i128(@after) * other.before < i128(other.after) * @before
}

// Returns the change that would undo this one.
pub fn Change.inverse(self) -> Change { Change { after: @before, before: @after } }

// Returns the change over both periods. It's only rounded if even its lowest terms don't fit.
pub fn Change.followed_by(self, later: Change) -> Change {
  claim if self == no_change { result == later }

  after = i128(@after) * later.after
  before = i128(@before) * later.before
  larger = max(after, before)
  if larger <= max_term { return Change { after: Term(after), before: Term(before) } }

  common = gcd(after, before)
  divisor = if larger / common <= max_term { common } else { larger / max_term + 1 }
  Change { after: nearest_term(after / divisor), before: nearest_term(before / divisor) }
}

// No two prices are further apart than `max_term`, so a wider change needn't be told from that.
fn nearest_term(number: i128) -> Term { Term(number.clamp(1, max_term)) }

fn gcd(first: i128, second: i128) -> i128 {
  require first > 0 and second > 0
  claim result > 0

  var divisor = first, rest = second
  while rest > 0 { (divisor, rest) = (rest, divisor % rest) }
  divisor
}

// Returns the geometric mean, which is how a price index averages similar products: a doubling and
// a halving cancel out. It's worked out in floating point, so it isn't exact. Every index and every
// estimate rests on it, and only the observed changes in a series don't.
pub fn mean_change(changes: [Change]) -> Change {
  if changes.is_empty() { return no_change }
  var total = 0.0
  for change in changes { total += (F64(change.after) / F64(change.before)).ln() }
  mean = total / F64(changes.size)

  // The larger term is always the largest there is, to keep the most digits of the other.
  smaller = (F64(max_term) * (-mean.abs()).exp()).round().to_int(1, max_term)
    else panic("a mean lies among the changes")
  if mean >= 0.0 {
    Change { after: max_term, before: smaller }
  } else {
    Change { after: smaller, before: max_term }
  }
}
