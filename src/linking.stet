// Links a product's months into one index, across gaps and replacements.
import big { Integer }
import ./digits
import ./prices { Change, Price }

// A value of the index, as an exact fraction, so that no rounding builds up from month to month.
pub type Level { numerator: Integer, denominator: Integer }
  claim @numerator.value() > 0 and @denominator.value() > 0

fn Level.times(self, change: Change) -> Level {
  claim result.numerator.value() == @numerator.value() * change.after
  claim result.denominator.value() == @denominator.value() * change.before

  Level {
    numerator: @numerator.mul_int(change.after),
    denominator: @denominator.mul_int(change.before),
  }
}

fn Level.ten_thousandths(self) -> Integer {
  // It's off by at most a half.
  claim 2 * (result.value() * @denominator.value() - 10_000 * @numerator.value()).abs()
    <= @denominator.value()

  @numerator.mul_int(10_000).div_rounded(@denominator, :half_even)
    else panic("a denominator is positive")
}

// Rounds to four places, as in 104.1667.
pub fn Level.rounded(self) -> Text { digits.four_places(@ten_thousandths()) }

// A price, and which version of the product had it. It's regular unless it's on sale or
// unconfirmed.
pub data Sighting { version: Size, price: Price, is_regular: Bool }

// A series, as far as some month.
pub type Chain {
  pub readonly level: Level,
  pub readonly is_estimate: Bool,
  pub readonly last_seen: Sighting,
  pub readonly last_seen_level: Level,
  pub readonly last_regular: Sighting?,

  // The level at the last regular price, or else at the first price, times the group's means since.
  pub readonly trend: Level,
}

pub fn Chain.start(first: Sighting) -> Chain {
  claim not result.is_estimate and is_100(result.level) and result.trend == result.level
  claim result.last_seen == first and result.last_seen_level == result.level
  claim result.last_regular == if first.is_regular { some(first) } else { none }

  level = Level { numerator: Integer.from_int(100), denominator: Integer.from_int(1) }
  Chain {
    level,
    is_estimate: false,
    last_seen: first,
    last_seen_level: level,
    last_regular: if first.is_regular { some(first) } else { none },
    trend: level,
  }
}

// Whether this is a replacement's first regular price, and is at other cents than its price before.
// At the same cents it's an ordinary change, so that a smaller package is still a rise.
fn Chain.joins_again_at(self, now: Sighting) -> Bool {
  now.version > 0
    and now.is_regular
    and @last_regular?.version != now.version
    and now.price.cents != @last_seen.price.cents
}

// Adds a month, in which similar products changed by `group`. `through_sales` is only for the
// months that releases 1 and 2 closed (see `legacy.links_through_sales`).
pub fn Chain.next(self, seen: Sighting?, group: Change, through_sales: Bool = false) -> Chain {
  claim result.is_estimate
    == not (seen is some(now)
      and now.version == @last_seen.version
      and (through_sales or not @joins_again_at(now)))

  claim if result.is_estimate {
    has_changed(
      if through_sales { @level } else { @trend },
      result.level,
      group.after,
      group.before,
    )
  }

  claim if seen is some(now) {
    result.last_seen == now and result.last_seen_level == result.level
  }

  claim if seen is none {
    result.last_seen == @last_seen and result.last_seen_level == @last_seen_level
  }

  claim if seen?.is_regular == true {
    result.last_regular == seen and result.trend == result.level
  } else {
    result.last_regular == @last_regular
      and has_changed(@trend, result.trend, group.after, group.before)
  }

  claim if seen is some(now) and not result.is_estimate {
    has_changed(
      @last_seen_level,
      result.level,
      now.price.cents * @last_seen.price.size.units,
      @last_seen.price.cents * now.price.size.units,
    )
  }

  trend = @trend.times(group)
  estimate = if through_sales { @level.times(group) } else { trend }
  now = seen else return Chain { ..self, level: estimate, is_estimate: true, trend }

  // A replacement has no earlier price, so it joins at the level that a gap would have had, and
  // joins again if it opened with a sale or a slip. Any other price is compared with the last real
  // one, so no estimate in between has a lasting effect.
  is_joining = now.version != @last_seen.version or (not through_sales and @joins_again_at(now))
  level = if is_joining {
    estimate
  } else {
    @last_seen_level.times(prices.unit_price_change(@last_seen.price, now.price))
  }

  Chain {
    level,
    is_estimate: is_joining,
    last_seen: now,
    last_seen_level: level,
    last_regular: if now.is_regular { some(now) } else { @last_regular },
    trend: if now.is_regular { level } else { trend },
  }
}

// ## What's proved of any series
// A chain here may have any history, and the groups may change in any way.

// Whether `to` is `from` times `after / before`.
pub spec fn has_changed(from: Level, to: Level, after: Int, before: Int) -> Bool {
  to.numerator.value() * from.denominator.value() * before
    == from.numerator.value() * to.denominator.value() * after
}

pub spec fn is_100(level: Level) -> Bool {
  level.numerator.value() == 100 * level.denominator.value()
}

spec fn is_above(high: Level, low: Level) -> Bool {
  high.numerator.value() * low.denominator.value()
    > low.numerator.value() * high.denominator.value()
}

pub proof fn index_follows_unit_price(
  chain: Chain,
  then: Sighting,
  now: Sighting,
  group: Change,
  later_group: Change,
  through_sales: Bool,
  later_through_sales: Bool,
) {
  require now.version == then.version

  // Only a replacement's first regular price is let off.
  require now.version == 0
    or not now.is_regular
    or then.is_regular
    or chain.last_regular?.version == now.version
    or now.price.cents == then.price.cents
    or later_through_sales

  claim has_changed(
    chain.next(then, group, through_sales).level,
    chain.next(then, group, through_sales).next(now, later_group, later_through_sales).level,
    now.price.cents * then.price.size.units,
    then.price.cents * now.price.size.units,
  )
}

pub proof fn smaller_package_is_a_rise(
  chain: Chain,
  then: Sighting,
  now: Sighting,
  group: Change,
  later_group: Change,
  through_sales: Bool,
  later_through_sales: Bool,
) {
  require now.version == then.version
  require now.price.cents == then.price.cents and now.price.size < then.price.size
  claim is_above(
    chain.next(then, group, through_sales).next(now, later_group, later_through_sales).level,
    chain.next(then, group, through_sales).level,
  )

  a_larger_term_raises(
    chain.next(then, group, through_sales).level,
    chain.next(then, group, through_sales).next(now, later_group, later_through_sales).level,
    now.price.cents * then.price.size.units,
    then.price.cents * now.price.size.units,
  )
}

proof fn a_larger_term_raises(from: Level, to: Level, after: Int, before: Int) {
  require has_changed(from, to, after, before) and after > before > 0
  claim is_above(to, from)
}

pub proof fn a_switch_is_no_change(
  chain: Chain,
  replacement: Sighting,
  group: Change,
  later_group: Change,
  through_sales: Bool,
  later_through_sales: Bool,
) {
  require replacement.version != chain.last_seen.version

  spec joined = chain.next(replacement, group, through_sales)

  // Whatever it costs, the index is where it would have been with no replacement at all.
  claim has_changed(chain.next(none, group, through_sales).level, joined.level, 1, 1)
  claim if group.after == group.before {
    has_changed(if through_sales { chain.level } else { chain.trend }, joined.level, 1, 1)
  }

  // Nor does its price catch up with the index a month later.
  claim has_changed(
    joined.level,
    joined.next(replacement, later_group, later_through_sales).level,
    1,
    1,
  )
}

// ## While no regular price changes

spec fn has_same_unit_price(one: Price, other: Price) -> Bool {
  one.cents * other.size.units == other.cents * one.size.units
}

// Whether `level` is where a series stands at `price`, if it stands at 100 at `base`.
spec fn is_level_of(level: Level, price: Price, base: Price) -> Bool {
  level.numerator.value() * base.cents * price.size.units
    == 100 * level.denominator.value() * price.cents * base.size.units
}

// Its trend is 100, and any sale or slip since the last regular price would be exactly undone.
pub spec fn is_steady(chain: Chain) -> Bool {
  regular = chain.last_regular else return false
  if not is_100(chain.trend) { return false }
  if regular.version != chain.last_seen.version { return regular.version < chain.last_seen.version }
  is_level_of(chain.last_seen_level, chain.last_seen.price, regular.price)
}

// Whether a month's price goes on from those before it with no change in regular price. That leaves
// out a replacement whose first regular price is at the same cents as its last.
pub spec fn is_quiet(last_seen: Sighting?, last_regular: Sighting?, seen: Sighting?) -> Bool {
  now = seen else return true
  (some(then), some(regular)) = (last_seen, last_regular) else return false
  if now.version != then.version { return now.version > then.version }
  if not now.is_regular { return true }
  if now.version == regular.version { return has_same_unit_price(now.price, regular.price) }
  now.price.cents != then.price.cents
}

pub proof fn stays_steady(chain: Chain, seen: Sighting?, group: Change) {
  require is_steady(chain) and group.after == group.before
  require is_quiet(chain.last_seen, chain.last_regular, seen)

  spec next = chain.next(seen, group)
  claim is_steady(next)
  claim if next.is_estimate or seen?.is_regular == true { is_100(next.level) }

  if seen is some(now) and chain.last_regular is some(regular) and now.version == regular.version {
    changes_add_up(
      chain.last_seen_level, next.level, regular.price, chain.last_seen.price, now.price,
    )
  }
}

proof fn changes_add_up(from: Level, to: Level, base: Price, then: Price, now: Price) {
  require is_level_of(from, then, base)
  require has_changed(from, to, now.cents * then.size.units, then.cents * now.size.units)
  claim is_level_of(to, now, base)
  claim if has_same_unit_price(now, base) { is_100(to) }

  // The first claim, with both sides multiplied by what the two changes have in common.
  spec common = from.denominator.value() * then.cents
  prove common * (to.numerator.value() * base.cents * now.size.units)
    == common * (100 * to.denominator.value() * now.cents * base.size.units)
}
