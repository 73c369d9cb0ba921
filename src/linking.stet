// Links a product's months into one index, across gaps and replacements.
import big { Integer }
import ./prices { Change, Price }

// A value of the index, as an exact fraction, so that no rounding builds up from month to month.
pub type Level { numerator: Integer, denominator: Integer }
  claim @numerator.value() > 0 and @denominator.value() > 0

fn Level.times(self, change: Change) -> Level {
  claim result.numerator.value() == @numerator.value() * change.after
  claim result.denominator.value() == @denominator.value() * change.before

  Level {
    numerator: @numerator.mul_int(change.after),
    denominator: @denominator.mul_int(change.before),
  }
}

fn Level.ten_thousandths(self) -> Integer {
  // It's off by at most a half.
  claim 2 * (result.value() * @denominator.value() - 10_000 * @numerator.value()).abs()
    <= @denominator.value()

  @numerator.mul_int(10_000).div_rounded(@denominator, :half_even)
    else panic("a denominator is positive")
}

// Rounds to four places, as in 104.1667.
pub fn Level.rounded(self) -> Text {
  digits = @ten_thousandths().decimal().pad_start(5, '0')
  "{digits.first_bytes(digits.size - 4)}.{digits.last_bytes(4)}"
}

// A price, and which version of the product had it.
pub data Sighting { version: Size, price: Price }

// A series, as far as some month.
pub type Chain {
  pub readonly level: Level,
  pub readonly is_estimate: Bool,
  pub readonly last_seen: Sighting,
  pub readonly last_seen_level: Level,
}

pub fn Chain.start(first: Sighting) -> Chain {
  claim not result.is_estimate and is_100(result.level)
  claim result.last_seen == first and result.last_seen_level == result.level

  level = Level { numerator: Integer.from_int(100), denominator: Integer.from_int(1) }
  Chain { level, is_estimate: false, last_seen: first, last_seen_level: level }
}

// Adds a month, in which similar products moved by `group`.
pub fn Chain.next(self, seen: Sighting?, group: Change) -> Chain {
  claim result.is_estimate == not (seen is some(now) and now.version == @last_seen.version)
  claim if result.is_estimate { has_moved(@level, result.level, group.after, group.before) }
  claim if seen is some(now) {
    result.last_seen == now and result.last_seen_level == result.level
  }

  claim if seen is none {
    result.last_seen == @last_seen and result.last_seen_level == @last_seen_level
  }

  claim if seen is some(now) and not result.is_estimate {
    has_moved(
      @last_seen_level,
      result.level,
      now.price.cents * @last_seen.price.size.units,
      @last_seen.price.cents * now.price.size.units,
    )
  }

  now = seen else return Chain { ..self, level: @level.times(group), is_estimate: true }

  // A replacement has no earlier price, so it joins at the level that a gap would have had. Any
  // other price is compared with the last real one, so no estimate in between has a lasting effect.
  is_replacement = now.version != @last_seen.version
  level = if is_replacement {
    @level.times(group)
  } else {
    @last_seen_level.times(prices.unit_price_change(@last_seen.price, now.price))
  }

  Chain { level, is_estimate: is_replacement, last_seen: now, last_seen_level: level }
}

// ## What's proved of any series
// A chain here may have any history, and the groups may move in any way.

// Whether `to` is `from` times `after / before`.
pub spec fn has_moved(from: Level, to: Level, after: Int, before: Int) -> Bool {
  to.numerator.value() * from.denominator.value() * before
    == from.numerator.value() * to.denominator.value() * after
}

pub spec fn is_100(level: Level) -> Bool {
  level.numerator.value() == 100 * level.denominator.value()
}

spec fn is_above(high: Level, low: Level) -> Bool {
  high.numerator.value() * low.denominator.value()
    > low.numerator.value() * high.denominator.value()
}

pub proof fn index_follows_unit_price(
  chain: Chain,
  then: Sighting,
  now: Sighting,
  group: Change,
  later_group: Change,
) {
  require now.version == then.version
  claim has_moved(
    chain.next(then, group).level,
    chain.next(then, group).next(now, later_group).level,
    now.price.cents * then.price.size.units,
    then.price.cents * now.price.size.units,
  )
}

pub proof fn smaller_package_is_a_rise(
  chain: Chain,
  then: Sighting,
  now: Sighting,
  group: Change,
  later_group: Change,
) {
  require now.version == then.version
  require now.price.cents == then.price.cents and now.price.size < then.price.size
  claim is_above(
    chain.next(then, group).next(now, later_group).level,
    chain.next(then, group).level,
  )

  a_larger_term_raises(
    chain.next(then, group).level,
    chain.next(then, group).next(now, later_group).level,
    now.price.cents * then.price.size.units,
    then.price.cents * now.price.size.units,
  )
}

proof fn a_larger_term_raises(from: Level, to: Level, after: Int, before: Int) {
  require has_moved(from, to, after, before) and after > before > 0
  claim is_above(to, from)
}

pub proof fn a_switch_is_no_change(
  chain: Chain,
  replacement: Sighting,
  group: Change,
  later_group: Change,
) {
  require replacement.version != chain.last_seen.version

  // Whatever it costs, the index is where it would have been with no replacement at all.
  claim has_moved(chain.next(none, group).level, chain.next(replacement, group).level, 1, 1)
  claim if group.after == group.before {
    has_moved(chain.level, chain.next(replacement, group).level, 1, 1)
  }

  // Nor does its price catch up with the index a month later.
  claim has_moved(
    chain.next(replacement, group).level,
    chain.next(replacement, group).next(replacement, later_group).level,
    1,
    1,
  )
}
