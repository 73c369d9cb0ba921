// Links a product's months into one index, across gaps and replacements.
import big { Integer }
import ./prices { Change, Price }

// A value of the index, as an exact fraction, so that no rounding builds up from month to month.
pub type Level { numerator: Integer, denominator: Integer }
  claim @numerator.value() > 0 and @denominator.value() > 0

fn Level.times(self, change: Change) -> Level {
  Level {
    numerator: @numerator.mul_int(change.after),
    denominator: @denominator.mul_int(change.before),
  }
}

// Rounds to four places, as in 104.1667.
pub fn Level.rounded(self) -> Text {
  units = @numerator.mul_int(10_000).div_rounded(@denominator, :half_even)
    else panic("a denominator is positive")
  digits = units.decimal().pad_start(5, '0')
  "{digits.first_bytes(digits.size - 4)}.{digits.last_bytes(4)}"
}

// A price, and which version of the product had it.
pub data Sighting { version: Size, price: Price }

// A series, as far as some month.
pub type Chain {
  pub readonly level: Level,
  pub readonly is_estimate: Bool,
  last_seen: Sighting,
  last_seen_level: Level,
}

pub fn Chain.start(first: Sighting) -> Chain {
  level = Level { numerator: Integer.from_int(100), denominator: Integer.from_int(1) }
  Chain { level, is_estimate: false, last_seen: first, last_seen_level: level }
}

// Adds a month, in which similar products moved by `group`.
pub fn Chain.next(self, seen: Sighting?, group: Change) -> Chain {
  now = seen else return Chain { ..self, level: @level.times(group), is_estimate: true }

  // A replacement has no earlier price, so it joins at the level that a gap would have had. Any
  // other price is compared with the last real one, so no estimate in between has a lasting effect.
  is_replacement = now.version != @last_seen.version
  level = if is_replacement {
    @level.times(group)
  } else {
    @last_seen_level.times(prices.unit_price_change(@last_seen.price, now.price))
  }

  Chain { level, is_estimate: is_replacement, last_seen: now, last_seen_level: level }
}
