// The arithmetic of an index. A ratio of 1 is an index of 100.
import big { Integer }
import ./digits
import ./prices { Change }

// A positive fraction of any size. The exact sum of a thousand groups would run to millions of
// digits, so the terms are cut short. A float would do that too, but could overflow.
pub type Ratio { after: Integer, before: Integer }
  claim @after.value() > 0 and @before.value() > 0

// That's 38 digits, where a group's mean is good to 16.
const kept_bits = 128

fn shortened(after: Integer, before: Integer) -> Ratio {
  proved require after.value() > 0 and before.value() > 0
  claim if after.value() == before.value() { result.is_one() }

  bits = min(after.magnitude.bit_length(), before.magnitude.bit_length())
  spare = max(bits - kept_bits, 0)
  Ratio { after: without_low_bits(after, spare), before: without_low_bits(before, spare) }
}

fn without_low_bits(term: Integer, count: Size) -> Integer {
  proved require term.value() > 0 and count < big.bit_size(term.value())
  claim result.value() == term.value() / big.power(2, count) and result.value() > 0

  proof bit_size_bounds(term.value(), count)
  term.magnitude.shr(count).to_integer()
}

proof fn bit_size_bounds(number: Int, count: Int) {
  require 0 <= count < big.bit_size(number)
  claim big.power(2, count) <= number

  if count > 0 { bit_size_bounds(number / 2, count - 1) }
}

pub spec fn Ratio.is_one(self) -> Bool { @after.value() == @before.value() }

pub fn Ratio.of(change: Change) -> Ratio {
  claim result.is_one() == (change.after == change.before)

  Ratio { after: Integer.from_int(change.after), before: Integer.from_int(change.before) }
}

pub fn Ratio.one() -> Ratio { Ratio.of(prices.no_change) }

pub fn Ratio.times(self, other: Ratio) -> Ratio {
  claim if @is_one() and other.is_one() { result.is_one() }

  shortened(@after.mul(other.after), @before.mul(other.before))
}

// Writes it to four places, as in 104.1667.
pub fn Ratio.as_index(self) -> Text { percent(@after, @before) }

// Writes the change since `earlier` in percent, as in -3.0000.
pub fn Ratio.change_since(self, earlier: Ratio) -> Text {
  (now, then) = (@after.mul(earlier.before), earlier.after.mul(@before))
  percent(now.sub(then), then)
}

fn percent(part: Integer, whole: Integer) -> Text {
  ten_thousandths =
    part.mul_int(1_000_000).div_rounded(whole, :half_even) else panic("a term is positive")
  digits.four_places(ten_thousandths)
}

// The weighted arithmetic mean of the ratios that have been added, or 1 if there are none.
pub type WeightedMean { pub readonly value: Ratio, weight: Integer }
  claim @weight.value() >= 0

pub fn WeightedMean.new() -> WeightedMean {
  WeightedMean { value: Ratio.one(), weight: Integer.from_int(0) }
}

pub fn WeightedMean.add(edit self, ratio: Ratio, weight: Int) {
  require weight > 0
  claim if (old @value).is_one() and ratio.is_one() { @value.is_one() }

  so_far = @value.after.mul(ratio.before).mul(@weight)
  added = ratio.after.mul(@value.before).mul_int(weight)
  total = @weight.add_int(weight)
  @value = shortened(so_far.add(added), @value.before.mul(ratio.before).mul(total))
  @weight = total
}
