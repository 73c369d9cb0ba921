import ./prices { max_term, Term }

fn ratio(after: Term, before: Term) -> Ratio { Ratio.of(Change { after, before }) }

test "an index is written with four places, and a tie goes to the even one" {
  (after, before, written) =
    each((1, 1, "100.0000"), (2, 3, "66.6667"), (1, 2_000_000, "0.0000"), (3, 2_000_000, "0.0002"))
  expect ratio(after, before).as_index() == written
}

test "a change is in percent, and one that rounds to nothing has no sign" {
  (now, written) = each(
    (220_000_000, "10.0000"),
    (194_000_000, "-3.0000"),
    (199_999_000, "-0.0005"),
    (199_999_999, "0.0000"),
  )
  expect ratio(now, 7).change_since(ratio(200_000_000, 7)) == written
}

test "a ratio is never too large or too small to go on from" {
  var large = Ratio.one(), small = Ratio.one()
  for _ in 0..20 {
    large = large.times(ratio(max_term, 1))
    small = small.times(ratio(1, max_term))
  }

  expect large.as_index() == "1{"0".repeat(362)}.0000"
  expect small.as_index() == "0.0000"
  expect small.times(ratio(11, 10)).change_since(small) == "10.0000"
  expect small.times(large).as_index() == "100.0000"
}

test "cutting the terms short keeps 35 digits of the exact product" (changes: List<Change>) {
  var product = Ratio.one(), after = Integer.from_int(1), before = Integer.from_int(1)
  for change in changes {
    product = product.times(Ratio.of(change))
    (after, before) = (after.mul_int(change.after), before.mul_int(change.before))
  }

  exact = after.mul(product.before)
  error = product.after.mul(before).sub(exact).abs()
  expect error.mul(Integer.from_int(10).pow(35)).compare(exact) < 0
  expect min(product.after.magnitude.bit_length(), product.before.magnitude.bit_length()) <= 128
}

test "a weighted mean is arithmetic, however far apart its ratios are" {
  var mean = WeightedMean()
  mean.add(ratio(11, 10), 600)
  mean.add(ratio(1, max_term).times(ratio(1, max_term)), 300)
  mean.add(ratio(1, 3), 100)
  expect mean.value.as_index() == "69.3333"
}
