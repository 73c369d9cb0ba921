fn is_near(change: Change, expected: F64) -> Bool {
  (F64(change.after) / F64(change.before) / expected - 1.0).abs() < 1e-12
}

fn percent(level: Term) -> Change { Change { after: level, before: 100 } }

test "a change is in the price of one unit" {
  then = Price { cents: 400, size: 500 }
  expect is_near(unit_price_change(then, Price { cents: 400, size: 400 }), 1.25)
  expect is_near(unit_price_change(then, Price { cents: 300, size: 500 }), 0.75)
  expect is_near(unit_price_change(then, Price { cents: 800, size: 1_000 }), 1.0)
}

test "changes are compared exactly, even where floats would tie" {
  huge = Change { after: max_term, before: max_term - 1 }
  expect no_change.is_below(huge) and not huge.is_below(no_change)
  expect not no_change.is_below(percent(100)) and not percent(100).is_below(no_change)
}

test "one change followed by another is their product" (first: Change, later: Change) {
  product = F64(first.after) / F64(first.before) * F64(later.after) / F64(later.before)
  both = first.followed_by(later)
  if 1e-5 < product < 1e5 { expect is_near(both, product) }
  if product > 1e5 { expect both.after / both.before >= 99_999 }
  if product < 1e-5 { expect both.before / both.after >= 99_999 }
}

test "a change that's undone leaves exactly none" (change: Change) {
  both = change.followed_by(Change { after: change.before, before: change.after })
  expect both.after == both.before
}

test "changes beyond the widest stay the widest" {
  for widest in [Change { after: max_term, before: 1 }, Change { after: 1, before: max_term }] {
    expect is_near(widest.followed_by(widest), F64(widest.after) / F64(widest.before))
  }
}

test "the mean is geometric" {
  expect is_near(mean_change([percent(200), percent(50)]), 1.0)
  expect is_near(mean_change([percent(100), percent(121)]), 1.1)
  expect is_near(mean_change([percent(100), percent(81)]), 0.9)
}

test "steady prices, or none, have a mean of exactly no change" {
  for mean in [mean_change([]), mean_change([percent(100), no_change])] {
    expect mean.after == mean.before
  }
}

test "the widest changes have a mean" {
  rise = Change { after: max_term, before: 1 }
  fall = Change { after: 1, before: max_term }
  expect mean_change(List.filled(2_000, rise)) == rise
  expect mean_change(List.filled(2_000, fall)) == fall
}

test "a mean has a value for any changes" (changes: List<Change>) { _ = mean_change(changes) }
