import ./prices { Cents, PackageSize }

// From 1,000 cents for 500 units.
fn to(
  cents: Cents,
  size: PackageSize = 500,
  was_on_sale: Bool = false,
  on_sale: Bool = false,
) -> Comparison {
  Comparison {
    then: Price { cents: 1_000, size: 500, on_sale: was_on_sale },
    now: Price { cents, size, on_sale },
    is_monthly: true,
  }
}

fn outliers(group: [Comparison]) -> List<Int> {
  usual = median_change(group)
  group
    .filter(comparison => is_outlier(comparison, usual))
    .map(comparison => Int(comparison.now.cents))
}

test "an outlier is more than a factor of 1.25 from the median" {
  expect outliers([to(1_251), to(1_250), to(1_000), to(800), to(799)]) == [1_251, 799]
}

test "a rise that the whole group shares isn't surprising, and a steady price then is" {
  expect outliers([to(1_500), to(1_000), to(1_520), to(1_490)]) == [1_000]
}

test "it's the unit price that counts" {
  expect outliers([to(1_001, size: 350), to(1_000), to(2_000, size: 1_000)]) == [1_001]
}

test "fewer than three changes are compared with no change" {
  expect outliers([]).is_empty() and outliers([to(1_100)]).is_empty()
  expect outliers([to(1_500), to(1_500)]) == [1_500, 1_500]
  expect outliers([to(1_500), to(1_500), to(1_500)]).is_empty()
}

test "a group that's split down the middle is all rechecked" {
  expect outliers([to(1_000), to(2_000), to(1_000), to(2_000)]).size == 4
}

test "a sale explains up to half off, and only in its own direction" {
  expect outliers([to(500, on_sale: true), to(499, on_sale: true), to(1_251, on_sale: true)])
    == [499, 1_251]
  ended = [to(2_000, was_on_sale: true), to(2_001, was_on_sale: true), to(799, was_on_sale: true)]
  expect outliers(ended) == [2_001, 799]
  expect outliers([to(799, was_on_sale: true, on_sale: true)]) == [799]
}

test "sales and changes over several months don't set the median" {
  expect outliers([to(600, on_sale: true), to(600, on_sale: true), to(1_000)]).is_empty()
  returned = Comparison { ..to(2_000), is_monthly: false }
  expect outliers([returned, returned, to(1_000)]) == [2_000, 2_000]
}

test "the order of the reports makes no difference" (group: List<Comparison>) {
  expect outliers(group) == outliers(group.reversed()).reversed()
}

test "it's a first price's unit price that counts, and the group's" {
  middle = middle_prices([
    Price { cents: 4_000, size: 5_000 },
    Price { cents: 100, size: 500 },
    Price { cents: 900, size: 100 },
  ])

  expect not is_first_outlier(Price { cents: 24_000, size: 10_000 }, 0, middle)
  expect is_first_outlier(Price { cents: 4_000, size: 1_666 }, 0, middle)
}
