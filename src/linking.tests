import ./figures { figure }
import ./prices { Cents, no_change, PackageSize, Term }

fn sighting(cents: Cents, size: PackageSize = 500, version: Size = 0) -> Sighting {
  Sighting { version, price: Price { cents, size }, is_regular: true }
}

// Starts at 400 cents for 500 units, while the group goes to `percent` of itself every month.
fn series(percent: Term, months: [Sighting?]) -> Text {
  var chain = Chain.start(sighting(400))
  var levels = List<Text>()
  for month in months {
    chain = chain.next(month, Change { after: percent, before: 100 })
    levels.push(figure(chain.level.rounded(), chain.is_estimate))
  }

  levels.join(" ")
}

test "the index follows the unit price, whatever the group does" {
  months: List<Sighting?> = [sighting(400, 400), sighting(800, 1_000), sighting(400, 300)]
  expect series(each(90, 110), months) == "125 100 166.6667"
}

test "a gap moves with the group, and leaves no trace once the product is back" {
  expect series(110, [none, none, sighting(404)]) == "110e 121e 101"
}

test "a replacement joins where the estimates left off, and then moves by its own price" {
  months: List<Sighting?> = [
    none,
    sighting(9_000, 20, 1),
    sighting(9_000, 20, 1),
    sighting(4_500, 20, 1),
  ]
  expect series(100, months) == "100e 100e 100 50"
  expect series(110, months) == "110e 121e 121 60.5"
}

test "a level is written with four places, and a tie goes to the even one" {
  (after, before, written) = each(
    (1, 1_000, "0.1000"),
    (1, 100, "1.0000"),
    (1, 3, "33.3333"),
    (1, 2_000_000, "0.0000"),
    (3, 2_000_000, "0.0002"),
    (1_999_999, 2_000_000, "100.0000"),
  )
  expect Chain.start(sighting(400)).next(none, Change { after, before }).level.rounded() == written
}

test "a level is never too large or too small to go on from" {
  (cheapest, dearest) = (sighting(1, 1_000_000), sighting(1_000_000_000, 0.001))
  expect series(100, [cheapest, dearest, sighting(400)]) == "0.0001 125000000000000 100"

  var chain = Chain.start(sighting(400))
  for _ in 0..20 {
    chain = chain.next(none, Change { after: prices.max_term, before: 1 })
  }

  expect chain.next(none, no_change).level.rounded() == "1{"0".repeat(362)}.0000"
}
