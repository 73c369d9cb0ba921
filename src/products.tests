import ./fieldwork { nth_month }

// The groups that a product is moved to before a month closes.
type Groups = List<u8> where it.size <= 4
type Months = List<Groups> where it.size <= 8

test "each month has the group that the product was in when it closed" (months: Months) {
  var product = Product { shop: "shop", group: "first", descriptions: ["Chai"] }
  var closed_in = List<Text>()
  for number, groups in months {
    last_closed = if number == 0 { none } else { some(nth_month(number - 1)) }
    for group in groups { product.move_to("{group}", last_closed) }
    closed_in.push(product.group)
    for at, group in closed_in { expect product.group_in(nth_month(at)) == group }

    // Its row grows with the months, and not with the moves.
    expect product.earlier_groups.size <= number
  }
}
