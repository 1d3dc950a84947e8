fn order_of(prices: [u8]) -> PriceOrder {
  var order = PriceOrder.new()
  for at, price in prices {
    order.add(price % 8, Search { id: "{at}", person: "ann", area: "oak", low: 0, high: 9 })
  }

  order
}

test "two runs are compared by their searches, and not their prices" (ours: [u8], theirs: [u8]) {
  expect order_of(ours).between(1, 3).is_no_longer_than(order_of(theirs).between(4, 6))
    == (ours.count(price => 1 <= price % 8 <= 3) <= theirs.count(price => 4 <= price % 8 <= 6))
}
