fn holding(stores: [Store]) -> StoreBuffer {
  var buffer = StoreBuffer.new()
  for store in stores { buffer.add(store) }
  buffer
}

test "a word's latest store is pending until it lands" {
  buffer = holding([
    Store { address: 1, value: 5, lands_at: 10 },
    Store { address: 1, value: 6, lands_at: 11 },
    Store { address: 2, value: 7, lands_at: 12 },
  ])

  expect buffer.pending_value(1, each(3, 10)) == 6
  expect buffer.pending_value(1, 11) is none and buffer.pending_value(2, 11) == 7
  expect buffer.pending_value(0, 3) is none
}

test "just the stores that have landed are dropped, whether or not room is given back" {
  var buffer = holding(List.filled_by(100, n => Store { address: n, value: -n, lands_at: n + 1 }))
  now = each(0, 1, 50, 51, 99, 100)
  buffer.drop_landed(now)
  expect buffer.stores.size == 100 - now
  for n in now..100 { expect buffer.pending_value(n, now) == -n }
}

test "a buffer that has been cleared has nothing pending" {
  var buffer = holding([Store { address: 1, value: 5, lands_at: 10 }])
  buffer.clear()
  expect buffer.pending_value(1, 3) is none
}
