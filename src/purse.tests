fn purse_of(shares: [(Size, Amount)]) -> Purse {
  var purse = Purse.new()
  for (payment, amount) in shares { purse.add(Share { payment, amount }) }
  purse
}

test "money is kept in the order it was paid, however it's added" {
  purse = purse_of([(2, 5), (0, 10), (2, 1)])
  expect purse.shares == [Share { payment: 0, amount: 10 }, Share { payment: 2, amount: 6 }]
  expect purse.total == 16
}

test "the latest money is taken first, and a share is split to the cent" {
  var purse = purse_of([(0, 10), (1, 20), (2, 30)])
  expect purse.take_beyond(60) == Purse.new()
  taken = purse.take_beyond(10.01)
  expect taken == purse_of([(1, 19.99), (2, 30)])
  expect purse == purse_of([(0, 10), (1, 0.01)])
  purse.add_all(taken)
  expect purse == purse_of([(0, 10), (1, 20), (2, 30)])
}

test "one payment's money can be taken out" {
  var purse = purse_of([(0, 10), (1, 20), (2, 30)])
  expect purse.take_from(payment => payment == 1) == purse_of([(1, 20)])
  expect purse == purse_of([(0, 10), (2, 30)])
}
