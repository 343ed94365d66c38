import ./helpers { day }

test "each balance is counted at one age, without its disputed part" {
  balances = [
    (-1, 1),
    (0, 2),
    (1, 4),
    (30, 8),
    (31, 16),
    (60, 32),
    (61, 64),
    (90, 128),
    (91, 256),
  ].map(((late, cents)) => Balance {
    invoice: "A",
    due: day(-late),
    payable: Total.units(cents),
    disputed: 1,
  })

  expect Age.all.map(each_age => total_at(each_age, balances, day(0)).units)
    == [3, 12, 48, 192, 256]
  expect total_disputed(balances) == 9
}
