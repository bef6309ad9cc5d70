fn compared(proposed: [Int]) -> Pairs {
  compare_orders(proposed.map(n => Layer(n)), [7, 2, 9, 4].map(n => Layer(n)))
}

test "every pair of the site's layers is right, wrong or missed" {
  expect compared([7, 2, 9, 4]) == Pairs { right: 6 }
  expect compared([4, 9, 2, 7]) == Pairs { wrong: 6 }
  expect compared([2, 7, 4]) == Pairs { right: 2, wrong: 1, missed: 3 }
  expect compared([9]) == Pairs { missed: 6 }
}
