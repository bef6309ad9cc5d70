// 1 lies on both 2 and 3, which never meet, and only 2 has been followed further down.
fn chain_between(top: Int, bottom: Int) -> List<Int>? {
  contacts = [(4, 5), (1, 2), (1, 3), (2, 4)].map(((upper, lower)) => {
    Contact { upper: Layer(upper), lower: Layer(lower) }
  })

  (try Layering(contacts).chain(Layer(top), Layer(bottom))).map(layer => Int(layer))
}

test "contacts join up, in whatever order they were found" {
  expect chain_between(1, 5) == [1, 2, 4, 5]
  expect chain_between(3, 3) == [3]
}

test "no chain goes up, sideways or to an unknown layer" {
  expect chain_between(5, 1) is none
  expect chain_between(3, each(2, 4)) is none
  expect chain_between(1, 9) is none
}
