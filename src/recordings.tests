import ./samples { place_of }

const three_in_two = Rule { copies: 3, buildings: 2 }

test "a rule asks for both copies and buildings" {
  expect three_in_two.is_met_by([place_of(0, 0), place_of(1, 0), place_of(2, 1)])
  expect not three_in_two.is_met_by([place_of(0, 0), place_of(1, 0), place_of(2, 0)])
  expect not three_in_two.is_met_by([place_of(0, 0), place_of(2, 1)])
  expect not three_in_two.is_met_by([])
}

test "a drive that's listed twice is one copy" {
  expect not three_in_two.is_met_by([place_of(0, 0), place_of(2, 1), place_of(0, 0)])
}
