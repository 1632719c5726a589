test "water is moved, let in and let out" {
  var ledger = Ledger([10, 0, 5])
  ledger.move(0, 1, 4)
  ledger.admit(:leak, 2, 3)
  ledger.admit(:opening, 0, -1)
  expect ledger.held == [5, 4, 8]
  expect (ledger.packed, ledger.through_leaks, ledger.through_opening) == (15, 3, -1)
}

test "a cell gives no more than it has" {
  var ledger = Ledger([3, 2])
  ledger.move(0, 1, 4)
  expect ledger.held == [0, 5]
  ledger.admit(:leak, 1, -6)
  expect ledger.held == [0, 0] and ledger.through_leaks == -5
}

test "each route carries 1,000 tonnes either way, and not a nanogram more" {
  (route, sign) = (each(Route.all), each(1, -1))
  var ledger = Ledger([2_000_000_000_000_000_000])
  ledger.admit(route, 0, sign * 1_000_000_000_000_000_000)
  expect ledger.admit(route, 0, sign) fails Flooded {}
  expect ledger.held == [(2 + sign) * 1_000_000_000_000_000_000]
}
