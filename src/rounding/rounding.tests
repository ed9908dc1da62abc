test "a run is only coarse if --decimals takes digits away" {
  fine = Rounding(100, each<DecimalCount?>(none, 4, 5, 17))
  expect (fine.unit, fine.is_coarse) == (10_000, false)

  coarse = Rounding(100, 3)
  expect (coarse.unit, coarse.is_coarse) == (1000, true)
}
