pub fn at(x: Int, y: Int) -> Spot { Spot { x, y } }

test "sight runs along a street, and stops at corners and gaps" {
  streets = [
    Street.between(at(80, 0), at(0, 0)),
    Street.between(at(80, 0), at(80, 40)),
    Street.between(at(120, 0), at(160, 0)),
  ]

  expect are_in_sight(streets, at(3, 0), at(80, 0))
  expect are_in_sight(streets, at(80, 0), at(80, 40))
  expect are_in_sight(streets, at(75, 0), at(80, 40))
  expect not are_in_sight(streets, at(74, 0), at(80, 40))
  expect not are_in_sight(streets, at(80, 0), at(120, 0))
}

test "streets meet where they cross or touch" {
  high_street = Street.between(at(0, 40), at(80, 40))
  expect high_street.meets(Street.between(at(40, 0), at(40, 80)))
  expect high_street.meets(Street.between(at(80, 40), at(80, 80)))
  expect not high_street.meets(Street.between(at(0, 0), at(80, 0)))
  expect not high_street.meets(Street.between(at(81, 0), at(81, 80)))
}
