// Finger 1 lands at (0, 0), and finger 2 lands 100 pixels to its right.
fn two_fingers(first_slides: F64 = 0.0) -> Hand {
  var hand = Hand()
  hand.land(1, Pixel { x: 0.0, y: first_slides }, 0.0)
  hand.move(1, Pixel { x: 0.0, y: 0.0 })
  hand.land(2, Pixel { x: 100.0, y: 0.0 }, 0.0)
  hand
}

test "a lone finger is left to the browser, even after another with its number had company" {
  var hand = two_fingers()
  expect hand.lift(1, 90.0)
  hand.cancel(2)
  expect not hand.lift(2, 90.0)
  hand.land(1, Pixel { x: 0.0, y: 0.0 }, 100.0)
  expect not hand.lift(1, 190.0)
}

test "a finger that holds still taps, however long it stays, unless another pinches with it" {
  (x, y, is_tap) =
    each((130.0, 0.0, true), (131.0, 0.0, false), (69.0, 0.0, false), (100.0, 60.0, true))

  var hand = two_fingers()
  hand.move(2, Pixel { x, y })
  hand.move(2, Pixel { x: 100.0, y: 0.0 })
  expect not hand.lift(2, 50.0)
  expect hand.lift(1, each(90.0, 9000.0)) == is_tap
}

test "beside a drag that's under way, a quick finger taps and one that stays is pinching" {
  (ms, is_tap) = each((499.0, true), (500.0, false))
  var hand = two_fingers(first_slides: 40.0)
  hand.move(1, Pixel { x: -80.0, y: 0.0 })
  expect hand.lift(2, ms) == is_tap
}
