import math { pi }

test "a quarter turn clockwise from straight down points left" {
  left = down.turned(pi / 2.0)
  expect left.x.is_near(-1.0, 1e-12) and left.y.is_near(0.0, 1e-12)
  expect down.angle_to(left).is_near(pi / 2.0, 1e-12)
  expect left.angle_to(down).is_near(-pi / 2.0, 1e-12)

  // What was below the pin is now to its left, and what was to its right is now below it.
  spot = left.carry(point(3.0, 10.0))
  expect spot.x.is_near(-10.0, 1e-9) and spot.y.is_near(3.0, 1e-9)
}

test "no angle spoils a direction" (angles: List<F64>) {
  var direction = down
  for angle in angles + [F64.nan(), F64.infinity()] { direction = direction.turned(angle) }
  expect direction.x.hypot(direction.y).is_near(1.0, 1e-12)
}
