import math { pi }
import ./geometry { down }

fn is_at(found: Point, x: F64, y: F64) -> Bool {
  found.x.is_near(x, 1e-9) and found.y.is_near(y, 1e-9)
}

test "a raised knee carries the shin and the foot with it" {
  raised = leg(down, :left, Pose { upper: down.turned(-pi / 2.0), lower: down, tip: down })
  expect is_at(raised.upper.pin, 13.0, 0.0)
  expect is_at(raised.lower.pin, 97.0, 0.0)
  expect is_at(raised.tip.pin, 97.0, 84.0)
  expect is_at(raised.tip.at(point(40.0, 20.0)), 137.0, 104.0)
}

test "the shoulders turn with the body" {
  face_down = down.turned(pi / 2.0)
  hanging = arm(face_down, :right, Pose { upper: down, lower: down, tip: down })
  expect is_at(hanging.upper.pin, 104.0, -17.0)
  expect is_at(hanging.tip.pin, 104.0, 95.0)
}
