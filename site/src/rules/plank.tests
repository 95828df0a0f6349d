import ./geometry { point }

fn left_heel(x: F64, y: F64, speed: F64) -> Approach {
  Approach { contact: Contact { side: :left, part: :heel }, spot: point(x, y), speed }
}

// The lowest and the highest that the tip goes in the two seconds after a tap.
fn swing_of(tap: Tap) -> (F64, F64) {
  var plank = Plank(), lowest = 0.0, highest = 0.0
  _ = plank.tap(tap, 0)
  for _ in 0..2000 {
    plank.spring(0.001)
    lowest = max(lowest, plank.bend)
    highest = min(highest, plank.bend)
  }

  expect plank.bend.abs() < 0.1
  (lowest, highest)
}

test "a tap sends the plank down, and it springs back above its rest and settles" {
  (lowest, highest) = swing_of(each(Tap.tick, Tap.pat, Tap.rap, Tap.thump))
  expect lowest > 20.0 and highest < -12.0
}

test "each finger bends the plank further than the one before" {
  i = each(1..4)
  expect swing_of(Tap.all[i]).0 > swing_of(Tap.all[i - 1]).0
}

test "the plank bends most at its tip, and not at all under the clamp" {
  plank = Plank { bend: 32.0 }
  expect [0.0, 150.0, 530.0, 910.0].map(x => plank.surface(x)) == [520.0, 520.0, 530.0, 552.0]
}

test "no roll of taps bends the plank to the floor" (roll: List<(Tap, u8)>) {
  var plank = Plank()
  for (tap, pause) in roll {
    _ = plank.tap(tap, 0)
    for _ in 0..pause {
      plank.spring(0.001)
      expect plank.bend.abs() < 70.0
    }
  }
}

test "a landing knocks once, and not again until the sole has lifted clear" {
  plank = Plank()
  var is_lifted = true
  expect plank.meet(left_heel(600.0, 519.0, 900.0), edit is_lifted, 0) is none
  knock = plank.meet(left_heel(600.0, 520.0, 900.0), edit is_lifted, 1)
  expect knock?.x == 600.0 and knock?.force == 0.4

  expect plank.meet(left_heel(600.0, 518.0, 900.0), edit is_lifted, 2) is none
  expect plank.meet(left_heel(600.0, 520.0, 900.0), edit is_lifted, 3) is none
  expect plank.meet(left_heel(600.0, 516.0, 900.0), edit is_lifted, 4) is none
  expect plank.meet(left_heel(600.0, 520.0, 9000.0), edit is_lifted, 5)?.force == 1.0
}

test "a sole that settles gently makes the faintest knock" {
  var is_lifted = true
  knock = Plank().meet(left_heel(600.0, 521.0, each(0.0, 20.0, 130.0)), edit is_lifted, 0)
  expect knock?.force == 130.0 / 2250.0
}

test "a sole that comes down past the tip makes no knock" {
  var is_lifted = true
  expect Plank().meet(left_heel(911.0, 521.0, 900.0), edit is_lifted, 0) is none
}
