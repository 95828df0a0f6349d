import random
import ./contact { Part }
import ./geometry { Point }

pub fn pass(edit dance: Dance, hold: Hold, milliseconds: Int) -> List<Knock> {
  var knocks = List<Knock>()
  for _ in 0..milliseconds { knocks += dance.tick(hold) }
  knocks
}

pub fn settled(hold: Hold) -> Dance {
  var dance = Dance()
  _ = pass(edit dance, hold, 6000)
  dance
}

// The knocks that his feet make in answer to twenty steady taps.
fn answer_to(hold: Hold, tap: Tap) -> List<Knock> {
  var dance = settled(hold), knocks = List<Knock>()
  for _ in 0..20 {
    _ = dance.tap(tap)
    knocks += pass(edit dance, hold, 400)
  }

  knocks
}

fn count_of(knocks: [Knock], part: Part) -> Int {
  knocks.count(knock => knock.source is :foot(sole) and sole.part == part)
}

test "plain beats come back as a clatter from both heels and both toes" {
  knocks = answer_to(Hold {}, Tap.all[each(0..4)])
  expect knocks.size > 50
  for sole in contact.all { expect knocks.any(knock => knock.source == :foot(sole)) }
}

// The claims take a sole's speed from `Dance.approach`. This works it out from where things are.
test "each landing that an onlooker would see knocks once, as hard as it looked" {
  var dance = Dance(), before = dance, is_clear = [false; 4], all = List<Knock>()
  for time in 0..60000 {
    hold = if time < 40000 { Hold {} } else { Hold { height: -40, lean: -60 } }
    now = copy dance
    knocks = dance.tick(hold)
    for i, sole in contact.all {
      spot = now.doll.spot(sole)
      surface = now.plank.surface(spot.x)
      was_at = before.doll.spot(sole)
      speed = 1000.0 * (spot.y - was_at.y + before.plank.surface(was_at.x) - surface)
      has_landed = is_clear[i] and spot.y >= surface
      is_clear[i] = spot.y < surface - if is_clear[i] { 0.0 } else { 3.0 }

      own = knocks.filter(knock => knock.source == :foot(sole))
      expect own.size == if has_landed { 1 } else { 0 }
      for knock in own {
        expect knock.x == spot.x and knock.force.is_near(speed.clamp(130.0, 2250.0) / 2250.0, 1e-9)
      }
    }

    if time % 400 == 0 { _ = dance.tap(Tap.all[time / 400 % 4]) }
    all += knocks
    before = now
  }

  // The run has the knocks that are easiest to lose: faint ones, and two in one millisecond.
  expect all.any(knock => knock.force < 0.08) and all.any(knock => knock.force > 0.6)
  expect Set.of(all.map(knock => knock.time)).size < all.size
}

test "a foot that lands just as the plank is tapped still knocks, and as hard" {
  var dance = Dance(), untapped = Dance(), knocks = List<Knock>()
  while knocks.is_empty() {
    dance = copy untapped
    knocks = untapped.tick(Hold {})
  }

  _ = dance.tap(Tap.all[each(0..4)])
  expect dance.tick(Hold {}) == knocks
}

test "lifted clear of the plank, he makes no sound however hard it's thumped" {
  expect answer_to(Hold { height: each(85, 100), lean: each(-100, 0, 100) }, :thump).is_empty()
}

test "leaning back favors his heels, and leaning forward or rising favors his toes" {
  back = answer_to(Hold { height: -40, lean: -100 }, :tick)
  expect count_of(back, :heel) > count_of(back, :toe)
  for hold in [Hold { lean: 100 }, Hold { height: 40 }] {
    knocks = answer_to(hold, :tick)
    expect count_of(knocks, :toe) > 3 * count_of(knocks, :heel)
  }
}

test "left alone, he falls silent" {
  hold = Hold { height: each(-100, -30, 0, 20), lean: each(-100, 0, 100) }
  var dance = Dance()
  _ = dance.tap(:thump)
  _ = pass(edit dance, hold, 6000)
  expect pass(edit dance, hold, 3000).is_empty()
}

fn soles(dance: Dance) -> List<Point> { contact.all.map(sole => dance.doll.spot(sole)) }

test "five seconds after eight taps in any stance he's still and silent, until he's set down again" (
  hold: Hold,
  tap: Tap,
  pause: u8,
) {
  set_time_limit(120s)
  var dance = Dance()
  for _ in 0..8 {
    _ = pass(edit dance, hold, 200 + Int(pause))
    _ = dance.tap(tap)
  }

  _ = pass(edit dance, hold, 5000)
  places = soles(dance)
  expect pass(edit dance, hold, 3000).is_empty() and soles(dance) == places

  _ = pass(edit dance, Hold { height: 100 }, 1000)
  expect not pass(edit dance, Hold {}, 1000).is_empty()
}

test "his legs swing down and slow before he rests, so he's never frozen in mid kick" {
  hold = Hold { height: each(50, 100), lean: each(-100, 0, 100) }
  var dance = Dance()
  for _ in 0..8 {
    _ = dance.tap(:thump)
    _ = pass(edit dance, Hold {}, 400)
  }

  _ = pass(edit dance, hold, resting_after - 100)
  earlier = soles(dance)
  _ = pass(edit dance, hold, 1000)
  for i, spot in soles(dance) {
    expect (spot.x - earlier[i].x).hypot(spot.y - earlier[i].y) < 1.0
    expect spot.y > dance.doll.hips.y + 160.0
  }
}

test "played as seldom as every three seconds, he's as lively as if he never settled" (
  hold: Hold,
  tap: Tap,
) {
  set_time_limit(120s)
  var dance = Dance(), tireless = Dance()
  for time in 0..9000 {
    if time % 6000 == 0 { expect dance.tap(tap) == tireless.tap(tap) }
    held = if time < 3000 {
      hold
    } else {
      hold.nudged(if hold.height > 0 { -1 } else { 1 }, 0)
    }

    tireless.last_played = time
    expect dance.tick(held) == tireless.tick(held)
  }

  expect dance.doll == tireless.doll
}

fn expect_in_place(dance: Dance) {
  expect 500.0 < dance.doll.hips.x < 800.0 and 150.0 < dance.doll.hips.y < 450.0
  for sole in contact.all {
    spot = dance.doll.spot(sole)

    // The plank is drawn 14 thick.
    expect spot.y < dance.plank.surface(spot.x) + 14.0
  }
}

test "however he's played, he stays on his stick and above the plank" (
  moves: List<(Hold, Tap?, u8)>,
) {
  var dance = Dance()
  for (hold, tap, pause) in moves {
    if tap is some(finger) { _ = dance.tap(finger) }
    for _ in 0..pause {
      _ = dance.tick(hold)
      expect_in_place(dance)
    }
  }
}

// With this seed, a foot once went right through the plank.
test "he stays in place through three minutes of being flung about" {
  var dance = Dance(), dice = random.new(2)
  for _ in 0..1600 {
    hold = Hold { height: dice.between(-100, 100), lean: dice.between(-100, 100) }
    _ = dance.tap(Tap.all[dice.below(4)])
    for _ in 0..dice.below(250) {
      _ = dance.tick(hold)
      expect_in_place(dance)
    }
  }
}
