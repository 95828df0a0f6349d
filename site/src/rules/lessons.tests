import random
import ./show { Show }

fn is_shown(edit show: Show, step: Step) -> Bool {
  demonstration = Demonstration { routine: :one_step(step), start: show.dance.time }
  while demonstration.lesson_at(show.dance.time) is some(now) {
    if show.advance(now.hold, 16, pulse: now.pulse).calls.any(call => call.step == step) {
      return true
    }
  }

  false
}

test "each lesson brings out its step, whatever he was dancing before" {
  step = Step.all[each(0..Step.all.size)]
  for before in Step.all {
    for pause in [0, 5000] {
      var show = Show()
      earlier = lesson_for(before)
      _ = show.advance(earlier.hold, 2000, pulse: earlier.pulse)
      _ = show.advance(earlier.hold, pause)
      expect is_shown(edit show, step)
    }
  }
}

test "the whole dance has shuffles, rolls and kicks, and ends after 64 beats" {
  demonstration = Demonstration { routine: :whole_dance, start: 0 }
  var show = Show(), families = Set<steps.Family>(), beats = 0
  while demonstration.lesson_at(show.dance.time) is some(now) {
    events = show.advance(now.hold, 16, pulse: now.pulse)
    for call in events.calls { families.add(call.step.family) }
    beats += events.knocks.count(knock => knock.source is :hand(_))
  }

  expect families.size == 3 and beats == 64
}

test "a lesson runs over until its own step has been seen, but not for ever" {
  var demonstration = Demonstration { routine: :one_step(:slap_kick), start: 1000 }
  demonstration.notice(:heel_kick)
  expect demonstration.lesson_at(25999) is not none and demonstration.lesson_at(26000) is none
  demonstration.notice(:slap_kick)
  expect demonstration.lesson_at(9999) is not none and demonstration.lesson_at(10000) is none
}

// The steps that are named in five minutes of following a recipe by hand.
fn drummed_by_hand(recipe: Lesson, error: fn(Int) -> Int) -> List<Step> {
  var show = Show(), named = List<Step>()
  for beat in 1..=5 * recipe.pulse.tempo {
    due = 1000 + beat * recipe.pulse.period() + error(beat)
    named += show.advance(recipe.hold, due - show.dance.time).calls.map(call => call.step)
    _ = show.tap(recipe.pulse.finger)
  }

  named
}

test "drummed some 15 ms off the beat, these recipes bring their own step most often" {
  set_time_limit(240s)
  step = each(Step.cramp_roll, :slap_kick, :mule_kick)
  var dice = random.new(1)
  is_normal = each(true, false)
  errors = List.filled_by(1101, _ => if is_normal {
    (15.0 * dice.normal()).round().to_int_clamped()
  } else {
    dice.between(-15, 15)
  })

  named = drummed_by_hand(lesson_for(step), beat => errors[beat])
  own = named.count(danced => danced == step)
  expect own > 100
  for other in Step.all {
    expect other == step or named.count(danced => danced == other) < own
  }
}
