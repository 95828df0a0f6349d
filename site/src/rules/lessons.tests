import ./show { Show }

fn is_shown(edit show: Show, step: Step) -> Bool {
  demonstration = Demonstration { number: :one_step(step), start: show.dance.time }
  while demonstration.lesson_at(show.dance.time) is some(now) {
    if show.advance(now.hold, 16, pulse: now.pulse).calls.any(call => call.step == step) {
      return true
    }
  }

  false
}

test "each lesson brings out its step, whatever he was dancing before" {
  step = Step.all[each(0..Step.all.size)]
  for before in Step.all {
    for pause in [0, 5000] {
      var show = Show()
      earlier = lesson_for(before)
      _ = show.advance(earlier.hold, 2000, pulse: earlier.pulse)
      _ = show.advance(earlier.hold, pause)
      expect is_shown(edit show, step)
    }
  }
}

test "the whole dance has shuffles, rolls and kicks, and ends after 64 beats" {
  demonstration = Demonstration { number: :whole_dance, start: 0 }
  var show = Show(), families = Set<steps.Family>(), beats = 0
  while demonstration.lesson_at(show.dance.time) is some(now) {
    events = show.advance(now.hold, 16, pulse: now.pulse)
    for call in events.calls { families.add(call.step.family) }
    beats += events.knocks.count(knock => knock.source is :hand(_))
  }

  expect families.size == 3 and beats == 64
}

test "a lesson runs over until its own step has been seen, but not for ever" {
  var demonstration = Demonstration { number: :one_step(:slap_kick), start: 1000 }
  demonstration.notice(:heel_kick)
  expect demonstration.lesson_at(25999) is not none and demonstration.lesson_at(26000) is none
  demonstration.notice(:slap_kick)
  expect demonstration.lesson_at(9999) is not none and demonstration.lesson_at(10000) is none
}
