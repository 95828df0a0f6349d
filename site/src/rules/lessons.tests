import ./show { Show }

test "each lesson brings out its step, whatever he was dancing before" {
  step = Step.all[each(0..Step.all.size)]
  Lesson { hold, pulse } = lesson_for(step)
  for before in Step.all {
    for pause in [0, 5000] {
      var show = Show()
      earlier = lesson_for(before)
      _ = show.advance(earlier.hold, 2000, pulse: earlier.pulse)
      _ = show.advance(earlier.hold, pause)
      calls = show.advance(hold, lesson_milliseconds, pulse: pulse).calls
      expect calls.any(call => call.step == step)
    }
  }
}

test "the whole dance has shuffles, rolls and kicks, and ends after 64 beats" {
  demonstration = Demonstration { number: :whole_dance, start: 0 }
  var show = Show(), families = Set<steps.Family>(), beats = 0
  while demonstration.lesson_at(show.dance.time) is some(now) {
    events = show.advance(now.hold, 16, pulse: now.pulse)
    for call in events.calls { families.add(call.step.family) }
    beats += events.knocks.count(knock => knock.source is :hand(_))
  }

  expect families.size == 3 and beats == 64
}
