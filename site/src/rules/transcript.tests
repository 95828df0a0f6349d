import ./hold { Hold }
import ./show { Show }

test "a transcript is always the end of his moves, with each named step in its place" {
  var show = Show(), all = Events {}, transcript = Transcript()
  for frame in 0..1500 {
    if frame % 25 == 0 { _ = show.tap(:thump) }
    events = show.advance(Hold {}, 16)
    all.add(events)
    transcript.record(events)

    written = transcript.entries.flat_map(entry => entry.moves)
    expect written == all.moves[all.moves.size - written.size..]
    named = transcript.entries.filter_map(entry => (try entry.step, entry.moves))
    expect named == all.calls[all.calls.size - named.size..].map(call => (call.step, call.moves))
  }

  // A full transcript is up to three entries shorter just after it has gathered a step.
  expect 45 <= transcript.entries.size <= 48
  expect transcript.entries.any(entry => entry.step is not none)
}
