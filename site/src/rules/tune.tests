// Each note of the melody, as its pitch, delay and length.
fn sung(notes: [Note]) -> List<(Int, Int, Int)> {
  notes.filter(note => note.is_melody).map(note => (note.pitch, note.delay, note.length))
}

test "each tap brings the next beat, at the pace of the tapping" {
  var player = Accompanist()
  expect sung(player.follow(1000)) == [(67, 0, 480)]
  expect sung(player.follow(1600)) == [(67, 0, 200), (69, 200, 200), (71, 400, 200)]
  expect sung(player.follow(1900)) == [(69, 0, 300)]
}

test "a quick roll doesn't rush the tune, a rest holds its place, and a long one starts it over" {
  var player = Accompanist()
  opening = player.follow(0)
  expect player.follow(100).is_empty() and player.follow(200).is_empty()
  expect sung(player.follow(300)) == [(67, 0, 100), (69, 100, 100), (71, 200, 100)]
  expect sung(player.follow(3000)) == [(69, 0, 300)]
  expect player.follow(9000) == opening
}

test "the tune stays in G major, and comes round after 64 beats" {
  var player = Accompanist(), beats = List<List<Note>>()
  for i in 0..128 { beats.push(player.follow(480 * i)) }
  expect beats[..64] == beats[64..] and beats[..32] != beats[32..64]
  for notes in beats {
    expect notes.all(note => [7, 9, 11, 0, 2, 4, 6].has(note.pitch % 12))
  }
}

// The times of the taps that bring a beat.
fn beats_of(taps: [Int]) -> List<Int> {
  var player = Accompanist()
  taps.filter(time => not player.follow(time).is_empty())
}

test "an uneven hand at 220 bpm gets every beat, and a tap within 200 ms of a beat gets none" {
  uneven = List.filled_by(20, i => i / 2 * 550 + i % 2 * 250)
  expect beats_of(uneven) == uneven
  expect beats_of([0, 150, 300, 450, 600]) == [0, 300, 600]
  expect beats_of([0, 200]) == [0] and beats_of([0, 201]) == [0, 201]
}
