// Each note of the melody, as its pitch, delay and length.
fn sung(notes: [Note]) -> List<(Int, Int, Int)> {
  notes.filter(note => note.is_melody).map(note => (note.pitch, note.delay, note.length))
}

test "each tap brings the next beat, at the pace of the tapping" {
  var player = Accompanist()
  expect sung(player.follow(1000)) == [(67, 0, 480)]
  expect sung(player.follow(1600)) == [(67, 0, 200), (69, 200, 200), (71, 400, 200)]
  expect sung(player.follow(1900)) == [(69, 0, 300)]
}

test "a quick roll doesn't rush the tune, a rest holds its place, and a long one starts it over" {
  var player = Accompanist()
  opening = player.follow(0)
  expect player.follow(100).is_empty() and player.follow(200).is_empty()
  expect sung(player.follow(300)) == [(67, 0, 100), (69, 100, 100), (71, 200, 100)]
  expect sung(player.follow(3000)) == [(69, 0, 300)]
  expect player.follow(9000) == opening
}

test "the tune stays in G major, and comes round after 64 beats" {
  var player = Accompanist(), beats = List<List<Note>>()
  for i in 0..128 { beats.push(player.follow(480 * i)) }
  expect beats[..64] == beats[64..] and beats[..32] != beats[32..64]
  for notes in beats {
    expect notes.all(note => [7, 9, 11, 0, 2, 4, 6].has(note.pitch % 12))
  }
}
