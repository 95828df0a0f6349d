import ./skeleton { Side }
import ./steps { Motion }

// Moves are written as letters: h for a heel, t for a toe, and f or b for a foot that flies forward
// or back. Capitals are the left foot. They come 50 ms apart, and a dot is a silence of that long.
fn called(letters: Str) -> List<Step> {
  var caller = Caller(), found = List<Step>()
  for i, letter in letters.bytes {
    index = "HTFBhtfb".bytes.find(letter) else continue
    move = Move { side: Side.all[index / 4], motion: Motion.all[index % 4], time: 50 * i }
    if caller.hear(move) is some(call) { found.push(call.step) }
  }

  found
}

const spellings: List<(Text, Text, Step)> = [
  ("TtTt", "tTtT", :running_shuffle),
  ("TTt", "ttT", :toe_shuffle),
  ("HHh", "hhH", :heel_shuffle),
  ("THth", "thTH", :rocking_roll),
  ("HTht", "htHT", :walking_roll),
  ("TtHh", "tThH", :cramp_roll),
  ("HF", "hf", :heel_kick),
  ("HTF", "htf", :slap_kick),
  ("TB", "tb", :mule_kick),
]

test "each step is named, whichever foot leads, and not before its last move" {
  expect spellings.size == Step.all.size
  for (left, right, step) in spellings {
    expect called(left) == [step] and called(right) == [step]
    expect called(left.first_bytes(left.size - 1)).is_empty()
  }
}

test "the right contacts in the wrong order, or with a stray among them, are no step" {
  expect called(each("TthH", "TtTT", "TTHtt", "Hf", "FH", "FfBb", "TTTT", "")).is_empty()
}

test "no contact counts toward two steps" {
  expect called("TtTtTt") == [:running_shuffle]
  expect called("TtTtHh") == [:running_shuffle]
  expect called("hTtTtTtHh") == [:running_shuffle, :cramp_roll]
}

test "a pause of 400 ms is allowed, and a longer one breaks the step" {
  expect called("TT.......t") == [:toe_shuffle]
  expect called("TT........t").is_empty()
}

fn is_heel_kick(heel_time: Int, flight_time: Int) -> Bool {
  var caller = Caller()
  _ = caller.hear(Move { side: :left, motion: :heel, time: heel_time })
  caller.hear(Move { side: :left, motion: :fly_front, time: flight_time })?.step == :heel_kick
}

test "moves may share a millisecond, but are no step if their times run backward" {
  expect is_heel_kick(1000, 1000) and is_heel_kick(1000, 1400)
  expect not is_heel_kick(1000, each(999, 0, 1401))
}

// A slow model, which looks for each spelling at the end of the letters so far.
fn searched(letters: Str) -> List<Step> {
  var unnamed = "", found = List<Step>()
  for letter in letters.chars {
    unnamed.push_char(letter)
    for (left, right, step) in spellings {
      if unnamed.ends_with(left) or unnamed.ends_with(right) {
        found.push(step)
        unnamed.clear()
      }
    }
  }

  found
}

test "every run of five moves is called as a plain search of the spellings would call it" {
  for number in 0..8.pow(5) {
    var letters = ""
    for place in 0..5 { letters.push("HTFBhtfb"[number / 8.pow(place) % 8]) }
    expect called(letters) == searched(letters)
  }
}
