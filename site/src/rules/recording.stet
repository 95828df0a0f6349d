// A dance that can be danced again: how things stood at its first tap, and all that the player did.
import json { Json }
import ./contact { Tap }
import ./hold { Hold }
import ./show { Opening }

// These are in milliseconds.
const shortest_beat = 100
const fallback_beat = 500

// Each `at` is in milliseconds from the first tap.
pub data Stroke { at: Int, finger: Tap }
pub Stroke is Json
pub data Shift { at: Int, hold: Hold }
pub Shift is Json

// `shifts` are the moves of the stick, and `steps` is how many were named in its `length`.
pub type Recording {
  pub readonly opening: Opening,
  pub readonly strokes: List<Stroke>,
  shifts: List<Shift> = [],
  pub readonly length: Int = 0,
  pub readonly steps: Int = 0,
}
  claim @strokes.size > 0 and @strokes[0].at == 0
  claim every stroke in @strokes { 0 <= stroke.at <= @length }
  claim every shift in @shifts { 0 <= shift.at < @length }
  claim every i in 1..@strokes.size { @strokes[i - 1].at <= @strokes[i].at }
  claim every i in 1..@shifts.size { @shifts[i - 1].at < @shifts[i].at }

pub Recording is Json

pub fn Recording.new(opening: Opening, finger: Tap) -> Recording {
  claim identical(result.opening, opening) and result.length == 0 and result.steps == 0
  claim result.strokes == [Stroke { at: 0, finger }]

  Recording { opening, strokes: [Stroke { at: 0, finger }] }
}

pub fn Recording.add_tap(edit self, finger: Tap) {
  claim identical(self, Recording {
    ..old self,
    strokes: old @strokes + [Stroke { at: @length, finger }],
  })

  @strokes.push(Stroke { at: @length, finger })
}

// One more millisecond has passed, in which he was held like this, and this many steps were named.
pub fn Recording.add_moment(edit self, hold: Hold, steps: Int) {
  claim @length == old @length + 1 and @steps == old @steps + steps
  claim identical(@opening, old @opening) and @strokes == old @strokes
  claim @hold_at(old @length) == hold
  claim every moment in 0..old @length { @hold_at(moment) == old @hold_at(moment) }

  if hold != @hold_at(@length) { @shifts.push(Shift { at: @length, hold }) }
  @length += 1
  @steps += steps
}

pub fn Recording.taps_at(self, moment: Int) -> List<Tap> {
  @strokes.filter(stroke => stroke.at == moment).map(stroke => stroke.finger)
}

pub fn Recording.hold_at(self, moment: Int) -> Hold {
  made = @shifts.partition_point(shift => shift.at <= moment)
  if made == 0 { @opening.dance.hold() } else { @shifts[made - 1].hold }
}

// A guess at the player's beat: the median gap between taps, or the longer of two middle ones. A
// gap under `shortest_beat` is left out, and if that leaves none, it's `fallback_beat`.
pub fn Recording.beat(self) -> Int {
  claim result >= 100

  gaps = List
    .filled_by(@strokes.size - 1, i => @strokes[i + 1].at - @strokes[i].at)
    .filter(gap => gap >= shortest_beat)
    .sorted()
  if gaps.is_empty() { fallback_beat } else { gaps[gaps.size / 2] }
}

// A round of a loop ends one beat after the last tap, wherever the recording ended.
pub fn Recording.round_length(self) -> Int {
  // A round leaves out no tap, and its last is never on top of the next round's first.
  claim every stroke in @strokes { stroke.at + 100 <= result }

  @strokes[@strokes.size - 1].at + @beat()
}

// Such as "0:07", rounded down.
pub fn Recording.duration(self) -> Text { "{@length / 60000}:{(@length / 1000 % 60).zero_pad(2)}" }

// What's saved comes back the same, to the last bit.
pub proof fn reads_back(recording: Recording) {
  claim identical(json.try_decode<Recording>(json.encode(recording)), some(recording))
}
