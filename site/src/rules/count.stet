// Counts a dance in. Each knock is a real tap of the plank, which would set him dancing, so he's
// held up out of its reach meanwhile.
import json
import ./contact { Tap }
import ./hold { out_of_reach }
import ./plank { Knock }
import ./show { Events, Opening, Show }

const beats = 4
const longest_counted_beat = 1000

// He hangs at rest over a still plank, so no swing that he was in can knock during the count. The
// pose takes five seconds of dance to reach, so it's kept in a file, which count.tests checks.
const aloft_json: [u8] = embed "aloft.json"
const aloft = json.decode<Opening>(aloft_json)

// Both are in milliseconds.
pub type Count { pub readonly beat: Int, pub readonly elapsed: Int = 0 }
  claim 100 <= @beat <= 1000 and 0 <= @elapsed <= 4 * @beat

pub fn Count.start(beat: Int, edit show: Show) -> Count {
  proved require beat >= 100
  claim result.beat == min(beat, 1000) and result.elapsed == 0

  show.jump_to(aloft)
  Count { beat: min(beat, longest_counted_beat) }
}

// How many milliseconds there are until the dance comes in.
pub fn Count.left(self) -> Int { beats * @beat - @elapsed }

pub fn Count.number(self) -> Int {
  // Each number lasts from its knock until the next beat.
  claim (result - 1) * @beat <= @elapsed < result * @beat
  claim if @left() > 0 { 1 <= result <= 4 }

  @elapsed / @beat + 1
}

// The taps among these knocks, each with its time.
pub spec fn taps_in(knocks: [Knock]) -> [(Tap, Int)] {
  knocks.flat_map(knock => if knock.source is :hand(finger) { [(finger, knock.time)] } else { [] })
}

// Those of its four taps that fall in its next milliseconds, if the first of those is `now`.
pub spec fn Count.taps_due(self, now: Int, milliseconds: Int) -> [(Tap, Int)] {
  @tap_due(0, now, milliseconds)
    + @tap_due(1, now, milliseconds)
    + @tap_due(2, now, milliseconds)
    + @tap_due(3, now, milliseconds)
}

spec fn Count.tap_due(self, index: Int, now: Int, milliseconds: Int) -> [(Tap, Int)] {
  delay = index * @beat - @elapsed
  if 0 <= delay < milliseconds { [(Tap.tick, now + delay)] } else { [] }
}

pub fn Count.tick(edit self, edit show: Show) -> Events {
  proved require @left() > 0
  claim @beat == old @beat and @elapsed == old @elapsed + 1
  claim identical(show.dance.history, old show.dance.history + result.knocks)
  claim show.dance.time == old show.dance.time + 1
  claim taps_in(result.knocks) == (old self).taps_due(old show.dance.time, 1)

  prove (@elapsed % @beat == 0)
    == (@elapsed == 0 or @elapsed == @beat or @elapsed == 2 * @beat or @elapsed == 3 * @beat)
  var events = Events {}
  if @elapsed % @beat == 0 {
    events.add(show.tap(:tick))
    show.excuse_missed_taps()
  }

  events.add(show.advance(out_of_reach, 1))
  @elapsed += 1
  events
}
