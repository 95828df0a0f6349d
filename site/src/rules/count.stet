// Counts a dance in. Each knock is a real tap of the plank, which would set him dancing, so he's
// held up out of its reach meanwhile.
import ./hold { out_of_reach }
import ./plank { Knock, Source }
import ./show { Events, Opening, Show }

const beats = 4
const longest_beat = 1000

// He hangs at rest over a still plank, so no swing that he was in can knock during the count.
const aloft: Opening = hanging()

fn hanging() -> Opening {
  var show = Show()
  _ = show.advance(out_of_reach, 5000)
  show.opening()
}

// Both are in milliseconds.
pub type Count { pub readonly beat: Int, pub readonly elapsed: Int = 0 }
  claim 100 <= @beat <= 1000 and 0 <= @elapsed <= 4 * @beat

pub fn Count.start(beat: Int, edit show: Show) -> Count {
  proved require beat >= 100
  claim result.beat == min(beat, 1000) and result.elapsed == 0

  show.jump_to(aloft)
  Count { beat: min(beat, longest_beat) }
}

// How many milliseconds there are until the dance comes in.
pub fn Count.left(self) -> Int { beats * @beat - @elapsed }

pub fn Count.number(self) -> Int {
  // Each number lasts from its knock until the next beat.
  claim (result - 1) * @beat <= @elapsed < result * @beat
  claim if @left() > 0 { 1 <= result <= 4 }

  @elapsed / @beat + 1
}

// Whether one of the four knocks falls this many milliseconds into the count.
pub spec fn Count.knocks_at(self, moment: Int) -> Bool {
  moment == 0 or moment == @beat or moment == 2 * @beat or moment == 3 * @beat
}

pub fn Count.tick(edit self, edit show: Show) -> Events {
  proved require @left() > 0
  claim @beat == old @beat and @elapsed == old @elapsed + 1
  claim identical(show.dance.history, old show.dance.history + result.knocks)
  claim show.dance.time == old show.dance.time + 1
  claim has_just_its_tap(result.knocks, @knocks_at(old @elapsed))

  var events = Events {}
  if @elapsed % @beat == 0 {
    events.add(show.tap(:tick))
    show.excuse_missed_taps()
  }

  events.add(show.advance(out_of_reach, 1))
  @elapsed += 1
  events
}

// The knocks have one tap, a Tick, if it's due, and otherwise none.
pub spec fn has_just_its_tap(knocks: [Knock], is_due: Bool) -> Bool {
  (not is_due or knocks.size > 0) and every i, knock in knocks {
    if is_due and i == 0 { knock.source == Source.hand(:tick) } else { knock.source is :foot(_) }
  }
}
