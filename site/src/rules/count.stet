// Counts a dance in. Each knock is a real tap of the plank, which would set him dancing, so he's
// held up out of its reach meanwhile.
import ./hold { out_of_reach }
import ./show { Events, Opening, Show }

const beats = 4
const longest_beat = 1000

// He hangs at rest over a still plank, so no swing that he was in can knock during the count.
const aloft: Opening = hanging()

fn hanging() -> Opening {
  var show = Show()
  _ = show.advance(out_of_reach, 5000)
  show.opening()
}

// Both are in milliseconds.
pub type Count { beat: Int, elapsed: Int = 0 }

pub fn Count.start(beat: Int, edit show: Show) -> Count {
  show.jump_to(aloft)
  Count { beat: min(beat, longest_beat) }
}

// How many milliseconds there are until the dance comes in.
pub fn Count.left(self) -> Int { beats * @beat - @elapsed }

pub fn Count.number(self) -> Int { @elapsed / @beat + 1 }

pub fn Count.tick(edit self, edit show: Show) -> Events {
  var events = Events {}
  if @elapsed % @beat == 0 {
    events.add(show.tap(:tick))
    show.excuse_missed_taps()
  }

  events.add(show.advance(out_of_reach, 1))
  @elapsed += 1
  events
}
