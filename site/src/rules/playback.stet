// What the page is playing by itself: a demonstration, a replay or nothing. Either of those two
// does the drumming, and has the stick.
import ./count { Count }
import ./hold { Hold }
import ./lessons { Demonstration, Routine }
import ./replay { Replay }
import ./show { Events, Show }

// `id` says which kept dance it is.
pub type Playback = off | demonstration(Demonstration) | replay(id: Text, replay: Replay)

pub fn Playback.demonstrated(self) -> Routine? {
  if self is :demonstration(demonstration) { demonstration.routine } else { none }
}

pub fn Playback.replayed_id(self) -> Text? {
  if self is :replay(id, _) { id } else { none }
}

// A replay's count, for as long as that lasts.
pub fn Playback.count(self) -> Count? {
  if self is :replay(_, replay) { replay.count } else { none }
}

// `hold` follows the stick. A playback that has come to its end turns itself off.
pub fn Playback.advance(edit self, edit show: Show, edit hold: Hold, milliseconds: Int) -> Events {
  claim identical(show.dance.history, old show.dance.history + result.knocks)

  if edit self is :replay(_, replay) {
    events = replay.advance(edit show, milliseconds)
    hold = show.dance.held
    if replay.is_over() { self = :off }
    return events
  }

  if edit self is :demonstration(demonstration)
      and demonstration.lesson_at(show.dance.time) is some(lesson) {
    hold = lesson.hold
    events = show.advance(hold, milliseconds, pulse: lesson.pulse)
    for call in events.calls { demonstration.notice(call.step) }
    return events
  }

  self = :off
  show.advance(hold, milliseconds)
}
