// Plays a recording again. A replay only drums and holds the stick, as the player did, so the doll
// still has to dance it for himself.
import ./count { Count, taps_in }
import ./hold { Hold }
import ./recording { Recording }
import ./show { Events, Show }

// `moment` is how far into the recording it has got. A loop goes back to the top after a `round`.
// It waits at the top for as long as it has a `count`.
pub type Replay { recording: Recording, round: Int?, pub readonly count: Count?, moment: Int = 0 }
  claim if @count is some(counting) { counting.left() > 0 and @moment == 0 }

pub fn Replay.start(
  recording: Recording,
  edit show: Show,
  is_loop: Bool,
  is_counted_in: Bool = false,
) -> Replay {
  claim identical(result.recording, recording) and result.moment == 0
  claim if is_counted_in {
    result.count is some(counting)
      and counting.beat == min(recording.beat(), 1000)
      and counting.elapsed == 0
  } else {
    result.count is none and identical(show.opening(), recording.opening)
  }

  claim show.is_fresh() and identical(show.dance.history, old show.dance.history)

  round = if is_loop { some(recording.round_length()) } else { none }
  if is_counted_in {
    return Replay { recording, round, count: Count.start(recording.beat(), edit show) }
  }

  show.jump_to(recording.opening)
  Replay { recording, round, count: none }
}

// How many milliseconds there are until the dance comes in.
pub fn Replay.count_left(self) -> Int { @count?.left() else 0 }

// Where the stick goes, from `held`, if the replay is stopped now. A count that's cut short lowers
// him to where the dance would have begun.
pub fn Replay.parting_hold(self, held: Hold) -> Hold {
  if @count is none { held } else { @recording.opening.dance.hold() }
}

// A tap can come at the very end, so that moment has to be played too.
pub fn Replay.is_over(self) -> Bool { @round is none and @moment > @recording.length }

// Past the end there are no more taps, and the stick stays where it was left.
pub fn Replay.advance(edit self, edit show: Show, milliseconds: Int) -> Events {
  claim identical(show.dance.history, old show.dance.history + result.knocks)
  claim show.dance.time == old show.dance.time + max(milliseconds, 0)

  // However the time is cut into frames, the dance waits out just the count, and none comes again.
  claim @count_left() == max(old @count_left() - max(milliseconds, 0), 0)
  claim if old @count is some(counting) and 0 <= milliseconds <= counting.left() {
    @moment == 0
      and taps_in(result.knocks) == counting.taps_due(old show.dance.time, milliseconds)
      and if milliseconds == counting.left() { identical(show.opening(), @recording.opening) }
  }

  var events = Events {}
  for done in 0..milliseconds {
    invariant if old @count is some(counting) and done <= counting.left() {
      @moment == 0
        and taps_in(events.knocks) == counting.taps_due(old show.dance.time, done)
        and if @count is some(now) {
          now.beat == counting.beat and now.elapsed == counting.elapsed + done
        } else {
          done == counting.left() and identical(show.opening(), @recording.opening)
        }
    }

    events.add(if @count is none { @tick(edit show) } else { @count_in(edit show) })
  }

  events
}

// One millisecond of the count. The last leaves things as a replay with no count begins.
pub fn Replay.count_in(edit self, edit show: Show) -> Events {
  proved require @count is not none
  claim identical(show.dance.history, old show.dance.history + result.knocks)
  claim show.dance.time == old show.dance.time + 1
  claim identical(self, Replay { ..old self, count: @count })
  claim old @count is some(before)
    and taps_in(result.knocks) == before.taps_due(old show.dance.time, 1)
    and if before.elapsed + 1 < 4 * before.beat {
      @count is some(after) and after.beat == before.beat and after.elapsed == before.elapsed + 1
    } else {
      @count is none and identical(show.opening(), @recording.opening) and show.is_fresh()
    }

  claim if old @count_left() > 1 { Show.jump_to never called }

  var counting = @count else panic("there's no count")
  events = counting.tick(edit show)
  if counting.left() > 0 {
    @count = counting
  } else {
    @count = none
    show.jump_to(@recording.opening)
  }

  events
}

fn Replay.tick(edit self, edit show: Show) -> Events {
  proved require @count is none
  claim identical(show.dance.history, old show.dance.history + result.knocks)
  claim show.dance.time == old show.dance.time + 1

  // It makes just the taps that were recorded for this millisecond, and holds him as he was held.
  spec due = old @recording.taps_at(@moment)
  claim due.size <= result.knocks.size and every i, knock in result.knocks {
    if i < due.size { knock.source == :hand(due[i]) } else { knock.source is :foot(_) }
  }

  claim show.dance.held == @recording.hold_at(old @moment)

  var events = Events {}
  for finger in @recording.taps_at(@moment) { events.add(show.tap(finger)) }
  events.add(show.advance(@recording.hold_at(@moment), 1))
  @moment = if @round == @moment + 1 { 0 } else { @moment + 1 }
  events
}
