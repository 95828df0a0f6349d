// The latest moves in order, with those that made a step gathered under its name.
import ./show { Events }
import ./steps { Move, Step }

const most_entries = 48

// Either a named step, or one move that's part of none.
pub data Entry { key id: Int, moves: List<Move>, step: Step? }

pub type Transcript { pub readonly entries: List<Entry> = [], next_id: Int = 0 }

pub fn Transcript.new() -> Transcript { Transcript {} }

pub fn Transcript.record(edit self, events: Events) {
  for move in events.moves {
    if events.calls.first_where(call => call.moves.last() == move) is some(call) {
      // The step's earlier moves are the last few entries, since no move is part of two steps.
      @entries.truncate(@entries.size - (call.moves.size - 1))
      @entries.push(Entry { id: @next_id, moves: call.moves, step: call.step })
    } else {
      @entries.push(Entry { id: @next_id, moves: [move], step: none })
    }

    @next_id += 1
  }

  @entries.remove_range(0, max(@entries.size - most_entries, 0))
}
