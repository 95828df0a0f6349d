// The caller hears each move in turn, and names a step the moment that it's complete.
import ./steps { Move, Step, longest_pattern, matches, spells }

// Only this module can make a Call, so no caption names a step that wasn't danced.
pub type Call { pub readonly step: Step, pub readonly moves: List<Move> }
  claim spells(@moves, @step)

pub fn Call.start(self) -> Int { @moves[0].time }

pub fn Call.end(self) -> Int { @moves[@moves.size - 1].time }

// `unnamed` is the latest few moves that aren't yet part of any step.
pub type Caller {
  unnamed: List<Move> = [],

  // Every move and every call so far, which only proofs keep.
  pub readonly moves: ProofOnly<List<Move>> = proof_only([]),
  pub readonly calls: ProofOnly<List<Call>> = proof_only([]),
}
  claim @unnamed.size < longest_pattern
  claim ends_in(@moves, @unnamed)
  claim every call in @calls { is_run_of(@moves, call.moves) }

// The run's moves are found among `moves`, one straight after another.
pub spec fn is_run_of(moves: [Move], run: [Move]) -> Bool {
  any end in 0..moves.size + 1 { ends_in(moves[..end], run) }
}

spec fn ends_in(moves: [Move], run: [Move]) -> Bool {
  run.size <= moves.size and moves[moves.size - run.size..] == run
}

pub fn Caller.new() -> Caller { Caller {} }

// No move that he has heard so far can be part of a later step, as `hear` claims.
pub spec fn Caller.is_fresh(self) -> Bool { @unnamed.is_empty() }

pub fn Caller.start_afresh(edit self) {
  claim @is_fresh() and @moves == old @moves and @calls == old @calls

  @unnamed = []
}

pub fn Caller.hear(edit self, move: Move) -> Call? {
  spec heard = old @unnamed + [move]

  claim @moves == old @moves + [move]
  claim if result is some(call) { @calls == old @calls + [call] } else { @calls == old @calls }

  // A step is made of the very latest moves, and no move counts toward two steps.
  claim if result is some(call) {
    call.moves.size <= heard.size
      and call.moves == heard[heard.size - call.moves.size..]
      and @unnamed.is_empty()
  }

  // No step goes unnamed, and no move is forgotten while it could still be part of one.
  claim if result is none {
    every step: Step {
      every start in 0..heard.size { not spells(heard[start..], step) }
    }
  }

  claim if result is none {
    @unnamed == heard[max(heard.size + 1 - longest_pattern, 0)..]
  }

  moves = @unnamed + [move]
  call = ending(moves)
  @unnamed = if call is none { moves[max(moves.size + 1 - longest_pattern, 0)..] } else { [] }
  @moves = proof_only(@moves + [move])
  @calls = proof_only(if call is some(made) { @calls + [made] } else { @calls })
  call
}

// The step that these moves end with, if there is one.
fn ending(moves: [Move]) -> Call? {
  for start in 0..moves.size {
    for step in Step.all {
      if matches(moves[start..], step) { return Call { step, moves: moves[start..] } }
    }
  }

  none
}
