// The steps that have names, and the pattern of heels and toes that makes each one.
import ./skeleton { Side }

// A foot can strike the plank with its heel or its toe, or fly up in front or behind.
pub table Motion | is_contact: Bool | label: Str {
  heel           | true             | "heel"
  toe            | true             | "toe"
  fly_front      | false            | "flies forward"
  fly_back       | false            | "flies back"
}

pub data Move { side: Side, motion: Motion, time: Int }

// Either foot may lead a step, so a pattern speaks of the foot that began it and of the other one.
pub type PatternMove = lead(Motion) | other(Motion)

pub table Family | title: Str {
  shuffle        | "Shuffles"
  roll           | "Rolls"
  kick           | "Kicks"
}

pub table Step    | title: Str        | family: Family {
  running_shuffle | "Running shuffle" | :shuffle
  toe_shuffle     | "Toe shuffle"     | :shuffle
  heel_shuffle    | "Heel shuffle"    | :shuffle
  rocking_roll    | "Rocking roll"    | :roll
  walking_roll    | "Walking roll"    | :roll
  cramp_roll      | "Cramp roll"      | :roll
  heel_kick       | "Heel kick"       | :kick
  slap_kick       | "Slap kick"       | :kick
  mule_kick       | "Mule kick"       | :kick
}

pub table pattern(step: Step) -> List<PatternMove> {
  :running_shuffle => [:lead(:toe), :other(:toe), :lead(:toe), :other(:toe)]
  :toe_shuffle     => [:lead(:toe), :lead(:toe), :other(:toe)]
  :heel_shuffle    => [:lead(:heel), :lead(:heel), :other(:heel)]
  :rocking_roll    => [:lead(:toe), :lead(:heel), :other(:toe), :other(:heel)]
  :walking_roll    => [:lead(:heel), :lead(:toe), :other(:heel), :other(:toe)]
  :cramp_roll      => [:lead(:toe), :other(:toe), :lead(:heel), :other(:heel)]
  :heel_kick       => [:lead(:heel), :lead(:fly_front)]
  :slap_kick       => [:lead(:heel), :lead(:toe), :lead(:fly_front)]
  :mule_kick       => [:lead(:toe), :lead(:fly_back)]
}

pub const longest_pattern = 4

// The caller looks back only this far, so it could never name a longer step.
claim every step: Step { pattern(step).size <= longest_pattern }

// A silence of more than this many milliseconds breaks a step.
pub const longest_pause = 400

// The moves are the step's whole pattern, in order of time, with nothing else among them and no
// long pause. Two may fall in the same millisecond.
pub spec fn spells(moves: [Move], step: Step) -> Bool {
  moves.size == pattern(step).size and every i in 0..moves.size {
    (i == 0 or 0 <= moves[i].time - moves[i - 1].time <= longest_pause) and match pattern(step)[i] {
      :lead(motion) => moves[i].motion == motion and moves[i].side == moves[0].side
      :other(motion) => moves[i].motion == motion and moves[i].side != moves[0].side
    }
  }
}

pub fn matches(moves: [Move], step: Step) -> Bool {
  claim result == spells(moves, step)

  wanted = pattern(step)
  if moves.size != wanted.size { return false }
  for i, move in moves {
    is_lead = move.side == moves[0].side
    made: PatternMove = if is_lead { :lead(move.motion) } else { :other(move.motion) }
    if made != wanted[i] { return false }
    if i > 0 and not (0 <= move.time - moves[i - 1].time <= longest_pause) { return false }
  }

  true
}

// Whatever the patterns say, a caption mustn't contradict what someone can see.
pub proof fn captions_are_believable(moves: [Move], step: Step) {
  require spells(moves, step)

  // Legs that only wave in the air are never a step.
  claim moves.size >= 2 and moves[0].motion.is_contact

  // A step never ends before it began, and is never pieced together from moves that are far apart.
  claim 0 <= moves[moves.size - 1].time - moves[0].time <= 1200

  // A kick ends with a foot in the air, and nothing else does.
  claim (step.family == :kick) == not moves[moves.size - 1].motion.is_contact

  // A roll takes in both heels and both toes.
  claim if step.family == :roll {
    every side: Side {
      moves.any(move => move.side == side and move.motion == :heel)
        and moves.any(move => move.side == side and move.motion == :toe)
    }
  }
}
