// How to bring out each step. A lesson only holds the stick and drums, as a player would, so the
// doll still has to dance the step for himself.
import ./contact { Tap }
import ./hold { Hold, Percent }
import ./pulse { Pulse, Tempo }
import ./steps { Step }

pub data Lesson { hold: Hold, pulse: Pulse }

fn lesson(height: Percent, lean: Percent, finger: Tap, tempo: Tempo) -> Lesson {
  Lesson { hold: Hold { height, lean }, pulse: Pulse { finger, tempo } }
}

pub table lesson_for(step: Step) -> Lesson {
  :running_shuffle => lesson(35, 50, :tick, 160)
  :toe_shuffle     => lesson(35, 0, :pat, 140)
  :heel_shuffle    => lesson(-30, -50, :tick, 200)
  :rocking_roll    => lesson(0, 0, :tick, 160)
  :walking_roll    => lesson(0, -50, :pat, 160)
  :cramp_roll      => lesson(-15, -10, :tick, 100)
  :heel_kick       => lesson(-55, -90, :rap, 160)
  :slap_kick       => lesson(5, -95, :rap, 85)
  :mule_kick       => lesson(-60, 90, :thump, 220)
}

// No two dances are alike, so a lesson that hasn't brought out its step yet goes on for longer.
const lesson_milliseconds = 9000
const longest_lesson = 25000

// Each try begins by lifting him for a moment, in case his feet are tucked under him.
const lifting_milliseconds = 500

fn Lesson.lifted(self) -> Lesson { Lesson { ..self, hold: Hold { ..@hold, height: 60 } } }

// The medley changes every eight beats.
const medley_tempo = 125
const passage_milliseconds = 8 * 60000 / medley_tempo

const medley = [
  lesson(10, 0, :rap, medley_tempo),
  lesson(-30, -90, :thump, medley_tempo),
  lesson(35, 50, :pat, medley_tempo),
  lesson(-55, 90, :thump, medley_tempo),
  lesson(0, -50, :pat, medley_tempo),
  lesson(-85, -50, :rap, medley_tempo),
  lesson(35, 0, :pat, medley_tempo),
  lesson(0, 0, :thump, medley_tempo),
]

// What a demonstration shows. The whole dance is the medley.
pub type Routine = whole_dance | one_step(Step)

// The page is playing this routine by itself, and began at `start`.
pub data Demonstration { routine: Routine, start: Int, has_shown_step: Bool = false }

pub fn Demonstration.notice(edit self, danced: Step) {
  if @routine == :one_step(danced) { @has_shown_step = true }
}

// This is none once the demonstration is over.
pub fn Demonstration.lesson_at(self, time: Int) -> Lesson? {
  elapsed = time - @start
  :one_step(step) = @routine else return medley.get(elapsed / passage_milliseconds)
  length = if @has_shown_step { lesson_milliseconds } else { longest_lesson }
  if elapsed >= length { return none }
  is_lifting = elapsed % lesson_milliseconds < lifting_milliseconds
  if is_lifting { lesson_for(step).lifted() } else { lesson_for(step) }
}
