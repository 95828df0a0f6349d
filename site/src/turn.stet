// The player's turn, which decides whether a step that he dances goes in their book.
import ./progress
import ./rules/caller { Call }
import ./rules/steps { Step }

// When it began. It's none from the start of a playback until the player takes over.
var start: Int? = 0

// The step that was last demonstrated, until the player has danced it too.
pub var practicing: Step? = none

pub fn begin(now: Int) {
  if @start is none { @start = now }
}

pub fn end() {
  @start = none
  @practicing = none
}

pub fn practice(step: Step) { @practicing = step }

// Counts the step if he began it in the player's turn, and returns true if it's new to their book.
pub fn credit(call: Call) -> Bool {
  since = @start else return false
  if call.start() < since { return false }
  if @practicing == call.step { @practicing = none }
  progress.credit(call)
}
