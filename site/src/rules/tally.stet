// How many times the player has danced each step.
import json { Json }
import ./steps { Step }

// This is saved in the browser. Steps are kept by name, so that more can be added later.
pub data Tally { counts: Map<Text, u32> = Map() }
pub Tally is Json

pub fn Tally.count(self, step: Step) -> u32 { @counts.get(step.name) else 0 }

pub fn Tally.add(edit self, step: Step) { @counts[step.name] = @count(step).saturating_add(1) }

pub fn Tally.steps_found(self) -> Int { Step.all.count(step => @count(step) > 0) }
