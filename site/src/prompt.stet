// The words on the stage that say what to do next.
import icons { Icon }
import ./keys
import ./performance
import ./repertoire
import ./rules/lessons { lesson_for }

pub view Prompt() {
  if not performance.has_begun and performance.runs.is_empty() {
    <div class="welcome">
      <p class="for-mouse">"Tap the plank," <br/> "and he'll dance."</p>
      <p class="for-touch">"Tap a pad," <br/> "and he'll dance."</p>
    </div>
  }
  <div id="prompt">
    is_showing = performance.is_showing
    <button
      class="small"
      class.primary={not performance.has_begun}
      on.click={
        if is_showing { performance.stop_showing() } else { performance.demonstrate(:whole_dance) }
      }
    >
      <Icon name={if is_showing { icons.square } else { icons.play }}/>
      if is_showing { "Stop" } else { "Watch a dance" }
    </button>
    <p role="status">
      if performance.replayed_name is some(name) { "Playing " <bdi>"{name}."</bdi> " " }
      {advice()}
    </p>
  </div>
}

fn advice() -> Text {
  if performance.is_showing { return "Tap to take over." }
  if performance.hold.is_out_of_reach() or performance.show.has_missed_a_tap() {
    return "Lower him to reach the plank."
  }

  step = performance.practicing else return ""
  pulse = lesson_for(step).pulse
  "Your turn: point at the ring, and drum {keys.letter(pulse.finger)} at {pulse.tempo} bpm."
}

pub view RecordingSign() {
  <p id="recording" role="status">
    match performance.recorder {
      :waiting => <span>"Waiting for a tap"</span>
      :running(made) => <span class="running">
        "Recording " <b role="timer" aria-live="off">{made.duration()}</b>
      </span>
      :off | :ended(_) => if repertoire.has_failed_to_save {
        <span>"Dance not saved"</span>
      } else if repertoire.announced_name is some(name) {
        <span>"Kept as " <bdi>{name}</bdi></span>
      }
    }
  </p>
}

// It isn't announced, since a screen reader would talk over the count, and lag behind it.
pub view CountNumber() {
  if performance.count_number is some(number) { <p id="count">"{number}"</p> }
}
