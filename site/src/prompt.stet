// The words on the stage that say what to do next.
import icons { Icon }
import tab as this_tab
import ./commentary
import ./keys
import ./performance
import ./repertoire
import ./rules/lessons { lesson_for }
import ./turn

live replayed_name = if performance.replayed_id is some(id) { repertoire.name_of(id) } else { none }

// A dance that's deleted plays on, under the name that it was last shown with.
var last_name = ""

task remember_name {
  run while this_tab.visible
  restart on @replayed_name

  if @replayed_name is some(name) { @last_name = name }
}

pub view Prompt() {
  if not performance.has_begun
      and commentary.captions.runs_at(performance.show.dance.time).is_empty() {
    <div class="welcome">
      <p class="for-mouse">"Tap the plank," <br/> "and he'll dance."</p>
      <p class="for-touch">"Tap a pad," <br/> "and he'll dance."</p>
    </div>
  }
  <div id="prompt">
    has_playback = performance.has_playback
    <button
      class="small"
      class.primary={not performance.has_begun}
      on.click={
        if has_playback {
          performance.stop_playback()
        } else {
          performance.demonstrate(:whole_dance)
        }
      }
    >
      <Icon name={if has_playback { icons.square } else { icons.play }}/>
      if has_playback { "Stop" } else { "Watch a dance" }
    </button>
    <p role="status">
      if performance.replayed_id is not none {
        "Playing " <bdi>"{@replayed_name else @last_name}."</bdi> " "
      }
      {advice()}
    </p>
  </div>
}

fn advice() -> Text {
  if performance.has_playback { return "Tap to take over." }
  if performance.hold.is_out_of_reach() or performance.show.has_missed_a_tap() {
    return "Lower him to reach the plank."
  }

  step = turn.practicing else return ""
  pulse = lesson_for(step).pulse
  "Your turn: point at the ring, and drum {keys.letter(pulse.finger)} at {pulse.tempo} bpm."
}

pub view RecordingSign() {
  <p id="recording" role="status">
    match performance.performer.recorder {
      :waiting => <span>"Waiting for a tap"</span>
      :running(made) => <span class="running">
        "Recording " <b role="timer" aria-live="off">{made.duration()}</b>
      </span>
      :off | :ended(_) => if repertoire.has_failed_to_save {
        <span>"Dance not saved"</span>
      } else if repertoire.announced_name is some(name) {
        <span>"Kept as " <bdi>{name}</bdi></span>
      }
    }
  </p>
}

// It isn't announced, since a screen reader would talk over the count, and lag behind it.
pub view CountNumber() {
  if performance.count_number is some(number) { <p id="count">"{number}"</p> }
}
