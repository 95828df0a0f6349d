// The buttons under the stage.
import icons { Icon }
import ./band
import ./beat
import ./commentary
import ./keys
import ./performance
import ./presses
import ./rules/contact { Tap }
import ./rules/pulse { fastest_tempo, slowest_tempo }

const lit_milliseconds = 120

pub view Pads() {
  <div class="pads" role="group" aria-label="Drum the plank">
    for finger in Tap.all {
      // A drum sounds when it's pressed. A click with no count is from a key or a screen reader.
      <button
        class="plain pad"
        class.lit={is_lit(finger)}
        aria-label={finger.label}
        aria-keyshortcuts={keys.letter(finger)}
        on.pointerdown={if presses.admit(event) and event.button == 0 { performance.tap(finger) }}
        on.click={if event.click_count == 0 { performance.tap(finger) }}
      >
        <b>{keys.letter(finger)}</b>
        {finger.label}
      </button>
    }
  </div>
}

fn is_lit(finger: Tap) -> Bool {
  since = performance.show.dance.time - lit_milliseconds
  commentary.recent.knocks.any(knock => knock.source == :hand(finger) and knock.time > since)
}

pub view Options() {
  <div class="options">
    <Switch
      label="Keep the beat"
      is_on={performance.keeps_beat}
      on.flip={performance.set_keeps_beat(value)}
    />
    <label class="tempo">
      <input
        type="range"
        aria-label="Tempo"
        min={slowest_tempo}
        max={fastest_tempo}
        step="5"
        value={beat.pulse.tempo}
        on.input={performance.set_tempo(value)}
        on.keydown={keys.keep_arrows(event)}
      />
      <span>"{beat.pulse.tempo} bpm"</span>
    </label>
    <Switch label="Tune" is_on={band.has_tune} on.flip={band.set_tune(value)}/>
    <Switch label="Sound" is_on={band.has_sound} on.flip={band.set_sound(value)}/>
    <button class="record small" on.click={performance.toggle_recording()}>
      <Icon name={if performance.is_recording { icons.square } else { icons.circle }}/>
      if performance.is_recording { "Stop recording" } else { "Record" }
    </button>
  </div>
}

pub view Switch(label: Str, is_on: Bool, on.flip: Bool) {
  <label>
    <input type="checkbox" role="switch" checked={is_on} on.change={on.flip(checked)}/>{label}
  </label>
}
