import widgets/dialog
import widgets/toasts
import widgets/tooltips
import ./band
import ./beat
import ./book { Book }
import ./commentary
import ./controls
import ./dances { Dances }
import ./keys
import ./notation
import ./performance
import ./presses
import ./progress
import ./prompt { Prompt }
import ./repertoire
import ./rules/dance { Dance }
import ./rules/replay { Replay }
import ./speaker { Speaker }
import ./stage { Stage }
import ./web_audio { WebAudio }

with Speaker = WebAudio {}

// Nothing on the page can sound a knock that the plank didn't make.
claim never uses Speaker.knock except [speaker.sound]

// The show and the speaker are reached only through the functions whose claims join the two.
claim never uses speaker.sound except [band.play]
claim never uses band.play except [band.accompany]
claim never uses Dance.tap except [band.accompany]
claim never uses Dance.tick except [band.accompany]

// He jumps only when a replay begins, and when its dance comes in after a count.
claim never uses Dance.jump_to except [performance.play_again, Replay.count_in]
claim never uses Replay.count_in except [Replay.advance]

// Only the player's own keys, pads, clicks and slider change their finger and tempo.
claim never uses beat.set_finger except [keys.press, controls.Pads, Stage]
claim never uses beat.set_tempo except [controls.Options]

// Nothing on the page clears the player's book without asking.
claim before progress.clear() { dialog.confirm returned true }

// Nor does anything delete a dance without asking.
claim before repertoire.delete(_) { dialog.confirm returned true }

view Page() {
  now = performance.show.dance.time

  <main
    class="dark"
    on.keydown={keys.press(event)}
    on.pointerdown={_ = presses.admit(event)}
    on.pointerup={Speaker.wake()}
  >
    <header>
      <h1>"The Dancing Plank Doll"</h1>
      <p class="for-mouse">
        "Drum the plank with "
        <b>"A S D F"</b>
        ". Move the pointer, or use the arrow keys, to raise, lower and lean him."
      </p>
      <p class="for-touch">
        "Drum on the four pads. Drag on the stage to raise, lower and lean him."
      </p>
    </header>
    <div class="instrument">
      <div id="proscenium">
        <Stage/>
        <prompt.RecordingSign/>
        <prompt.CountNumber/>
        <notation.Discoveries steps={commentary.captions.new_steps_at(now)}/>
        <notation.Caption runs={commentary.captions.runs_at(now)} now={now}/>
        <Prompt/>
        <p id="stance">{performance.hold.description()}</p>
      </div>
      <notation.Tape transcript={commentary.transcript}/>
      <div class="controls">
        <controls.Pads/>
        <controls.Options/>
      </div>
    </div>
    <Dances/>
    <Book/>
    <dialog.ConfirmDialog/>
    <toasts.ToastList/>
    <tooltips.Tooltips/>
  </main>
}
