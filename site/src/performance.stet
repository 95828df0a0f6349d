// The show and whoever is playing it, what the player can do to those, and the frame loop.
import browser
import tab as this_tab
import widgets/toasts
import ./band
import ./beat
import ./commentary
import ./repertoire
import ./rules/contact { Tap }
import ./rules/hold { Hold }
import ./rules/lessons { Demonstration, Routine }
import ./rules/performer { Cue, Performer }
import ./rules/pulse { Tempo }
import ./rules/replay { Replay }
import ./rules/show { Show }
import ./speaker { Speaker }
import ./turn

// A hidden tab gets no frames, so a long gap between two counts as only this many milliseconds.
const longest_frame = 50

pub var show = Show()
pub var performer = Performer {}
pub var keeps_beat = false

pub live hold = @performer.hold
pub live has_playback = @performer.playback is not :off
pub live demonstrated = @performer.playback.demonstrated()
pub live replayed_id = @performer.playback.replayed_id()
pub live count_number = @performer.playback.count()?.number()
pub live is_recording = @performer.recorder is not :off

// Starting a playback ends a kept beat and a recording, and either of those ends a playback.
tested claim if @has_playback { not @keeps_beat and not @is_recording }

live is_drumming = @keeps_beat or @has_playback
pub live has_begun = @show.last_tap is not none

pub fn tap(finger: Tap) {
  take_over()
  beat.set_finger(finger)
  perform(:tap(finger))
}

pub fn set_keeps_beat(is_on: Bool) {
  take_over()
  @keeps_beat = is_on
}

fn take_over() {
  Speaker.wake()
  stop_playback()
  turn.begin(@show.dance.time)
}

pub fn set_tempo(tempo: Tempo) {
  stop_playback()
  beat.set_tempo(tempo)
}

pub fn set_hold(wanted: Hold) {
  stop_playback()
  @performer.hold = wanted
}

// The playback ends first, since that can move the stick.
pub fn nudge_hold(up: Int, forward: Int) {
  stop_playback()
  @performer.hold = @performer.hold.nudged(up, forward)
}

pub fn demonstrate(routine: Routine) {
  prepare_playback()
  @performer.playback = :demonstration(Demonstration { routine, start: @show.dance.time })
  if routine is :one_step(step) { turn.practice(step) }
}

pub fn play_again(id: Str, is_loop: Bool, is_counted_in: Bool) {
  kept = repertoire.find(id) else return
  prepare_playback()
  if is_counted_in { Speaker.hush() }
  replay = Replay.start(kept.recording, edit @show, is_loop, is_counted_in: is_counted_in)
  @performer.playback = :replay(id, replay)
  @performer.hold = @show.dance.held
}

fn prepare_playback() {
  Speaker.wake()
  stop_recording()
  stop_playback()
  band.from_the_top()
  @keeps_beat = false
  turn.end()
}

pub fn stop_playback() { @performer.stop_playback() }

pub fn toggle_recording() {
  if @is_recording { return stop_recording() }

  // For a moment after the page opens, it doesn't know whether there's room.
  if repertoire.is_loading { return }
  if repertoire.is_full { return toasts.show(repertoire.no_room) }
  stop_playback()
  repertoire.end_announcement()
  @performer.recorder = :waiting
}

fn stop_recording() {
  if @performer.recorder.stop() is some(recording) { repertoire.keep(recording) }
}

// Once a recording has ended, the repertoire has the browser ask until it's saved.
task guard_recording {
  run while @performer.recorder is :running(_)

  window.on_beforeunload(event => event.prevent_default())
  await until false
}

task animate {
  var last_frame = (await Window.next_frame()).floor()
  loop {
    now = (await Window.next_frame()).floor()
    advance((now - last_frame).to_int_clamped(0, longest_frame))
    last_frame = now
  }
}

// He finishes his dance in a hidden tab, or else he'd knock whenever it was next shown. If the page
// is drumming, everything waits for that instead. A recording ends a little after he comes to rest.
task finish_unseen {
  run while not this_tab.visible
    and not @is_drumming
    and (@performer.recorder is :running(_) or not @show.dance.is_at_rest(@hold))

  loop {
    await sleep(Duration.from_ms(longest_frame))
    advance(longest_frame)
  }
}

fn advance(milliseconds: Int) {
  kept_beat = if @keeps_beat { some(beat.pulse) } else { none }
  perform(:frame(milliseconds, kept_beat))
  if @performer.recorder is :ended(_) { stop_recording() }
}

fn perform(cue: Cue) {
  events = band.accompany(edit @performer, edit @show, cue)
  commentary.take_in(events, @show.dance.time)
}
