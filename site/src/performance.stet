// The state of the performance, and the loop that moves it on.
import browser
import tab as this_tab
import widgets/toasts
import ./band
import ./beat
import ./progress
import ./repertoire
import ./rules/caller { Call }
import ./rules/captions { Captions }
import ./rules/contact { Tap }
import ./rules/dance { Dance }
import ./rules/hold { Hold }
import ./rules/lessons { Demonstration, Number }
import ./rules/recorder { Recorder }
import ./rules/replay { Replay }
import ./rules/show { Events, Pulse, Show, Tempo }
import ./rules/steps { Step }
import ./rules/transcript { Transcript }
import ./speaker { Speaker }

// A hidden tab gets no frames, so a long gap between two counts as only this many milliseconds.
const longest_frame = 50

// How many milliseconds an event stays recent.
const memory = 2000

pub var show = Show()
pub var hold = Hold {}
pub var recent = Events {}
pub var transcript = Transcript()
pub var keeps_beat = false

var captions = Captions()
pub live runs = @captions.runs_at(@show.dance.time)
pub live new_steps = @captions.new_steps_at(@show.dance.time)

var demonstration: Demonstration? = none
pub live showing = @demonstration?.number

// The dance that's being played again. It has its own copy of its latest name, since it plays on if
// it's deleted.
data Encore { id: Text, name: Text, replay: Replay }
var encore: Encore? = none
pub live replayed_id = @encore?.id
pub live replayed_name = @encore?.name
pub live count_number = @encore?.replay.count?.number()

// During a count, `hold` is already the dance's, so that's where he's lowered to if it's cut short.
pub live stance = (if @count_number is none { @hold } else { @show.dance.held }).description()

// Whether the page has the stick, for a demonstration or a replay.
pub live is_showing = @demonstration is not none or @encore is not none
live is_drumming = @keeps_beat or @is_showing

pub var recorder = Recorder.off
pub live is_recording = @recorder is not :off

pub live has_begun = @show.last_tap is not none

// The step that was last demonstrated, until the player has danced it too.
pub var practicing: Step? = none

// When the player's turn began. Only the steps that he has begun since then go in the book. It's
// none from the start of a demonstration or a replay until they take over.
var turn_start: Int? = 0

pub fn tap(finger: Tap) {
  take_over()
  beat.set_finger(finger)
  take_in(tap_aloud(edit @show, edit @recorder, finger))
}

pub fn set_keeps_beat(is_on: Bool) {
  take_over()
  @keeps_beat = is_on
}

pub fn set_tempo(tempo: Tempo) {
  stop_showing()
  beat.set_tempo(tempo)
}

pub fn set_hold(wanted: Hold) {
  stop_showing()
  @hold = wanted
}

pub fn demonstrate(number: Number) {
  start_showing()
  @demonstration = Demonstration { number, start: @show.dance.time }
  if number is :one_step(step) { @practicing = step }
}

pub fn play_again(id: Str, is_loop: Bool, is_counted_in: Bool) {
  kept = repertoire.find(id) else return
  start_showing()
  if is_counted_in { Speaker.hush() }
  @encore = Encore {
    id,
    name: kept.name,
    replay: Replay.start(kept.recording, edit @show, is_loop, is_counted_in: is_counted_in),
  }

  @hold = kept.recording.opening.dance.hold()
}

fn start_showing() {
  Speaker.wake()
  stop_recording()
  stop_showing()
  band.from_the_top()
  @practicing = none
  @keeps_beat = false
  @turn_start = none
}

pub fn stop_showing() {
  @demonstration = none
  @encore = none
}

pub fn toggle_recording() {
  if @is_recording { return stop_recording() }

  // For a moment after the page opens, it doesn't know whether there's room.
  if repertoire.is_loading { return }
  if repertoire.is_full { return toasts.show(repertoire.no_room) }
  stop_showing()
  repertoire.end_announcement()
  @recorder = :waiting
}

fn stop_recording() {
  if @recorder.stop() is some(recording) { repertoire.keep(recording) }
}

// Once a recording has ended, the repertoire has the browser ask until it's saved.
task guard_recording {
  run while @recorder is :running(_)

  window.on_beforeunload(event => event.prevent_default())
  await until false
}

fn take_over() {
  Speaker.wake()
  stop_showing()
  if @turn_start is none { @turn_start = @show.dance.time }
}

task animate {
  var last_frame = (await Window.next_frame()).floor()
  loop {
    now = (await Window.next_frame()).floor()
    advance((now - last_frame).to_int_clamped(0, longest_frame))
    last_frame = now
  }
}

// He finishes his dance in a hidden tab, or else he'd knock whenever it was next shown. If the page
// is drumming, everything waits for that instead. A recording ends a little after he comes to rest.
task finish_unseen {
  run while not this_tab.visible
    and not @is_drumming
    and (@recorder is :running(_) or not @show.dance.is_at_rest(@hold))

  loop {
    await sleep(Duration.from_ms(longest_frame))
    advance(longest_frame)
  }
}

fn advance(milliseconds: Int) {
  var steady = if @keeps_beat { some(beat.pulse) } else { none }
  if @demonstration?.lesson_at(@show.dance.time) is some(lesson) {
    @hold = lesson.hold
    steady = lesson.pulse
  } else {
    @demonstration = none
  }

  take_in(advance_aloud(edit @show, edit @recorder, edit @encore, @hold, milliseconds, steady))
  if @recorder is :ended(_) { stop_recording() }
  if edit @encore is some(playing) {
    if repertoire.name_of(playing.id) is some(name) { playing.name = name }
    if playing.replay.count is none { @hold = @show.dance.held }
    if playing.replay.is_over() { stop_showing() }
  }
}

// The speaker got just the knocks that were made between these two moments of the dance.
spec fn is_all_heard(earlier: Dance, later: Dance) -> Bool {
  earlier.history.size <= later.history.size
    and band.has_played(later.history[earlier.history.size..], earlier.time)
}

// app.stet claims that this and `advance_aloud` are the only ways to make a knock or to play one.
fn tap_aloud(edit act: Show, edit deck: Recorder, finger: Tap) -> Events {
  claim if old band.has_sound { is_all_heard(old act.dance, act.dance) }

  if deck is :waiting { band.from_the_top() }
  events = deck.tap(edit act, finger)
  band.play(events.knocks, act.dance.time)
  events
}

fn advance_aloud(
  edit act: Show,
  edit deck: Recorder,
  edit again: Encore?,
  held: Hold,
  milliseconds: Int,
  steady: Pulse?,
) -> Events {
  claim if old band.has_sound { is_all_heard(old act.dance, act.dance) }

  start = act.dance.time
  count_left = again?.replay.count_left() else 0
  was_waiting = deck is :waiting
  events = if edit again is some(playing) {
    playing.replay.advance(edit act, milliseconds)
  } else {
    deck.advance(edit act, held, milliseconds, pulse: steady)
  }

  if was_waiting and deck is not :waiting { band.from_the_top() }
  band.play(events.knocks, start, tune_after: count_left)
  events
}

fn take_in(events: Events) {
  for call in events.calls { acknowledge(call) }
  @transcript.record(events)
  @recent.add(events)
  @recent.forget_before(@show.dance.time - memory)
}

fn acknowledge(call: Call) {
  @captions.hear(call)
  if edit @demonstration is some(demonstration) { demonstration.notice(call.step) }
  since = @turn_start else return
  if call.start() < since { return }
  if progress.credit(call) { @captions.discover(call.step, @show.dance.time) }
  if @practicing == call.step { @practicing = none }
}
