// His steps in writing: the caption on the stage, and the tape of footfalls under it.
import ./rules/captions { Run }
import ./rules/skeleton { Side }
import ./rules/steps { Motion, Step, pattern }
import ./rules/transcript { Transcript }

const fading_milliseconds = 400.0

table symbol(motion: Motion) -> Str {
  :heel      => "H"
  :toe       => "T"
  :fly_front => "→"
  :fly_back  => "←"
}

fn in_words(side: Side, motion: Motion) -> Text { "{side.name} {motion.label}" }

view Mark(side: Side, motion: Motion) {
  words = in_words(side, motion)

  <span class="mark {side.name} {motion.name}" role="img" aria-label={words} data-tip={words}>
    {symbol(motion)}
  </span>
}

// Either foot may lead a step. This shows the left one leading.
pub view Pattern(step: Step) {
  <span class="marks">
    for i, move in pattern(step) key i {
      match move {
        :lead(motion) => <Mark side={:left} motion={motion}/>
        :other(motion) => <Mark side={:right} motion={motion}/>
      }
    }
  </span>
}

// `runs` is newest first.
pub view Caption(runs: [Run], now: Int) {
  <div id="caption">
    <div role="status">
      if runs.first() is some(run) {
        <div class="latest" key={run.first} style.opacity={opacity(run, now)}>
          <strong>{run.title(mark: "!")}</strong>
          <p aria-hidden="true">
            for i, move in run.latest.moves key i {
              <span class={move.side.name}>{in_words(move.side, move.motion)}</span>
            }
          </p>
        </div>
      }
    </div>
    for run in runs[min(1, runs.size)..] {
      <small style.opacity={opacity(run, now)}>{run.title()}</small>
    }
  </div>
}

fn opacity(run: Run, now: Int) -> F64 { min(F64(run.time_left(now)) / fading_milliseconds, 1.0) }

pub view Discoveries(steps: [Step]) {
  <p id="discoveries" role="status">
    if not steps.is_empty() { <em>"New step"</em> }
    for step in steps { <b>{step.title}</b> }
  </p>
}

pub view Tape(transcript: Transcript) {
  <div id="tape">
    <p class="legend">
      <span class="left">"Left foot"</span>
      <span><b>"H"</b> " heel"</span>
      <span><b class="fly_front">{symbol(:fly_front)}</b> " foot flying forward"</span>
      <span class="right">"Right foot"</span>
      <span><b>"T"</b> " toe"</span>
      <span><b class="fly_back">{symbol(:fly_back)}</b> " foot flying back"</span>
    </p>
    <ol aria-label="His latest footfalls">
      for entry in transcript.entries {
        <li class.named={entry.step is not none}>
          <span class="marks">
            for i, move in entry.moves key i { <Mark side={move.side} motion={move.motion}/> }
          </span>
          if entry.step is some(step) { <small>{step.title}</small> }
        </li>
      }
    </ol>
  </div>
}
