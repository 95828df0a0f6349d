// The step book, which lists every step and how often the player has danced it.
import icons { Icon }
import widgets/dialog
import ./notation
import ./performance
import ./presses
import ./progress
import ./rules/lessons { Lesson, lesson_for }
import ./rules/steps { Family, Step }

pub view Book() {
  found = progress.tally.steps_found()

  <aside aria-label="Step book">
    <header>
      <h2>"Step book"</h2>
      <p id="found">
        if found == Step.all.size {
          "All {found} danced!"
        } else {
          "{found} of {Step.all.size} danced"
        }
      </p>
      <button class="ghost small" disabled={found == 0} on.click={ask_to_clear()}>"Clear"</button>
    </header>
    for family in Family.all {
      <h3>{family.title}</h3>
      <ul>
        for step in Step.all.filter(step => step.family == family) { <Row step={step}/> }
      </ul>
    }
  </aside>
}

view Row(step: Step) {
  count = Int(progress.tally.count(step))

  Lesson { hold, pulse } = lesson_for(step)
  is_demonstrated = performance.demonstrated == :one_step(step)

  <li class.showing={is_demonstrated} class="step-{step.name}" class.found={count > 0}>
    <h4>
      {step.title}
      if count > 0 { <small>"×{count.with_commas()}"</small> }
    </h4>
    <notation.Pattern step={step}/>
    <button
      class="icon"
      aria-label="Show me the {step.title.lower_ascii()}"
      aria-pressed={is_demonstrated}
      on.click={if is_demonstrated { performance.stop_playback() } else { show_me(step, event) }}
    >
      <Icon name={if is_demonstrated { icons.square } else { icons.play }}/>
    </button>
    <p>"{hold.description()} · {pulse.finger.label} at {pulse.tempo} bpm"</p>
  </li>
}

fn show_me(step: Step, click: PointerEvent) {
  performance.demonstrate(:one_step(step))

  // On a phone, the book is a long way below the stage. The guard keeps a double press from ending
  // the demonstration, whether it lands on this button again or on what the scroll brings there.
  presses.guard_and_show_stage(click)
}

action ask_to_clear() {
  skip if running

  if await dialog.confirm(
    "Clear your step book?",
    accept: "Clear it",
    decline: "Keep it",
    is_destructive: true,
  ) {
    progress.clear()
  }
}
