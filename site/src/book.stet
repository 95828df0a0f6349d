// The step book, which lists every step and how often the player has danced it.
import widgets/dialog
import ./notation
import ./progress
import ./rules/steps { Family, Step }

pub view Book() {
  found = progress.tally.steps_found()

  <aside aria-label="Step book">
    <header>
      <h2>"Step book"</h2>
      <p id="found">
        if found == Step.all.size {
          "All {found} danced!"
        } else {
          "{found} of {Step.all.size} danced"
        }
      </p>
      <button class="ghost small" disabled={found == 0} on.click={ask_to_clear()}>"Clear"</button>
    </header>
    for family in Family.all {
      <h3>{family.title}</h3>
      <ul>
        for step in Step.all.filter(step => step.family == family) { <Row step={step}/> }
      </ul>
    }
  </aside>
  <dialog.ConfirmDialog/>
}

view Row(step: Step) {
  count = Int(progress.tally.count(step))

  <li class="step-{step.name}" class.found={count > 0}>
    <h4>
      {step.title}
      if count > 0 { <small>"×{count.with_commas()}"</small> }
    </h4>
    <notation.Pattern step={step}/>
  </li>
}

action ask_to_clear() {
  skip if running

  if await dialog.confirm(
    "Clear your step book?",
    accept: "Clear it",
    decline: "Keep it",
    is_destructive: true,
  ) {
    progress.clear()
  }
}
