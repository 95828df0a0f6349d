// The list of the dances that the player has recorded.
import browser
import icons { Icon }
import widgets/dialog
import ./controls { Switch }
import ./performance
import ./presses
import ./repertoire { Listing }
import ./rules/names { longest_name }

var counts_in = false

pub view Dances() {
  <section id="dances" aria-label="Your dances">
    <header>
      <h2>"Your dances"</h2>
      <Switch label="Count me in" is_on={@counts_in} on.flip={@counts_in = value}/>
    </header>
    if repertoire.has_failed_to_read {
      <p>"This browser couldn't read your dances. Reload to try again."</p>
    } else if repertoire.listings.is_empty() and not repertoire.is_loading {
      <p>"None yet. Press Record, and then drum."</p>
    }
    if repertoire.is_full { <p>{repertoire.no_room}</p> }
    if repertoire.has_failed_to_save {
      <p class="alert danger" role="alert">
        "Your latest dance or change wasn't saved, because this browser refused to store it. "
        "Everything here still plays during this visit."
      </p>
    }
    <ul tabindex="-1">
      for listing in repertoire.listings { <Row listing={listing}/> }
    </ul>
  </section>
}

view Row(listing: Listing) {
  var is_renaming = false

  <li class.showing={performance.replayed_id == listing.id}>
    <h3>{listing.name}</h3>
    <p>"{listing.duration} · {listing.steps.with_noun("step", "steps")}"</p>
    <div>
      <button
        class="small"
        aria-label="Play {listing.name}"
        on.click={play(listing.id, false, event)}
      >
        <Icon name={icons.play}/>"Play"
      </button>
      <button
        class="small outline"
        aria-label="Loop {listing.name}"
        on.click={play(listing.id, true, event)}
      >
        <Icon name={icons.repeat}/>"Loop"
      </button>
      <button
        class="icon ghost outline"
        aria-label="Rename {listing.name}"
        data-tip="Rename"
        on.click={@is_renaming = true}
      >
        <Icon name={icons.pencil}/>
      </button>
      <button
        class="icon ghost outline"
        aria-label="Delete {listing.name}"
        data-tip="Delete"
        on.click={ask_to_delete(listing)}
      >
        <Icon name={icons.trash}/>
      </button>
    </div>
    if @is_renaming {
      <Renaming listing={listing} on.close={@is_renaming = false}/>
    }
  </li>
}

// A key that's pressed in a dialog never leaves it, so typing a name drums nothing.
view Renaming(listing: Listing, on.close) {
  var typed = listing.name
  var is_refused = false

  <dialog.Dialog aria-label="Rename this dance" on.close={on.close()}>
    <form
      on.submit={
        if repertoire.rename(listing.id, @typed) { on.close() } else { @is_refused = true }
      }
    >
      <label>
        "Name"
        <input
          autofocus
          aria-invalid={@is_refused}
          value={edit @typed}
          on.mount={element.select()}
        />
      </label>
      if @is_refused {
        <p role="alert">"A name needs 1 to {longest_name} characters."</p>
      }
      <footer>
        <button type="button" on.click={on.close()}>"Cancel"</button>
        <button class="primary">"Rename"</button>
      </footer>
    </form>
  </dialog.Dialog>
}

action ask_to_delete(listing: Listing) {
  skip if running

  if await dialog.confirm(
    "Delete this dance?",
    detail: listing.name,
    accept: "Delete it",
    decline: "Keep it",
    is_destructive: true,
  ) {
    repertoire.delete(listing.id)
  }
}

fn play(id: Str, is_loop: Bool, click: PointerEvent) {
  performance.play_again(id, is_loop, @counts_in)
  presses.guard_and_show_stage(click)
}
