// The list of the dances that the player has recorded.
import icons { Icon }
import ./performance
import ./repertoire { Listing }

pub view Dances() {
  <section id="dances" aria-label="Your dances">
    <h2>"Your dances"</h2>
    if repertoire.listings.is_empty() and not repertoire.is_loading {
      <p>"None yet. Press Record, and then drum."</p>
    }
    <ul>
      for listing in repertoire.listings { <Row listing={listing}/> }
    </ul>
  </section>
}

view Row(listing: Listing) {
  <li class.showing={performance.replayed_id == listing.id}>
    <div>
      <h3>{listing.name}</h3>
      <p>"{listing.duration} · {listing.steps.with_noun("step", "steps")}"</p>
    </div>
    <button class="small" aria-label="Play {listing.name}" on.click={play(listing.id, false)}>
      <Icon name={icons.play}/>"Play"
    </button>
    <button
      class="small outline"
      aria-label="Loop {listing.name}"
      on.click={play(listing.id, true)}
    >
      <Icon name={icons.repeat}/>"Loop"
    </button>
  </li>
}

fn play(id: Str, is_loop: Bool) {
  performance.play_again(id, is_loop)
  Window.scroll_into_view("proscenium")
}
