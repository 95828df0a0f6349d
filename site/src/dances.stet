// The list of the dances that the player has recorded.
import ./repertoire { Listing }

pub view Dances() {
  <section id="dances" aria-label="Your dances">
    <h2>"Your dances"</h2>
    if repertoire.listings.is_empty() and not repertoire.is_loading {
      <p>"None yet. Press Record, and then drum."</p>
    }
    <ul>
      for listing in repertoire.listings { <Row listing={listing}/> }
    </ul>
  </section>
}

view Row(listing: Listing) {
  <li>
    <div>
      <h3>{listing.name}</h3>
      <p>"{listing.duration} · {listing.steps.with_noun("step", "steps")}"</p>
    </div>
  </li>
}
