// The way out for sound. Tests put a fake in its place, and listen to that.
import ./rules/plank { Knock }
import ./rules/timbre { Blow }
import ./rules/tune { Note }

// Each `delay` is in milliseconds from now.
pub port Speaker {
  // A browser allows sound only once someone has pressed something, so each press calls this.
  wake()
  knock(blow: Blow, delay: Int)
  note(note: Note)

  // Silences the notes that have been sent, whether or not they've begun.
  hush()
}

// Only the plank can make a Knock, and app.stet claims that this is the only way to sound one.
pub fn sound(knock: Knock, delay: Int) {
  claim Speaker.knock.calls.size == 1
  claim before Speaker.knock(blow, wait) {
    blow.source == knock.source
      and blow.x == knock.x
      and blow.force == knock.force
      and wait == delay
  }

  Speaker.knock(Blow { source: knock.source, x: knock.x, force: knock.force }, delay)
}
