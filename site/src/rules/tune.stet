// A squeezebox player who follows the drummer. Each tap brings the next beat of a jig, played at
// the pace of the tapping.
import ./pulse { fastest_tempo }

// This is "The Kesh", a traditional Irish jig. Each word is a beat of three notes, named as in ABC
// notation, and a dash holds the note before it.
const first_part = "G-- GAB A-- ABd edd gdd edB dBA G-- GAB A-- ABd edd gdB AGF G--"
const second_part = "B-- dBd ege dBA B-- dBG ABA AGA B-- dBd ege dBd g-- aga bgf g--"

const melody: List<Text> = [first_part, first_part, second_part, second_part].join(" ")
  .split(' ')
  .list()
  .map(word => "{word}")

// There's one major chord for each beat.
const chords = "GGDDCGGDGGDDCGDG".repeat(2) + "GGCGGGDDGGCGGDDG".repeat(2)

// A tap that comes this soon after a beat is only an ornament. All of these are in milliseconds.
const longest_ornament = 200

// The pace is the length of a beat of the tune. A gap that's longer than the slowest is a rest.
const opening_pace = 480
const slowest_pace = 900

// After a longer rest than this, the tune starts again.
const longest_wait = 4000

// `pitch` is a MIDI note number, and `delay` and `length` are in milliseconds.
pub data Note { pitch: Int, delay: Int, length: Int, is_melody: Bool }

pub type Accompanist { next_beat: Int = 0, pace: Int = opening_pace, last_played: Int? = none }

pub fn Accompanist.new() -> Accompanist { Accompanist {} }

// Gives the notes to play for a tap at this time.
pub fn Accompanist.follow(edit self, time: Int) -> List<Note> {
  // A tap is a mere ornament just if it's 200 ms or less after the last that brought a beat.
  claim result.is_empty() == (old @last_played is some(before) and time - before <= 200)
  claim if result.is_empty() { identical(self, old self) } else { @last_played == time }

  // No tempo that the page can ask for loses a beat, even if each tap is 35 ms off.
  claim if old @last_played is some(before) and time - before >= 60000 / fastest_tempo - 2 * 35 {
    not result.is_empty()
  }

  if @last_played is some(before) {
    gap = time - before
    if gap <= longest_ornament { return [] }
    if gap <= slowest_pace { @pace = gap }
    if gap > longest_wait { self = Accompanist() }
  }

  beat = @next_beat
  @next_beat = (beat + 1) % melody.size
  @last_played = time
  tune_notes(melody[beat], @pace / 3) + oom_pah(pitch_of(chords[beat]) - 12, @pace / 3)
}

// The key is G major, so F is sharp.
fn pitch_of(letter: u8) -> Int {
  degree = "CDEFGABcdefgab".bytes.find(letter) else panic("the tune has a letter that isn't a note")
  60 + 12 * (degree / 7) + [0, 2, 4, 6, 7, 9, 11][degree % 7]
}

fn tune_notes(word: Str, quaver: Int) -> List<Note> {
  var notes = List<Note>()
  for i, letter in word.bytes {
    if letter == '-' {
      notes[notes.size - 1].length += quaver
    } else {
      notes.push(Note {
        pitch: pitch_of(letter),
        delay: i * quaver,
        length: quaver,
        is_melody: true,
      })
    }
  }

  notes
}

// A bass note on the beat, and the chord just before the next one.
fn oom_pah(root: Int, quaver: Int) -> List<Note> {
  [(-12, 0), (0, 2), (4, 2), (7, 2)].map(((interval, place)) => Note {
    pitch: root + interval,
    delay: place * quaver,
    length: quaver,
    is_melody: false,
  })
}
