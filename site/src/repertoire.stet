// The player's dances, which the browser keeps between visits.
import json { Json }
import page
import storage
import ./rules/names { next_name, typed_name }
import ./rules/recording { Recording }

// Record refuses once there are this many. Another tab may take the last place during a recording,
// and that recording is still kept.
const most_dances = 12

const announcement_time = 3s

// This is saved in the browser. A newer dance has a higher `rank`.
pub data Kept { name: Text, rank: Int, recording: Recording }
Kept is Json

// Each dance has a key of its own, so that no tab can write over another's.
live saved = storage.records<Kept>("plank-doll.dances", shows_notice: false)

pub data Listing { key id: Text, name: Text, duration: Text, steps: Int }

// They're newest first.
pub live listings = @saved.all.keys().sorted_by(id => (-@saved.all[id].rank, id[..])).map(id => {
  Kept { name, recording, .. } = @saved.all[id]
  Listing { id, name, duration: recording.duration(), steps: recording.steps }
})

pub live is_loading = @saved.is_loading
pub live is_full = @saved.all.size >= most_dances
pub live has_failed_to_save = @saved.has_failed

// The browser has refused to read them, or all that it gave makes no sense as a dance.
pub live has_failed_to_read =
  @saved.is_unavailable or (@saved.all.is_empty() and not @saved.unreadable.is_empty())

// The dance that has only just been kept, which the stage tells of.
var announced: Text? = none
pub live announced_name = if @announced is some(id) { name_of(id) } else { none }

pub const no_room = "There's room for {most_dances} dances. Delete one first, to record another."

pub fn find(id: Str) -> Kept? { @saved.all.get(id) }

pub fn name_of(id: Str) -> Text? { @saved.all.get(id)?.name }

pub fn keep(recording: Recording) {
  name = next_name(@listings.map(listing => listing.name))
  rank = (@saved.all.map((_, kept) => kept.rank).max() else 0) + 1
  id = page.uuid()
  @saved.set(id, Kept { name, rank, recording })
  announce(id)
}

action announce(id: Text) {
  restart if running

  @announced = id
  await sleep(announcement_time)
  end_announcement()
}

pub fn end_announcement() { @announced = none }

// Returns false if what was typed won't do as a name.
pub fn rename(id: Str, typed: Str) -> Bool {
  name = typed_name(typed) else return false
  @saved.change(id, kept => kept.name = name)
  true
}

pub fn delete(id: Str) { @saved.remove(id) }
