// Decides when a run is stored: soon after it changes, and only on a leaf that's been played here.
import ./book { Folio }
import ./session
import ./shelf

// Up to two seconds may be lost, and a slow disk needs some of those.
const pause = 500ms

// A hare that only drops to its line as the leaf opens hasn't been played.
var played = Set<Folio>()
var changed = Set<Folio>()

// The browser had no room for these leaves' runs, or won't keep files at all. They're tried again.
var unstored = Set<Folio>()

// A leaf that's won keeps its stored run until the album has its picture, so a crash can't take
// both.
var awaiting_picture = Set<Folio>()

pub live has_played = not @played.is_empty()
pub live has_unstored = not @unstored.is_empty()

pub fn note_play(folio: Folio) { @played.add(folio) }

pub fn note_change(folio: Folio) {
  if not @played.has(folio) { return }
  @changed.add(folio)
  store_changes()
}

// The player has changed the run by some other way than a tick.
pub fn note_command(folio: Folio) {
  note_play(folio)
  note_change(folio)
}

pub fn note_win(folio: Folio) { @awaiting_picture.add(folio) }

pub fn note_picture(folio: Folio) {
  @awaiting_picture.swap_remove(folio)
  note_command(folio)
}

pub action note_turn(folio: Folio) {
  queue if running

  await shelf.store_open_folio(folio)
}

action store_changes() {
  skip if running

  while not @changed.is_empty() {
    await sleep(pause)
    for folio in replace(edit @changed, Set()) {
      if @awaiting_picture.has(folio) { continue }
      if await shelf.store_run(folio, session.game_on(folio)) {
        @unstored.swap_remove(folio)
      } else {
        @unstored.add(folio)
        @changed.add(folio)
      }
    }
  }
}
