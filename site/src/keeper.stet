// The story of a stored run. It's read as the page opens, or as soon after that as storage allows.
// It's stored again soon after each change, but only on a leaf that's been played here.
import widgets/toasts
import ./book { Folio }
import ./prevailing { prevailing_run }
import ./retry { keep_trying }
import ./runs
import ./shelf

// Up to two seconds may be lost, and a slow disk needs some of those.
const pause = 500ms

// When the player last did anything on each leaf. A hare that drops to its line as a leaf opens
// doesn't count.
var played_at = Map<Folio, Moment>()
var changed = Set<Folio>()

// The browser had no room for these leaves' runs, or won't keep files at all. They're tried again.
var unstored = Set<Folio>()

// A leaf that's won keeps its stored run until the album has its picture, so a crash can't take
// both.
var awaiting_picture = Set<Folio>()

// The leaves that have been won in this tab, even if they've been started afresh since.
var won = Set<Folio>()

var has_turned = false

pub live has_unstored = not @unstored.is_empty()

// The page waits for the stored runs, so that no key is pressed on the wrong one. It stops waiting
// once it has tried to read them, or after three seconds, so some may be unread even then.
pub var has_begun = false

task read_stored_runs {
  await keep_trying(() => {
    take_up(await shelf.read_unread())
    begin()
    shelf.unread.is_empty()
  })
}

// A browser whose storage never answers can still play.
task stop_waiting {
  await sleep(3s)
  begin()
}

fn begin() {
  if not @has_begun and not shelf.unread.is_empty() {
    toasts.show("Your stored runs can't be read yet.", kind: :warning)
  }

  @has_begun = true
}

// These leaves' stored runs have just been read, and play may have begun without them.
fn take_up(read: [Folio]) {
  if read.is_empty() { return }
  if @has_turned or not @played_at.is_empty() {
    note_turn(runs.folio)
  } else if shelf.last_open() is some(last) and last != runs.folio {
    runs.open_instead(last)
  }

  for folio in read.filter(other => runs.has_been_open(other)) {
    match prevailing_run(runs.game_on(folio), @won.has(folio), shelf.run_on(folio)) {
      :played => note_change(folio)
      :stored(game) => {
        runs.replace_run(folio, game)
        @unstored.swap_remove(folio)
      }
    }
  }
}

pub fn note_play(folio: Folio) { @played_at[folio] = Clock.now() }

pub fn note_change(folio: Folio) {
  if not @played_at.has(folio) { return }
  @changed.add(folio)
  store_changes()
}

// The player has changed the run by some other way than a tick.
pub fn note_command(folio: Folio) {
  note_play(folio)
  note_change(folio)
}

pub fn note_win(folio: Folio) {
  @won.add(folio)
  @awaiting_picture.add(folio)
}

pub fn note_picture(folio: Folio) {
  @awaiting_picture.swap_remove(folio)
  note_command(folio)
}

pub action note_turn(folio: Folio) {
  overlap if running

  @has_turned = true
  await shelf.store_last_open(folio, Clock.now())
}

action store_changes() {
  skip if running

  while not @changed.is_empty() {
    await sleep(pause)
    for folio in replace(edit @changed, Set()) {
      if not @awaiting_picture.has(folio) { await store(folio) }
    }
  }
}

fn store(folio: Folio) {
  // This run may yet give way to the stored one. If it doesn't, it's noted as a change again.
  if shelf.unread.has(folio) {
    if runs.game_on(folio).has_progress() {
      @unstored.add(folio)
    } else {
      @unstored.swap_remove(folio)
    }

    return
  }

  at = @played_at[folio]
  give_up_waiting(folio)
  is_stored = await shelf.store_run(folio, runs.game_on(folio), at)
  give_up_waiting.stop()
  if is_stored {
    @unstored.swap_remove(folio)
  } else {
    @unstored.add(folio)
    @changed.add(folio)
  }

  // Another tab may have turned to some other leaf since this one did.
  if folio == runs.folio { await shelf.store_last_open(folio, at) }
}

// Storage may never answer, which is as bad as a refusal.
action give_up_waiting(folio: Folio) {
  restart if running

  await sleep(2s)
  @unstored.add(folio)
}
