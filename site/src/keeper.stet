// When the stored runs are read and written. They're read as the page opens, or as soon after that
// as storage allows. A run is stored soon after each change, but only on a leaf that's played here.
import widgets/toasts
import ./book { Folio }
import ./game { Footing }
import ./happening { Happening }
import ./hare { Input }
import ./prevailing { prevailing_run }
import ./retry { keep_trying }
import ./runs
import ./shelf

// Up to two seconds may be lost, and a slow disk needs some of those.
const pause = 500ms

// Whether a leaf has been won in this tab, even if it's been started afresh since.
type Win = not_yet | awaiting_picture | pictured

data Record {
  win: Win = :not_yet,
  // Leaving now would lose something, since the run couldn't be stored.
  is_unstored: Bool = false,
}

var records = Map.of(Folio.all, folio => (folio, Record {}))

// When the player last did anything on each leaf. A hare that drops to its line as a leaf opens
// doesn't count. This changes in most ticks, so it would slow play if it were in the records.
var played_at = Map<Folio, Moment>()
var has_turned = false

// The leaves whose runs are to be stored next.
var changed = Set<Folio>()

pub live has_unstored = @records.any((_, record) => record.is_unstored)

// The page waits for the stored runs, so that no key is pressed on the wrong one. It stops waiting
// after its first try, or after three seconds, so some may be unread even when play has begun.
pub var has_begun = false

task read_stored_runs {
  await keep_trying(() => {
    take_up(await shelf.read_unread())
    begin()
    shelf.unread.is_empty()
  })
}

// A browser whose storage never answers can still play.
task stop_waiting {
  await sleep(3s)
  begin()
}

fn begin() {
  if not @has_begun and not shelf.unread.is_empty() {
    toasts.show("Your stored runs can't be read yet.", kind: :warning)
  }

  @has_begun = true
}

// These leaves' stored runs have just been read, and play may have begun without them.
fn take_up(read: [Folio]) {
  if read.is_empty() { return }
  has_chosen_leaf = @has_turned or not @played_at.is_empty()
  if has_chosen_leaf {
    note_turn(runs.folio)
  } else if shelf.last_open() is some(last) and last != runs.folio {
    runs.open_instead(last)
  }

  for folio in read {
    if runs.has_been_open(folio) { keep_prevailing_run(folio) }
  }
}

fn keep_prevailing_run(folio: Folio) {
  was_won = @records[folio].win != :not_yet
  match prevailing_run(runs.game_on(folio), was_won, shelf.run_on(folio)) {
    :played => store_soon(folio)
    :stored(game) => {
      runs.replace_run(folio, game)
      @records[folio].is_unstored = false
    }
  }
}

// The player's hare has had a tick. Only its footing is stored, so a leap changes nothing.
pub fn note_tick(input: Input, footing_before: Footing, happenings: [Happening]) {
  if happenings.has(:won) { @records[runs.folio].win = :awaiting_picture }
  if runs.open.game.is_won { return }
  if input != Input {} { @played_at[runs.folio] = Clock.now() }
  if runs.open.game.last_footing != footing_before or runs.open.game.hare.stance == :skidding {
    store_soon(runs.folio)
  }
}

// The player has changed the run by some other way than a tick.
pub fn note_command(folio: Folio) {
  @played_at[folio] = Clock.now()
  store_soon(folio)
}

// A win's picture has been given to the album, or couldn't be made.
pub fn note_picture(folio: Folio) {
  @records[folio].win = :pictured
  note_command(folio)
}

pub action note_turn(folio: Folio) {
  overlap if running

  @has_turned = true
  await shelf.store_last_open(folio, Clock.now())
}

fn store_soon(folio: Folio) {
  if not @played_at.has(folio) { return }
  @changed.add(folio)
  store_changes()
}

// A run that's held back here is queued again by note_picture or keep_prevailing_run.
action store_changes() {
  skip if running

  while not @changed.is_empty() {
    await sleep(pause)
    for folio in replace(edit @changed, Set()) {
      // The stored run stays until the album has a win's picture, so that a crash can't take both.
      if @records[folio].win == :awaiting_picture { continue }

      // It also stays until it's been read, since it may prevail.
      if shelf.unread.has(folio) {
        @records[folio].is_unstored = runs.game_on(folio).has_progress()
      } else {
        await store(folio)
      }
    }
  }
}

// If the browser has no room, or won't keep files at all, the run is tried again.
fn store(folio: Folio) {
  at = @played_at[folio]
  give_up_waiting(folio)
  is_stored = await shelf.store_run(folio, runs.game_on(folio), at)
  give_up_waiting.stop()
  @records[folio].is_unstored = not is_stored
  if not is_stored { @changed.add(folio) }

  // Another tab may have turned to some other leaf since this one did.
  if folio == runs.folio { await shelf.store_last_open(folio, at) }
}

// Storage may never answer, which is as bad as a refusal.
action give_up_waiting(folio: Folio) {
  restart if running

  await sleep(2s)
  @records[folio].is_unstored = true
}
