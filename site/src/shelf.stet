// Where this browser keeps each leaf's unfinished run, and which leaf was open. They're files,
// since the browser has a file on disk at once, and may lose a minute of its texts in a crash.
import storage
import ./book { Folio }
import ./game { Game, Snapshot }
import ./label
import ./packing { pack, unpack }
import ./retry { keep_trying }

const key_prefix = "run/"

// This file names the leaf that was last open. Each of the others is named for its leaf.
const last_open_file = "open-leaf"

// What each file held when this tab last read or wrote it.
var contents = Map<Text, List<u8>>()

// The leaves whose stored runs this tab has yet to read, or to find missing.
pub var unread = Set.of(Folio.all)

// A leaf that this tab hasn't opened yet will open as another tab has left it.
pub live other_tabs = storage.watch(key_prefix, on.outside_change: load_again())

action load_again() {
  restart if running

  await keep_trying(() => (await load()).size == Folio.all.size)
}

// Returns the leaves whose runs it has read, or found missing. A file that can't be read isn't
// missing, so what it last held is kept.
fn load() -> List<Folio> {
  files = await Storage.files(key_prefix) else return []
  @contents.retain((name, _) => files.any(((key, _)) => key == key_of(name)))
  var unreadable = Set<Text>()
  for (key, file) in files {
    name = key[key_prefix.size..]
    if await Files.read_bytes(file) is some(data) {
      @contents[name] = data
    } else {
      unreadable.add(name)
    }
  }

  Folio.all.filter(folio => not unreadable.has(folio.name))
}

// Returns the leaves that have now been read for the first time, and so may be written.
pub fn read_unread() -> List<Folio> {
  read = (await load()).filter(folio => @unread.has(folio))
  @unread.retain(folio => not read.has(folio))
  read
}

pub fn run_on(folio: Folio) -> Snapshot? { unpack(folio, try @contents.get(folio.name)) }

pub fn last_open() -> Folio? {
  Folio.from_name(try (try @contents.get(last_open_file)).utf8())
}

// Returns false if leaving now would lose something. A leaf that's won has no run to come back to.
pub fn store_run(folio: Folio, game: Game, played_at: Moment) -> Bool {
  is_worth_keeping = game.has_progress() and not game.is_won
  packed: List<u8> = if game.is_won { [] } else { pack(folio, game.snapshot()) }
  if await store(folio.name, packed, played_at) { return true }

  // A fresh leaf will do, and takes no room, but an older run mustn't come back in its place.
  not is_worth_keeping and (await write(folio.name, none) or not @contents.has(folio.name))
}

pub fn store_last_open(folio: Folio, at: Moment) { _ = await store(last_open_file, folio.name, at) }

// A tab may get to this late, as when it was hidden in the middle of a leap. So each file is named
// for the moment that the player changed it, and a later change stays. If that moment is still to
// come, the clock has been set back.
fn store(name: Str, data: [u8], changed_at: Moment) -> Bool {
  if await Storage.get_file(key_of(name)) is :found(file)
      and Files.name(file).to_int() is some(ms)
      and changed_at.ms() < ms <= Clock.now().ms() {
    return true
  }

  if not await write(name, Files.from_bytes("{changed_at.ms()}", "", data)) { return false }
  @contents[name] = data
  true
}

pub fn write(name: Str, file: File?) -> Bool {
  // No picture in the album is ever removed or changed from here.
  claim before Storage.set_file(key, _) { not key.starts_with(label.key_prefix) }

  // Nor is any run replaced or forgotten before it's been read.
  claim before Storage.set_file(key, _) {
    every folio in old @unread { key != key_of(folio.name) }
  }

  if @unread.any(folio => key_of(folio.name) == key_of(name)) { return false }
  await Storage.set_file(key_of(name), file)
}

fn key_of(name: Str) -> Text { "{key_prefix}{name}" }
