// Where this browser keeps each leaf's unfinished run, and which leaf was open. They're files,
// since the browser has a file on disk at once, and may lose a minute of its texts in a crash.
import ./book { Folio }
import ./game { Game, Snapshot }
import ./label
import ./packing { pack, unpack }

const key_prefix = "run/"
const open_leaf = "open-leaf"

// What each file held when it was last read, by its name.
var contents = Map<Text, List<u8>>()

pub fn load() {
  var found = Map<Text, List<u8>>()
  for (key, file) in await Storage.files(key_prefix) else return {
    found[key[key_prefix.size..]] = await Files.read_bytes(file) else continue
  }

  @contents = found
}

pub fn run_on(folio: Folio) -> Snapshot? { unpack(folio, try @contents.get(folio.name)) }

pub fn open_folio() -> Folio? { Folio.from_name(try (try @contents.get(open_leaf)).utf8()) }

// Returns false if leaving now would lose something. A leaf that's won has no run to come back to.
pub fn store_run(folio: Folio, game: Game) -> Bool {
  is_worth_keeping = game.has_progress() and not game.is_won
  packed: List<u8> = if game.is_won { [] } else { pack(folio, game.snapshot()) }
  if await write(folio.name, Files.from_bytes(folio.name, "", packed)) { return true }
  if is_worth_keeping { return false }

  // A fresh leaf will do, and takes no room, but an older run mustn't come back in its place.
  await Storage.get_file(key_of(folio.name)) is not :found(_) or await write(folio.name, none)
}

pub fn store_open_folio(folio: Folio) {
  _ = await write(open_leaf, Files.from_bytes(open_leaf, "", folio.name))
}

pub fn write(name: Str, file: File?) -> Bool {
  // No picture in the album is ever removed or changed from here.
  claim before Storage.set_file(key, _) { not key.starts_with(label.key_prefix) }

  await Storage.set_file(key_of(name), file)
}

fn key_of(name: Str) -> Text { "{key_prefix}{name}" }
