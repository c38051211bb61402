// The pictures of finished pages, which stay in this browser.
import storage
import widgets/toasts
import ./book { Folio }
import ./label { Label, key_prefix }
import ./retry { keep_trying }

pub data Picture { label: Label, file: File }

var stored: List<Picture> = []

// The browser had no room for these, or won't keep files at all, so they go when the tab closes.
var unstored: List<Picture> = []

// The newest comes first.
pub live pictures = (@stored + @unstored).sorted_by(picture => -picture.label.made.ms())
pub live has_unstored = not @unstored.is_empty()

pub fn is_stored(label: Label) -> Bool { not @unstored.any(picture => picture.label == label) }

pub fn has_won(folio: Folio) -> Bool { @pictures.any(picture => picture.label.folio == folio) }

pub fn fewest_skids(folio: Folio) -> Int? {
  @pictures.filter(picture => picture.label.folio == folio).map(it => it.label.skids).min()
}

pub live other_tabs = storage.watch(key_prefix, on.outside_change: load())

task load_at_start { load() }

action load() {
  restart if running

  await keep_trying(() => {
    files = await Storage.files(key_prefix) else return false
    @stored = files.filter_map(((key, file)) => Picture { label: try Label.from_key(key), file })
    true
  })
}

pub fn keep(picture: Picture) {
  if await Storage.set_file(picture.label.key(), picture.file) {
    load()
  } else {
    @unstored.push(picture)
  }
}

pub fn discard(label: Label) {
  if not is_stored(label) {
    @unstored.retain(picture => picture.label != label)
    return
  }

  if not await Storage.set_file(label.key(), none) {
    toasts.show("The picture couldn't be thrown away.", kind: :error)
  }

  load()
}
