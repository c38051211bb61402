// The pictures of finished pages, which stay in this browser.
import storage
import widgets/toasts
import ./book { Folio }
import ./label { Label, key_prefix }

pub data Picture { label: Label, file: File }

// The newest comes first.
pub var pictures: List<Picture> = []

pub fn has_won(folio: Folio) -> Bool { @pictures.any(picture => picture.label.folio == folio) }

pub live other_tabs = storage.watch(key_prefix, on.outside_change: load())

task load_at_start { load() }

action load() {
  restart if running

  files = await Storage.files(key_prefix) else return
  found = files.filter_map(((key, file)) => Picture { label: try Label.from_key(key), file })
  @pictures = found.sorted_by(picture => -picture.label.made.ms())
}

// Returns false if the browser has no room for it, or won't keep files at all.
pub fn keep(picture: Picture) -> Bool {
  is_kept = await Storage.set_file(picture.label.key(), picture.file)
  load()
  is_kept
}

pub fn discard(label: Label) {
  if not await Storage.set_file(label.key(), none) {
    toasts.show("The picture couldn't be thrown away.", kind: :error)
  }

  load()
}
