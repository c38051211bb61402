// What's known about a picture that's been kept. The label is the picture's key in the browser's
// storage, so one write saves both, and they can't get out of step.
import ./book { Folio }

pub const key_prefix = "picture/"

pub data Label { made: Moment, folio: Folio, skids: Int }

pub fn Label.key(self) -> Text { "{key_prefix}{@made.ms()}/{@folio.name}/{@skids}" }

// Gives none for a key that another version of the page wrote, such as for a leaf that's gone.
pub fn Label.from_key(key: Str) -> Label? {
  [ms, name, skids] = (try key.strip_prefix(key_prefix)).split('/').list() else return none
  Label {
    made: try Moment.checked_from_ms(try ms.to_int()),
    folio: try Folio.from_name(name),
    skids: try skids.to_int(),
  }
}

pub fn Label.caption(self) -> Text { "{@folio.title}, in {@skids.with_noun("skid", "skids")}" }

pub fn Label.verdict(self) -> Text {
  took = "It took {@skids.with_noun("skid", "skids")}"
  if @skids > @folio.par { return "{took}. It can be done in {@folio.par}." }
  if @skids == @folio.par { "{took}, which is par." } else { "{took}, under par!" }
}
