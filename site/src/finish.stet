// What happens when the hare reaches the initial: its page becomes a picture, which is kept and
// then shown.
import browser
import widgets/toasts
import ./album { Picture }
import ./art/portrait { png_of }
import ./art/sheet { Sheet }
import ./book { Folio }
import ./commands
import ./frame { Frame }
import ./game { Game }
import ./keeper
import ./label { Label }
import ./runs

// This is long enough to watch the route being traced, and to let go of the keys.
const applause = 2500ms

var shown: Picture? = none

pub action celebrate(sheet: Sheet, game: Game) {
  overlap if running

  folio = sheet.folio
  label = Label { made: Clock.now(), folio, skids: game.page.skids }
  blob = await png_of(sheet, game) else {
    toasts.show("This browser couldn't make a picture of the page.", kind: :error)
    keeper.note_picture(folio)
    return
  }

  picture = Picture { label, file: File([blob], "{label.caption()}.png", type: "image/png") }
  await album.keep(picture)
  keeper.note_picture(folio)
  await sleep(applause)

  // A player who has moved on isn't interrupted, unless the picture won't outlast the tab.
  has_moved_on = runs.folio != folio or not runs.open.game.is_won or runs.is_guided
  if not has_moved_on or not album.is_stored(label) { @shown = picture }
}

fn close(next: Folio? = none) {
  @shown = none
  commands.leave_dialog(turning_to: next)
}

pub view FinishDialog() {
  picture = @shown else return
  is_last = Folio.all.all(folio => album.has_won(folio))
  title = if is_last { "From A to Z, every initial is painted" } else { "The initial is painted" }
  fate = if album.is_stored(picture.label) {
    "The page is kept in your album."
  } else {
    "This browser couldn't keep the page, so download it now."
  }

  <Frame
    picture={picture}
    title={title}
    detail="{picture.label.verdict()} {fate}"
    on.close={close()}
  >
    <button on.click={close()}>"Close"</button>
    if picture.label.folio.next() is some(next) {
      <button class="primary" autofocus on.click={close(next: next)}>"Turn the leaf"</button>
    }
  </Frame>
}
