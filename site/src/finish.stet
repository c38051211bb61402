// What happens when the hare reaches the initial: its page becomes a picture, which is then shown.
import browser
import extra/zoomable { Zoomable }
import widgets/dialog
import widgets/toasts
import ./book { Folio }
import ./commands { turn_to }
import ./session

// This is long enough to watch the route being traced, and to let go of the keys.
const applause = 2500ms

data Finish { folio: Folio, skids: Int, picture: File }

var shown: Finish? = none

pub action celebrate(portrait: HTMLCanvasElement, folio: Folio, skids: Int) {
  overlap if running

  blob = await portrait.blob("image/png") else {
    toasts.show("This browser couldn't make a picture of the page.", kind: :error)
    return
  }

  picture = File([blob], "{folio.title}.png", type: "image/png")
  await sleep(applause)
  if session.folio == folio and session.game.is_won { @shown = Finish { folio, skids, picture } }
}

fn verdict(finish: Finish) -> Text {
  took = "It took {finish.skids.with_noun("skid", "skids")}"
  par = finish.folio.par
  if finish.skids > par { return "{took}. It can be done in {par}." }
  if finish.skids == par { "{took}, as few as any hare is known to." } else { "{took}, a record!" }
}

action close_then_turn_to(folio: Folio) {
  skip if running

  @shown = none
  await next_draw()
  turn_to(folio)
}

pub view FinishDialog() {
  finish = @shown else return

  <dialog.Dialog class="framed" aria-label="The finished page" on.close={@shown = none}>
    <h2>"The initial is painted"</h2>
    <p>{verdict(finish)}</p>
    <Zoomable label="The worn page">
      <img
        file={finish.picture}
        alt="{finish.folio.title}, with the hare's route dotted across it"
      />
    </Zoomable>
    <footer>
      <button on.click={Files.download(finish.picture)}>"Download"</button>
      <button on.click={@shown = none}>"Close"</button>
      if finish.folio.next() is some(next) {
        <button class="primary" autofocus on.click={close_then_turn_to(next)}>
          "Turn the leaf"
        </button>
      }
    </footer>
  </dialog.Dialog>
}
