// A game in which a hare skids along lines of script, and scrapes its way to older writing.
import router
import widgets/dialog
import widgets/shortcuts
import widgets/toasts
import ./advice { advice, guide_advice, hint, needs_warning }
import ./album
import ./commands { focus_stage, run }
import ./finish { FinishDialog }
import ./game { Game }
import ./guide_bar { GuideBar }
import ./keeper
import ./keyboard { intent_of }
import ./pad { Pad }
import ./panel { Panel }
import ./runs
import ./session
import ./shelf
import ./sound
import ./stage { Stage }

// A kept picture is only thrown away once the player has said yes.
claim before album.discard(_) { dialog.confirm returned true }

// The shelf's own claim keeps it away from the pictures.
claim never uses Storage.set_file except [album.keep, album.discard, shelf.write]

var listener = shortcuts.Listener()

// What the caption says in place of the advice, if anything.
live note: Text? = if runs.open.guide is some(guide) {
  guide_advice(guide)
} else if session.studied is some(layer) {
  "This is the {layer.name} layer by itself. Move to go back to the hare."
} else if session.refusal is some(refusal) {
  refusal.advice
} else {
  none
}

live caption = @note else advice(runs.open.game)
live has_warning = @note is none and needs_warning(runs.open.game)

// Advice with a warning is fitted into the room that its hint would take alone. The guide's advice
// and its count are fitted into the room of the player's own.
live room_for: Text? = if @has_warning or runs.is_guided { hint(runs.open.game) } else { none }

live room_for_tally: Text? = if runs.is_guided { tally(runs.open.game) } else { none }

fn tally(game: Game) -> Text { game.page.skids.with_noun("skid", "skids") }

task ask_before_leaving {
  run while keeper.has_unstored or album.has_unstored

  await router.ask_before_leaving("Leave, and lose the pages that aren't kept?")
}

fn hear_key(event: KeyEvent) {
  // A Mac doesn't report a key that's let go while Command is down.
  if event.meta { session.release_all() }

  intent = intent_of(edit @listener, event) else return
  match intent {
    :move(control) => {
      event.prevent_default()
      focus_stage()
      sound.wake()
      session.press(event.code, control)
    }
    :run(command) => run(command)
  }
}

view Page() {
  if not keeper.has_begun { return }

  <main class="desk dark" on.keydown={hear_key(event)} on.keyup={session.release(event.code)}>
    <header class="title">
      <h1>"Skidding Through the Parchment"</h1>
      <p>"This page was written three times. Bring a color from each layer to the initial."</p>
    </header>
    <div class="lectern">
      <Stage/>
      if runs.is_guided { <div class="page-foot"><GuideBar/></div> }
      <div class="caption">
        <p class="advice" role="status" data-room-for={@room_for}><span>{@caption}</span></p>
        <p class="tally" data-room-for={@room_for_tally}>
          <span>{tally(runs.open.shown())}</span>
        </p>
      </div>
      <Pad/>
    </div>
    <Panel/>
    <FinishDialog/>
    <dialog.ConfirmDialog/>
    <toasts.ToastList/>
  </main>
}
