// A game in which a hare skids along lines of script, and scrapes its way to older writing.
import ./advice { advice }
import ./panel
import ./controls { control_for }
import ./session
import ./stage { Stage }

fn hear_key(event: KeyEvent) {
  if event.ctrl or event.meta or event.alt { return }
  control = control_for(event.code) else return
  event.prevent_default()
  session.press(event.code, control)
}

view Page() {
  <main class="desk dark" on.keydown={hear_key(event)} on.keyup={session.release(event.code)}>
    <header class="title">
      <h1>"Skidding Through the Parchment"</h1>
      <p>"This page was written three times. Bring a color from each layer to the initial."</p>
    </header>
    <div class="lectern">
      <Stage/>
      <div class="caption">
        <p class="advice" role="status">{advice(session.game)}</p>
        <p class="tally">{session.game.page.skids.with_noun("skid", "skids")}</p>
      </div>
    </div>
    <aside class="panel">
      <panel.Layers/>
      <panel.Keys/>
    </aside>
  </main>
}
