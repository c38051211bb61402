// A game in which a hare skids along lines of script, and scrapes its way to older writing.
import ./controls { control_for }
import ./session
import ./stage { Stage }

fn hear_key(event: KeyEvent) {
  if event.ctrl or event.meta or event.alt { return }
  control = control_for(event.code) else return
  event.prevent_default()
  session.press(event.code, control)
}

view Page() {
  <main class="desk" on.keydown={hear_key(event)} on.keyup={session.release(event.code)}>
    <div class="lectern"><Stage/></div>
  </main>
}
