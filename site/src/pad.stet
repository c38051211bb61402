// The controls for a touch screen. Each thumb has a rocker, and can slide from one half to the
// other.
import icons { Icon }
import ./controls { Control }
import ./session
import ./sound
import ./taps { hear_taps }

pub view Pad() {
  <div class="pad" on.mount={hear_taps()} on.contextmenu.prevent={}>
    <Rocker id="steering" label="Run left or right" first={:left} second={:right}>
      <span><Icon name={icons.arrow_left}/></span>
      <span><Icon name={icons.arrow_right}/></span>
    </Rocker>
    <Rocker id="leaping" label="Skid or jump" first={:skid} second={:jump}>
      <span><Icon name={icons.arrow_down}/>"Skid"</span>
      <span><Icon name={icons.arrow_up}/>"Jump"</span>
    </Rocker>
  </div>
}

view Rocker(label: Str, first: Control, second: Control, children: view(), ...div) {
  var fingers = Set<Int>()

  fn follow(event: PointerEvent) {
    if not @fingers.has(event.id) { return }
    session.press("finger {event.id}", if event.x < event.width / 2.0 { first } else { second })
  }

  fn lift(event: PointerEvent) {
    @fingers.swap_remove(event.id)
    session.release("finger {event.id}")
  }

  <div
    class="rocker"
    class.first={session.is_held(first)}
    class.second={session.is_held(second)}
    role="group"
    aria-label={label}
    on.pointerdown={
      @fingers.add(event.id)
      follow(event)
    }
    on.pointermove={follow(event)}
    on.pointerup={
      lift(event)
      sound.wake()
    }
    on.pointercancel={lift(event)}
    ...
  >
    children()
  </div>
}
