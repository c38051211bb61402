// Taps on buttons. A browser clicks for a finger only if it has had the screen to itself, so while
// a thumb is on a rocker, the clicks are made here.
import browser
import ./pen { Point, at }

// A finger that moves more pixels than this isn't tapping.
const slop = 15.0

data Landing { button: HTMLButtonElement, place: Point }

// The fingers that are still on the buttons that they landed on.
var landings = Map<Int, Landing>()

// A lone finger is left to the browser, which knows a tap from a touch that only stops a scroll.
var browser_decides = true

// This listens for as long as the task that calls it.
pub fn hear_taps() {
  window.on_pointerdown(event => land(event), capture: true)
  window.on_pointermove(event => follow(event), capture: true)
  window.on_pointerup(event => lift(event), capture: true)
  window.on_pointercancel(event => { @landings.swap_remove(event.pointer_id) }, capture: true)
  window.on_touchend(event => hold_back_click(event), capture: true)
}

fn hold_back_click(event: TouchEvent) {
  is_on_button = event.target_element?.closest("button") is not none
  if is_on_button and event.cancelable and not @browser_decides { event.prevent_default() }
}

fn land(event: browser.PointerEvent) {
  if event.pointer_type != "touch" { return }
  @browser_decides = event.is_primary
  button = button_under(event) else return
  @landings[event.pointer_id] = Landing { button, place: place_of(event) }
}

fn follow(event: browser.PointerEvent) {
  landing = @landings.get(event.pointer_id) else return
  if button_under(event) != landing.button or place_of(event).distance_to(landing.place) > slop {
    @landings.swap_remove(event.pointer_id)
    @browser_decides = false
  }
}

fn lift(event: browser.PointerEvent) {
  follow(event)
  landing = @landings.swap_remove(event.pointer_id) else return
  if not @browser_decides { press(landing.button) }
}

action press(button: HTMLButtonElement) {
  overlap if running

  await button.click()
}

fn place_of(event: browser.PointerEvent) -> Point { at(event.client_x, event.client_y) }

fn button_under(event: browser.PointerEvent) -> HTMLButtonElement? {
  (try document.element_from_point(event.client_x, event.client_y)).closest("button")
}
