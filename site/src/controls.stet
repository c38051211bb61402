// Turns keys that go down and up at any moment into one Input for each tick.
import ./hare { Input, Side }

pub type Control = left | right | jump | skid

// These keys go by where they are, so that WASD is in the same place on every keyboard.
pub table control_for(code: Str) -> Control? {
  "ArrowLeft" or "KeyA"          => :left
  "ArrowRight" or "KeyD"         => :right
  "ArrowUp" or "KeyW" or "Space" => :jump
  "ArrowDown" or "KeyS"          => :skid
  else                           => none
}

// A key or a finger, and the control that it's holding down.
data Hold { holder: Text, control: Control }

pub type Controls {
  held: List<Hold> = [],
  // A press is kept until a tick has heard it, even if the key is up again by then.
  unheard: List<Control> = [],
}

pub fn Controls.new() -> Controls { Controls {} }

pub fn Controls.press(edit self, holder: Str, control: Control) {
  if @held.has(Hold { holder, control }) { return }
  @release(holder)
  @held.push(Hold { holder, control })
  @unheard.push(control)
}

pub fn Controls.release(edit self, holder: Str) { @held.retain(hold => hold.holder != holder) }

pub fn Controls.is_held(self, control: Control) -> Bool {
  @held.any(hold => hold.control == control)
}

pub fn Controls.next_input(edit self) -> Input {
  pressed = replace(edit @unheard, [])
  active = @held.map(hold => hold.control) + pressed
  Input {
    // If both ways are held, the later one wins.
    steer: active.filter_map(side_of).last(),
    presses_jump: pressed.has(:jump),
    holds_jump: active.has(:jump),
    presses_skid: pressed.has(:skid),
  }
}

table side_of(control: Control) -> Side? {
  :left  => :left
  :right => :right
  else   => none
}
