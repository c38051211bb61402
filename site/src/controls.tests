test "a tap between two ticks is heard once" {
  var controls = Controls()
  controls.press("KeyS", :skid)
  controls.release("KeyS")
  expect controls.next_input() == Input { presses_skid: true }
  expect controls.next_input() == Input {}
}

test "a key that repeats is pressed only once" {
  var controls = Controls()
  controls.press("Space", :jump)
  expect controls.next_input() == Input { presses_jump: true, holds_jump: true }
  controls.press("Space", :jump)
  expect controls.next_input() == Input { holds_jump: true }
}

test "the later of two directions wins, until it's let go" {
  var controls = Controls()
  controls.press("ArrowLeft", :left)
  controls.press("KeyD", :right)
  expect controls.next_input().steer == :right
  controls.release("KeyD")
  expect controls.next_input().steer == :left
}
