// The canvas, and the loop that plays and draws the game on it.
import browser
import ./art/easel { Brush }
import ./art/pose { ease }
import ./art/scene { Actor, Scene }
import ./camera { Camera }
import ./finish
import ./runs
import ./session
import ./sound

// A hidden tab gets no frames, so a long gap counts as a short one.
const longest_frame_ms = 100.0

pub view Stage() {
  <canvas
    id="stage"
    tabindex="0"
    role="img"
    aria-label="A hare on a page of writing"
    on.mount={await play(element)}
  ></canvas>
}

fn new_scene() -> Scene { Scene(runs.folio, runs.leaf, runs.open.game) }

fn play(canvas: HTMLCanvasElement) {
  brush = canvas.get_context("2d") else return
  var scene = new_scene()
  var camera = wanted_camera(canvas, scene)
  var last_frame = await Window.next_frame()
  loop {
    now = await Window.next_frame()
    ms = min(now - last_frame, longest_frame_ms)
    last_frame = now
    if scene.sheet.folio != runs.folio { scene = new_scene() }
    scene.mend(runs.leaf)
    advance(edit scene, ms)
    camera = camera.toward(wanted_camera(canvas, scene), ease(0.0, 1.0, 9.0, ms / 1000.0))
    match_size_to_screen(canvas)
    aim(brush, camera)
    scene.draw(brush, runs.open.shown(), session.studied)
  }
}

fn advance(edit scene: Scene, ms: F64) {
  happenings = session.pass_time(ms)
  scene.cast(actor(), runs.open.shown())
  scene.follow(runs.open.shown(), if session.is_paused { 0.0 } else { ms / 1000.0 })
  for happening in happenings {
    scene.show(happening, runs.open.shown())
    sound.play(happening)
  }

  if happenings.has(:won) and not runs.is_guided { finish.celebrate(scene.sheet, runs.open.game) }
}

fn actor() -> Actor {
  guide = runs.open.guide else return :player
  if guide.found.is_empty() { :guide } else { :waiting_guide }
}

fn wanted_camera(canvas: HTMLCanvasElement, scene: Scene) -> Camera {
  (across, down) = (F64(canvas.client_width), F64(canvas.client_height))
  if session.studied is not none or runs.open.shown().is_won {
    return Camera.whole_page(across, down)
  }

  Camera.following(scene.pose.feet, across, down)
}

// More pixels than this would cost time, and the page's picture has no more detail to give.
fn pixel_ratio() -> F64 { min(window.device_pixel_ratio, 2.0) }

fn match_size_to_screen(canvas: HTMLCanvasElement) {
  across = (F64(canvas.client_width) * pixel_ratio()).to_int_clamped(1, 8192)
  down = (F64(canvas.client_height) * pixel_ratio()).to_int_clamped(1, 8192)
  if canvas.width != across or canvas.height != down {
    canvas.width = across
    canvas.height = down
  }
}

// Wipes the canvas, and sets the brush to draw in spots.
fn aim(brush: Brush, camera: Camera) {
  (across, down) = (F64(brush.canvas.width), F64(brush.canvas.height))
  brush.reset_transform()
  brush.clear_rect(0, 0, across, down)
  brush.translate(across / 2.0, down / 2.0)
  brush.scale(camera.scale * pixel_ratio(), camera.scale * pixel_ratio())
  brush.translate(-camera.center.x, -camera.center.y)
  brush.image_smoothing_quality = :medium
  brush.line_cap = :round
  brush.line_join = :round
}
