// The canvas, and the loop that plays and draws the game on it.
import browser
import ./art/easel { Brush }
import ./art/scene { Scene }
import ./finish
import ./grid { width }
import ./session

// A hidden tab gets no frames, so a long gap counts as a short one.
const longest_frame_ms = 100.0

pub view Stage() {
  <canvas
    id="stage"
    tabindex="0"
    role="img"
    aria-label="A hare on a page of writing"
    on.mount={await play(element)}
  ></canvas>
}

fn new_scene() -> Scene { Scene(session.folio, session.leaf, session.game) }

fn play(canvas: HTMLCanvasElement) {
  brush = canvas.get_context("2d") else return
  var scene = new_scene()
  var last_frame = await Window.next_frame()
  loop {
    now = await Window.next_frame()
    if scene.folio != session.folio { scene = new_scene() }
    advance(edit scene, min(now - last_frame, longest_frame_ms))
    last_frame = now
    fit_to_screen(brush)
    scene.draw(brush, session.game, session.studied)
  }
}

fn advance(edit scene: Scene, ms: F64) {
  happenings = session.pass_time(ms)
  scene.follow(session.game, ms / 1000.0)
  if happenings.has(:won) {
    finish.celebrate(scene.portrait(session.game), session.folio, session.game.page.skids)
  }
}

fn fit_to_screen(brush: Brush) {
  canvas = brush.canvas
  ratio = min(window.device_pixel_ratio, 2.0)
  across = (F64(canvas.client_width) * ratio).to_int_clamped(1, 4096)
  down = (F64(canvas.client_height) * ratio).to_int_clamped(1, 4096)
  if canvas.width != across or canvas.height != down {
    canvas.width = across
    canvas.height = down
  }

  scale = F64(across) / F64(width)
  brush.set_transform(scale, 0, 0, scale, 0, 0)
  brush.line_cap = :round
  brush.line_join = :round
}
