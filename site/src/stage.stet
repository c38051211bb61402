// The canvas, and the loop that plays and draws the game on it.
import browser
import ./art/creature { draw_hare }
import ./art/easel { Brush }
import ./art/initial { draw_initial }
import ./art/pieces { draw_pieces }
import ./art/pose { Pose }
import ./art/sheet { Sheet }
import ./grid { height, width }
import ./session

// A hidden tab gets no frames, so a long gap counts as a short one.
const longest_frame_ms = 100.0

pub view Stage() {
  <canvas
    id="stage"
    tabindex="0"
    role="img"
    aria-label="A hare on a page of writing"
    on.mount={await play(element)}
  ></canvas>
}

fn play(canvas: HTMLCanvasElement) {
  brush = canvas.get_context("2d") else return
  loop { await play_leaf(brush) }
}

// Returns when the player turns to another leaf.
fn play_leaf(brush: Brush) {
  folio = session.folio
  var sheet = Sheet(session.leaf, session.game.page.surface, Int(folio))
  var pose = Pose(session.game.hare)
  var last_frame = await Window.next_frame()
  while session.folio == folio {
    draw(brush, sheet, pose, last_frame / 1000.0)
    now = await Window.next_frame()
    ms = min(now - last_frame, longest_frame_ms)
    last_frame = now
    session.pass_time(ms)
    pose.follow(session.game.hare, ms / 1000.0)
    sheet.show(session.game.page.surface)
  }
}

fn draw(brush: Brush, sheet: Sheet, pose: Pose, seconds: F64) {
  fit_to_screen(brush)
  picture = if session.studied is some(layer) { sheet.layer(layer) } else { sheet.worn() }
  brush.draw_image(picture, 0, 0, width, height)
  draw_initial(brush, session.folio, session.game.course.initial, session.game.gathered)
  draw_pieces(brush, session.game, seconds)
  brush.global_alpha = if session.studied is none { 1.0 } else { 0.45 }
  draw_hare(brush, pose)
  brush.global_alpha = 1
}

fn fit_to_screen(brush: Brush) {
  canvas = brush.canvas
  ratio = min(window.device_pixel_ratio, 2.0)
  across = (F64(canvas.client_width) * ratio).to_int_clamped(1, 4096)
  down = (F64(canvas.client_height) * ratio).to_int_clamped(1, 4096)
  if canvas.width != across or canvas.height != down {
    canvas.width = across
    canvas.height = down
  }

  scale = F64(across) / F64(width)
  brush.set_transform(scale, 0, 0, scale, 0, 0)
  brush.line_cap = :round
  brush.line_join = :round
}
