// The picture of a finished run: the worn page, with the hare's route dotted across it.
import browser
import ../book { Folio }
import ../game { Game }
import ../grid { height, width }
import ./creature { draw_hare }
import ./easel { Brush, new_page_brush }
import ./initial { draw_initial }
import ./pose { Pose }
import ./route { dots_along, draw_dots }
import ./sheet { Sheet }

const pixels_per_spot = 3

pub fn paint_portrait(worn: HTMLCanvasElement, folio: Folio, game: Game) -> Brush {
  brush = new_page_brush(scale: pixels_per_spot, uses_gpu: false)
  brush.draw_image(worn, 0, 0, width, height)
  draw_initial(brush, folio, game.course.initial, game.gathered)
  draw_dots(brush, dots_along(game.route, game.hops))
  draw_hare(brush, Pose(game.hare), :tawny)

  brush.fill_style = "#3a2412"
  brush.font = "italic 7.5px Palatino, Georgia, serif"
  brush.text_align = :center
  skids = game.page.skids.with_noun("skid", "skids")
  brush.fill_text("{folio.title}, worn through by a hare in {skids}", width / 2, height - 4)
  brush
}

// Gives none if the browser can't make a PNG. Its graphics may be reset at any moment, so the
// portrait is looked at afterward, and painted anew until it has the whole page in it.
pub fn png_of(portrait: Brush, folio: Folio, game: Game) -> Blob? {
  var latest = portrait
  loop {
    png = await latest.canvas.blob("image/png")
    if not has_holes(latest) { return png }
    await sleep(500ms)
    latest = paint_portrait(Sheet(folio, folio.leaf(), game.page.surface).worn(), folio, game)
  }
}

// Each pixel has four bytes, and the last is its opacity.
fn has_holes(brush: Brush) -> Bool {
  pixels = brush.get_image_data(0, 0, brush.canvas.width, brush.canvas.height).data.list()
  for i in 3..pixels.size by 4 {
    if pixels[i] == 0 { return true }
  }

  false
}
