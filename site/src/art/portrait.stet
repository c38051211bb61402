// The picture of a finished run: the worn page, with the hare's route dotted across it.
import browser
import ../game { Game }
import ../grid { height, width }
import ./creature { draw_hare }
import ./easel { Brush, new_page_brush }
import ./initial { draw_initial }
import ./pose { Pose }
import ./route { draw_route }
import ./sheet { Sheet }

// Gives none if the browser can't make a PNG. The sheet is the stage's, since a new one is slow to
// paint, so the first portrait is painted before any wait, while that still shows this game's page.
pub fn png_of(take sheet: Sheet, game: Game) -> Blob? {
  loop {
    portrait = paint_portrait(sheet, game)
    png = await portrait.canvas.blob("image/png")

    // The browser's graphics may be reset at any moment, so this is only known afterward.
    if not has_holes(portrait) { return png }
    await sleep(500ms)
    sheet.renew(sheet.folio.leaf())
  }
}

fn paint_portrait(sheet: Sheet, game: Game) -> Brush {
  brush = new_page_brush(:portrait)
  brush.draw_image(sheet.worn(), 0, 0, width, height)
  draw_initial(brush, sheet.folio, game.course.initial, game.gathered)
  draw_route(brush, game)
  draw_hare(brush, Pose(game.hare), :tawny)

  brush.fill_style = "#3a2412"
  brush.font = "italic 7.5px Palatino, Georgia, serif"
  brush.text_align = :center
  skids = game.page.skids.with_noun("skid", "skids")
  brush.fill_text("{sheet.folio.title}, worn through by a hare in {skids}", width / 2, height - 4)
  brush
}

// Each pixel has four bytes, and the last is its opacity.
fn has_holes(brush: Brush) -> Bool {
  pixels = brush.get_image_data(0, 0, brush.canvas.width, brush.canvas.height).data.list()
  for i in 3..pixels.size by 4 {
    if pixels[i] == 0 { return true }
  }

  false
}
