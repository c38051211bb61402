import browser
import ./art/sheet { Sheet }
import ./book { Folio }

fn draw(canvas: HTMLCanvasElement) {
  brush = canvas.get_context("2d") else return
  leaf = Folio.wheel.leaf()
  sheet = Sheet(leaf, leaf.new_game().page.surface, 0)
  brush.draw_image(sheet.worn(), 0, 0, canvas.width, canvas.height)
}

view Page() {
  <main>
    <canvas
      width="1080"
      height="720"
      role="img"
      aria-label="The page"
      on.mount={draw(element)}
    ></canvas>
  </main>
}
