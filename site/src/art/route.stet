// The hare's route, as a line of dots.
import browser
import ../body
import ../game { Game }
import ../grid { Spot, height, width }
import ../pen { Point, at }
import ./easel { Brush, fill_disc, is_wiped, new_page_brush }

const spacing = 3.6

// The dots begin again after each hop. A spot gets only one, however often the hare has crossed it.
fn dots_along(route: [Spot], hops: Set<Int>) -> List<Point> {
  var dots = Map<Spot, Point>(), to_next_dot = 0.0
  for i in 1..route.size {
    if hops.has(i) {
      to_next_dot = 0.0
      continue
    }

    (from, to) = (middle_of(route[i - 1]), middle_of(route[i]))
    length = from.distance_to(to)
    while to_next_dot < length {
      dot = from.toward(to, to_next_dot / length)
      _ = dots.get_or_insert(spot_under(dot), dot)
      to_next_dot += spacing
    }

    to_next_dot -= length
  }

  dots.values()
}

// This goes 8 spots to the right and back again, and then hops 20 down and goes 4 more.
expect dots_along(
  [(0, 0), (8, 0), (0, 0), (0, 20), (4, 20)].map(((x, y)) => Spot { x, y }),
  Set.of([3]),
).map(dot => "{dot.x.to_fixed(1)},{dot.y.to_fixed(1)}")
  == ["5.5,5.5", "9.1,5.5", "12.7,5.5", "10.7,5.5", "7.1,5.5", "5.5,25.5", "9.1,25.5"]

fn spot_under(point: Point) -> Spot {
  Spot { x: point.x.to_int_clamped(0, width - 1), y: point.y.to_int_clamped(0, height - 1) }
}

fn middle_of(place: Spot) -> Point {
  at(F64(place.x) + F64(body.size) / 2.0, F64(place.y) + F64(body.size) / 2.0)
}

pub fn draw_route(brush: Brush, game: Game) {
  dots = dots_along(game.route, game.hops)
  draw_rims(brush, dots)
  draw_centers(brush, dots)
}

fn draw_rims(brush: Brush, dots: [Point]) {
  for dot in dots { fill_disc(brush, dot.x, dot.y, 1.45, "#fffaf0") }
}

fn draw_centers(brush: Brush, dots: [Point]) {
  for dot in dots { fill_disc(brush, dot.x, dot.y, 0.95, "#14724a") }
}

// A finished route, as far as it's been traced. Each dot is drawn just once, on a clear canvas, so
// a frame takes no longer for a long route.
pub type Tracing { dots: List<Point>, brush: Brush, drawn: Int = 0 }

pub fn Tracing.new(game: Game) -> Tracing {
  Tracing { dots: dots_along(game.route, game.hops), brush: new_page_brush(:tracing) }
}

pub fn Tracing.is_wiped(self) -> Bool { is_wiped(@brush) }

pub fn Tracing.extend_to(edit self, share: F64) {
  end = (share * F64(@dots.size)).to_int_clamped(@drawn, @dots.size)

  // The rims go under the dots that are already there.
  @brush.global_composite_operation = :destination_over
  draw_rims(@brush, @dots[@drawn..end])
  @brush.global_composite_operation = :source_over
  draw_centers(@brush, @dots[@drawn..end])
  @drawn = end
}

// Finer smoothing would take as long as the page's own does.
pub fn Tracing.draw(self, brush: Brush) {
  brush.save()
  brush.image_smoothing_quality = :low
  brush.draw_image(@brush.canvas, 0, 0, width, height)
  brush.restore()
}
