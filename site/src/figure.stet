// A blue figure, as a list of the marks that draw it. Its ink never wears away, so any part that's
// roomy enough to hold the hare is left open somewhere.
import random { Rng }
import ./diagram
import ./pen { Point, Stroke, at, paths_of }
import ./script { track_along }

// Each text is an outline for `paths_of`. An ornament is drawn at every point of its outline.
pub type Mark =
  | ribbon(Text)
  | scale(Text)
  | bold(Text)
  | fine(Text)
  // A closed shape, which is filled with lines that slant by so many degrees.
  | shaded(Text, F64)
  | suns(Text)
  | stars(Text)
  | roundels(Text)
  | planets(Text)
  | dots(Text)
  // These draw other marks: at each point, at each angle, at another size, and with their
  // mirror image across x = 0.
  | at(Text, List<Mark>)
  | turned(List<F64>, List<Mark>)
  | sized(F64, List<Mark>)
  | paired(List<Mark>)

const shading_gap = 3.6

// Where a mark's 0,0 lies on the page, and where one step across or down from there leads.
data Placing { origin: Point, across: Point = at(1.0, 0.0), down: Point = at(0.0, 1.0) }

fn Placing.step(self, by: Point) -> Point {
  at(by.x * @across.x + by.y * @down.x, by.x * @across.y + by.y * @down.y)
}

fn Placing.stretched(self, across: Point, down: Point) -> Placing {
  Placing { origin: @origin, across: @step(across), down: @step(down) }
}

// A figure's curves are far larger than a letter's, so their corners are cut more often.
fn Placing.paths(self, outline: Str) -> List<List<Point>> {
  paths_of(outline, cuts: 3).map(path => {
    path.map(point => at(@origin.x + @step(point).x, @origin.y + @step(point).y))
  })
}

fn Placing.points(self, outline: Str) -> List<Point> { @paths(outline).flat_map(path => path) }

pub fn drawn(marks: [Mark], edit rng: Rng) -> List<Stroke> {
  Placing { origin: at(0.0, 0.0) }.draw_all(marks, edit rng)
}

fn Placing.draw_all(self, marks: [Mark], edit rng: Rng) -> List<Stroke> {
  marks.flat_map(mark => @draw(mark, edit rng))
}

fn Placing.draw(self, mark: Mark, edit rng: Rng) -> List<Stroke> {
  match mark {
    :ribbon(outline) => diagram.ribbons(@paths(outline).map(track_along), edit rng)
    :scale(outline) => @paths(outline).map(track_along).flat_map(diagram.scale)
    :bold(outline) => @paths(outline).map(points => Stroke { points, width: 1.9 })
    :fine(outline) => @paths(outline).map(points => Stroke { points, width: 0.95 })
    :shaded(outline, degrees) => {
      slant = @step(at(0.0, 0.0).orbit(1.0, degrees))
      @paths(outline).flat_map(path => shaded(path + [path[0]], slant))
    }
    :suns(outline) => @points(outline).flat_map(diagram.sun)
    :stars(outline) => @points(outline).flat_map(diagram.star)
    :roundels(outline) => @points(outline).flat_map(diagram.roundel)
    :planets(outline) => @points(outline).flat_map(diagram.planet)
    :dots(outline) => @points(outline).map(center => diagram.dot(center, 1.9))
    :at(outline, marks) =>
      @points(outline).flat_map(origin => { Placing { ..self, origin }.draw_all(marks, edit rng) })
    :turned(angles, marks) => angles.flat_map(degrees => {
      across = at(0.0, 0.0).orbit(1.0, degrees)
      @stretched(across, at(-across.y, across.x)).draw_all(marks, edit rng)
    })
    :sized(size, marks) => @stretched(at(size, 0.0), at(0.0, size)).draw_all(marks, edit rng)
    :paired(marks) => [1.0, -1.0].flat_map(side => {
      @stretched(at(side, 0.0), at(0.0, 1.0)).draw_all(marks, edit rng)
    })
  }
}

// The shape's edge, and the parts that are inside it of lines that run the way of `slant`.
fn shaded(edge: List<Point>, slant: Point) -> List<Stroke> {
  length = at(0.0, 0.0).distance_to(slant)
  offsets = edge.map(point => (point.y * slant.x - point.x * slant.y) / length)
  var strokes: List<Stroke> = [Stroke { points: edge, width: 1.3 }]
  var offset = (offsets.min() else panic("a shape has points")) + shading_gap / 2.0
  while offsets.any(other => other > offset) {
    var crossings = List<Point>()
    for i in 1..edge.size {
      (from, to) = (offsets[i - 1] - offset, offsets[i] - offset)
      if (from < 0.0) != (to < 0.0) {
        crossings.push(edge[i - 1].toward(edge[i], from / (from - to)))
      }
    }

    crossings.sort_with((a, b) => (b.x - a.x) * slant.x + (b.y - a.y) * slant.y > 0.0)
    for pair in crossings.chunks(2) { strokes.push(diagram.line(pair[0], pair[1], width: 0.75)) }
    offset += shading_gap
  }

  strokes
}
