// Strokes of a pen. The same strokes are painted on the canvas and turned into solid spots, so that
// the ink that's seen is the ink that's stood on.
import ./grid { Area, Spot, spot_count }
import ./parchment { Mask }

// A position in spots. The middle of the top left spot is at 0.5, 0.5.
pub data Point { x: F64, y: F64 }

pub fn at(x: F64, y: F64) -> Point { Point { x, y } }

pub fn Point.toward(self, other: Point, share: F64) -> Point {
  at(@x + (other.x - @x) * share, @y + (other.y - @y) * share)
}

pub fn Point.distance_to(self, other: Point) -> F64 {
  (dx, dy) = (other.x - @x, other.y - @y)
  (dx * dx + dy * dy).sqrt()
}

// Angles are in degrees, clockwise from the right.
pub fn Point.orbit(self, radius: F64, degrees: F64) -> Point {
  at(@x + radius * degrees.to_radians().cos(), @y + radius * degrees.to_radians().sin())
}

// A line through the points, with round ends. A paler `flow` is a pen that's running dry.
pub data Stroke { points: List<Point>, width: F64, flow: F64 = 1.0 }

const hairline = 0.62

// A broad nib is a row of fine ones held at a slant, which gives thick downstrokes and thin joins.
pub fn broad_strokes(points: [Point], breadth: F64, flow: F64 = 1.0) -> List<Stroke> {
  count = (breadth / 0.4).ceil().to_int_clamped(2, 40)
  List.filled_by(count, i => {
    offset = breadth * (F64(i) / F64(count - 1) - 0.5)
    Stroke { points: points.map(point => point.orbit(offset, -35.0)), width: hairline, flow }
  })
}

// Rounds a path by cutting its corners so many times.
pub fn rounded(points: [Point], cuts: Int) -> List<Point> {
  if cuts == 0 { points.list() } else { rounded(cut_corners(points), cuts - 1) }
}

fn cut_corners(points: [Point]) -> List<Point> {
  var path = points[..1].list()
  for i in 1..points.size {
    if i > 1 { path.push(points[i - 1].toward(points[i], 0.25)) }
    path.push(points[i - 1].toward(points[i], if i + 1 < points.size { 0.75 } else { 1.0 }))
  }

  path
}

// Reads paths such as "0,0 4,0 | ~0,0 2,5 4,0", where a ~ rounds the path that it begins. An @
// begins an arc of an oval, such as "@9,9 4,2 0,180": its center, its radii and its two angles.
pub fn paths_of(outline: Str, cuts: Int = 2) -> List<List<Point>> {
  outline.split('|').list().map(part => {
    path = part.trim()
    if path.strip_prefix("~") is some(rest) { return rounded(points_of(rest), cuts) }
    if path.strip_prefix("@") is some(rest) { oval_arc(points_of(rest)) } else { points_of(path) }
  })
}

fn points_of(pairs: Str) -> List<Point> { pairs.words().list().map(point_of) }

fn oval_arc(numbers: [Point]) -> List<Point> {
  [center, radii, angles] = numbers else panic("an arc has a center, radii and angles")
  steps = ((angles.y - angles.x).abs() / 8.0).ceil().to_int_clamped(1, 999)
  List.filled_by(steps + 1, i => {
    way = at(0.0, 0.0).orbit(1.0, angles.x + (angles.y - angles.x) * F64(i) / F64(steps))
    at(center.x + radii.x * way.x, center.y + radii.y * way.y)
  })
}

fn point_of(pair: Str) -> Point {
  (x, some(y)) = pair.cut(',') else panic("a point is written as x,y")
  at(x.to_float() else panic("x is a number"), y.to_float() else panic("y is a number"))
}

// A spot has ink if a stroke covers its middle. A hairline counts as one spot wide, so that it has
// no gaps.
pub fn mask_of(strokes: [Stroke]) -> Mask {
  var mask = List.filled(spot_count, false)
  for stroke in strokes {
    radius = max(stroke.width / 2.0, 0.5)
    for i in 1..stroke.points.size {
      (from, to) = (stroke.points[i - 1], stroke.points[i])
      area = area_around(from, to, radius)
      for y in area.top..area.bottom {
        for x in area.left..area.right {
          if distance_to_segment(at(F64(x) + 0.5, F64(y) + 0.5), from, to) <= radius {
            mask[Spot { x, y }.index()] = true
          }
        }
      }
    }
  }

  mask
}

pub fn area_around(from: Point, to: Point, margin: F64) -> Area {
  Area {
    left: spot_line(min(from.x, to.x) - margin),
    top: spot_line(min(from.y, to.y) - margin),
    right: spot_line(max(from.x, to.x) + margin) + 1,
    bottom: spot_line(max(from.y, to.y) + margin) + 1,
  }.clipped()
}

fn spot_line(position: F64) -> Int { position.floor().to_int_clamped(-9999, 9999) }

pub fn distance_to_segment(point: Point, from: Point, to: Point) -> F64 {
  (dx, dy) = (to.x - from.x, to.y - from.y)
  if dx == 0.0 and dy == 0.0 { return point.distance_to(from) }
  share = ((point.x - from.x) * dx + (point.y - from.y) * dy) / (dx * dx + dy * dy)
  point.distance_to(from.toward(to, share.clamp(0.0, 1.0)))
}
