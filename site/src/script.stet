// Invented handwriting, which can run along a row, down a column, round a circle or along a curve.
import random { Rng }
import ./pen { Point, Stroke, at, broad_strokes, paths_of }

// Each letter is an outline for `paths_of`, with x along the writing and y across it.

// A book hand. The tops of its letters are level, at y = 0, and no tip rises above the hare's
// stride.
const book_letters: List<Text> = [
  "0,2 1,1 2,2 2,8 3,9 4,8 | 2,-1.4 3.6,-3",
  "0,2 1,1 1.6,2 1.6,9 | 1.6,3 4,1 5.4,2.4 5.4,9 | ~5.4,9 5.4,12.6 2,12.2",
  "3,1 0.8,2.6 0.8,7.6 3,9 5.4,7.4 5.4,2.4 3,1 | 2.9,4.8 3.3,5.3",
  "~0.6,-3 5,-0.5 6.4,5 4.5,9.6 1,8.8 0.4,4 3.6,1.2",
  "~0.6,2 3,0.2 5.6,2.4 2,5 | ~2,5 6.4,6 5,12.2 0.6,12.2",
  "0,1 8.4,1 | ~2,1 0,6 2.5,10.5 4.3,6 | ~4.3,4 4.3,10.5 8.8,8 6.8,1",
  "0,1.8 1,1 6,1 | ~3,1 0,5 2,10.4 5.8,7.6",
  "0,2 1,1 1.6,2 1.6,7.8 3,9 5.2,7.2 | 5.2,1 5.2,8 6,9 7,8",
  "1.6,-3 3.4,-1.6 3.4,8 4.4,9 | ~0,1.6 0.6,1 0.4,6 6.6,6 6.4,1",
  "0,2 1,1 1.6,2 1.6,9 | 1.6,3 3.8,1 4.8,2 4.8,5 | ~4.8,3 7.6,0 9,6 6.6,9.6 4.4,8.6",
  "~5.4,2 3,0.2 0.2,3.4 1,9.6 5.4,8.4 5,4.8 2.8,5.4",
  "0,2 1,1 1.8,2 1.8,12.4 | 1.8,3 4,1 5.6,2.4 5.6,6.4 | 0,8 4,8",
  "0,1 4,1 5,2 5,8 6,9 | ~5,4.6 0.6,4 0.4,9.4 3,8.4",
  "~0.4,3 1,0.4 5.4,1 5,5 0.8,5.4 0.8,9.6 5.6,8.4 | 2.6,11.2 3.2,11.9",
  "1,1 1,7.8 2.4,9 5,7 5,1 1,1 | ~5,1 5,-3.2 2,-3",
  "0.4,1.6 1.4,1 5,8.4 6,9 | ~5.6,1 4.6,5 0,7 1,10 2.6,8.6",
]

// A column hand. Its letters hang from one spine, at y = 0, and none sticks out beyond a stride.
const column_letters: List<Text> = [
  "0,0 4,0 | 2.6,0 1,3.6",
  "0,0 6,0 | 2,0 0.8,3.4 | 4.8,0 3.6,3.4",
  "0,0 7,0 | ~1,0 1,4.2 6,4.2 5.6,0",
  "0,0 7,0 | ~1,0 0.6,-4.2 5.6,-4.2 6,0",
  "0,0 6,0 | ~1,-3.6 4,-2 4,2 1,3.6",
  "0,0 6,0 | ~1.4,0 1.4,3.8 5,3.6 | 2.6,-3 3.1,-3.2",
  "0,0 7,0 | 1,0 3.4,-3.6 6,0 | 3,2.8 3.5,3.1",
  "0,0 8,0 | ~1,3.6 0.6,-1 3,-4.4 5,-2 4.6,3.6 7.4,3.4",
]

// A hand for the labels on diagrams, five spots high, and centered on y = 0.
const label_letters: List<Text> = [
  "0,2 1.8,-2 3.6,2 0,2",
  "~1.7,-1.8 0,-1.8 0,1.8 3.4,1.8 3.4,-1.8 1.7,-1.8",
  "0,-2 0,0 3.2,0 3.2,-2 | 1.6,-2 1.6,2",
  "0,-2 3,2 | 3,-2 0,2 3,2",
  "0,2 0,-2 3,-2 3,0.4",
  "0,-2 2.6,-1 0,0.6 2.6,2",
  "0,-2 0,2 | 0,0 2.6,-1.6 2.6,1.6 0,0",
  "0,-2 3.2,-2 | 1.6,-2 1.6,2 | 0.4,0.6 2.8,0.6",
]

pub table Hand | letter_gap: F64 | word_gap: F64 | breadth: F64? {
  book         | 1.7             | 3.6           | 1.5
  column       | 0.0             | 3.0           | 1.2
  label        | 1.7             | 2.4           | none
}

fn Hand.letters(self) -> List<Text> {
  match self {
    :book => book_letters
    :column => column_letters
    :label => label_letters
  }
}

// The path that a run of writing follows.
pub type Track =
  | straight(from: Point, to: Point)
  | arc(center: Point, radius: F64, from: F64, to: F64)
  // Its points are evenly spaced.
  | curve(points: List<Point>, length: F64)

// The track that follows a smooth path.
pub fn track_along(path: List<Point>) -> Track {
  if path is [from, to] { return :straight(from, to) }
  lengths = List.filled_by(path.size - 1, i => path[i].distance_to(path[i + 1]))
  length = lengths.sum()
  steps = (length / 2.0).ceil().to_int_clamped(1, 999)
  var leg = 0, passed = 0.0
  points = List.filled_by(steps + 1, i => {
    along = length * F64(i) / F64(steps)
    while leg + 1 < lengths.size and passed + lengths[leg] < along {
      passed += lengths[leg]
      leg += 1
    }

    path[leg].toward(path[leg + 1], (along - passed) / lengths[leg])
  })

  :curve(points, length)
}

pub fn Track.length(self) -> F64 {
  match self {
    :straight(from, to) => from.distance_to(to)
    :arc(_, radius, from, to) => (to - from).to_radians() * radius
    :curve(_, length) => length
  }
}

// The point that's so far along the track, and so far to the right of it.
pub fn Track.point(self, along: F64, across: F64) -> Point {
  share = along / @length()
  match self {
    :straight(from, to) => {
      on_track = from.toward(to, share)
      scale = across / @length()
      at(on_track.x - (to.y - from.y) * scale, on_track.y + (to.x - from.x) * scale)
    }
    :arc(center, radius, from, to) => center.orbit(radius - across, from + (to - from) * share)
    :curve(points, _) => {
      // Writing may overhang either end a little, where the curve is taken to go straight on.
      steps = share * F64(points.size - 1)
      i = steps.floor().to_int_clamped(0, points.size - 2)
      leg = Track.straight(points[i], points[i + 1])
      leg.point((steps - F64(i)) * leg.length(), across)
    }
  }
}

// The same track, with this much taken off each end.
pub fn Track.shortened(self, length: F64) -> Track {
  match self {
    :straight(_, _) => :straight(@point(length, 0.0), @point(@length() - length, 0.0))
    :arc(center, radius, from, to) => {
      degrees = (length / radius).to_degrees()
      :arc(center, radius, from + degrees, to - degrees)
    }
    :curve(points, whole) => {
      left = whole - 2.0 * length
      step = left / F64(points.size - 1)
      :curve(List.filled_by(points.size, i => @point(length + step * F64(i), 0.0)), left)
    }
  }
}

data Letter { paths: List<List<Point>>, width: F64 }

// Fills the track with words, stretched a little so that they end where it does.
pub fn write(hand: Hand, track: Track, edit rng: Rng) -> List<Stroke> {
  alphabet = hand.letters().map(letter_of)
  var placed = List<(Int, F64)>(), along = 0.0, end = 0.0, left_in_word = rng.between(2, 6)
  while end < track.length() - 3.0 {
    // No letter comes twice running.
    choice = ((placed.last()?.0 else 0) + rng.between(1, alphabet.size - 1)) % alphabet.size
    placed.push((choice, along))
    end = along + alphabet[choice].width
    along = end + hand.letter_gap
    left_in_word -= 1
    if left_in_word == 0 {
      along += hand.word_gap
      left_in_word = rng.between(2, 7)
    }
  }

  stretch = track.length() / end
  var strokes = List<Stroke>()
  for (choice, start) in placed {
    flow = 0.7 + 0.3 * rng.float()
    wobble = 0.4 * rng.float() - 0.2
    for path in alphabet[choice].paths {
      points = path.map(point => track.point((start + point.x) * stretch, point.y + wobble))
      strokes += match hand.breadth {
        some(breadth) => broad_strokes(points, breadth, flow)
        none => [Stroke { points, width: 0.75, flow }]
      }
    }
  }

  strokes
}

fn letter_of(outline: Str) -> Letter {
  paths = paths_of(outline)
  width = paths.flat_map(path => path.map(point => point.x)).max() else panic("a letter has points")
  Letter { paths, width }
}
