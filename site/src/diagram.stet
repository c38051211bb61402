// The figures of the oldest layer. That layer never wears away, so every ring has gates in it,
// which keep it from being a cage.
import random { Rng }
import ./pen { Point, Stroke, at }
import ./script { Track, write }

// A gate is wide enough for the hare, with room to spare.
const gate_width = 22.0

const band_half_width = 3.9

// A line that follows a track, at a distance to the right of it.
fn line_beside(track: Track, across: F64, width: F64) -> Stroke {
  steps = (track.length() / 3.0).ceil().to_int_clamped(1, 999)
  points = List.filled_by(steps + 1, i => track.point(track.length() * F64(i) / F64(steps), across))
  Stroke { points, width }
}

pub fn line(from: Point, to: Point, width: F64 = 1.2) -> Stroke {
  Stroke { points: [from, to], width }
}

pub fn dot(center: Point, radius: F64) -> Stroke { line(center, center, width: 2.0 * radius) }

pub fn circle(center: Point, radius: F64) -> Stroke {
  line_beside(:arc(center, radius, 0.0, 360.0), 0.0, 1.0)
}

// The arcs of a ring between its gates, which are given clockwise, in degrees.
pub fn arcs(center: Point, radius: F64, gates: [F64]) -> List<Track> {
  half_gate = (gate_width / 2.0 / radius).to_degrees()
  List.filled_by(gates.size, i => {
    next_gate = gates.get(i + 1) else (gates[0] + 360.0)
    Track.arc(center, radius, gates[i] + half_gate, next_gate - half_gate)
  })
}

// The walls of a room, clockwise from its top. A wall with a gate gives how far along it that is.
pub fn walls(center: Point, wide: F64, high: F64, gates: [F64?; 4]) -> List<Track> {
  corners = [(-1.0, -1.0), (1.0, -1.0), (1.0, 1.0), (-1.0, 1.0)].map(((x, y)) => {
    at(center.x + x * wide / 2.0, center.y + y * high / 2.0)
  })

  var tracks = List<Track>()
  for i, gate in gates {
    // Each wall covers the corner that it starts at, and stops short of the next.
    wall = Track.straight(corners[i], corners[(i + 1) % 4])
    (start, end) = (-band_half_width, wall.length() - band_half_width)
    stretches: List<(F64, F64)> = match gate {
      some(along) => [(start, along - gate_width / 2.0), (along + gate_width / 2.0, end)]
      none => [(start, end)]
    }

    for (from, to) in stretches {
      tracks.push(:straight(wall.point(from, 0.0), wall.point(to, 0.0)))
    }
  }

  tracks
}

// A ribbon of writing between two ruled lines.
pub fn ribbon(track: Track, edit rng: Rng) -> List<Stroke> {
  edges = [-band_half_width, band_half_width].map(across => line_beside(track, across, 1.1))
  ends = [0.0, track.length()].map(along => {
    line(track.point(along, -band_half_width), track.point(along, band_half_width))
  })

  edges + ends + write(:label, track.shortened(2.5), edit rng)
}

pub fn ribbons(tracks: [Track], edit rng: Rng) -> List<Stroke> {
  tracks.flat_map(track => ribbon(track, edit rng))
}

// A scale with marks along it, like the rim of an astrolabe.
pub fn scale(track: Track) -> List<Stroke> {
  marks = (track.length() / 3.6).round().to_int_clamped(1, 999)
  var strokes: List<Stroke> = [line_beside(track, -1.8, 1.3), line_beside(track, 1.8, 0.7)]
  for i in 0..=marks {
    along = track.length() * F64(i) / F64(marks)
    strokes.push(line(track.point(along, -1.8), track.point(along, 1.8), width: 0.7))
  }

  strokes
}

// A ring with rays round it. It's too small to hold the hare.
pub fn sun(center: Point) -> List<Stroke> {
  rays = List.filled_by(16, i => {
    degrees = 22.5 * F64(i)
    tip = if i % 2 == 0 { 11.5 } else { 9.5 }
    line(center.orbit(7.0, degrees), center.orbit(tip, degrees), width: 0.9)
  })

  rays + [circle(center, 5.6), dot(center, 2.6)]
}

pub fn planet(center: Point) -> List<Stroke> { [circle(center, 5.4), dot(center, 3.4)] }

// A medallion with a star in it. It's too crowded to hold the hare.
pub fn roundel(center: Point) -> List<Stroke> {
  star(center) + [circle(center, 7.0), circle(center, 9.4)]
}

pub fn star(center: Point) -> List<Stroke> {
  List.filled_by(4, i => {
    (degrees, tip) = (45.0 * F64(i), if i % 2 == 0 { 4.6 } else { 3.0 })
    line(center.orbit(tip, degrees), center.orbit(-tip, degrees), width: 0.9)
  })
}
