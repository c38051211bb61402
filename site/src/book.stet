// The leaves of the book. On each, the way up to the initial crosses two blank bands that are
// taller than a jump. Only the middle layer has ink in one, and only the oldest in the other.
import random
import ./diagram { arcs, planet, ribbon, ribbons, scale, star, sun }
import ./game { Course }
import ./grid { Area, Spot }
import ./leaf { Leaf, Patch, columns, lines, spaced }
import ./pen { Point, Stroke, at }

pub table Folio | letter: Str | title: Str {
  wheel         | "H"         | "The Wheel of the Heavens"
}

pub fn Folio.leaf(self) -> Leaf {
  match self {
    :wheel => wheel_leaf()
  }
}

fn initial_at(left: Int) -> Area { Area { left, top: 14, right: left + 64, bottom: 78 } }

fn spot(x: Int, y: Int) -> Spot { Spot { x, y } }

fn worn_once(center: Point, wide: F64, high: F64) -> List<Patch> {
  [Patch { center, wide, high, layer: :middle }]
}

fn worn_twice(center: Point, wide: F64, high: F64) -> List<Patch> {
  worn_once(center, wide + 26.0, high + 16.0) + [Patch { center, wide, high, layer: :oldest }]
}

fn wheel_leaf() -> Leaf {
  var rng = random.new(1)
  hub = at(330.0, 96.0)
  newest = lines([22.0, 56.0], 98.0, 514.0, edit rng)
    + lines([135.0, 168.0], 26.0, 514.0, edit rng)
    + lines([240.0, 274.0, 308.0], 26.0, 514.0, edit rng)
  middle = columns(spaced(130.0, 52.0, 8), 14.0, 76.0, edit rng)
    + columns(spaced(78.0, 52.0, 9), 132.0, 326.0, edit rng)
  wheel = ribbons(arcs(hub, 80.0, [90.0, 200.0, 320.0]), edit rng)
    + arcs(hub, 53.0, [20.0, 140.0, 270.0]).flat_map(scale)
    + ribbons(arcs(hub, 28.0, [90.0, 270.0]), edit rng)
    + planet(hub.orbit(53.0, 80.0))
    + planet(hub.orbit(53.0, 205.0))
  sky = sun(at(176.0, 112.0))
    + sun(at(470.0, 60.0))
    + [at(60.0, 150.0), at(120.0, 96.0), at(206.0, 50.0), at(486.0, 124.0)].flat_map(star)
  phases = spaced(90.0, 120.0, 4).flat_map(x => {
    ribbons(arcs(at(x, 284.0), 36.0, [90.0, 270.0]), edit rng) + planet(at(x, 284.0))
  })

  Leaf {
    course: Course {
      home: spot(36, 224),
      initial: initial_at(24),
      pieces: [spot(480, 266), spot(260, 208), spot(330, 96)],
    },
    newest,
    middle,
    oldest: wheel + sky + phases,
    patches: worn_once(at(412.0, 206.0), 96.0, 74.0)
      + worn_twice(at(396.0, 104.0), 74.0, 44.0)
      + worn_twice(at(172.0, 106.0), 44.0, 32.0),
  }
}
