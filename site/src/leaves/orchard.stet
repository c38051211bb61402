// Two trees in fruit, with their roots in rings beneath them.
import random { Rng }
import ../diagram { arcs, ribbon, ribbons, roundel, scale, sun }
import ../game { Course }
import ../leaf { Leaf, columns, initial_at, lines, spaced, spot, worn_once, worn_twice }
import ../pen { Stroke, at }

// A trunk with three pairs of boughs, which stand clear of it so that the hare can climb between.
fn tree(x: F64, edit rng: Rng) -> List<Stroke> {
  var strokes = ribbon(:straight(at(x, 154.0), at(x, 42.0)), edit rng) + sun(at(x, 28.0))
  for (y, spread) in [(146.0, 88.0), (110.0, 72.0), (74.0, 54.0)] {
    for side in [-1.0, 1.0] {
      (fork, tip) = (at(x + 21.0 * side, y), at(x + spread * side, y - 0.25 * spread))
      strokes += scale(:straight(fork, tip)) + roundel(at(tip.x + 8.5 * side, tip.y - 3.0))
    }
  }

  strokes
}

pub fn leaf() -> Leaf {
  var rng = random.new(3)
  newest = lines([22.0, 56.0], 26.0, 228.0, edit rng)
    + lines([22.0, 56.0], 312.0, 514.0, edit rng)
    + lines([89.0], 26.0, 170.0, edit rng)
    + lines([89.0], 370.0, 514.0, edit rng)
    + lines(spaced(213.0, 33.0, 4), 26.0, 514.0, edit rng)
  middle = columns(spaced(40.0, 52.0, 4) + spaced(344.0, 52.0, 4), 14.0, 100.0, edit rng)
    + columns([64.0, 104.0, 144.0, 396.0, 436.0, 476.0], 158.0, 326.0, edit rng)
    + columns([200.0, 244.0, 296.0, 340.0], 216.0, 326.0, edit rng)
  roots = [126.0, 414.0].flat_map(x => {
    [36.0, 68.0, 100.0].flat_map(
      radius => arcs(at(x, 214.0), radius, [0.0, 90.0, 180.0])[..2].list()
    )
  })

  Leaf {
    course: Course {
      home: spot(264, 197),
      initial: initial_at(238),
      color_spots: [spot(44, 48), spot(318, 296), spot(452, 82)],
    },
    newest,
    middle,
    oldest: tree(126.0, edit rng) + tree(414.0, edit rng) + ribbons(roots, edit rng),
    patches: worn_twice(at(196.0, 126.0), 60.0, 36.0)
      + worn_twice(at(400.0, 132.0), 56.0, 30.0)
      + worn_once(at(90.0, 182.0), 76.0, 36.0),
  }
}
