// The first figure of Euclid: two circles, and the triangle between their centers.
import random
import ../diagram { arcs, ribbons, roundel, scale, sun }
import ../game { Course }
import ../leaf { Leaf, columns, initial_at, lines, spaced, spot, worn_once, worn_twice }
import ../pen { at }
import ../script { Track }

pub fn leaf() -> Leaf {
  var rng = random.new(2)
  (left_center, right_center) = (at(222.0, 232.0), at(318.0, 232.0))
  newest = lines([22.0, 56.0], 26.0, 442.0, edit rng)
    + lines([135.0, 168.0, 240.0, 274.0, 308.0], 26.0, 236.0, edit rng)
    + lines([135.0, 168.0, 240.0, 274.0, 308.0], 304.0, 514.0, edit rng)
  middle = columns(spaced(60.0, 46.0, 4) + [344.0, 390.0], 14.0, 180.0, edit rng)
    + columns(spaced(84.0, 46.0, 10), 238.0, 326.0, edit rng)
  circles = arcs(left_center, 96.0, [20.0, 100.0, 190.0, 262.0, 330.0])
    + arcs(right_center, 96.0, [80.0, 160.0, 210.0, 278.0, 350.0])
  sides: List<Track> = [
    :straight(at(252.0, 246.0), at(288.0, 246.0)),
    :straight(at(247.0, 226.0), at(259.0, 204.0)),
    :straight(at(281.0, 204.0), at(293.0, 226.0)),
    :straight(at(30.0, 250.0), at(104.0, 176.0)),
    :straight(at(436.0, 176.0), at(510.0, 250.0)),
    :straight(at(152.0, 232.0), at(196.0, 232.0)),
    :straight(at(344.0, 232.0), at(388.0, 232.0)),
  ]

  Leaf {
    course: Course {
      home: spot(30, 292),
      initial: initial_at(452),
      color_spots: [spot(490, 160), spot(83, 104), spot(270, 230)],
    },
    newest,
    middle,
    oldest: ribbons(circles, edit rng)
      + sides.flat_map(scale)
      + [at(100.0, 44.0), at(220.0, 44.0), at(340.0, 44.0)].flat_map(roundel)
      + [at(184.0, 270.0), at(356.0, 270.0)].flat_map(sun),
    patches: worn_twice(at(136.0, 210.0), 56.0, 34.0)
      + worn_twice(at(466.0, 210.0), 44.0, 32.0)
      + worn_once(at(372.0, 104.0), 80.0, 40.0)
      + worn_once(at(196.0, 100.0), 40.0, 30.0),
  }
}
