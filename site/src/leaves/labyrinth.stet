// A labyrinth of four walls, one inside another, with towers on either side.
import random
import ../diagram { ribbons, roundel, scale, star, walls }
import ../game { Course }
import ../leaf { Leaf, columns, initial_at, lines, spaced, spot, worn_once, worn_twice }
import ../pen { at }

pub fn leaf() -> Leaf {
  var rng = random.new(4)
  heart = at(270.0, 233.0)
  newest = lines([22.0, 56.0], 98.0, 514.0, edit rng)
    + lines([190.0, 224.0], 26.0, 130.0, edit rng)
    + lines([190.0, 224.0], 410.0, 514.0, edit rng)
    + lines([274.0, 308.0], 26.0, 514.0, edit rng)
  middle = columns(spaced(126.0, 48.0, 9), 14.0, 129.0, edit rng)
    + columns(spaced(78.0, 40.0, 3) + spaced(382.0, 40.0, 3), 188.0, 326.0, edit rng)
  rooms = walls(heart, 264.0, 194.0, [216.0, none, 50.0, 160.0])
    + walls(heart, 206.0, 140.0, [40.0, 112.0, 170.0, none])
    + walls(heart, 148.0, 86.0, [116.0, none, 36.0, none])
  towers = [at(50.0, 162.0), at(98.0, 150.0), at(442.0, 150.0), at(490.0, 162.0)]

  Leaf {
    course: Course {
      home: spot(490, 292),
      initial: initial_at(24),
      color_spots: [spot(496, 14), spot(58, 252), spot(270, 232)],
    },
    newest,
    middle,
    oldest: ribbons(rooms, edit rng)
      + walls(heart, 84.0, 36.0, [20.0, none, 60.0, none]).flat_map(scale)
      + towers.flat_map(roundel)
      + spaced(150.0, 80.0, 5).flat_map(x => star(at(x, 44.0))),
    patches: worn_twice(at(182.0, 160.0), 76.0, 62.0)
      + worn_twice(at(334.0, 200.0), 64.0, 44.0)
      + worn_once(at(440.0, 100.0), 84.0, 36.0),
  }
}
