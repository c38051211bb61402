// The wheel of the heavens among its suns and stars, over the four phases of the moon.
import random
import ../diagram { arcs, planet, ribbons, scale, star, sun }
import ../game { Course }
import ../leaf { Leaf, columns, initial_at, lines, spaced, spot, worn_once, worn_twice }
import ../pen { at }

pub fn leaf() -> Leaf {
  var rng = random.new(1)
  hub = at(330.0, 96.0)
  newest = lines([22.0, 56.0], 98.0, 514.0, edit rng)
    + lines([135.0, 168.0], 26.0, 514.0, edit rng)
    + lines([240.0, 274.0, 308.0], 26.0, 514.0, edit rng)
  middle = columns(spaced(130.0, 52.0, 8), 14.0, 76.0, edit rng)
    + columns(spaced(78.0, 52.0, 9), 132.0, 326.0, edit rng)
  wheel = ribbons(arcs(hub, 80.0, [90.0, 200.0, 320.0]), edit rng)
    + arcs(hub, 53.0, [20.0, 140.0, 270.0]).flat_map(scale)
    + ribbons(arcs(hub, 28.0, [90.0, 270.0]), edit rng)
    + planet(hub.orbit(53.0, 80.0))
    + planet(hub.orbit(53.0, 205.0))
  sky = sun(at(176.0, 112.0))
    + sun(at(470.0, 60.0))
    + [at(60.0, 150.0), at(120.0, 96.0), at(206.0, 50.0), at(486.0, 124.0)].flat_map(star)
  phases = spaced(90.0, 120.0, 4).flat_map(x => {
    ribbons(arcs(at(x, 284.0), 36.0, [90.0, 270.0]), edit rng) + planet(at(x, 284.0))
  })

  Leaf {
    course: Course {
      home: spot(36, 224),
      initial: initial_at(24),
      color_spots: [spot(480, 266), spot(260, 208), spot(330, 96)],
    },
    newest,
    middle,
    oldest: wheel + sky + phases,
    patches: worn_once(at(412.0, 206.0), 96.0, 74.0)
      + worn_twice(at(396.0, 104.0), 74.0, 44.0)
      + worn_twice(at(172.0, 106.0), 44.0, 32.0),
  }
}
