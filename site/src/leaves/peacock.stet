// A peacock with its tail spread.
import random
import ../figure { Mark, drawn }
import ../game { Course }
import ../leaf { Leaf, columns, initial_at, lines, spaced, spot, worn_once, worn_twice }
import ../pen { at }

const plume: List<Mark> = [
  :bold("62,0 118,0"),
  :shaded("~70,0 100,-7 120,-14 136,-8 142,0", -40.0),
  :shaded("~70,0 100,7 120,14 136,8 142,0", 40.0),
  :planets("124,0"),
]

const marks: List<Mark> = [
  :at("236,294", [
    :turned([-176.0, -154.5, -133.0, -111.5, -90.0, -68.5, -47.0, -25.5, -4.0], plume),
    :shaded("~0,22 -22,16 -16,-10 -5,-18 -6,-38 0,-44 8,-38 4,-18 16,-10 22,16 0,22", 60.0),
    :bold("6,-40 14,-36 6,-34 | -6,21 -8,34 -14,36 | 6,21 8,34 14,36"),
    :fine("0,-43 -5,-50 | 0,-43 0,-51 | 0,-43 5,-50"),
  ]),
  :at("400,300", [:turned([-60.0], plume)]),
  :at("40,46 290,46", [:turned([-6.0], [:at("-20,0", plume)])]),
  :stars("40,190 490,280"),
]

pub fn leaf() -> Leaf {
  var rng = random.new(17)
  Leaf {
    course: Course {
      home: spot(494, 304),
      initial: initial_at(196),
      color_spots: [spot(34, 46), spot(476, 47), spot(36, 312)],
    },
    newest: lines([22.0, 56.0], 26.0, 186.0, edit rng)
      + lines([22.0, 56.0], 270.0, 514.0, edit rng)
      + lines([158.0], 26.0, 514.0, edit rng)
      + lines([262.0, 291.0], 26.0, 514.0, edit rng)
      + lines([320.0], 26.0, 514.0, edit rng),
    middle: columns([110.0, 166.0, 300.0, 356.0, 412.0], 14.0, 172.0, edit rng)
      + columns(spaced(66.0, 82.0, 6), 260.0, 326.0, edit rng),
    oldest: drawn(marks, edit rng),
    patches: worn_twice(at(236.0, 284.0), 52.0, 30.0) + worn_once(at(356.0, 52.0), 60.0, 30.0),
  }
}
