// A windmill, with sheaves of wheat at the foot of the page.
import random
import ../figure { Mark, drawn }
import ../game { Course }
import ../leaf { Leaf, columns, initial_at, lines, spaced, spot, worn_once, worn_twice }
import ../pen { at }

const sail: List<Mark> = [
  :bold("6,0 104,0"),
  :shaded("30,0 104,0 104,22 30,22", 90.0),
  :fine("30,7 104,7 | 30,15 104,15"),
]

const sheaf: List<Mark> = [
  :turned([-24.0, -12.0, 0.0, 12.0, 24.0], [:fine("0,10 0,-10"), :bold("0,-10 0,-17")]),
]

const marks: List<Mark> = [
  :at("196,100", [
    :turned([40.0, 130.0, 220.0, 310.0], sail),
    :roundels("0,0"),
    :paired([:ribbon("28,66 44,132")]),
    :planets("0,62"),
    :shaded("~-8,134 -8,112 0,104 8,112 8,134", 90.0),
  ]),
  :scale("~40,232 80,222 124,230 | ~270,232 330,220 380,222 | ~410,226 450,234 500,226"),
  :fine("~330,100 380,92 420,104 446,92 440,80 428,86"),
  :fine("~340,126 400,120 450,132 480,122 474,110 462,116"),
  :suns("50,60"),
  :stars("330,40 500,170"),
  :at("70,318 170,318 370,318 470,318", sheaf),
]

pub fn leaf() -> Leaf {
  var rng = random.new(14)
  Leaf {
    course: Course {
      home: spot(490, 278),
      initial: initial_at(396),
      color_spots: [spot(36, 196), spot(500, 47), spot(60, 34)],
    },
    newest: lines([22.0, 56.0], 26.0, 386.0, edit rng)
      + lines([22.0, 56.0], 470.0, 514.0, edit rng)
      + lines([172.0, 204.0], 26.0, 514.0, edit rng)
      + lines([294.0, 322.0], 26.0, 514.0, edit rng),
    middle: columns(spaced(40.0, 54.0, 7) + [490.0], 14.0, 78.0, edit rng)
      + columns(spaced(88.0, 76.0, 6), 170.0, 326.0, edit rng),
    oldest: drawn(marks, edit rng),
    patches: worn_twice(at(252.0, 40.0), 48.0, 30.0) + worn_once(at(164.0, 206.0), 60.0, 30.0),
  }
}
