// A striped pavilion, with lances and shields about it.
import random
import ../figure { Mark, drawn }
import ../game { Course }
import ../leaf { Leaf, columns, initial_at, lines, spaced, spot, worn_once, worn_twice }
import ../pen { at }

const lance: List<Mark> = [
  :scale("0,0 0,-120"),
  :shaded("-4,-120 0,-136 4,-120 | 2,-116 36,-112 24,-106 36,-100 2,-96", 90.0),
]

const shield: List<Mark> = [:shaded("-11,-12 11,-12 11,0 7,8 0,13 -7,8 -11,0", 45.0)]

const marks: List<Mark> = [
  :at("270,0", [
    :bold("0,44 0,14"),
    :shaded("0,14 30,20 0,27", 90.0),
    :paired([
      :ribbon("~4,48 40,80 104,102"),
      :shaded("0,52 20,68 44,83 72,94 96,102 0,102", 68.0),
      :at("12,106 36,106 60,106 84,106", [:shaded("@0,0 12,11 0,180", 90.0)]),
      :ribbon("94,138 104,210"),
      :shaded("~14,138 26,176 62,190 56,210 76,210 72,186 46,166 36,138 14,138", 80.0),
    ]),
    :scale("-106,104 106,104"),
  ]),
  :at("70,212", [:turned([-6.0], lance)]),
  :at("448,212", [:turned([6.0], lance)]),
  :at("110,312 270,312 430,312", shield),
]

pub fn leaf() -> Leaf {
  var rng = random.new(20)
  Leaf {
    course: Course {
      home: spot(496, 274),
      initial: initial_at(100, top: 14),
      color_spots: [spot(500, 47), spot(212, 311), spot(44, 46)],
    },
    newest: lines([22.0, 56.0], 26.0, 90.0, edit rng)
      + lines([22.0, 56.0], 174.0, 250.0, edit rng)
      + lines([22.0, 56.0], 400.0, 514.0, edit rng)
      + lines([166.0, 198.0], 26.0, 240.0, edit rng)
      + lines([166.0, 198.0], 290.0, 514.0, edit rng)
      + lines([290.0, 320.0], 26.0, 240.0, edit rng)
      + lines([290.0, 320.0], 290.0, 514.0, edit rng),
    middle: columns([70.0, 214.0, 430.0, 480.0], 14.0, 76.0, edit rng)
      + columns(spaced(124.0, 96.0, 4), 164.0, 326.0, edit rng),
    oldest: drawn(marks, edit rng),
    patches: worn_twice(at(330.0, 186.0), 52.0, 30.0) + worn_once(at(480.0, 36.0), 40.0, 24.0),
  }
}
