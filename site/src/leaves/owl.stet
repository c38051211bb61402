// An owl on a bough, under a crescent moon.
import random
import ../figure { Mark, drawn }
import ../game { Course }
import ../leaf { Leaf, columns, initial_at, lines, spaced, spot, worn_once, worn_twice }
import ../pen { at }

const feather: List<Mark> = [:bold("-5,-2 0,3 5,-2")]

const foliage: List<Mark> = [:shaded("~0,0 8,-12 26,-12 30,-10 22,2 0,0", -30.0)]

const marks: List<Mark> = [
  :at("350,0", [
    :paired([
      :shaded("18,38 54,16 48,50 36,46", -40.0),
      :ribbon("~47,50 52,70 44,90"),
      :scale("@22,66 19,19 0,360"),
      :suns("22,66"),
      :shaded("~52,116 72,130 70,170 46,196 44,150 52,116", 70.0),
      :fine("20,186 14,200 | 20,186 20,200 | 20,186 26,200"),
      :at("20,128 20,160", feather),
    ]),
    :scale("~-22,37 0,44 22,37"),
    :shaded("-6,82 6,82 0,100", 90.0),
    :at("0,144", feather),
  ]),
  :ribbon("~190,196 250,210 336,206 | ~364,206 440,208 500,188"),
  :at("222,200 460,199", [:turned([-50.0], foliage)]),
  :shaded("~128,84 84,86 62,124 86,164 130,164 100,150 90,124 100,98 128,84", 30.0),
  :stars("140,124 170,40 230,62 474,60 496,130 40,190"),
  :at("90,324 210,324 330,324 450,324", foliage),
]

pub fn leaf() -> Leaf {
  var rng = random.new(16)
  Leaf {
    course: Course {
      home: spot(36, 284),
      initial: initial_at(30, top: 16),
      color_spots: [spot(490, 47), spot(250, 47), spot(350, 318)],
    },
    newest: lines([22.0, 56.0], 104.0, 514.0, edit rng)
      + lines([182.0], 26.0, 300.0, edit rng)
      + lines([182.0], 400.0, 514.0, edit rng)
      + lines([300.0], 26.0, 280.0, edit rng)
      + lines([300.0], 420.0, 514.0, edit rng)
      + lines([324.0], 160.0, 514.0, edit rng),
    middle: columns(spaced(130.0, 72.0, 6), 14.0, 78.0, edit rng)
      + columns(spaced(80.0, 90.0, 5), 180.0, 326.0, edit rng),
    oldest: drawn(marks, edit rng),
    patches: worn_twice(at(350.0, 62.0), 76.0, 30.0) + worn_once(at(170.0, 196.0), 54.0, 26.0),
  }
}
