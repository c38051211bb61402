// A viaduct, with two tiers of arches.
import random
import ../figure { Mark, drawn }
import ../game { Course }
import ../leaf { Leaf, columns, initial_at, lines, spaced, spot, worn_once, worn_twice }
import ../pen { at }

const upper_arch: List<Mark> = [:scale("@0,0 21,22 180,360"), :bold("-21,0 -21,14 | 21,0 21,14")]

const lower_arch: List<Mark> = [:paired([:ribbon("@0,0 44,46 -90,0 | 44,0 44,36")])]

const cloud: List<Mark> = [
  :shaded("~-30,8 -38,-2 -22,-8 -14,-18 2,-12 14,-16 22,-6 36,-2 30,8 -30,8", 0.0),
]

const marks: List<Mark> = [
  :ribbon("56,170 258,170 | 282,170 484,170"),
  :at("80,198 130,198 180,198 230,198 310,198 360,198 410,198 460,198", upper_arch),
  :scale("46,236 258,236 | 282,236 494,236"),
  :at("102,290 202,290 338,290 438,290", lower_arch),
  :at("152,238 388,238", [:shaded("-34,0 34,0 18,10 8,26 0,46 -8,26 -18,10", 90.0)]),
  :at("110,46 300,40", cloud),
  :suns("200,50"),
]

pub fn leaf() -> Leaf {
  var rng = random.new(22)
  Leaf {
    course: Course {
      home: spot(264, 304),
      initial: initial_at(450),
      color_spots: [spot(502, 312), spot(230, 47), spot(36, 313)],
    },
    newest: lines([22.0, 56.0], 26.0, 440.0, edit rng)
      + lines([140.0, 166.0], 26.0, 514.0, edit rng)
      + lines([266.0, 293.0], 26.0, 230.0, edit rng)
      + lines([266.0, 293.0], 310.0, 514.0, edit rng)
      + lines([320.0], 26.0, 514.0, edit rng),
    middle: columns([70.0, 150.0, 350.0, 416.0], 14.0, 180.0, edit rng)
      + columns(spaced(96.0, 58.0, 3) + spaced(328.0, 58.0, 3), 264.0, 326.0, edit rng),
    oldest: drawn(marks, edit rng),
    patches: worn_twice(at(118.0, 44.0), 60.0, 26.0) + worn_once(at(416.0, 40.0), 40.0, 24.0),
  }
}
