// A quill that stands in its inkwell, over a row of blots.
import random
import ../figure { Mark, drawn }
import ../game { Course }
import ../leaf { Leaf, columns, initial_at, lines, spaced, spot, worn_once, worn_twice }
import ../pen { at }

const quill: List<Mark> = [
  :bold("0,0 286,0"),
  :shaded("~78,0 100,-18 180,-26 250,-18 290,0", -35.0),
  :shaded("88,0 108,14 150,20 144,8 166,21 210,20 204,9 226,18 262,11 290,0", 35.0),
]

const blot: List<Mark> = [
  :shaded("~0,7 -13,8 -14,-3 -4,-4 2,-11 13,-4 12,7 0,7", 45.0),
  :dots("19,-6"),
]

const marks: List<Mark> = [
  :at("160,160", [:turned([-28.5], quill)]),
  :at("160,0", [
    :paired([
      :ribbon("~30,160 30,172 66,178 68,222"),
      :scale("16,226 74,226"),
      :shaded("16,200 30,197 46,202 61,199 63,223 16,223", 0.0),
      :scale("22,157 42,157"),
    ]),
  ]),
  :scale("~300,214 320,190 338,222 362,194 | ~386,196 400,222 420,192 448,214 490,200"),
  :suns("60,60"),
  :stars("120,36 190,64 470,120"),
  :at("70,316 200,316 330,316 460,316", blot),
]

pub fn leaf() -> Leaf {
  var rng = random.new(10)
  Leaf {
    course: Course {
      home: spot(262, 278),
      initial: initial_at(452),
      color_spots: [spot(40, 314), spot(486, 208), spot(60, 36)],
    },
    newest: lines([22.0, 56.0], 26.0, 442.0, edit rng)
      + lines([148.0, 180.0, 212.0], 26.0, 250.0, edit rng)
      + lines([148.0, 180.0, 212.0], 300.0, 514.0, edit rng)
      + lines([294.0, 322.0], 26.0, 514.0, edit rng),
    middle: columns(spaced(96.0, 56.0, 7), 14.0, 78.0, edit rng)
      + columns([44.0, 110.0, 214.0, 326.0, 392.0, 440.0], 146.0, 326.0, edit rng),
    oldest: drawn(marks, edit rng),
    patches: worn_twice(at(330.0, 72.0), 60.0, 40.0) + worn_once(at(112.0, 258.0), 60.0, 30.0),
  }
}
