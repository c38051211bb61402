// A jug and a goblet, under a vine.
import random
import ../figure { Mark, drawn }
import ../game { Course }
import ../leaf { Leaf, columns, initial_at, lines, spaced, spot, worn_once, worn_twice }
import ../pen { at }

const grapes: List<Mark> = [
  :planets("-11,0 0,0 11,0 -5.5,10 5.5,10 0,20"),
  :bold("~0,-5 0,-14 8,-18"),
  :shaded("6,-16 16,-26 30,-22 22,-12", 30.0),
]

const marks: List<Mark> = [
  :at("190,0", [
    :paired([
      :ribbon("~32,152 22,176 28,198 60,218 74,258 66,288"),
      :ribbon("~52,306 44,314 32,319"),
      :scale("16,325 48,325"),
    ]),
    :scale("-38,146 -16,146 | -44,250 44,250"),
    :shaded("32,142 58,138 36,166", 20.0),
    :ribbon("~-36,166 -92,146 -118,196 -94,244"),
    :roundels("0,280"),
    :stars("-34,278 34,278 0,222"),
  ]),
  :fine("~252,140 310,132 366,160 380,206 | ~254,144 308,138 360,164 374,206"),
  :at("384,0", [
    :shaded("~-36,224 -36,262 -16,274 16,274 36,262 36,224", 90.0),
    :scale("-40,222 40,222"),
    :ribbon("0,274 0,312"),
    :shaded("-30,324 -8,311 8,311 30,324", 0.0),
  ]),
  :at("60,44 160,44 360,44 470,44", grapes),
]

pub fn leaf() -> Leaf {
  var rng = random.new(11)
  Leaf {
    course: Course {
      home: spot(488, 304),
      initial: initial_at(232),
      color_spots: [spot(36, 46), spot(60, 312), spot(440, 312)],
    },
    newest: lines([22.0, 56.0], 26.0, 222.0, edit rng)
      + lines([22.0, 56.0], 306.0, 514.0, edit rng)
      + lines([142.0, 174.0], 26.0, 514.0, edit rng)
      + lines([256.0, 288.0, 320.0], 26.0, 514.0, edit rng),
    middle: columns(spaced(52.0, 50.0, 4) + spaced(338.0, 50.0, 4), 14.0, 186.0, edit rng)
      + columns(spaced(96.0, 62.0, 7), 254.0, 326.0, edit rng),
    oldest: drawn(marks, edit rng),
    patches: worn_twice(at(96.0, 214.0), 52.0, 40.0) + worn_once(at(440.0, 108.0), 50.0, 28.0),
  }
}
