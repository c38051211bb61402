// A lute, and the notes that it plays.
import random
import ../figure { Mark, drawn }
import ../game { Course }
import ../leaf { Leaf, columns, initial_at, lines, spaced, spot, worn_once, worn_twice }
import ../pen { at }

const lute: List<Mark> = [
  :ribbon(
    "~104,-13 60,-44 10,-66 -40,-58 | ~-62,-46 -84,-24 -84,24 -62,46 | ~-40,58 10,66 60,44 104,13"
  ),
  :shaded("100,-10 232,-8 232,8 100,10", 90.0),
  :shaded("230,-9 272,10 268,24 230,9", 25.0),
  :bold("244,-3 248,-13 | 255,2 259,-8 | 266,7 270,-3 | 242,14 238,24 | 254,19 250,29"),
  :dots("248,-14 259,-9 270,-4 238,25 250,30"),
  :fine("-44,-6 100,-6 | -44,-2 100,-2 | -44,2 100,2 | -44,6 100,6"),
  :scale("-46,-20 -46,20"),
  :bold("@24,0 19,19 0,360"),
  :suns("24,0"),
]

const note: List<Mark> = [:shaded("@0,0 6,4.5 0,360", 60.0), :bold("~6,0 6,-24 7,-22 15,-12")]

const marks: List<Mark> = [
  :at("176,254", [:turned([-21.0], lute)]),
  :at("130,58 196,44 262,62 328,42 394,56 380,286 436,256 486,296", note),
  :stars("40,170 50,40"),
]

pub fn leaf() -> Leaf {
  var rng = random.new(13)
  Leaf {
    course: Course {
      home: spot(300, 306),
      initial: initial_at(440, top: 18),
      color_spots: [spot(34, 44), spot(504, 312), spot(36, 312)],
    },
    newest: lines([22.0, 56.0], 26.0, 430.0, edit rng)
      + lines([150.0], 26.0, 514.0, edit rng)
      + lines([226.0, 258.0], 26.0, 514.0, edit rng)
      + lines([290.0, 322.0], 26.0, 270.0, edit rng)
      + lines([322.0], 290.0, 514.0, edit rng),
    middle: columns(spaced(72.0, 68.0, 6), 14.0, 164.0, edit rng)
      + columns(spaced(60.0, 74.0, 7), 224.0, 326.0, edit rng),
    oldest: drawn(marks, edit rng),
    patches: worn_twice(at(404.0, 176.0), 50.0, 30.0) + worn_once(at(140.0, 114.0), 56.0, 30.0),
  }
}
