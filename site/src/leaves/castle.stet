// A castle with two towers, a keep and a portcullis.
import random
import ../figure { Mark, drawn }
import ../game { Course }
import ../leaf { Leaf, columns, initial_at, lines, spaced, spot, worn_once, worn_twice }
import ../pen { at }

const battlement: List<Mark> = [:shaded("-6,0 -6,-10 6,-10 6,0", 90.0)]

const pennant: List<Mark> = [:bold("0,0 0,-20"), :shaded("0,-20 22,-15 0,-10", 90.0)]

const tower: List<Mark> = [
  :shaded("-32,204 0,166 32,204", 0.0),
  :at("0,166", pennant),
  :ribbon("-38,209 38,209"),
  :paired([:ribbon("28,214 28,262 | 28,284 28,322")]),
  :bold("0,228 0,248 | -6,236 6,236"),
  :planets("0,292"),
]

const marks: List<Mark> = [
  :at("270,0", [
    :ribbon("-58,186 58,186"),
    :at("-52,181 -26,181 0,181 26,181 52,181", battlement),
    :at("0,170", pennant),
    :roundels("0,214"),
    :paired([
      :at("176,0", tower),
      :ribbon("50,191 50,226 | 20,256 128,256"),
      :at("44,251 70,251 96,251 122,251", battlement),
      :ribbon("~32,322 32,296 28,283 18,275"),
      :fine("64,278 112,278 | 64,286 112,286 | 76,278 76,286 | 100,278 100,286 | 88,286 88,294"),
      :fine("76,294 124,294 | 76,302 124,302 | 100,294 100,302"),
    ]),
    :fine("-14,279 -14,300 | -7,276 -7,300 | 0,275 0,300 | 7,276 7,300 | 14,279 14,300"),
    :fine("-26,285 26,285 | -28,293 28,293"),
  ]),
  :suns("78,44"),
  :stars("150,34 200,58 300,36 372,54"),
]

pub fn leaf() -> Leaf {
  var rng = random.new(6)
  Leaf {
    course: Course {
      home: spot(492, 306),
      initial: initial_at(420),
      color_spots: [spot(40, 232), spot(270, 240), spot(78, 60)],
    },
    newest: lines([22.0, 56.0], 26.0, 410.0, edit rng)
      + lines([140.0], 26.0, 514.0, edit rng)
      + lines([170.0], 26.0, 514.0, edit rng)
      + lines([240.0], 26.0, 514.0, edit rng)
      + lines([292.0, 322.0], 26.0, 514.0, edit rng),
    middle: columns(spaced(48.0, 50.0, 8), 14.0, 181.0, edit rng)
      + columns(spaced(70.0, 50.0, 9), 240.0, 326.0, edit rng),
    oldest: drawn(marks, edit rng),
    patches: worn_once(at(198.0, 102.0), 84.0, 100.0) + worn_twice(at(446.0, 200.0), 76.0, 72.0),
  }
}
