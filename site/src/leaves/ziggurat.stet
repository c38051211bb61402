// A stepped tower with a shrine on top, between two palms.
import random
import ../figure { Mark, drawn }
import ../game { Course }
import ../leaf { Leaf, columns, initial_at, lines, spot, worn_once, worn_twice }
import ../pen { at }

const frond: List<Mark> = [:shaded("~0,0 14,-12 32,-8 40,4 24,-3 0,0", 70.0)]

const palm: List<Mark> = [
  :scale("~0,0 6,-30 2,-58"),
  :at("2,-60", [:paired([:turned([-42.0, 14.0], [:sized(0.8, frond)])])]),
]

const marks: List<Mark> = [
  :at("270,0", [
    :shaded("-30,202 -30,184 30,184 30,202", 90.0),
    :paired([
      :ribbon("8,207 62,207 | 44,240 104,240 | 54,274 146,274 | 64,308 188,308"),
      :shaded("46,212 58,212 62,236 46,236 | 86,245 100,245 104,270 86,270", 90.0),
      :shaded("128,279 142,279 146,304 128,304 | 170,313 184,313 187,326 170,326", 90.0),
      :dots("20,215 34,215 60,248 74,248 70,282 84,282 98,282 112,282"),
    ]),
    :fine("-8,208 8,208 | -9,216 9,216 | -9,224 9,224 | -10,232 10,232"),
    :fine("-11,240 11,240 | -12,248 12,248 | -13,256 13,256 | -14,264 14,264"),
    :fine("-15,272 15,272 | -16,280 16,280 | -17,288 17,288 | -18,296 18,296 | -19,304 19,304"),
    :fine("-20,312 20,312 | -21,320 21,320 | -8,202 -21,320 | 8,202 21,320"),
  ]),
  :at("44,326 492,326", palm),
  :suns("270,52"),
]

pub fn leaf() -> Leaf {
  var rng = random.new(26)
  Leaf {
    course: Course {
      home: spot(432, 283),
      initial: initial_at(452),
      color_spots: [spot(270, 26), spot(150, 334), spot(36, 47)],
    },
    newest: lines([22.0, 56.0], 26.0, 150.0, edit rng)
      + lines([22.0, 56.0], 390.0, 444.0, edit rng)
      + lines([165.0], 200.0, 340.0, edit rng)
      + lines([190.0], 26.0, 514.0, edit rng)
      + lines([299.0], 90.0, 450.0, edit rng)
      + lines([323.0], 26.0, 514.0, edit rng),
    middle: columns([76.0, 116.0, 424.0], 14.0, 204.0, edit rng)
      + columns([160.0, 230.0, 310.0, 380.0], 298.0, 330.0, edit rng),
    oldest: drawn(marks, edit rng),
    patches: worn_twice(at(270.0, 308.0), 50.0, 26.0) + worn_once(at(116.0, 36.0), 36.0, 22.0),
  }
}
