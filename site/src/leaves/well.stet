// A well with its roof, windlass and bucket, between two cypresses.
import random
import ../figure { Mark, drawn }
import ../game { Course }
import ../leaf { Leaf, columns, initial_at, lines, spot, worn_once, worn_twice }
import ../pen { at }

const cypress: List<Mark> = [
  :shaded("~0,0 -18,-8 -14,-60 0,-112 14,-60 18,-8 0,0", 70.0),
  :bold("0,0 0,14"),
]

const pail: List<Mark> = [:shaded("-12,0 12,0 9,20 -9,20", 90.0), :fine("@0,0 12,9 180,360")]

const marks: List<Mark> = [
  :at("270,0", [
    :shaded("-84,62 -30,18 30,18 84,62", 0.0),
    :scale("-52,72 52,72"),
    :bold("62,72 74,72 74,94 90,94"),
    :fine("0,74 0,106"),
    :at("0,115", pail),
    :paired([
      :ribbon("57,63 57,136 | 18,160 76,160 | 70,165 70,208"),
      :fine("18,174 66,174 | 18,183 66,183 | 18,192 66,192 | 18,201 66,201 | 18,209 74,209"),
      :fine("18,165 18,209 | 42,165 42,174 | 30,174 30,183 | 54,174 54,183 | 42,183 42,192"),
      :fine("30,192 30,201 | 54,192 54,201 | 42,201 42,209"),
    ]),
  ]),
  :at("70,196 476,196", cypress),
  :at("150,312 390,312", pail),
]

pub fn leaf() -> Leaf {
  var rng = random.new(23)
  Leaf {
    course: Course {
      home: spot(36, 282),
      initial: initial_at(452),
      color_spots: [spot(36, 47), spot(492, 314), spot(250, 314)],
    },
    newest: lines([22.0, 56.0], 26.0, 170.0, edit rng)
      + lines([22.0, 56.0], 370.0, 444.0, edit rng)
      + lines([168.0, 196.0], 26.0, 514.0, edit rng)
      + lines([298.0], 26.0, 200.0, edit rng)
      + lines([298.0], 300.0, 514.0, edit rng)
      + lines([323.0], 26.0, 514.0, edit rng),
    middle: columns([66.0, 110.0, 420.0], 14.0, 76.0, edit rng)
      + columns([120.0, 170.0, 370.0, 420.0], 166.0, 326.0, edit rng),
    oldest: drawn(marks, edit rng),
    patches: worn_twice(at(70.0, 180.0), 40.0, 26.0) + worn_once(at(420.0, 40.0), 36.0, 24.0),
  }
}
