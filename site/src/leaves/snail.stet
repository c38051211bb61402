// A snail, which is the knight's old foe in the margins of books.
import random
import ../figure { Mark, drawn }
import ../game { Course }
import ../leaf { Leaf, columns, initial_at, lines, spaced, spot, worn_once, worn_twice }
import ../pen { at }

const toadstool: List<Mark> = [:shaded("@0,0 18,14 180,360", 90.0), :bold("-3,0 -4,16 4,16 3,0")]

const marks: List<Mark> = [
  :ribbon("@222,236 84,80 128,252 | @222,236 84,80 272,400"),
  :ribbon("@228,238 50,48 112,330 | @228,238 50,48 4,76"),
  :scale("@226,240 20,18 130,400"),
  :shaded("~86,324 150,312 206,318 206,326 86,324", 20.0),
  :shaded("~238,318 310,308 352,282 358,244 386,232 402,254 388,300 340,326 238,326 238,318", 20.0),
  :bold("~372,236 366,212 354,196 | ~390,238 402,214 418,200"),
  :planets("352,192 422,196"),
  :fine("~470,326 468,296 456,274 | ~476,326 478,290 488,262 | ~482,326 490,306 504,294"),
  :at("140,48 250,52 360,46 470,50", toadstool),
]

pub fn leaf() -> Leaf {
  var rng = random.new(19)
  Leaf {
    course: Course {
      home: spot(36, 304),
      initial: initial_at(28),
      color_spots: [spot(494, 47), spot(496, 312), spot(196, 47)],
    },
    newest: lines([22.0, 56.0], 102.0, 290.0, edit rng)
      + lines([22.0, 56.0], 420.0, 514.0, edit rng)
      + lines([160.0], 26.0, 514.0, edit rng)
      + lines([264.0, 292.0], 60.0, 514.0, edit rng)
      + lines([320.0], 26.0, 514.0, edit rng),
    middle: columns([126.0, 240.0, 446.0], 14.0, 174.0, edit rng)
      + columns(spaced(76.0, 66.0, 7), 262.0, 326.0, edit rng),
    oldest: drawn(marks, edit rng),
    patches: worn_twice(at(372.0, 290.0), 50.0, 30.0) + worn_once(at(446.0, 40.0), 44.0, 26.0),
  }
}
