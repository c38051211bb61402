// A great key, and the padlock that it opens.
import random
import ../figure { Mark, drawn }
import ../game { Course }
import ../leaf { Leaf, columns, initial_at, lines, spaced, spot, worn_once, worn_twice }
import ../pen { at }

const marks: List<Mark> = [
  :at("92,196", [
    :turned(
      [-32.0],
      [
        :ribbon("@0,0 36,36 12,160 | @0,0 36,36 200,348 | 32,0 250,0"),
        :roundels("0,0"),
        :shaded("48,-12 56,-12 56,12 48,12 | 64,-9 70,-9 70,9 64,9", 0.0),
        :shaded(
          "196,4 196,44 208,44 208,28 218,28 218,44 228,44 228,20 234,20 234,44 244,44 244,4",
          0.0,
        ),
        :planets("256,0"),
      ],
    ),
  ]),
  :at("430,0", [
    :ribbon("@0,110 34,44 180,360"),
    :paired([:ribbon("34,110 34,128 | 58,140 58,176 | ~58,198 58,226 40,232 16,232")]),
    :scale("14,134 62,134 | -62,134 -14,134"),
    :shaded("@0,172 10,10 0,360 | -4,181 4,181 9,204 -9,204", 90.0),
    :dots("-44,150 44,150"),
  ]),
  :stars("40,60 210,30 300,190 240,214 500,40"),
  :at("110,316 270,316 430,316", [:planets("-18,0"), :bold("-12,0 22,0 | 12,0 12,8 | 20,0 20,8")]),
]

pub fn leaf() -> Leaf {
  var rng = random.new(12)
  Leaf {
    course: Course {
      home: spot(30, 280),
      initial: initial_at(96, top: 24),
      color_spots: [spot(500, 313), spot(300, 36), spot(200, 312)],
    },
    newest: lines([22.0, 56.0], 172.0, 514.0, edit rng)
      + lines([89.0], 172.0, 514.0, edit rng)
      + lines([168.0, 222.0], 26.0, 330.0, edit rng)
      + lines([195.0], 100.0, 514.0, edit rng)
      + lines([296.0, 322.0], 26.0, 514.0, edit rng),
    middle: columns([48.0, 70.0] + spaced(190.0, 60.0, 6), 14.0, 102.0, edit rng)
      + columns(spaced(128.0, 44.0, 5) + [470.0], 166.0, 326.0, edit rng),
    oldest: drawn(marks, edit rng),
    patches: worn_twice(at(430.0, 56.0), 60.0, 36.0) + worn_once(at(470.0, 266.0), 50.0, 26.0),
  }
}
