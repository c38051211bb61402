// The leaves of the book. On each, the way up to the initial crosses two blank bands that are
// taller than a jump. Only the middle layer has ink in one, and only the oldest in the other.
import random { Rng }
import ./diagram { arcs, planet, roundel, ribbon, ribbons, scale, star, sun, walls }
import ./game { Course }
import ./leaf { Leaf, columns, initial_at, lines, spaced, spot, worn_once, worn_twice }
import ./leaves/bell_tower
import ./leaves/castle
import ./leaves/dragon
import ./leaves/fish
import ./leaves/galleon
import ./leaves/inkwell
import ./leaves/jug
import ./leaves/key
import ./leaves/lute
import ./leaves/mill
import ./leaves/anchor
import ./leaves/owl
import ./leaves/peacock
import ./leaves/crown
import ./leaves/snail
import ./leaves/tent
import ./leaves/unicorn
import ./leaves/viaduct
import ./leaves/well
import ./leaves/swords
import ./leaves/bow
import ./leaves/ziggurat
import ./pen { Stroke, at }
import ./script { Track }

// A leaf's par is the number of skids that its guide takes.
pub table Folio | letter: Str | title: Str                  | par: Int {
  wheel         | "H"         | "The Wheel of the Heavens"  | 6
  compasses     | "A"         | "The Geometer's Proof"      | 4
  orchard       | "R"         | "The Two Trees"             | 9
  labyrinth     | "E"         | "The Labyrinth"             | 4
  bell_tower    | "B"         | "The Bell Tower"            | 3
  castle        | "C"         | "The Castle"                | 3
  dragon        | "D"         | "The Dragon"                | 4
  fish          | "F"         | "The Great Fish"            | 4
  galleon       | "G"         | "The Galleon"               | 5
  inkwell       | "I"         | "The Inkwell and the Quill" | 6
  jug           | "J"         | "The Jug and the Goblet"    | 5
  key           | "K"         | "The Key and the Lock"      | 6
  lute          | "L"         | "The Lute"                  | 5
  mill          | "M"         | "The Mill in the Wind"      | 6
  anchor        | "N"         | "The Navigator's Anchor"    | 6
  owl           | "O"         | "The Owl and the Moon"      | 5
  peacock       | "P"         | "The Peacock"               | 6
  crown         | "Q"         | "The Queen's Crown"         | 6
  snail         | "S"         | "The Snail"                 | 8
  tent          | "T"         | "The Tent at the Tourney"   | 6
  unicorn       | "U"         | "The Unicorn"               | 8
  viaduct       | "V"         | "The Viaduct"               | 7
  well          | "W"         | "The Well"                  | 9
  swords        | "X"         | "The Crossed Swords"        | 9
  bow           | "Y"         | "The Yeoman's Bow"          | 10
  ziggurat      | "Z"         | "The Ziggurat"              | 10
}

pub fn Folio.next(self) -> Folio? { Folio.all.get(Int(self) + 1) }

pub fn Folio.leaf(self) -> Leaf {
  match self {
    :wheel => wheel_leaf()
    :compasses => compasses_leaf()
    :orchard => orchard_leaf()
    :labyrinth => labyrinth_leaf()
    :bell_tower => bell_tower.leaf()
    :castle => castle.leaf()
    :dragon => dragon.leaf()
    :fish => fish.leaf()
    :galleon => galleon.leaf()
    :inkwell => inkwell.leaf()
    :jug => jug.leaf()
    :key => key.leaf()
    :lute => lute.leaf()
    :mill => mill.leaf()
    :anchor => anchor.leaf()
    :owl => owl.leaf()
    :peacock => peacock.leaf()
    :crown => crown.leaf()
    :snail => snail.leaf()
    :tent => tent.leaf()
    :unicorn => unicorn.leaf()
    :viaduct => viaduct.leaf()
    :well => well.leaf()
    :swords => swords.leaf()
    :bow => bow.leaf()
    :ziggurat => ziggurat.leaf()
  }
}

fn wheel_leaf() -> Leaf {
  var rng = random.new(1)
  hub = at(330.0, 96.0)
  newest = lines([22.0, 56.0], 98.0, 514.0, edit rng)
    + lines([135.0, 168.0], 26.0, 514.0, edit rng)
    + lines([240.0, 274.0, 308.0], 26.0, 514.0, edit rng)
  middle = columns(spaced(130.0, 52.0, 8), 14.0, 76.0, edit rng)
    + columns(spaced(78.0, 52.0, 9), 132.0, 326.0, edit rng)
  wheel = ribbons(arcs(hub, 80.0, [90.0, 200.0, 320.0]), edit rng)
    + arcs(hub, 53.0, [20.0, 140.0, 270.0]).flat_map(scale)
    + ribbons(arcs(hub, 28.0, [90.0, 270.0]), edit rng)
    + planet(hub.orbit(53.0, 80.0))
    + planet(hub.orbit(53.0, 205.0))
  sky = sun(at(176.0, 112.0))
    + sun(at(470.0, 60.0))
    + [at(60.0, 150.0), at(120.0, 96.0), at(206.0, 50.0), at(486.0, 124.0)].flat_map(star)
  phases = spaced(90.0, 120.0, 4).flat_map(x => {
    ribbons(arcs(at(x, 284.0), 36.0, [90.0, 270.0]), edit rng) + planet(at(x, 284.0))
  })

  Leaf {
    course: Course {
      home: spot(36, 224),
      initial: initial_at(24),
      pieces: [spot(480, 266), spot(260, 208), spot(330, 96)],
    },
    newest,
    middle,
    oldest: wheel + sky + phases,
    patches: worn_once(at(412.0, 206.0), 96.0, 74.0)
      + worn_twice(at(396.0, 104.0), 74.0, 44.0)
      + worn_twice(at(172.0, 106.0), 44.0, 32.0),
  }
}

// The first figure of Euclid: two circles, and the triangle between their centers.
fn compasses_leaf() -> Leaf {
  var rng = random.new(2)
  (left_center, right_center) = (at(222.0, 232.0), at(318.0, 232.0))
  newest = lines([22.0, 56.0], 26.0, 442.0, edit rng)
    + lines([135.0, 168.0, 240.0, 274.0, 308.0], 26.0, 236.0, edit rng)
    + lines([135.0, 168.0, 240.0, 274.0, 308.0], 304.0, 514.0, edit rng)
  middle = columns(spaced(60.0, 46.0, 4) + [344.0, 390.0], 14.0, 180.0, edit rng)
    + columns(spaced(84.0, 46.0, 10), 238.0, 326.0, edit rng)
  circles = arcs(left_center, 96.0, [20.0, 100.0, 190.0, 262.0, 330.0])
    + arcs(right_center, 96.0, [80.0, 160.0, 210.0, 278.0, 350.0])
  sides: List<Track> = [
    :straight(at(252.0, 246.0), at(288.0, 246.0)),
    :straight(at(247.0, 226.0), at(259.0, 204.0)),
    :straight(at(281.0, 204.0), at(293.0, 226.0)),
    :straight(at(30.0, 250.0), at(104.0, 176.0)),
    :straight(at(436.0, 176.0), at(510.0, 250.0)),
    :straight(at(152.0, 232.0), at(196.0, 232.0)),
    :straight(at(344.0, 232.0), at(388.0, 232.0)),
  ]

  Leaf {
    course: Course {
      home: spot(30, 292),
      initial: initial_at(452),
      pieces: [spot(490, 160), spot(83, 104), spot(270, 230)],
    },
    newest,
    middle,
    oldest: ribbons(circles, edit rng)
      + sides.flat_map(scale)
      + [at(100.0, 44.0), at(220.0, 44.0), at(340.0, 44.0)].flat_map(roundel)
      + [at(184.0, 270.0), at(356.0, 270.0)].flat_map(sun),
    patches: worn_twice(at(136.0, 210.0), 56.0, 34.0)
      + worn_twice(at(466.0, 210.0), 44.0, 32.0)
      + worn_once(at(372.0, 104.0), 80.0, 40.0)
      + worn_once(at(196.0, 100.0), 40.0, 30.0),
  }
}

// A trunk with three pairs of boughs, which stand clear of it so that the hare can climb between.
fn tree(x: F64, edit rng: Rng) -> List<Stroke> {
  var strokes = ribbon(:straight(at(x, 154.0), at(x, 42.0)), edit rng) + sun(at(x, 28.0))
  for (y, spread) in [(146.0, 88.0), (110.0, 72.0), (74.0, 54.0)] {
    for side in [-1.0, 1.0] {
      (fork, tip) = (at(x + 21.0 * side, y), at(x + spread * side, y - 0.25 * spread))
      strokes += scale(:straight(fork, tip)) + roundel(at(tip.x + 8.5 * side, tip.y - 3.0))
    }
  }

  strokes
}

fn orchard_leaf() -> Leaf {
  var rng = random.new(3)
  newest = lines([22.0, 56.0], 26.0, 228.0, edit rng)
    + lines([22.0, 56.0], 312.0, 514.0, edit rng)
    + lines([89.0], 26.0, 170.0, edit rng)
    + lines([89.0], 370.0, 514.0, edit rng)
    + lines(spaced(213.0, 33.0, 4), 26.0, 514.0, edit rng)
  middle = columns(spaced(40.0, 52.0, 4) + spaced(344.0, 52.0, 4), 14.0, 100.0, edit rng)
    + columns([64.0, 104.0, 144.0, 396.0, 436.0, 476.0], 158.0, 326.0, edit rng)
    + columns([200.0, 244.0, 296.0, 340.0], 216.0, 326.0, edit rng)
  roots = [126.0, 414.0].flat_map(x => {
    [36.0, 68.0, 100.0].flat_map(
      radius => arcs(at(x, 214.0), radius, [0.0, 90.0, 180.0])[..2].list()
    )
  })

  Leaf {
    course: Course {
      home: spot(264, 197),
      initial: initial_at(238),
      pieces: [spot(44, 48), spot(318, 296), spot(452, 82)],
    },
    newest,
    middle,
    oldest: tree(126.0, edit rng) + tree(414.0, edit rng) + ribbons(roots, edit rng),
    patches: worn_twice(at(196.0, 126.0), 60.0, 36.0)
      + worn_twice(at(400.0, 132.0), 56.0, 30.0)
      + worn_once(at(90.0, 182.0), 76.0, 36.0),
  }
}

fn labyrinth_leaf() -> Leaf {
  var rng = random.new(4)
  heart = at(270.0, 233.0)
  newest = lines([22.0, 56.0], 98.0, 514.0, edit rng)
    + lines([190.0, 224.0], 26.0, 130.0, edit rng)
    + lines([190.0, 224.0], 410.0, 514.0, edit rng)
    + lines([274.0, 308.0], 26.0, 514.0, edit rng)
  middle = columns(spaced(126.0, 48.0, 9), 14.0, 129.0, edit rng)
    + columns(spaced(78.0, 40.0, 3) + spaced(382.0, 40.0, 3), 188.0, 326.0, edit rng)
  rooms = walls(heart, 264.0, 194.0, [216.0, none, 50.0, 160.0])
    + walls(heart, 206.0, 140.0, [40.0, 112.0, 170.0, none])
    + walls(heart, 148.0, 86.0, [116.0, none, 36.0, none])
  towers = [at(50.0, 162.0), at(98.0, 150.0), at(442.0, 150.0), at(490.0, 162.0)]

  Leaf {
    course: Course {
      home: spot(490, 292),
      initial: initial_at(24),
      pieces: [spot(496, 14), spot(58, 252), spot(270, 232)],
    },
    newest,
    middle,
    oldest: ribbons(rooms, edit rng)
      + walls(heart, 84.0, 36.0, [20.0, none, 60.0, none]).flat_map(scale)
      + towers.flat_map(roundel)
      + spaced(150.0, 80.0, 5).flat_map(x => star(at(x, 44.0))),
    patches: worn_twice(at(182.0, 160.0), 76.0, 62.0)
      + worn_twice(at(334.0, 200.0), 64.0, 44.0)
      + worn_once(at(440.0, 100.0), 84.0, 36.0),
  }
}
