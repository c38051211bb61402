// The leaves of the book. On each, the way up to the initial crosses two blank bands that are
// taller than a jump. Only the middle layer has ink in one, and only the oldest in the other.
import ./leaf { Leaf }
import ./leaves/anchor
import ./leaves/bell_tower
import ./leaves/bow
import ./leaves/castle
import ./leaves/compasses
import ./leaves/crown
import ./leaves/dragon
import ./leaves/fish
import ./leaves/galleon
import ./leaves/inkwell
import ./leaves/jug
import ./leaves/key
import ./leaves/labyrinth
import ./leaves/lute
import ./leaves/mill
import ./leaves/orchard
import ./leaves/owl
import ./leaves/peacock
import ./leaves/snail
import ./leaves/swords
import ./leaves/tent
import ./leaves/unicorn
import ./leaves/viaduct
import ./leaves/well
import ./leaves/wheel
import ./leaves/ziggurat

// A leaf's par is the number of skids that its guide takes.
pub table Folio | letter: Str | title: Str                  | par: Int {
  wheel         | "H"         | "The Wheel of the Heavens"  | 6
  compasses     | "A"         | "The Geometer's Proof"      | 4
  orchard       | "R"         | "The Two Trees"             | 9
  labyrinth     | "E"         | "The Labyrinth"             | 4
  bell_tower    | "B"         | "The Bell Tower"            | 3
  castle        | "C"         | "The Castle"                | 3
  dragon        | "D"         | "The Dragon"                | 4
  fish          | "F"         | "The Great Fish"            | 4
  galleon       | "G"         | "The Galleon"               | 5
  inkwell       | "I"         | "The Inkwell and the Quill" | 6
  jug           | "J"         | "The Jug and the Goblet"    | 5
  key           | "K"         | "The Key and the Lock"      | 6
  lute          | "L"         | "The Lute"                  | 5
  mill          | "M"         | "The Mill in the Wind"      | 6
  anchor        | "N"         | "The Navigator's Anchor"    | 6
  owl           | "O"         | "The Owl and the Moon"      | 5
  peacock       | "P"         | "The Peacock"               | 6
  crown         | "Q"         | "The Queen's Crown"         | 6
  snail         | "S"         | "The Snail"                 | 8
  tent          | "T"         | "The Tent at the Tourney"   | 6
  unicorn       | "U"         | "The Unicorn"               | 8
  viaduct       | "V"         | "The Viaduct"               | 7
  well          | "W"         | "The Well"                  | 9
  swords        | "X"         | "The Crossed Swords"        | 9
  bow           | "Y"         | "The Yeoman's Bow"          | 10
  ziggurat      | "Z"         | "The Ziggurat"              | 10
}

pub fn Folio.next(self) -> Folio? { Folio.all.get(Int(self) + 1) }

pub fn Folio.leaf(self) -> Leaf {
  match self {
    :wheel => wheel.leaf()
    :compasses => compasses.leaf()
    :orchard => orchard.leaf()
    :labyrinth => labyrinth.leaf()
    :bell_tower => bell_tower.leaf()
    :castle => castle.leaf()
    :dragon => dragon.leaf()
    :fish => fish.leaf()
    :galleon => galleon.leaf()
    :inkwell => inkwell.leaf()
    :jug => jug.leaf()
    :key => key.leaf()
    :lute => lute.leaf()
    :mill => mill.leaf()
    :anchor => anchor.leaf()
    :owl => owl.leaf()
    :peacock => peacock.leaf()
    :crown => crown.leaf()
    :snail => snail.leaf()
    :tent => tent.leaf()
    :unicorn => unicorn.leaf()
    :viaduct => viaduct.leaf()
    :well => well.leaf()
    :swords => swords.leaf()
    :bow => bow.leaf()
    :ziggurat => ziggurat.leaf()
  }
}
