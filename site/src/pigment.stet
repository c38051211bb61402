// Each layer holds one of the colors that the initial was to be painted with.
import ./parchment { Layer }

pub table Pigment | title: Str  | color: Literal | glow: Str {
  gold            | "Gold leaf" | "#e0a81f"      | "255 240 170"
  vermilion       | "Vermilion" | "#d0361f"      | "255 150 110"
  lapis           | "Lapis"     | "#23479e"      | "130 175 255"
}

pub table pigment_of(layer: Layer) -> Pigment {
  :newest => :gold
  :middle => :vermilion
  :oldest => :lapis
}
