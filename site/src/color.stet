// Each layer holds one of the colors that the initial was to be painted with. They're the
// "pieces of all three layers" in SPEC.md.
import ./parchment { Layer }

pub table Color | title: Str  | paint: Literal | glow: Str {
  gold          | "Gold leaf" | "#e0a81f"      | "255 240 170"
  vermilion     | "Vermilion" | "#d0361f"      | "255 150 110"
  lapis         | "Lapis"     | "#23479e"      | "130 175 255"
}

pub table color_of(layer: Layer) -> Color {
  :newest => :gold
  :middle => :vermilion
  :oldest => :lapis
}
