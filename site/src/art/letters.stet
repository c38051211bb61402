// The letter of each leaf's initial, on a square of 64 by 64.
import ../book { Folio }

const stem = "v2 q-4,0 -4,5 v28 q0,5 4,5 v2 h-17 v-2 q4,0 4,-5 v-28 q0,-5 -4,-5 v-2 z"
const thin_stem = "v2 q-4,0 -4,5 v28 q0,5 4,5 v2 h-11 v-2 q4,0 4,-5 v-28 q0,-5 -4,-5 v-2 z"

const round_back = "M50,15 q-10,-7 -21,-3 q-17,6 -17,20 q0,14 17,20 q11,4 21,-3 v-3 q-10,7 -19,3 q-9,-5 -9,-17 q0,-12 9,-17 q9,-4 19,3 z"

const round_ring = "M32,10.5 a20,21.5 0 1 0 0.01,0 z M32,13.5 a10.5,18.5 0 1 1 -0.01,0 z"

// The parts of each letter, as SVG paths.
pub fn letter_parts(folio: Folio) -> List<Text> {
  match folio {
    :wheel => ["M28,11 {stem}", "M53,11 {stem}", "M22,30 q10,-3 20,0 v4 q-10,-3 -20,0 z"]
    :compasses => [
      "M51,11 {stem}",
      "M15,11 h24 v3 h-24 z",
      "M30,13 q-17,9 -16,27 q0,11 -4,11 v2 h10 q5,-6 3,-15 q-2,-16 11,-25 z",
      "M21,32 q10,-3 20,0 v4 q-10,-3 -20,0 z",
    ]
    :orchard => [
      "M29,11 {stem}",
      "M23,15 q13,-8 22,-2 q8,6 2,15 q-5,6 -14,6 h-10 v-2.5 q16,1 16,-10 q0,-12 -16,-3 z",
      "M30,33 l9,-3 q7,5 9,14 q2,8 6,7 v2 q-13,3 -15,-8 q-2,-9 -9,-12 z",
    ]
    :labyrinth => [round_back, "M20,30.5 h20 l8,-4 v11 l-8,-4 h-20 z", "M48.5,11 h2.5 v42 h-2.5 z"]
    :bell_tower => [
      "M29,11 {stem}",
      "M23,11 h9 q17,0 17,10 q0,9 -13,11 h-13 v-2.5 h6 q11,0 11,-8 q0,-7.5 -10,-7.5 h-7 z",
      "M23,30 h11 q19,0 19,11.5 q0,11.5 -19,11.5 h-11 v-3 h9 q11,0 11,-8.5 q0,-9 -12,-9 h-8 z",
    ]
    :castle => [round_back, "M48,11 h3 v14 h-2 q-1,-7 -6,-10 z", "M48,53 h3 v-14 h-2 q-1,7 -6,10 z"]
    :dragon => [
      "M28,11 {stem}",
      "M22,11 h9 q22,0 22,21 q0,21 -22,21 h-9 v-3 h7 q14,0 14,-18 q0,-18 -14,-18 h-7 z",
    ]
    :fish => [
      "M32,11 {stem}",
      "M27,11 h24 v13 h-2 q-1,-10 -11,-10 h-11 z",
      "M27,31 h10 l6,-5 v13 l-6,-5 h-10 z",
    ]
    :galleon => [
      round_back,
      "M48,11 h3 v13 h-2 q-1,-6 -6,-9 z",
      "M35,32 h19 v2 q-3,0 -3,4 v11 l-8,3 v-14 q0,-4 -8,-4 z",
    ]
    :inkwell => [
      "M40.5,11 {stem}",
      "M20,11 h24 v2.5 h-24 z",
      "M20,50.5 h24 v2.5 h-24 z",
      "M32,25 l9,7 l-9,7 l-9,-7 z",
    ]
    :jug => [
      "M49,11 v2 q-5,0 -5,5 v22 q0,14 -16,14 q-13,0 -13,-9 q0,-5 5,-5 q5,0 4,5 q-1,6 5,6 q6,0 6,-10 v-23 q0,-5 -7,-5 v-2 z",
    ]
    :key => [
      "M28,11 {stem}",
      "M23,32 l16,-15 q3,-4 -2,-4 v-2 h15 v2 q-5,0 -9,4 l-20,19 z",
      "M28,30 l7,-4 l13,20 q3,5 6,5 v2 h-18 v-2 q4,0 1,-5 z",
    ]
    :lute => ["M32,11 {stem}", "M27,53 h24 v-16 h-2 q-1,13 -11,13 h-11 z"]
    :mill => [
      "M20,11 {thin_stem}",
      "M55,11 {stem}",
      "M12,11 h10 l11,27 l-3,12 h-1 z",
      "M30,46 l12,-35 h3 l-14,39 z",
    ]
    :anchor => [
      "M22,11 {thin_stem}",
      "M54,11 v2 q-4,0 -4,5 v35 h-3 v-35 q0,-5 -4,-5 v-2 z",
      "M12,11 h11 l27,33 v9 h-3 z",
    ]
    :owl => [round_ring]
    :peacock => [
      "M31,11 {stem}",
      "M25,11 h9 q19,0 19,12.5 q0,12.5 -19,12.5 h-9 v-3 h7 q11,0 11,-9.5 q0,-9.5 -11,-9.5 h-7 z",
    ]
    :crown => [round_ring, "M24,44 q8,-6 14,2 q7,9 17,5 q-2,6 -9,6 q-7,0 -12,-7 q-4,-6 -10,-6 z"]
    :snail => [
      "M47,11 h2.5 v13 h-2 q-3,-10 -14,-10 q-9,0 -9,6 q0,5 10,7.5 q16,4 16,14 q0,12 -18,12 q-8,0 -14,-4 l-1.5,3.5 h-2.5 v-15 h2 q4,12.5 16,12.5 q10,0 10,-6.5 q0,-5 -11,-8 q-15,-4 -15,-13 q0,-12 17,-12 q7,0 12,3.5 z",
    ]
    :tent => ["M40.5,11 {stem}", "M11,11 h42 v14 h-2 q-1,-11 -10,-11 h-18 q-9,0 -10,11 h-2 z"]
    :unicorn => [
      "M11,11 h17 v2 q-4,0 -4,5 v20 q0,12 11,12 q11,0 11,-12 v-20 q0,-5 -5,-5 v-2 h13 v2 q-5,0 -5,5 v20 q0,16 -16,16 q-18,0 -18,-16 v-20 q0,-5 -4,-5 z",
    ]
    :viaduct => [
      "M9,11 h18 v2 q-5,0 -3,5 l10,25 l-2,10 h-2 l-15,-35 q-2,-5 -6,-5 z",
      "M31,50 l13,-32 q2,-5 -4,-5 v-2 h15 v2 q-5,0 -7.5,5 l-14.5,35 h-2 z",
    ]
    :well => [
      "M8,11 h15 v2 q-4,0 -3,5 l6,24 l-3,11 h-2 l-9,-35 q-1,-5 -4,-5 z",
      "M22,50 l9,-33 l2,3 l-9,33 z",
      "M28,11 h8 l8,31 l-3,11 h-2 z",
      "M40,50 l8,-32 q1,-5 -4,-5 v-2 h12 v2 q-4,0 -5,5 l-9,35 z",
    ]
    :swords => [
      "M10,11 h18 v2 q-4,0 -1,4 l20,29 q3,5 7,5 v2 h-19 v-2 q5,0 2,-4 l-20,-29 q-3,-5 -7,-5 z",
      "M40,11 h13 v2 q-4,0 -7,4 l-24,30 q-3,4 3,4 v2 h-15 v-2 q5,0 8,-4 l24,-30 q3,-4 -2,-4 z",
    ]
    :bow => [
      "M9,11 h18 v2 q-5,0 -2,5 l11,17 l-8,3 l-13,-20 q-3,-5 -6,-5 z",
      "M32,35 l11,-17 q3,-5 -3,-5 v-2 h15 v2 q-5,0 -8,5 l-12,19 z",
      "M27.5,34 h9 v12 q0,5 5,5 v2 h-19 v-2 q5,0 5,-5 z",
    ]
    :ziggurat => [
      "M14,11 h33 v3 h-20 q-10,0 -11,10 h-2 z",
      "M40,11 h11 v2 l-27,40 h-11 v-2 z",
      "M18,53 h33 v-15 h-2 q-1,12 -12,12 h-19 z",
    ]
  }
}
