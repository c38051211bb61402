// Each leaf's solution: keys that win it at par, found by a search. Each word is the keys that are
// down: < and > run, ^ jumps, v skids, and a dot is none. They're held for a tenth of a second, or
// as many as follow.
import ./book { Folio }
import ./controls { Control }

fn written_solution(folio: Folio) -> Str {
  match folio {
    :wheel => """
      ^ >7 < >5 <3 >4 <^v <5 >2 >v >3 >v >7 <10 >2 .2 >23 <25 >^ < >2 >^ > .2 < <^6 < <^v <6 >11
      <^v <^2 <3 >2 < <^ > >v >2 < >2 >^ >2 >^ <2 <^2 <20
      """
    :compasses => """
      > . >14 .2 >5 <3 . >3 >^ >2 >^ <4 >3 >^3 > <4 <^v <5 >2 <^v <2 >2 . >2 . <^ >10 .2 >11 .2
      <18 <^5 <10 >^v >3 < <^v <^ <2 >33
      """
    :orchard => """
      > >11 v .2 >^v >6 < <^ < <v <4 ^ v .2 >2 v .2 > >^2 >v >9 <7 v .5 >11 <9 <^ < > <6 ^v .3
      <2 >14 < <^ < <^2 <21 <^2 < > >^2 >3 . ^2 <11 >^v >2 < >17
      """
    :labyrinth => """
      > >2 <^3 > <6 .2 <7 .2 <28 > >^v >5 .2 > <5 .2 >2 >^ >3 .2 >7 .2 < >8 ^v .5 > <2 > >^2 v
      .4 >3 <^6 <7 <^3 < <^2 <3 >^3 <v <2 ^ <10 > >^ >34 <36
      """
    :bell_tower => """
      >10 <14 >21 >^29 > <^3 > >v >2 >^v <23 <^ >v <7 <^2
      """
    :castle => """
      >3 <^15 <4 <^ <v <25 >43 <^14 <4 <^26 >v >6 >v >30
      """
    :dragon => """
      >3 <35 >^v >14 >^3 >v >3 <^25 > >^ >2 <^ >v >4 ^3 >v <6 >^39
      """
    :fish => """
      >33 >v <18 <^14 < <^2 < >^v >30 <^5 < <^3 > >^v >5 <v <31
      """
    :galleon => """
      <^6 >42 >v > >^ <v <9 <^5 >v >^15 < <^26 < <^8 <v <22 >^3 <v >39
      """
    :inkwell => """
      <22 >6 <3 >^5 > >^2 >2 >^v >38 < >^v >6 <^15 < ^2 >v <5 >^4 < <^ > <^v <16 <v <^ <v >^33
      """
    :jug => """
      <6 . v >^2 >v <34 >3 >^v >4 ^2 >4 >^v <5 >^v <7 <^2 >^14 >8
      """
    :key => """
      >9 >^ >4 >v >22 >^5 > ^3 >v <^5 <3 <^6 < <^5 >v <8 >^3 <v <3 >^4 >3 >^v >3 >^31 <4 >2 <^33
      >3 <v >23 >^4 > <^11 <5 <^5 <2 <^3 < <^6
      """
    :lute => """
      >10 >^6 >v <39 >v >6 >v <^ >2 ^ >^30 >2 >^6 >v <^10 <4 <^7 > >^3 >v >2 <^14 >36
      """
    :mill => """
      <29 ^2 >v >3 <^6 <7 >^22 >17 ^ >v .5 >^v <7 >^9 >v <^6 <2 <^2 <3 <^32 >v >^2 <v >31
      """
    :anchor => """
      >11 >v >4 >v >3 <^12 > ^3 >15 >^ >v >9 ^2 >^v <6 >^11 >2 >^2 > >^2 >v >22 <5 <^v <4 > >^ <21
      <^5 < >^16 > <^18
      """
    :owl => """
      <^16 > >^26 <^4 . >2 >v >3 >^5 <13 >16 <^5 .2 <3 <^v ^7 <13 <^3 < >^ <^11 ^2 <2 <^4 <^v >^10
      <3 <^ <v <4 ^3 >17 >^v >25 <4 <^ >2 <^40
      """
    :peacock => """
      >^2 < <^30 <34 <^2 >5 >^v <5 >^2 >^v >^15 <8 <^4 < >^13 >19 >^ > >v > <8 <^v <^8 >4 <3 >4
      >^3 <7 <^4 > >^v >3 ^3 > < <^4 >12 <^ >v <3 <^9 <13 <^21 >15
      """
    :crown => """
      <^7 >^4 <4 >^5 <11 <v <6 >^2 <11 >15 >^9 >9 >^3 >^v <^2 >6 <7 >3 >^v >^8 <5 <^3 <2 <^2 < >^2
      <20 > >^v <7 >^3 >v <19 >7 >^2 .3 <v >31 <^8 < >^2 <19 <^4 < <^18 <3 >^38
      """
    :snail => """
      >^46 . <4 >^v <12 >^ <v <4 >^ >v >4 >^3 >v >9 <^2 <v <8 <^ >^ > >^12 <4 >4 <^12 >3 <3 <^4 <v
      <15 >v >^ <v <12
      """
    :tent => """
      <22 >v >3 <2 ^5 >2 <^ < >^2 >2 <^5 <v <3 > >^4 > >^5 >3 <^2 <v .5 <^2 >v >5 <^7 <3 <^13 <
      <^9 >v >^2 >v >7 >^16 >8 >^3 < >^13 <4 >4 <^11 <9 <^15
      """
    :unicorn => """
      <8 <^2 <v <9 >2 >v >4 <v >^10 > >^3 <v >^6 > <^ >v <4 >^3 <v <4 >^5 <20 >39 >v >^ >2 <14
      <^20 < <^5 <2 <^4 > >^6 <2 >^12 >v >^20
      """
    :viaduct => """
      >^8 >11 >^2 >4 <3 > <^15 <9 <^25 >3 <^v <3 >3 >v >^9 >10 >^11 >4 >^ >v .8 ^2 . >v > <^ >4 >^
      <2 <^2 <10 ^2 <v >6 <v <^15 >3 >^v >21
      """
    :well => """
      >20 >v >^4 >4 ^2 >v <7 >^v <19 ^2 >v <5 >^ v >8 < <^17 >^45 <4 <v <28 >v >^6 >5 <^16 >10 <^v
      .8 <^ <v .2 >^2
      """
    :swords => """
      <6 <^28 >16 >v >^ >4 >^ >v >8 >^v >12 <^ >v >4 <^3 >v > <^2 .3 >^2 < <^2 >6 <12 .3 <29 >v
      >^19 <v >^5 >4 <^5 <2 <^12 <4 ^ <4 <^5 >v .8 >^v <4 <^3
      """
    :bow => """
      >^29 <4 ^ <3 <v <8 <^5 <6 <^2 <^v <^4 > >^2 < <^v .6 <^17 .2 <8 <^v <^10 >3 >^v >5 <^3 . >^v
      >5 >^19 <5 >3 >^5 >v >7 <18 <^5 < >^4 >v <3 >37 <^ >v .5 >^v <5 ^2
      """
    :ziggurat => """
      <^2 <v <8 ^2 >v >4 <^3 <v <^9 <7 <^4 <v <4 <^2 .2 >2 >^ <^5 >4 >^5 >v <14 <^9 > >^2 <3 <^16
      >4 >v <^ >v <8 >6 >v >8 >v <5 ^4 >17 >^5 < >^5 >2 >^ >v >6 >^3
      """
  }
}

pub table Key | symbol: Str | control: Control {
  left        | "<"         | :left
  right       | ">"         | :right
  up          | "^"         | :jump
  down        | "v"         | :skid
}

// Each solution begins this long after its leaf opens, when the hare has come to rest on its line.
pub const settling = Step { keys: [], tenths: 5 }

pub data Step { keys: List<Key>, tenths: Int }

pub fn solution(folio: Folio) -> List<Step> { steps_of(written_solution(folio)) }

pub fn steps_of(words: Str) -> List<Step> {
  words.words().list().map(word => {
    digits = word.bytes.filter(byte => byte.is_digit()).utf8_lossy()
    Step { keys: Key.all.filter(key => word.contains(key.symbol)), tenths: digits.to_int() else 1 }
  })
}
