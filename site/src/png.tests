// Reads the kind of PNG that a canvas writes, so that a test can look at a saved picture's pixels.
import test_tabs { TestColor }
import cursor/low_bits { Reader }

// There are four bytes for each pixel: red, green, blue and opacity.
pub data Pixels { width: Int, height: Int, bytes: List<u8> }

pub fn Pixels.color_at(self, x: Int, y: Int) -> TestColor {
  i = 4 * (y * @width + x)
  TestColor { r: @bytes[i], g: @bytes[i + 1], b: @bytes[i + 2], a: @bytes[i + 3] }
}

pub fn read_png(png: [u8]) -> Pixels {
  // The header asks for 8 bits of each of four channels, with no interlacing.
  expect png[1..4] == "PNG".bytes and png[24..29] == [8, 6, 0, 0, 0]
  var packed = List<u8>(), at = 8
  while at < png.size {
    size = number_at(png, at)
    if png[at + 4..at + 8] == "IDAT".bytes { packed.extend(png[at + 8..at + 8 + size]) }
    at += 12 + size
  }

  (width, height) = (number_at(png, 16), number_at(png, 20))
  Pixels { width, height, bytes: unfilter(inflate(packed[2..]), 4 * width) }
}

fn number_at(png: [u8], at: Int) -> Int { png.be32(at) else panic("the file is whole") }

// Each row begins with a byte that says how the rest were guessed from those to the left and above.
fn unfilter(rows: [u8], row_size: Int) -> List<u8> {
  var bytes = List<u8>()
  for row in rows.chunks(row_size + 1) {
    has_above = not bytes.is_empty()
    for i in 0..row_size {
      left: Int = if i >= 4 { bytes[bytes.size - 4] } else { 0 }
      above: Int = if has_above { bytes[bytes.size - row_size] } else { 0 }
      corner: Int = if has_above and i >= 4 { bytes[bytes.size - row_size - 4] } else { 0 }
      guess = match row[0] {
        0 => 0
        1 => left
        2 => above
        3 => (left + above) / 2
        else => nearest_of(left, above, corner)
      }

      bytes.push(row[i + 1] +% u8(guess))
    }
  }

  bytes
}

fn nearest_of(left: Int, above: Int, corner: Int) -> Int {
  to_left = (above - corner).abs()
  to_above = (left - corner).abs()
  to_corner = (left + above - 2 * corner).abs()
  if to_left <= to_above and to_left <= to_corner { return left }
  if to_above <= to_corner { above } else { corner }
}

// A Huffman code: how many codes there are of each length, and the symbols in their codes' order.
data Code { counts: List<Int>, symbols: List<Int> }

fn code_of(lengths: [Int]) -> Code {
  used = List.filled_by(lengths.size, i => i).filter(symbol => lengths[symbol] > 0)
  Code {
    counts: List.filled_by(16, length => lengths.count(it => it == length)),
    symbols: used.sorted_by(symbol => lengths[symbol]),
  }
}

fn Code.read(self, edit bits: Reader) -> Int {
  var offset = 0, skipped = 0
  for count in @counts[1..] {
    offset = 2 * offset + bits.unsigned(1)
    if offset < count { return @symbols[skipped + offset] }
    offset -= count
    skipped += count
  }

  panic("no code is longer than 15 bits")
}

const header_order = [16, 17, 18, 0, 8, 7, 9, 6, 10, 5, 11, 4, 12, 3, 13, 2, 14, 1, 15]

// The codes for bytes and lengths, and for distances, that a block begins with.
fn read_codes(edit bits: Reader) -> (Code, Code) {
  symbol_count = 257 + bits.unsigned(5)
  total = symbol_count + 1 + bits.unsigned(5)
  header_count = 4 + bits.unsigned(4)
  var header = List.filled(header_order.size, 0), lengths = List<Int>()
  for i in header_order[..header_count] { header[i] = bits.unsigned(3) }
  header_code = code_of(header)
  while lengths.size < total {
    match header_code.read(edit bits) {
      16 => lengths.grow_by(3 + bits.unsigned(2), lengths[lengths.size - 1])
      17 => lengths.grow_by(3 + bits.unsigned(3), 0)
      18 => lengths.grow_by(11 + bits.unsigned(7), 0)
      length => lengths.push(length)
    }
  }

  (code_of(lengths[..symbol_count]), code_of(lengths[symbol_count..]))
}

fn fixed_codes() -> (Code, Code) {
  runs = [(144, 8), (112, 9), (24, 7), (8, 8)]
  lengths = runs.flat_map(((count, length)) => List.filled(count, length))
  (code_of(lengths), code_of(List.filled(30, 5)))
}

// The first two groups of symbols stand for themselves, and each later group takes one more bit.
fn read_amount(edit bits: Reader, symbol: Int, group: Int) -> Int {
  if symbol < 2 * group { return symbol }
  extra = symbol / group - 1
  ((group + symbol % group) << extra) + bits.unsigned(extra)
}

// Undoes DEFLATE, as RFC 1951 gives it.
fn inflate(packed: [u8]) -> List<u8> {
  var bits = low_bits.reader(packed), out = List<u8>(), is_last = false
  while not is_last {
    is_last = bits.unsigned(1) == 1
    kind = bits.unsigned(2)
    if kind == 0 {
      _ = bits.align()
      size = bits.unsigned(32) & 0xffff
      for _ in 0..size { out.push(u8(bits.unsigned(8))) }
      continue
    }

    (symbols, distances) = if kind == 1 { fixed_codes() } else { read_codes(edit bits) }
    loop {
      symbol = symbols.read(edit bits)
      if symbol == 256 { break }
      if symbol < 256 {
        out.push(u8(symbol))
        continue
      }

      length = if symbol == 285 { 258 } else { 3 + read_amount(edit bits, symbol - 257, 4) }
      distance_symbol = distances.read(edit bits)
      distance = 1 + read_amount(edit bits, distance_symbol, 2)
      for _ in 0..length { out.push(out[out.size - distance]) }
    }
  }

  out
}
