// Reads a PNG of the kind that a canvas makes, so that tests can look at a saved picture.
import test_tabs { TestColor }

// Four bytes a pixel, row by row.
pub data Picture { width: Int, height: Int, rgba: List<u8> }

pub fn Picture.color_at(self, x: Int, y: Int) -> TestColor {
  at = 4 * (y * @width + x)
  TestColor { r: @rgba[at], g: @rgba[at + 1], b: @rgba[at + 2], a: @rgba[at + 3] }
}

pub fn read_png(file: [u8]) -> Picture {
  if file[24..29] != [8, 6, 0, 0, 0] { panic("this only reads 8-bit RGBA that isn't interlaced") }
  var packed = List<u8>(), at = 8
  while file.be32(at) is some(size) {
    if file[at + 4..at + 8] == "IDAT".bytes { packed.extend(file[at + 8..at + 8 + size]) }
    at += 12 + size
  }

  (width, height) = (Int(file.be32(16) else 0), Int(file.be32(20) else 0))
  Picture { width, height, rgba: unfiltered(inflated(packed[2..]), 4 * width) }
}

// Each row starts with a byte that says how its bytes were guessed from their neighbors.
fn unfiltered(rows: [u8], stride: Int) -> List<u8> {
  var out = List<u8>()
  for row in rows.chunks(stride + 1) {
    has_above = not out.is_empty()
    for i in 0..stride {
      left: Int = if i >= 4 { out[out.size - 4] } else { 0 }
      above: Int = if has_above { out[out.size - stride] } else { 0 }
      guess = match row[0] {
        0 => 0
        1 => left
        2 => above
        3 => (left + above) / 2
        else =>
          paeth(left, above, if has_above and i >= 4 { out[out.size - stride - 4] } else { 0 })
      }

      out.push(u8.wrap(guess + row[i + 1]))
    }
  }

  out
}

fn paeth(left: Int, above: Int, corner: Int) -> Int {
  (a, b, c) = ((above - corner).abs(), (left - corner).abs(), (left + above - 2 * corner).abs())
  if a <= b and a <= c { left } else if b <= c { above } else { corner }
}

// The rest is DEFLATE, as in RFC 1951.
data Bits { bytes: [u8], at: Int = 0 }

fn Bits.read(edit self, count: Int) -> Int {
  var number = 0
  for i in 0..count {
    number += Int((@bytes[@at >> 3] >> (@at & 7)) & 1) << i
    @at += 1
  }

  number
}

// A Huffman code: how many symbols have each length, and the symbols in the order of their codes.
data Code { counts: List<Int>, symbols: List<Int> }

fn Code.of(lengths: [Int]) -> Code {
  Code {
    counts: List.filled_by(16, length => Int(lengths.count(other => other == length))),
    symbols: List
      .filled_by(lengths.size, symbol => Int(symbol))
      .filter(symbol => lengths[symbol] > 0)
      .sorted_by(symbol => lengths[symbol]),
  }
}

fn Bits.symbol(edit self, code: Code) -> Int {
  var offset = 0, first = 0
  for length in 1..16 {
    offset = 2 * offset + @read(1)
    if offset < code.counts[length] { return code.symbols[first + offset] }
    offset -= code.counts[length]
    first += code.counts[length]
  }

  panic("that's no symbol")
}

// The codes for a block's bytes and lengths, and for its distances.
fn Bits.codes(edit self, is_fixed: Bool) -> (Code, Code) {
  if is_fixed {
    lengths =
      List.filled_by(288, i => if 144 <= i < 256 { 9 } else if 256 <= i < 280 { 7 } else { 8 })
    return (Code.of(lengths), Code.of(List.filled(30, 5)))
  }

  (literals, distances, listed) = (@read(5) + 257, @read(5) + 1, @read(4) + 4)
  order = [16, 17, 18, 0, 8, 7, 9, 6, 10, 5, 11, 4, 12, 3, 13, 2, 14, 1, 15]
  var lengths_of_lengths = List.filled(19, 0), lengths = List<Int>()
  for i in 0..listed { lengths_of_lengths[order[i]] = @read(3) }
  code = Code.of(lengths_of_lengths)
  while lengths.size < literals + distances {
    symbol = @symbol(code)
    match symbol {
      16 => lengths.grow_by(3 + @read(2), lengths[lengths.size - 1])
      17 => lengths.grow_by(3 + @read(3), 0)
      18 => lengths.grow_by(11 + @read(7), 0)
      else => lengths.push(symbol)
    }
  }

  (Code.of(lengths[..literals]), Code.of(lengths[literals..]))
}

// A length or a distance. Each `group` of symbols has one more extra bit than the last.
fn Bits.span(edit self, symbol: Int, group: Int) -> Int {
  if symbol < 2 * group { return symbol }
  extra = symbol / group - 1
  ((group + symbol % group) << extra) + @read(extra)
}

fn inflated(packed: [u8]) -> List<u8> {
  var bits = Bits { bytes: packed }, out = List<u8>()
  loop {
    (is_last, kind) = (bits.read(1) == 1, bits.read(2))
    if kind == 0 {
      bits.at = bits.at.round_up(8)
      size = bits.read(32) & 0xffff
      for _ in 0..size { out.push(u8(bits.read(8))) }
    } else {
      (literals, distances) = bits.codes(kind == 1)
      loop {
        symbol = bits.symbol(literals)
        if symbol == 256 { break }
        if symbol < 256 {
          out.push(u8(symbol))
          continue
        }

        length = if symbol == 285 { 258 } else { 3 + bits.span(symbol - 257, 4) }
        distance = 1 + bits.span(bits.symbol(distances), 2)
        for _ in 0..length { out.push(out[out.size - distance]) }
      }
    }

    if is_last { return out }
  }
}
