// Reads back a PNG that a canvas has saved, for sharing.tests. This copy of Stet has no png or gzip
// library.
import test_tabs { TestColor }
import cursor/low_bits { Reader }

// `rows` has a byte for each row's filter, and then that row's pixels.
pub type Picture { width: Int, channels: Int, rows: List<u8> }

pub fn Picture.new(png: [u8]) -> Picture {
  expect png[24] == 8 and png[25] is 2 | 6 and png[28] == 0
  var packed = List<u8>(), at = 8
  while png.be32(at) is some(size) {
    if png[at + 4..at + 8] == "IDAT".bytes { packed.extend(png[at + 8..at + 8 + size]) }
    at += 12 + size
  }

  var picture = Picture {
    width: png.be32(16) else panic("there's no header"),
    channels: if png[25] == 6 { 4 } else { 3 },
    rows: inflate(packed[2..]),
  }

  unfilter(edit picture.rows, 1 + picture.width * picture.channels, picture.channels)
  picture
}

pub fn Picture.color_at(self, x: Int, y: Int) -> TestColor {
  at = y * (1 + @width * @channels) + 1 + x * @channels
  TestColor { r: @rows[at], g: @rows[at + 1], b: @rows[at + 2] }
}

// Each byte was saved as its difference from a guess, made from those to its left and above it.
fn unfilter(edit rows: [u8], stride: Int, channels: Int) {
  for start in 0..rows.size by stride {
    for at in start + 1..start + stride {
      has_left = at - channels > start
      left: Int = if has_left { rows[at - channels] } else { 0 }
      above: Int = if start > 0 { rows[at - stride] } else { 0 }
      corner: Int = if has_left and start > 0 { rows[at - stride - channels] } else { 0 }
      guess = match rows[start] {
        0 => 0
        1 => left
        2 => above
        3 => (left + above) / 2
        else => [left, above, corner].min_by(near => (left + above - corner - near).abs()) else 0
      }

      rows[at] = u8.wrap(guess + rows[at])
    }
  }
}

// The rest is DEFLATE, as RFC 1951 gives it.
fn inflate(packed: [u8]) -> List<u8> {
  var bits = low_bits.reader(packed), out = List<u8>()
  loop {
    is_last = bits.unsigned(1) == 1
    match bits.unsigned(2) {
      0 => {
        _ = bits.align()
        size = bits.unsigned(16)
        bits.skip(16)
        for _ in 0..size { out.push(u8(bits.unsigned(8))) }
      }
      1 => read_block(edit bits, Code(List.filled_by(288, fixed_length)), Code([5; 30]), edit out)
      else => {
        (symbols, distances) = read_codes(edit bits)
        read_block(edit bits, symbols, distances, edit out)
      }
    }

    if is_last { return out }
  }
}

table fixed_length(symbol: Int) -> Int {
  144..=255 => 9
  256..=279 => 7
  else      => 8
}

// A Huffman code: how many words there are of each length, and their symbols in order.
type Code { counts: List<Int>, symbols: List<Int> }

fn Code.new(lengths: [Int]) -> Code {
  used = List.filled_by(lengths.size, symbol => Int(symbol)).filter(symbol => lengths[symbol] > 0)
  Code {
    counts: List.filled_by(16, length => Int(lengths.count(other => other == length))),
    symbols: used.sorted_by(symbol => lengths[symbol]),
  }
}

fn Code.next(self, edit bits: Reader) -> Int {
  var rank = 0, shorter = 0
  for count in @counts[1..] {
    rank = 2 * rank + bits.unsigned(1)
    if rank < count { return @symbols[shorter + rank] }
    rank -= count
    shorter += count
  }

  panic("the code has no such word")
}

fn read_codes(edit bits: Reader) -> (Code, Code) {
  (symbol_count, distance_count) = (257 + bits.unsigned(5), 1 + bits.unsigned(5))
  order = [16, 17, 18, 0, 8, 7, 9, 6, 10, 5, 11, 4, 12, 3, 13, 2, 14, 1, 15]
  var first_lengths = [0; 19], lengths = List<Int>()
  given = 4 + bits.unsigned(4)
  for symbol in order[..given] { first_lengths[symbol] = bits.unsigned(3) }
  code = Code(first_lengths)
  while lengths.size < symbol_count + distance_count {
    (times, length) = match code.next(edit bits) {
      16 => (3 + bits.unsigned(2), lengths[lengths.size - 1])
      17 => (3 + bits.unsigned(3), 0)
      18 => (11 + bits.unsigned(7), 0)
      plain => (1, plain)
    }

    lengths.grow_by(times, length)
  }

  (Code(lengths[..symbol_count]), Code(lengths[symbol_count..]))
}

fn read_block(edit bits: Reader, symbols: Code, distances: Code, edit out: List<u8>) {
  loop {
    symbol = symbols.next(edit bits)
    if symbol == 256 { return }
    if symbol < 256 {
      out.push(u8(symbol))
    } else {
      length = if symbol == 285 { 258 } else { 3 + read_number(edit bits, symbol - 257, 4) }
      distance_symbol = distances.next(edit bits)
      distance = 1 + read_number(edit bits, distance_symbol, 2)
      for _ in 0..length { out.push(out[out.size - distance]) }
    }
  }
}

// After the first two groups of symbols, each group takes one more bit than the last.
fn read_number(edit bits: Reader, symbol: Int, group_size: Int) -> Int {
  if symbol < 2 * group_size { return symbol }
  extra = symbol / group_size - 1
  ((group_size + symbol % group_size) << extra) + bits.unsigned(extra)
}
