// Reads the pixels of a PNG that a canvas has made, so that a test can look at a download.
import test_tabs { TestColor }
import cursor/low_bits { Reader }

pub type Image { pub readonly width: Int, pub readonly height: Int, depth: Int, rows: List<u8> }

pub fn Image.of(png: [u8]) -> Image {
  var packed = List<u8>(), at = 8
  while png.be32(at) is some(size) {
    if png[at + 4..].starts_with("IDAT") { packed.extend(png[at + 8..at + 8 + size]) }
    at += 12 + size
  }

  if png[24] != 8 or png[25] is not 2 | 6 or png[28] != 0 { panic("it isn't a plain RGB picture") }
  var image = Image {
    width: png.be32(16) else panic("it has no width"),
    height: png.be32(20) else panic("it has no height"),
    depth: if png[25] == 6 { 4 } else { 3 },
    rows: inflated(packed[2..]),
  }

  for y in 0..image.height { image.unfilter(y) }

  image
}

pub fn Image.color_at(self, x: Int, y: Int) -> TestColor {
  at = @row_start(y) + x * @depth
  a = if @depth == 4 { @rows[at + 3] } else { 255 }
  TestColor { r: @rows[at], g: @rows[at + 1], b: @rows[at + 2], a }
}

// Before each row is a byte that says how its own bytes were predicted from their neighbors.
fn Image.row_start(self, y: Int) -> Int { y * (@width * @depth + 1) + 1 }

fn Image.unfilter(edit self, y: Int) {
  (start, above) = (@row_start(y), @row_start(y - 1))
  for i in 0..@width * @depth {
    left: Int = if i >= @depth { @rows[start + i - @depth] } else { 0 }
    up: Int = if y > 0 { @rows[above + i] } else { 0 }
    corner: Int = if y > 0 and i >= @depth { @rows[above + i - @depth] } else { 0 }
    guess = match @rows[start - 1] {
      0 => 0
      1 => left
      2 => up
      3 => (left + up) / 2
      else => [left, up, corner].min_by(it => (left + up - corner - it).abs()) else 0
    }

    @rows[start + i] = u8.wrap(guess + @rows[start + i])
  }
}

// Undoes DEFLATE, as RFC 1951 describes it.
fn inflated(packed: [u8]) -> List<u8> {
  var bits = low_bits.reader(packed), bytes = List<u8>()
  loop {
    is_last = bits.unsigned(1) == 1
    match bits.unsigned(2) {
      0 => {
        _ = bits.align()
        for _ in 0..bits.unsigned(32) % 65536 { bytes.push(u8(bits.unsigned(8))) }
      }
      1 => add_block(edit bytes, edit bits, Code(fixed_lengths), Code(List.filled(30, 5)))
      else => {
        (literals, distances) = read_codes(edit bits)
        add_block(edit bytes, edit bits, literals, distances)
      }
    }

    if is_last { return bytes }
  }
}

const fixed_lengths: List<Int> =
  List.filled(144, 8) + List.filled(112, 9) + List.filled(24, 7) + List.filled(8, 8)

// A Huffman code. These are its symbols, by the length of their codes.
type Code { by_length: List<List<Int>> }

fn Code.new(lengths: [Int]) -> Code {
  var by_length = List.filled(16, List<Int>())
  for symbol, length in lengths { by_length[length].push(symbol) }

  Code { by_length }
}

fn Code.read(self, edit bits: Reader) -> Int {
  var rank = 0
  for symbols in @by_length[1..] {
    rank = 2 * rank + bits.unsigned(1)
    if rank < symbols.size { return symbols[rank] }
    rank -= symbols.size
  }

  panic("no symbol has that code")
}

fn read_codes(edit bits: Reader) -> (Code, Code) {
  literal_count = bits.unsigned(5) + 257
  distance_count = bits.unsigned(5) + 1
  order = [16, 17, 18, 0, 8, 7, 9, 6, 10, 5, 11, 4, 12, 3, 13, 2, 14, 1, 15]
  var header = List.filled(19, 0), lengths = List<Int>()
  for i in 0..bits.unsigned(4) + 4 { header[order[i]] = bits.unsigned(3) }

  code = Code(header)
  while lengths.size < literal_count + distance_count {
    symbol = code.read(edit bits)
    match symbol {
      16 => lengths.grow_by(3 + bits.unsigned(2), lengths[lengths.size - 1])
      17 => lengths.grow_by(3 + bits.unsigned(3), 0)
      18 => lengths.grow_by(11 + bits.unsigned(7), 0)
      else => lengths.push(symbol)
    }
  }

  (Code(lengths[..literal_count]), Code(lengths[literal_count..]))
}

fn add_block(edit bytes: List<u8>, edit bits: Reader, literals: Code, distances: Code) {
  loop {
    symbol = literals.read(edit bits)
    if symbol == 256 { return }
    if symbol < 256 {
      bytes.push(u8(symbol))
      continue
    }

    length = if symbol == 285 { 258 } else { 3 + widened(symbol - 257, 4, edit bits) }
    distance = 1 + widened(distances.read(edit bits), 2, edit bits)
    for _ in 0..length { bytes.push(bytes[bytes.size - distance]) }
  }
}

// After the first two groups of symbols, each group is followed by one more extra bit.
fn widened(symbol: Int, group: Int, edit bits: Reader) -> Int {
  if symbol < 2 * group { return symbol }
  extra = symbol / group - 1
  ((group + symbol % group) << extra) + bits.unsigned(extra)
}
