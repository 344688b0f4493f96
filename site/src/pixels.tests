// Reads the pixels of a PNG as a canvas writes it, with four bytes for each and no interlacing.
import ./inks { Color }

pub type Png { width: Int, rows: List<u8> }

pub fn Png.of(file: [u8]) -> Png {
  expect file[1..4] == "PNG".bytes and file[24..29] == [8, 6, 0, 0, 0]
  var packed = List<u8>(), at = 8
  while file.be32(at) is some(size) {
    if file[at + 4..at + 8] == "IDAT".bytes { packed.extend(file[at + 8..at + 8 + size]) }
    at += 12 + size
  }

  var png = Png { width: file.be32(16) else panic("it has no width"), rows: inflated(packed[2..]) }
  png.unfilter()
  png
}

// Each row begins with a byte that names its filter.
fn Png.stride(self) -> Int { 1 + 4 * @width }

pub fn Png.color_at(self, x: Int, y: Int) -> Color {
  at = y * @stride() + 1 + 4 * x
  Color { red: @rows[at], green: @rows[at + 1], blue: @rows[at + 2] }
}

fn Png.unfilter(edit self) {
  stride = @stride()
  for start in 0..@rows.size by stride {
    filter = @rows[start]
    for at in start + 1..start + stride {
      (has_left, has_above) = (at > start + 4, start > 0)
      left = if has_left { Int(@rows[at - 4]) } else { 0 }
      above = if has_above { Int(@rows[at - stride]) } else { 0 }
      guess = match filter {
        0 => 0
        1 => left
        2 => above
        3 => (left + above) / 2
        else => paeth(left, above, if has_left and has_above { @rows[at - stride - 4] } else { 0 })
      }

      @rows[at] = u8.wrap(guess + @rows[at])
    }
  }
}

fn paeth(left: Int, above: Int, corner: Int) -> Int {
  [left, above, corner].min_by(near => (left + above - corner - near).abs()) else 0
}

// The rest is DEFLATE, from RFC 1951.
type Bits { bytes: List<u8>, at: Int = 0 }

fn Bits.number(edit self, count: Int) -> Int {
  var number = 0
  for place in 0..count {
    number |= (Int(@bytes[@at / 8] >> (@at % 8)) & 1) << place
    @at += 1
  }

  number
}

// A Huffman code, which gives the symbol for a pattern of bits with a 1 put in front of it.
fn code_of(lengths: [Int]) -> Map<Int, Int> {
  var code = Map<Int, Int>(), pattern = 1
  for length in 1..=15 {
    pattern *= 2
    for symbol, wanted in lengths {
      if wanted != length { continue }
      code[pattern] = symbol
      pattern += 1
    }
  }

  code
}

fn Bits.symbol(edit self, code: Map<Int, Int>) -> Int {
  var pattern = 1
  loop {
    pattern = 2 * pattern + @number(1)
    if code.get(pattern) is some(symbol) { return symbol }
  }
}

// The lengths of a block's own codes, for its literals and for its distances.
fn Bits.code_lengths(edit self) -> (List<Int>, List<Int>) {
  literals = @number(5) + 257
  distances = @number(5) + 1
  order = [16, 17, 18, 0, 8, 7, 9, 6, 10, 5, 11, 4, 12, 3, 13, 2, 14, 1, 15]
  var short = List.filled(19, 0), lengths = List<Int>()
  for symbol in order[..@number(4) + 4] { short[symbol] = @number(3) }
  code = code_of(short)
  while lengths.size < literals + distances {
    match @symbol(code) {
      16 => lengths.grow_by(3 + @number(2), lengths[lengths.size - 1])
      17 => lengths.grow_by(3 + @number(3), 0)
      18 => lengths.grow_by(11 + @number(7), 0)
      length => lengths.push(length)
    }
  }

  (lengths[..literals].list(), lengths[literals..].list())
}

// A length or a distance. Each `group` of symbols takes one more bit than the group before.
fn Bits.amount(edit self, symbol: Int, group: Int) -> Int {
  if symbol < group { return symbol }
  extra = symbol / group - 1
  ((group + symbol % group) << extra) + @number(extra)
}

table fixed_length(symbol: Int) -> Int {
  144..=255 => 9
  256..=279 => 7
  else      => 8
}

fn Bits.unpack(edit self, literal_lengths: [Int], distance_lengths: [Int], edit bytes: List<u8>) {
  (literals, distances) = (code_of(literal_lengths), code_of(distance_lengths))
  loop {
    symbol = @symbol(literals)
    if symbol == 256 { return }
    if symbol < 256 {
      bytes.push(u8(symbol))
      continue
    }

    length = if symbol == 285 { 258 } else { 3 + @amount(symbol - 257, 4) }
    far = @symbol(distances)
    distance = 1 + @amount(far, 2)
    for _ in 0..length { bytes.push(bytes[bytes.size - distance]) }
  }
}

fn inflated(packed: [u8]) -> List<u8> {
  var bits = Bits { bytes: packed }, bytes = List<u8>()
  loop {
    is_last = bits.number(1) == 1
    match bits.number(2) {
      0 => {
        bits.at = bits.at.ceil_div(8) * 8
        for _ in 0..bits.number(32) % 65536 { bytes.push(u8(bits.number(8))) }
      }
      1 => bits.unpack(List.filled_by(288, fixed_length), List.filled(30, 5), edit bytes)
      else => {
        (literals, distances) = bits.code_lengths()
        bits.unpack(literals, distances, edit bytes)
      }
    }

    if is_last { return bytes }
  }
}
