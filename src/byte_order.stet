// How the bits of a value relate to its bytes in memory.
import ./ir { Width }

pub type Order = little | big

pub fn Order.opposite(self) -> Order {
  if self is :little { :big } else { :little }
}

// The byte that a store of `width` bytes puts at `position` bytes past its address.
pub spec fn byte_at(order: Order, value: u64, width: Width, position: Int) -> u8 {
  significance = if order is :little { position } else { width - 1 - position }
  if 0 <= significance < 8 { u8.wrap(value >> (8 * significance)) } else { 0 }
}

// Writes the low bytes of a value, as a store does.
pub fn Order.encode(self, value: u64, width: Width) -> [u8; 8] {
  claim every position in 0..width { result[position] == byte_at(self, value, width, position) }

  if self is :little { value.le_bytes() } else { (value <<% (64 - 8 * width)).be_bytes() }
}

// Reads the first `width` bytes, as a load does.
pub fn Order.decode(self, bytes: [u8; 8], width: Width) -> u64 {
  claim every position in 0..width { bytes[position] == byte_at(self, result, width, position) }
  claim result <= mask(width)

  if self is :little {
    bytes.load_le64(0) & mask(width)
  } else {
    bytes.load_be64(0) >> (64 - 8 * width)
  }
}

// The bytes that a store writes.
pub spec fn Order.bytes_of(self, value: u64, width: Width) -> [u8] {
  opaque

  claim result.size == width

  range_list(0, width).map(position => byte_at(self, value, width, position))
}

// The value that a load gives.
pub spec fn Order.value_of(self, bytes: [u8], width: Width) -> u64 {
  opaque

  claim result <= mask(width)
  claim if bytes.size == width { @bytes_of(result, width) == bytes }

  @decode(
    [
      padded(bytes, 0),
      padded(bytes, 1),
      padded(bytes, 2),
      padded(bytes, 3),
      padded(bytes, 4),
      padded(bytes, 5),
      padded(bytes, 6),
      padded(bytes, 7),
    ],
    width,
  )
}

spec fn padded(bytes: [u8], at: Int) -> u8 { bytes.get(at) else 0 }

// A value that fits a width is the only one with its bytes.
pub proof fn loads_back(order: Order, value: u64, width: Width) {
  require value <= mask(width)
  claim order.value_of(order.bytes_of(value, width), width) == value

  other = order.value_of(order.bytes_of(value, width), width)

  same_bytes_same_value(order, value, other, width)
}

proof fn same_bytes_same_value(order: Order, one: u64, other: u64, width: Width) {
  require one <= mask(width), other <= mask(width)
  require every position in 0..8 {
    position >= width
      or byte_at(order, one, width, position) == byte_at(order, other, width, position)
  }

  claim one == other by bits
}

pub fn mask(width: Width) -> u64 {
  claim Int(result) == (1 << (8 * width)) - 1

  u64.max_value() >> (64 - 8 * width)
}

// The `size` bytes at `offset` in an access of `width` bytes.
pub data Part { width: Width, offset: Size, size: Width } where offset + size <= width

// How many bits of the whole value lie below this part.
pub fn Part.shift(self, order: Order) -> Int {
  8 * if order is :little { @offset } else { @width - @offset - @size }
}

pub fn Part.extract(self, order: Order, whole: u64) -> u64 {
  (whole >> @shift(order)) & mask(@size)
}

// A store is split by shifting and masking. Each part then holds the bytes that the whole store
// would have put in its place.
pub proof fn splitting_keeps_bytes(order: Order, part: Part, whole: u64, position: Int) {
  require 0 <= position < part.size

  claim byte_at(order, part.extract(order, whole), part.size, position)
    == byte_at(order, whole, part.width, part.offset + position)
}

// The same for all of a part's bytes, with or without the mask, since a store drops the high bits.
pub proof fn part_has_its_bytes(order: Order, part: Part, whole: u64) {
  spec bytes = order.bytes_of(whole, part.width)[part.offset..part.offset + part.size]
  claim order.bytes_of(part.extract(order, whole), part.size) == bytes
  claim order.bytes_of(whole >> part.shift(order), part.size) == bytes

  prove every position in 0..part.size {
    byte_at(order, part.extract(order, whole), part.size, position)
      == byte_at(order, whole, part.width, part.offset + position)
  } by {
    splitting_keeps_bytes(order, part, whole, position)
  }

  prove every position in 0..part.size {
    byte_at(order, whole >> part.shift(order), part.size, position)
      == byte_at(order, whole, part.width, part.offset + position)
  }
}

// A fill's word has the same byte everywhere.
pub proof fn repeats_byte(order: Order, byte: u8, width: Width) {
  claim order.bytes_of((u64(byte) * 0x0101_0101_0101_0101) & mask(width), width)
    == repeated_byte(byte, width)

  prove every position in 0..width {
    byte_at(order, (u64(byte) * 0x0101_0101_0101_0101) & mask(width), width, position) == byte
  }
}

// Clears the bits below `lowest`.
pub spec fn high_bits(value: u64, lowest: Int) -> u64 {
  if 0 <= lowest < 64 { (value >> lowest) <<% lowest } else { 0 }
}

// A load is joined by shifting each part, and or-ing them together. Each part gives it more of its
// bits, from the top down.
pub proof fn joining_adds_bits(order: Order, part: Part, whole: u64) {
  spec shift = part.shift(order)
  claim (high_bits(whole, shift + 8 * part.size) | (part.extract(order, whole) <<% shift))
    == high_bits(whole, shift) by bits
  claim if whole <= mask(part.width) and shift + 8 * part.size == 8 * part.width {
    (part.extract(order, whole) <<% shift) == high_bits(whole, shift)
  } by bits
}

expect Order.little.encode(0x11_223344, 3)[..3] == [0x44, 0x33, 0x22]
expect Order.big.encode(0x11_223344, 3)[..3] == [0x22, 0x33, 0x44]
expect Order.little.decode([1, 2, 3, 4, 5, 6, 7, 8], 2) == 0x0201
expect Order.big.decode([1, 2, 3, 4, 5, 6, 7, 8], 2) == 0x0102
expect Part { width: 4, offset: 0, size: 1 }.extract(:little, 0x11223344) == 0x44
expect Part { width: 4, offset: 0, size: 1 }.extract(:big, 0x11223344) == 0x11
