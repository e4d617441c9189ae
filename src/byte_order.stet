// How the bits of a value relate to its bytes in memory.
import ./ir { Width }

pub type Order = little | big

pub fn Order.opposite(self) -> Order {
  if self is :little { :big } else { :little }
}

// The byte that a store of `width` bytes puts at `position` bytes past its address.
spec fn byte_at(order: Order, value: u64, width: Width, position: Int) -> u8 {
  significance = if order is :little { position } else { width - 1 - position }
  if 0 <= significance < 8 { u8.wrap(value >> (8 * significance)) } else { 0 }
}

// Writes the low bytes of a value, as a store does.
pub fn Order.encode(self, value: u64, width: Width) -> [u8; 8] {
  claim every position in 0..width { result[position] == byte_at(self, value, width, position) }

  if self is :little { value.le_bytes() } else { (value <<% (64 - 8 * width)).be_bytes() }
}

// Reads the first `width` bytes, as a load does.
pub fn Order.decode(self, bytes: [u8; 8], width: Width) -> u64 {
  claim every position in 0..width { bytes[position] == byte_at(self, result, width, position) }
  claim result <= mask(width)

  if self is :little {
    bytes.load_le64(0) & mask(width)
  } else {
    bytes.load_be64(0) >> (64 - 8 * width)
  }
}

pub fn mask(width: Width) -> u64 {
  claim Int(result) == (1 << (8 * width)) - 1

  u64.max_value() >> (64 - 8 * width)
}

// The `size` bytes at `offset` in an access of `width` bytes.
pub data Part { width: Width, offset: Size, size: Width } where offset + size <= width

// How many bits of the whole value lie below this part.
pub fn Part.shift(self, order: Order) -> Int {
  8 * if order is :little { @offset } else { @width - @offset - @size }
}

pub fn Part.extract(self, order: Order, whole: u64) -> u64 {
  (whole >> @shift(order)) & mask(@size)
}

// A store is split by shifting and masking. Each part then holds the bytes that the whole store
// would have put in its place.
pub proof fn splitting_keeps_bytes(order: Order, part: Part, whole: u64, position: Int) {
  require 0 <= position < part.size

  claim byte_at(order, part.extract(order, whole), part.size, position)
    == byte_at(order, whole, part.width, part.offset + position)
}

// A load is joined by shifting each part, and or-ing them together. A shifted part has its own
// bytes in their places, and zeros in those of the other parts.
pub proof fn joining_keeps_bytes(order: Order, part: Part, value: u64, position: Int) {
  require value <= mask(part.size), 0 <= position < part.width

  claim byte_at(order, value <<% part.shift(order), part.width, position)
    == if part.offset <= position < part.offset + part.size {
      byte_at(order, value, part.size, position - part.offset)
    } else {
      0
    }

  claim (value <<% part.shift(order)) <= mask(part.width)
}

expect Order.little.encode(0x11_223344, 3)[..3] == [0x44, 0x33, 0x22]
expect Order.big.encode(0x11_223344, 3)[..3] == [0x22, 0x33, 0x44]
expect Order.little.decode([1, 2, 3, 4, 5, 6, 7, 8], 2) == 0x0201
expect Order.big.decode([1, 2, 3, 4, 5, 6, 7, 8], 2) == 0x0102
expect Part { width: 4, offset: 0, size: 1 }.extract(:little, 0x11223344) == 0x44
expect Part { width: 4, offset: 0, size: 1 }.extract(:big, 0x11223344) == 0x11
