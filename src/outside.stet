// The memory outside every frame. It starts out full of noise, and remembers what was written.
import splitmix

const line_size = 64

type Line = [u8; line_size]

data Stretch { address: u64, size: Size }

// The bytes that were written, in order. Writes that follow on from each other share a stretch, so
// two logs are equal whether a block was written at once or piece by piece.
pub type WriteLog { stretches: List<Stretch> = [], pub readonly bytes: List<u8> = [] }

// The address of each byte in `bytes`.
pub spec fn WriteLog.addresses(self) -> [u64] {
  @stretches.flat_map(stretch => addresses_from(stretch.address, stretch.size))
}

pub spec fn addresses_from(first: u64, count: Int) -> [u64] {
  range_list(0, count).map(distance => first +% u64.wrap(distance))
}

pub type Outside {
  seed: u64,
  changed: Map<u64, Line> = Map(),
  pub readonly log: WriteLog = WriteLog {},
}

pub fn Outside.new(seed: u64) -> Outside { Outside { seed: splitmix.mix(seed) } }

fn noise(seed: u64, line_number: u64) -> Line {
  var line = [u8(0); line_size], state = splitmix.mix(seed ^ line_number)
  for at in 0..line_size by 8 { line.store_le64(at, splitmix.next(edit state)) }
  line
}

// Visits each line that a block touches, with the offset in the line, the offset in the block, and
// the number of bytes that they share. Addresses wrap around.
inline fn each_line(address: u64, size: Size, visit: fn(u64, Int, Int, Int)) {
  var done = 0
  while done < size {
    next = address +% u64(done)
    at = Int(next % line_size)
    count = min(line_size - at, size - done)
    visit(next / line_size, at, done, count)
    done += count
  }
}

pub fn Outside.read(self, address: u64, edit bytes: [u8]) {
  each_line(address, bytes.size, (number, at, done, count) => {
    line = @changed.get(number) else noise(@seed, number)
    bytes[done..done + count].copy_from(line[at..at + count])
  })
}

pub fn Outside.write(edit self, address: u64, bytes: [u8]) {
  // The log misses nothing, so equal logs mean the same bytes, at the same addresses, in order.
  claim @log.bytes == old @log.bytes + bytes
  claim @log.addresses() == (old @log).addresses() + addresses_from(address, bytes.size)

  seed = @seed
  each_line(address, bytes.size, (number, at, done, count) => {
    edit line = @changed.get_or_insert_by(number, () => noise(seed, number))
    line[at..at + count].copy_from(bytes[done..done + count])
  })

  @log.add(address, bytes)
}

fn WriteLog.add(edit self, address: u64, bytes: [u8]) {
  claim @bytes == old @bytes + bytes
  claim @addresses() == (old self).addresses() + addresses_from(address, bytes.size)

  @bytes.extend(bytes)
  if edit @stretches.last() is some(last) and last.address +% u64(last.size) == address {
    prove addresses_from(last.address, last.size + bytes.size)
      == addresses_from(last.address, last.size) + addresses_from(address, bytes.size)
    last.size += bytes.size
  } else {
    @stretches.push(Stretch { address, size: bytes.size })
  }
}
