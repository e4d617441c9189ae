fn Outside.byte(self, address: u64) -> u8 {
  var byte = [u8(0)]
  @read(address, edit byte)
  byte[0]
}

// The addresses lie on both sides of 0, so some blocks wrap around.
test "reads see the last write to each byte, or else the same noise" (
  writes: List<(i8, List<u8>)>,
) {
  var memory = Outside(7), model = Map<u64, u8>()
  for (start, bytes) in writes {
    memory.write(u64.wrap(start), bytes)
    for i, byte in bytes { model[u64.wrap(start + i)] = byte }
  }

  var seen = [u8(0); 400]
  memory.read(u64.wrap(-150), edit seen)
  for i, byte in seen {
    address = u64.wrap(i - 150)
    expect byte == (model.get(address) else Outside(7).byte(address))
  }
}

fn log_of(writes: [(u64, Str)]) -> WriteLog {
  var memory = Outside(0)
  for (address, bytes) in writes { memory.write(address, bytes) }
  memory.log
}

test "logs ignore the widths of writes, and nothing else" {
  log = log_of([(8, "abcd")])
  expect log == log_of([(8, "a"), (9, "bcd")])
  expect log != log_of([(10, "cd"), (8, "ab")])
  expect log != log_of([(9, "abcd")])
  expect log != log_of([(8, "abcx")])
  expect log != log_of([(8, "abcd"), (8, "abcd")])
}

// Bytes that were mostly alike would hide a rewrite that lost one, or took one for another.
test "each byte of noise varies with the seed and the line, and apart from its neighbors" {
  by_seed = List.filled_by(4096, seed => Outside(u64(seed)).line_at(0))
  by_line = List.filled_by(4096, number => Outside(7).line_at(u64(number * line_size)))
  for lines in [by_seed, by_line] {
    for at in 0..line_size {
      expect Set.of(lines.map(line => line[at])).size == 256
      for earlier in 0..at { expect lines.count(line => line[earlier] == line[at]) < 64 }
    }
  }
}

fn Outside.line_at(self, address: u64) -> Line {
  var line = [u8(0); line_size]
  @read(address, edit line)
  line
}
