// Most of these tests call `split_plain`, which follows nothing. So any `addr` or variable index in
// them keeps its bytes in memory, even if it's never read. `command_rewrite` is the whole job.
import splitmix
import ./generated
import ./machine { Machine }
import ./outside { WriteLog }
import ./parser
import ./printer
import ./snippets { program_of }
import ./tangled

// Returns what `split_plain` makes of these statements, with semicolons between them and no
// comments.
fn split_statements(statements: Str, order: Order = :little) -> Text {
  program = program_of("f(p, v)", statements)
  text = printer.program_text(split_plain(program, order, 64))
  text.lines()
    .filter(line => line.starts_with("  ") and not line.has('#'))
    .map(line => line.trim())
    .join("; ")
}

test "a copy of a whole record becomes a move for each piece that's needed" {
  records = "local a 16; local b 16; store4 a, 7; store8 a+8, v; copy b, a, 16"
  expect split_statements("{records}; x = load4 b; y = load8 b+8; return x, y")
    == "a.0 = 7; a.8 = v; b.8 = a.8; b.0 = a.0; x = b.0; y = b.8; return x, y"
}

test "copies to and from outside become loads and stores" {
  expect split_statements("local a 12; copy a, [p], 12; fill a+8, 1, 2; copy [v-4], a+4, 8; return")
    == "a.4 = load4 [p+4]; a.8 = load2 [p+8]; a.10 = load2 [p+10]; a.8 = 257; "
      + "store4 [v-4], a.4; store2 [v], a.8; store2 [v+2], a.10; return"
}

test "a union is split and joined by the byte order" {
  union = "local u 4; store4 u, v; store1 u, 9; x = load4 u; return x"
  expect split_statements(union, :little)
    == "u.0 = v & 255; u.1 = v >> 8; u.1 = u.1 & 0xffffff; u.0 = 9; x = u.1 << 8; x = x | u.0; return x"
  expect split_statements(union, :big)
    == "u.0 = v >> 24; u.0 = u.0 & 255; u.1 = v & 0xffffff; u.0 = 9; x = u.0 << 24; x = x | u.1; return x"
}

test "an access may be partly in memory, and that part keeps its place" {
  expect split_statements("local a 8; p = addr a+4, 4; store8 a, v; x = load8 a; return x")
    == "local a.4 4 at 4; p = addr a.4, 4; a.0 = v & 0xffffffff; t = v >> 32; store4 a.4, t; "
      + "x = load4 a.4; x = x << 32; x = x | a.0; return x"
}

test "a part gets no shift or mask that it doesn't need" {
  expect split_statements("local a 8; store8 a, v; x = load4 a+4; return x")
    == "a.4 = v >> 32; x = a.4; return x"
  expect split_statements("local a 8; p = addr a, 4; store8 a, v; x = load4 a; return x")
    == "local a.0 4; p = addr a.0, 4; store4 a.0, v; x = load4 a.0; return x"
  expect split_statements("local a 2; p = addr a+1, 1; store2 a, 0x0102; return")
    == "local a.1 1 at 1; p = addr a.1, 1; store1 a.1, 1; return"
}

test "a copy of a large record with a few fields in use becomes no more moves than the limit" {
  fields = List.filled_by(32, number => "store8 a+{72 * number}, v").join("; ")
  statements =
    split_statements("local a 2304; {fields}; copy [p], a, 2304; return").split(';').list()
  expect statements.count(statement => statement.contains("[p")) <= 64
}

test "a record that's wholly indexed is left alone" {
  statements = "local a 16; copy a, [p], 16; x = load4 a[v of 4 by 4]; return x"
  expect split_statements(statements) == statements
}

test "a piece that's never written is 0, and its name is its own" {
  expect split_statements("local a 4; a.0 = 1; x = load4 a; return x, a.0")
    == "a.0_ = 0; a.0 = 1; x = a.0_; return x, a.0"
}

test "a variable is set to 0 if it's still read, and its assignments were all left out" {
  var program =
    program_of("f(p)", "local a 1; x = q + p; q = 1; r = 2; p = 3; y = load1 a; return x")
  for position in 1..4 { program.routines["f"].body[position] = :left_out }
  expect printer.program_text(split_plain(program, :little, 64))
    .ends_with("  a.0 = 0\n  q = 0\n  x = q + p\n  y = a.0\n  return x\n}\n")
}

// Splits a program without following anything, and reads back what that prints.
fn plain_rewrite(program: Program, order: Order, limit: Limit) -> Program {
  parser.parse(printer.program_text(split_plain(program, order, limit)))
}

// Follows what it can first, as the command does.
fn command_rewrite(program: Program, order: Order) -> Program {
  parser.parse(printer.program_text(split_followed(Followed.of(program), order, 64)))
}

test "random routines return and write the same, and move no more bytes" {
  set_time_limit(120s)
  for seed in 0..1500 {
    original = parser.parse(generated.program_text(seed))
    noise = splitmix.mix(u64(seed))
    sample = ir.Sample { routine: "f", arguments: [1000, 1000 + noise % 300, noise, noise >> 20] }
    for order in Order.all {
      once = plain_rewrite(original, order, if seed % 3 == 0 { 8 } else { 64 })
      with_few_words = plain_rewrite(original, order, 9 + seed % 16)
      before = Machine(original).run(sample, order, noise, 1_000_000)

      // Rewriting the output tries records that have an `at`, and names that are already taken.
      again = plain_rewrite(once, order, 64)
      for program in [once, with_few_words, again, command_rewrite(original, order)] {
        after = Machine(program).run(sample, order, noise, 1_000_000)
        expect (seed, after.results, after.writes) == (seed, before.results, before.writes)
        expect after.traffic.local_bytes <= before.traffic.local_bytes
        expect after.traffic.outside_bytes <= before.traffic.outside_bytes
      }
    }
  }
}

// With no marks, the machine lets a pointer reach the bytes of any `addr`. So this run of the
// original owes nothing to what was decided about it.
test "following addresses changes no result, outside write or traffic of a tangled routine" {
  set_time_limit(120s)
  var compared = 0
  for seed in 0..7000 {
    original = parser.parse(tangled.program_text(seed, seed % 25))
    order = Order.all[seed % 2]
    (marked, split) = (Followed.of(original).marked, command_rewrite(original, order))
    for run in 0..4 {
      noise = splitmix.mix(u64(4 * seed + run))
      sample = ir.Sample { routine: "f", arguments: [1000, noise] }
      unmarked = Machine(original).run(sample, order, noise, 2000) catch _ { continue }
      before = Machine(marked).run(sample, order, noise, 2000) catch stop {
        expect (seed, stop.reason) == (seed, machine.Reason.stray_pointer)
        continue
      }

      after = Machine(split).run(sample, order, noise, 1_000_000)
      expect (seed, before) == (seed, unmarked)
      expect (seed, after.results, after.writes) == (seed, before.results, before.writes)
      expect after.traffic.local_bytes <= before.traffic.local_bytes
      expect after.traffic.outside_bytes <= before.traffic.outside_bytes
      compared += 1
    }
  }

  expect compared > 16_000
}

// A random program whose `f` has no `return`, and goes back to its first statement instead.
fn endless_text(seed: Int) -> Text {
  (first, rest) = generated.program_text(seed).cut_text("return h, v")
  "{first.replace("h = 0\n", "h = 0\nagain:\n")}goto again{rest else panic("f returns")}"
}

// Makes that loop end after three laps, in the text as it was printed, and returns what it wrote.
fn writes_in_laps(text: Str, order: Order, seed: u64) -> WriteLog {
  counting = "laps = laps + 1\nmore = laps < 3\nif more goto again\nreturn"
  program = parser.parse(text.replace("goto again", counting))
  noise = splitmix.mix(seed)
  sample = ir.Sample { routine: "f", arguments: [1000, 1000 + noise % 300, noise, noise >> 20] }
  Machine(program).run(sample, order, noise, 1_000_000).writes
}

test "random routines that never return are printed with the same writes" {
  set_time_limit(120s)
  for seed in 0..300 {
    original = endless_text(seed)
    for order in Order.all {
      expected = writes_in_laps(original, order, u64(seed))
      expect not expected.bytes.is_empty()
      program = parser.parse(original)
      for split in [
        split_plain(program, order, 64),
        split_followed(Followed.of(program), order, 64),
      ] {
        expect (seed, writes_in_laps(printer.program_text(split), order, u64(seed)))
          == (seed, expected)
      }
    }
  }
}

// Lists the bytes that each escaped address and each value of each index can reach.
fn reachable_bytes(routine: Routine) -> List<Int> {
  var bytes = List<Int>()
  for instruction in routine.body {
    if instruction is :address(_, offset, size) {
      for byte in offset..offset + size { bytes.push(byte) }
    }

    accesses: List<(Place, Int)> = match instruction {
      :load(_, place, width) | :store(place, _, width) => [(place, width)]
      :fill(place, _, size) => [(place, size)]
      :copy_block(to, from, size) => [(to, size), (from, size)]
      else => []
    }

    for (place, size) in accesses {
      :indexed(offset, index) = place else continue
      for element in 0..index.count {
        for byte in 0..size { bytes.push(offset + element * index.stride + byte) }
      }
    }
  }

  bytes
}

test "reachable bytes stay in memory, and a small record with none leaves it" (
  seed: u32,
  order: Order,
) {
  original = parser.parse(generated.program_text(seed))
  for name, routine in plain_rewrite(original, order, 64).routines {
    reachable = reachable_bytes(original.routines[name])
    for byte in reachable {
      expect routine.records.any(part => part.start <= byte < part.end())
    }

    for record in original.routines[name].records {
      if record.size > 64 or reachable.any(byte => record.start <= byte < record.end()) { continue }
      expect not routine.records.any(part => record.start <= part.start < record.end())
    }
  }
}

// One step on two records of 12 bytes, which the model keeps end to end.
type Spot = Int where 0 <= it < 24
type Step = put(Spot, Width, u64) | get(Spot, Width) | move(to: Spot, from: Spot, Width)

fn spelled(spot: Spot) -> Text {
  if spot < 12 { "a+{spot}" } else { "b+{spot - 12}" }
}

fn fitted(spot: Spot, width: Int) -> Int { min(width, 12 - spot % 12) }

// This model shares nothing with the machine, so it would notice if that had a byte order wrong
// too.
test "overlapping reads see the bits of a simple array of bytes" (steps: List<Step>, order: Order) {
  var bytes = [u8(0); 24], text = "routine f() \{\nlocal a 12\nlocal b 12\n"
  var names = List<Text>(), expected = List<u64>()
  for step in steps + [:get(0, 8), :get(4, 8), :get(12, 8), :get(16, 8)] {
    match step {
      :put(spot, wanted, value) => {
        width = fitted(spot, wanted)
        text.add("v = {value}\nstore{width} {spelled(spot)}, v\n")
        var stored = copy value.le_bytes()[..width]
        if order is :big { stored.reverse() }
        bytes[spot..spot + width].copy_from(stored)
      }
      :get(spot, wanted) => {
        width = fitted(spot, wanted)
        text.add("x{names.size} = load{width} {spelled(spot)}\n")
        names.push("x{names.size}")
        var loaded = copy bytes[spot..spot + width]
        if order is :big { loaded.reverse() }
        expected.push(loaded.load_le64_padded())
      }
      :move(to, from, wanted) => {
        size = fitted(to, fitted(from, 2 * wanted))
        text.add("copy {spelled(to)}, {spelled(from)}, {size}\n")
        bytes.copy_items(from, to, size)
      }
    }
  }

  program = plain_rewrite(parser.parse("{text}return {names.join(", ")}\n}"), order, 64)
  outcome = Machine(program).run(ir.Sample { routine: "f", arguments: [] }, order, 0, 1_000_000)
  expect outcome.results == expected
  expect outcome.traffic.accesses == 0
}
