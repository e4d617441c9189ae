import ./parser
import ./snippets { program_of, routine_text }

const helpers = """
  routine bump(p) \{
    x = load1 [p]
    x = x + 1
    store1 [p], x
    return
  }
  routine dangle() \{
    local gone 8
    store8 gone, -1
    p = addr gone, 8
    return p
  }
  routine descend(n) \{
    n = n - 1
    if n goto deeper
    return
  deeper:
    call descend(n)
    return
  }
  """

// Runs statements that may use a record `a` of 16 bytes, and call the helpers.
fn outcome(statements: Str, order: Order = :little) -> Outcome {
  program = parser.parse(routine_text("f()", "local a 16; {statements}") + helpers)
  Machine(program).run(Sample { routine: "f", arguments: [] }, order, 0, 100_000)
}

fn results(statements: Str, order: Order = :little) -> List<u64> {
  outcome(statements, order).results
}

test "each operator" {
  for (expression, expected) in [
    ("-1 + 3", 2),
    ("2 - 3", -1),
    ("-2 * 3", -6),
    ("6 & 3", 2),
    ("6 | 3", 7),
    ("6 ^ 3", 5),
    ("3 << 63", Int.min_value()),
    ("1 << 64", 0),
    ("-1 >> 62", 3),
    ("-1 >> 64", 0),
    ("-1 >> -1", 0),
    ("2 == 2", 1),
    ("2 != 2", 0),
    ("2 <= 2", 1),
    ("2 < 2", 0),
    ("2 < -1", 1),
  ] {
    expect results("x = {expression}; return x") == [u64.wrap(expected)]
  }
}

test "overlapping accesses follow the byte order" {
  statements = "store4 a, 0x11223344; x = load1 a; y = load2 a+1; z = load4 a+2; return x, y, z"
  expect results(statements, :little) == [0x44, 0x2233, 0x1122]
  expect results(statements, :big) == [0x11, 0x2233, 0x33440000]
}

test "a copy reads all of its bytes before it writes any" {
  start = "store4 a, 0x04030201"
  expect results("{start}; copy a+1, a, 3; x = load4 a; return x") == [0x03020101]
  expect results("{start}; copy a, a+1, 3; x = load4 a; return x") == [0x04040302]
}

test "a loop stores by index" {
  statements = "top:; store1 a+1[i of 3 by 2], i; i = i + 1; c = i < 3; if c goto top"
  expect results("fill a, 9, 7; {statements}; x = load8 a; return x") == [0x0009_0209_0109_0009]
}

test "a callee changes an escaped byte" {
  expect results("p = addr a+3, 1; call bump(p); call bump(p); x = load1 a+3; return x") == [2]
}

// One of the variables v0 to v3, or of the routines g0 to g3.
type Slot = Int where 0 <= it < 4
data Call { callee: Slot, arguments: (Slot, Slot), results: [Slot; 4] }
type Calls = List<Call> where it.size <= 12

// Routine gN has N + 1 results, and no two results of any of them are worked out alike.
fn callee_text(number: Slot) -> Text {
  var text = "routine g{number}(x, y) \{\nx = x * 1000003\nx = x + y\n"
  for at in 0..=number { text.add("r{at} = x + {10 * number + at}\n") }
  text + "return {List.filled_by(number + 1, at => "r{at}").join(", ")}\n}\n"
}

test "each call runs the routine that it names, and each result goes to its own variable" (
  calls: Calls,
) {
  var text = "routine f(v0, v1, v2, v3) \{\n", expected: List<u64> = [1, 2, 3, 4]
  for call in calls {
    (x, y) = call.arguments
    targets = call.results[..call.callee + 1]  // If one repeats, the later result wins.
    text.add("{targets.map(to => "v{to}").join(", ")} = call g{call.callee}(v{x}, v{y})\n")
    mixed = expected[x] *% 1000003 +% expected[y]
    for at, to in targets { expected[to] = mixed +% u64(10 * call.callee + at) }
  }

  // `outer` has a call at the same position as f's first, to another routine.
  text.add("return v0, v1, v2, v3\n}\n")
  text.add("routine outer() \{\na, b, c, d = call f(1, 2, 3, 4)\nreturn a, b, c, d\n}\n")
  for number in 0..4 { text.add(callee_text(number)) }
  program = parser.parse(text)
  sample = Sample { routine: "outer", arguments: [] }
  expect Machine(program).run(sample, :little, 0, 100_000).results == expected
}

test "traffic is counted, and only outside writes are logged" {
  ran = outcome("p = 64; copy a, [p], 12; q = addr a, 4; store4 [q], 1; store2 [p], 0x0102; return")
  expect ran.traffic == Traffic { local_bytes: 16, outside_bytes: 14, accesses: 6 }
  expect ran.writes.bytes == [2, 1]
}

test "a pointer can't stray from the bytes that escaped" {
  access = each(
    "store4 [p+1], 0",
    "x = load1 [p-1]",
    "copy a, [p-5], 2",
    "q = call dangle(); x = load1 [q]",
  )
  expect outcome("p = addr a+4, 4; {access}; return") fails Stop { reason: :stray_pointer, .. }
}

// Runs a routine whose first `addr` and first store are marked as followed, from another's frame.
fn outcome_with_marks(statements: Str) -> Outcome {
  inner = "local a 16; p = addr a, 16; p = p + 9; store2 [p-1], 0x0102; {statements}; return x"
  outer = "local b 8; x = call g(); return x"
  var program = parser.parse(routine_text("f()", outer) + routine_text("g()", inner))
  program.routines["g"].body[0] = :followed_address(0, 0, 16)
  program.routines["g"].body[2] = :store(:followed(0, u64.max_value()), :constant(0x0102), 2)
  Machine(program).run(Sample { routine: "f", arguments: [] }, :little, 0, 1000)
}

test "an access through a followed address is local traffic" {
  ran = outcome_with_marks("x = load2 a+8")
  expect ran.results == [0x0102] and ran.writes.bytes.is_empty()
  expect ran.traffic == Traffic { local_bytes: 4, outside_bytes: 0, accesses: 2 }
}

test "no other pointer may reach bytes that only a followed address covers" {
  expect outcome_with_marks("q = addr a+9, 1; x = load1 [q]").results == [1]
  expect outcome_with_marks("q = addr a+9, 1; x = load1 [q-1]") fails Stop {
    reason: :stray_pointer,
    ..,
  }
}

test "a run stops at a bad index, an endless loop or endless calls" {
  expect outcome("i = 4; x = load4 a[i of 4 by 4]; return") fails Stop {
    reason: :bad_index,
    position: 1,
    ..,
  }

  expect outcome("top:; goto top") fails Stop { reason: :out_of_steps, .. }
  expect outcome("p = 0; fill [p], 0, 4294967296; return") fails Stop { reason: :out_of_steps, .. }
  expect results("call descend(4095); return").is_empty()
  expect outcome("call descend(4096); return") fails Stop { reason: :too_deep, .. }
}

test "outside memory goes right up to the frames' addresses, on both sides" {
  expect outcome("p = 0x700000000000; store2 [p-2], 1; return").writes.bytes == [1, 0]
  expect outcome("p = 0x800000000000; store2 [p], 1; return").writes.bytes == [1, 0]
  edge = each("0x700000000000", "0x800000000000")
  expect outcome("p = {edge}; store2 [p-1], 1; return") fails Stop { reason: :stray_pointer, .. }
}

test "outside addresses that differ in any one bit are different bytes, and are logged apart" {
  base: u64 = each(0, 0xffff_ffff_ffff_ffff)
  for bit in 0..64 {
    other = base ^ (u64(1) << bit)
    for place in ["[q]", "[p+{other -% base}]"] {
      start = "p = {base}; q = {other}; store1 a, 2; store1 [p], 1"
      for write in ["store1 {place}, 2", "fill {place}, 2, 1", "copy {place}, a, 1"] {
        ran = outcome("{start}; {write}; x = load1 [p]; y = load1 [q]; return x, y")
        expect (bit, ran.results) == (bit, [1, 2])
        expect ran.writes != outcome("{start}; store1 [p], 2; return").writes
      }
    }
  }
}

test "a step is an instruction, or 8 bytes of a block or a frame" {
  program = program_of("f()", "local a 80; fill a, 1, 16; copy a+40, a, 24; return")
  sample = Sample { routine: "f", arguments: [] }
  expect Machine(program).run(sample, :little, 0, 18).steps == 3 + 2 + 3 + 10
  expect Machine(program).run(sample, :little, 0, 17) fails Stop { reason: :out_of_steps, .. }
  expect Machine(program).run(sample, :little, 0, 9) fails Stop { reason: :out_of_steps, .. }
}

test "every 8 values that a routine returns take a step" {
  program = program_of("f()", "return {List.filled(80, "1").join(", ")}")
  sample = Sample { routine: "f", arguments: [] }
  expect Machine(program).run(sample, :little, 0, 11).steps == 1 + 10
  expect Machine(program).run(sample, :little, 0, 10) fails Stop { reason: :out_of_steps, .. }
}
