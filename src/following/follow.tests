import ../byte_order { Order }
import ../parser
import ../slow_model
import ../printer
import ../rewrite
import ../snippets { program_of }
import ../tangled

// Returns the plain form of these statements, with semicolons between them.
fn plain(statements: Str) -> Text {
  program = program_of("f(c)", "local a 16; local b 16; {statements}; return 0")
  lines = printer.program_text(Followed.of(program).plain).lines().map(line => Text(line.trim()))
  lines[3..lines.size - 2].filter(line => not line.is_empty()).join("; ")
}

test "a followed address is left out, with its copies, and known numbers stay" {
  expect plain(
    "p = addr a+4, 8; n = 2 * 3; q = n + p; r = q; r = r - 2; x = load4 [r]; store1 [q-6], x"
  ) == "n = 2 * 3; x = load4 a+8; store1 a+4, x"
  expect plain(
    "p = addr a, 16; q = addr b, 8; copy [q], [p+8], 8; fill [p], 1, 16; copy [c], [q], 8"
  ) == "copy b, a+8, 8; fill a, 1, 16; copy [c], b, 8"
}

test "an address may go anywhere, and wrap, so long as its accesses don't" {
  far = "p = addr a, 8; p = p - 0x8000000000000000"
  expect plain("{far}; x = load1 [p+0x8000000000000007]") == "x = load1 a+7"
  expect plain("{far}; p = p + 0x8000000100000000; x = load1 [p]").starts_with("p = addr")
}

test "an address that's never read is followed" {
  expect plain("p = addr a, 8") == ""
  expect plain("p = addr a, 8; p = c; call f(p)") == "p = c; call f(p)"
  expect plain("p = addr a, 8; p = call f(0); x = load1 [p]") == "p = call f(0); x = load1 [p]"
  expect plain("if c goto join; p = addr a, 8; join:") == "if c goto join; join:"
}

test "any other use is an escape, and then all of that address's pointers stay" {
  use = each(
    "call f(q)",
    "return q",
    "x = q == 1",
    "x = c != q",
    "x = 0 < q",
    "x = q <= p",
    "if c goto join; q = 0; join:; x = q == 0",
    "if c goto join; n = 1; join:; x = q == n",
    "x = q - p",
    "x = 8 - q",
    "x = q + c",
    "x = q * 1",
    "store8 b, q",
    "store8 [q], q",
    "if c goto join; q = 0; join:; if q goto end; end:",
    "x = load1 b[q of 2 by 1]",
    "x = load1 [q-1]",
    "x = load8 [q+1]",
    "fill [q], 0, 9",
    "copy [q], [q+1], 8",
    "top:; q = q + 1; if c goto top",
    "if c goto join; q = q + 1; join:; r = q",
    "if c goto join; q = c; join:; x = load1 [q]",
    "if c goto join; q = addr a+4, 8; join:; x = load1 [q]",
  )

  statements = "p = addr a+4, 8; store8 [p], 1; q = p; {use}"
  expect plain(statements) == statements
}

test "each `addr` is judged alone" {
  expect plain("p = addr a, 8; q = addr a+8, 4; copy [p], [q], 8")
    == "q = addr a+8, 4; copy a, [q], 8"
  expect plain("p = addr a, 8; call f(p); p = addr a, 8; x = load8 [p]")
    == "p = addr a, 8; call f(p); x = load8 a"
}

test "a variable's reads before its `addr` are of the 0 that it starts with" {
  expect plain("x = load1 [p]; y = load1 a[p of 2 by 1]; p = addr a, 8")
    == "x = load1 [p]; y = load1 a"
}

test "an index is its element's place only if it's known and in range" {
  expect plain("i = 2; copy a+1[i of 3 by 5], b[j of 2 by 4], 4; j = 1")
    == "i = 2; copy a+11, b, 4; j = 1"
  statements = "i = {each("3", "-1", "0x100000000", "c")}; x = load4 a[i of 3 by 4]"
  expect plain(statements) == statements
}

test "a statement that no path reaches reads nothing" {
  expect plain("p = addr a, 8; store1 [p], 1; return 0; call f(p); q = addr b, 8; r = q")
    == "store1 a, 1; return 0; call f(p); r = q"
}

test "a known address isn't 0, whichever way round that's asked" {
  (comparison, answer) = each(("p == 0", 0), ("0 == p", 0), ("p != n", 1), ("n != p", 1))
  expect plain("p = addr a, 8; n = 2 - 2; next:; x = {comparison}")
    == "n = 2 - 2; next:; x = {answer}"
}

test "known addresses are equal if they're at the same offset in the frame" {
  expect plain("p = addr a, 16; p = p + 8; q = addr a+8, 1; x = p == q; y = p != q; z = p == p")
    == "x = 1; y = 0; z = 1"
  expect plain("p = addr a, 16; q = addr b, 16; x = p == q; p = p + 32; y = p == q")
    == "x = 0; y = 1"
  expect plain("p = addr a, 16; q = p + 0x100000000; x = p == q") == "x = 0"
}

test "an answer is a known number, and nothing else is simplified" {
  expect plain(
    "p = addr a, 16; i = p != 0; next:; q = p + i; x = load1 [q]; y = load1 b[i of 2 by 4]"
  ) == "i = 1; next:; x = load1 a+1; y = load1 b+4"
  expect plain("p = addr a, 8; n = p == 0; x = p == n; y = n == 0; if y goto end; z = 1; end:")
    == "n = 0; x = 0; y = n == 0; if y goto end; z = 1; end:"
}

test "a comparison is settled though an address escapes, and the other one doesn't" {
  expect plain("p = addr a, 8; q = addr b, 8; call f(p); r = p + 1; next:; x = r == q; y = r != 0")
    == "p = addr a, 8; call f(p); r = p + 1; next:; x = 0; y = 1"
  statements = "p = addr a, 8; if c goto join; p = addr a, 8; join:; x = p == 0"
  expect plain(statements) == statements
}

test "a comparison isn't settled if a later lap of a loop could change it" {
  statements = "p = addr a, 8; top:; x = p == n; n = p != 0; if c goto top"
  expect plain(statements) == "p = addr a, 8; top:; x = p == n; n = 1; if c goto top"
}

test "a branch on a known address is a `goto`, even if that address escapes" {
  expect plain("p = addr a, 8; q = p + 99; next:; if q goto end; end:") == "next:; goto end; end:"
  expect plain("p = addr a, 8; if p goto end; end:; call f(p)")
    == "p = addr a, 8; goto end; end:; call f(p)"
}

test "what a settled branch skips still stays, and counts" {
  expect plain("p = addr a, 8; if p goto end; i = 1; end:; x = load1 b[i of 2 by 1]")
    == "goto end; i = 1; end:; x = load1 b[i of 2 by 1]"
  expect plain("p = addr a, 8; if p goto end; call f(p); end:")
    == "p = addr a, 8; goto end; call f(p); end:"
  expect plain("p = addr a, 8; if p goto end; store1 [p], 1; x = p == 0; end:")
    == "goto end; store1 a, 1; x = 0; end:"
}

test "a test that no path reaches isn't settled" {
  expect plain("p = addr a, 8; return 0; x = p == 0; if p goto end; end:")
    == "return 0; x = p == 0; if p goto end; end:"
}

test "an address that's 0 in some call's frame isn't settled against 0, or as a branch" {
  null = "p = addr b, 8; p = p - {each("0x700000000020", "0x700100000020", "0x7fff00000020")}"
  expect plain("{null}; x = p == 0") == "{null}; x = p == 0"
  expect plain("{null}; if p goto end; end:") == "{null}; if p goto end; end:"
  expect plain("{null}; x = p == p") == "x = 1"
  distance = each("32", "0x700000000000", "0x700000000021", "0x6fff00000020", "0x800000000020")
  expect plain("p = addr b, 8; p = p - {distance}; x = p == 0; if p goto end; end:")
    == "x = 0; goto end; end:"
}

test "random routines follow and settle just what a slow model does" {
  set_time_limit(120s)
  var followed = 0, escaped = 0, answers = 0, branches = 0
  for seed in 0..7000 {
    size = if seed % 100 == 0 { 200 } else { seed % 25 }
    program = parser.parse(tangled.program_text(seed, size))
    forms = Followed.of(program)
    body = forms.plain.routines["f"].body.filter(instruction => instruction is not :left_out)
    expect (seed, body) == (seed, slow_model.plain_body(program.routines["f"]))
    expect printer.program_text(forms.marked) == printer.program_text(program)

    places = forms.marked.routines["f"].body.flat_map(instruction => instruction.places())
    followed += places.count(place => place is :followed(_, _))
    for position, written in program.routines["f"].body {
      match (written, forms.plain.routines["f"].body[position]) {
        (:compute(_, _, _, _), :move(_, _)) => answers += 1
        (:jump_if(_, _), :jump(_)) => branches += 1
        else => {}
      }
    }

    escaped += body.count(instruction => instruction is :address(_, _, _))
  }

  // The routines have plenty of each.
  expect followed > 3000 and escaped > 4000 and answers > 2000 and branches > 500
}

test "a routine is rewritten exactly as if it had been written with plain places" (
  seed: u32,
  order: Order,
) {
  program = parser.parse(tangled.program_text(seed, 14))
  var by_hand = copy program
  for name, routine in program.routines {
    by_hand.routines[name].body = slow_model.plain_body(routine)
  }

  expect rewrite.split_followed(Followed.of(program), order, 64)
    == rewrite.split_plain(by_hand, order, 64)
}
