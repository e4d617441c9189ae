import ./byte_order { Order }
import ./parser
import ./plain_model
import ./printer
import ./rewrite
import ./tangled

// Takes statements that are separated by semicolons, and returns their plain form in the same way.
fn plain(statements: Str) -> Text {
  body = "{statements}; return 0".replace(";", "\n")
  program = parser.parse("routine f(c) \{\nlocal a 16\nlocal b 16\n{body}\n}")
  lines = printer.program_text(Followed.of(program).plain).lines().map(line => Text(line.trim()))
  lines[3..lines.size - 2].filter(line => not line.is_empty()).join("; ")
}

test "a followed address is left out, with its copies, and known numbers stay" {
  expect plain(
    "p = addr a+4, 8; n = 2 * 3; q = n + p; r = q; r = r - 2; x = load4 [r]; store1 [q-6], x"
  ) == "n = 2 * 3; x = load4 a+8; store1 a+4, x"
  expect plain(
    "p = addr a, 16; q = addr b, 8; copy [q], [p+8], 8; fill [p], 1, 16; copy [c], [q], 8"
  ) == "copy b, a+8, 8; fill a, 1, 16; copy [c], b, 8"
}

test "an address may go anywhere, and wrap, so long as its accesses don't" {
  far = "p = addr a, 8; p = p - 0x8000000000000000"
  expect plain("{far}; x = load1 [p+0x8000000000000007]") == "x = load1 a+7"
  expect plain("{far}; p = p + 0x8000000100000000; x = load1 [p]").starts_with("p = addr")
}

test "an address that's never read is followed" {
  expect plain("p = addr a, 8") == ""
  expect plain("p = addr a, 8; p = c; call f(p)") == "p = c; call f(p)"
  expect plain("p = addr a, 8; p = call f(0); x = load1 [p]") == "p = call f(0); x = load1 [p]"
  expect plain("if c goto join; p = addr a, 8; join:") == "if c goto join; join:"
}

test "any other use is an escape, and then all of that address's pointers stay" {
  use = each(
    "call f(q)",
    "return q",
    "x = q == 0",
    "x = q - p",
    "x = 8 - q",
    "x = q + c",
    "x = q * 1",
    "store8 b, q",
    "store8 [q], q",
    "if q goto end; end:",
    "x = load1 b[q of 2 by 1]",
    "x = load1 [q-1]",
    "x = load8 [q+1]",
    "fill [q], 0, 9",
    "copy [q], [q+1], 8",
    "top:; q = q + 1; if c goto top",
    "if c goto join; q = q + 1; join:; r = q",
    "if c goto join; q = c; join:; x = load1 [q]",
    "if c goto join; q = addr a+4, 8; join:; x = load1 [q]",
  )

  statements = "p = addr a+4, 8; store8 [p], 1; q = p; {use}"
  expect plain(statements) == statements
}

test "each `addr` is judged alone" {
  expect plain("p = addr a, 8; q = addr a+8, 4; copy [p], [q], 8")
    == "q = addr a+8, 4; copy a, [q], 8"
  expect plain("p = addr a, 8; call f(p); p = addr a, 8; x = load8 [p]")
    == "p = addr a, 8; call f(p); x = load8 a"
}

test "a variable's reads before its `addr` are of the 0 that it starts with" {
  expect plain("x = load1 [p]; y = load1 a[p of 2 by 1]; p = addr a, 8")
    == "x = load1 [p]; y = load1 a"
}

test "an index is its element's place only if it's known and in range" {
  expect plain("i = 2; copy a+1[i of 3 by 5], b[j of 2 by 4], 4; j = 1")
    == "i = 2; copy a+11, b, 4; j = 1"
  statements = "i = {each("3", "-1", "0x100000000", "c")}; x = load4 a[i of 3 by 4]"
  expect plain(statements) == statements
}

test "a statement that no path reaches reads nothing" {
  expect plain("p = addr a, 8; store1 [p], 1; return 0; call f(p); q = addr b, 8; r = q")
    == "store1 a, 1; return 0; call f(p); r = q"
}

test "random routines follow just what a slow, plain model does" {
  set_time_limit(120s)
  var followed = 0, escaped = 0
  for seed in 0..3000 {
    program =
      parser.parse(tangled.program_text(seed, if seed % 100 == 0 { 200 } else { seed % 25 }))
    forms = Followed.of(program)
    body = forms.plain.routines["f"].body.filter(instruction => instruction is not :left_out)
    expect (seed, body) == (seed, plain_model.plain_body(program.routines["f"]))
    expect printer.program_text(forms.marked) == printer.program_text(program)

    places = forms.marked.routines["f"].body.flat_map(instruction => instruction.places())
    followed += places.count(place => place is :followed(_, _))
    escaped += body.count(instruction => instruction is :address(_, _, _))
  }

  // The routines have plenty of both.
  expect followed > 2000 and escaped > 2000
}

test "a routine is rewritten exactly as if it had been written with plain places" (
  seed: u32,
  order: Order,
) {
  program = parser.parse(tangled.program_text(seed, 12))
  var by_hand = copy program
  for name, routine in program.routines {
    by_hand.routines[name].body = plain_model.plain_body(routine)
  }

  expect rewrite.split_followed(Followed.of(program), order, 64)
    == rewrite.split_records(by_hand, order, 64)
}
