import ./parser
import ./printer

// Rewrites statements that are separated by semicolons, and returns them in that form, less
// comments.
fn rewritten(statements: Str, order: Order = :little) -> Text {
  program = parser.parse("routine f(p, v) \{\n{statements.replace(";", "\n")}\n}")
  text = printer.program_text(split_records(program, order, 64))
  text.lines()
    .filter(line => line.starts_with("  ") and not line.has('#'))
    .map(line => line.trim())
    .join("; ")
}

test "a copy of a whole record becomes a move for each piece that's needed" {
  records = "local a 16; local b 16; store4 a, 7; store8 a+8, v; copy b, a, 16"
  expect rewritten("{records}; x = load4 b; y = load8 b+8; return x, y")
    == "a.0 = 7; a.8 = v; b.8 = a.8; b.0 = a.0; x = b.0; y = b.8; return x, y"
}

test "copies to and from outside become loads and stores" {
  expect rewritten("local a 12; copy a, [p], 12; fill a+8, 1, 2; copy [v-4], a+4, 8; return")
    == "a.4 = load4 [p+4]; a.8 = load2 [p+8]; a.10 = load2 [p+10]; a.8 = 257; "
      + "store4 [v-4], a.4; store2 [v], a.8; store2 [v+2], a.10; return"
}

test "a union is split and joined by the byte order" {
  union = "local u 4; store4 u, v; store1 u, 9; x = load4 u; return x"
  expect rewritten(union, :little)
    == "u.0 = v & 255; u.1 = v >> 8; u.1 = u.1 & 0xffffff; u.0 = 9; x = u.1 << 8; x = x | u.0; return x"
  expect rewritten(union, :big)
    == "u.0 = v >> 24; u.0 = u.0 & 255; u.1 = v & 0xffffff; u.0 = 9; x = u.0 << 24; x = x | u.1; return x"
}

test "an access may be partly in memory, and that part keeps its place" {
  expect rewritten("local a 8; p = addr a+4, 4; store8 a, v; x = load8 a; return x")
    == "local a.4 4 at 4; p = addr a.4, 4; a.0 = v & 0xffffffff; t = v >> 32; store4 a.4, t; "
      + "x = load4 a.4; x = x << 32; x = x | a.0; return x"
}

test "a record that's wholly indexed is left alone" {
  statements = "local a 16; copy a, [p], 16; x = load4 a[v of 4 by 4]; return x"
  expect rewritten(statements) == statements
}

test "a piece that's never written is 0, and its name is its own" {
  expect rewritten("local a 4; a.0 = 1; x = load4 a; return x, a.0")
    == "a.0_ = 0; a.0 = 1; x = a.0_; return x, a.0"
}
