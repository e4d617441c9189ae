import ./snippets { routine_of }

// Lists the pins of statements that use a record `a` of 32 bytes.
fn pins_of(statements: Str) -> Text {
  routine = routine_of("f(p, i)", "local a 32; {statements}; return")
  required(routine).map(pin => "{pin.span.start}..{pin.span.end} {pin.reason.name}").join(", ")
}

expect pins_of("x = load8 a; copy a+8, a, 16; copy [p], a, 32; fill a, 0, 32") == ""
expect pins_of("q = addr a+8, 4") == "8..12 escaped"
expect pins_of("x = load2 a+4[i of 3 by 8]") == "4..22 indexed"

expect pins_of("store1 a[i of 1 by 9], 0; fill a+2[i of 2 by 1], 0, 4")
  == "0..1 indexed, 2..7 indexed"

expect pins_of("copy a[i of 2 by 4], a+16[i of 2 by 8], 4") == "0..8 indexed, 16..28 indexed"

test "a copy stays whole only if its other side could overlap it" {
  expect pins_of("copy a+6, a[i of 2 by 4], 4") == "0..8 indexed, 6..10 overlap"
  expect pins_of("copy a+8, a[i of 2 by 4], 4") == "0..8 indexed"
  expect pins_of("q = addr a, 8; copy a+4, [p], 8") == "0..8 escaped, 4..12 overlap"
  expect pins_of("q = addr a+8, 8; copy [p], a+1, 8") == "8..16 escaped, 1..9 overlap"
  expect pins_of("q = addr a+8, 8; copy [p], a, 8") == "8..16 escaped"
  expect pins_of("q = addr a, 8; copy a+4, [p], 9") == "0..8 escaped"
  expect pins_of("q = addr a, 8; copy a+4, [p], 4") == "0..8 escaped"
}
