// Returns what's wrong with the text, as "LINE: MESSAGE".
fn mistake_in(text: Str) -> Text {
  _ = parse(text) catch e { return "{e.line}: {e.message}" }
  "none"
}

// The same for statements that start on line 3, in a routine with a parameter and a record.
fn mistake_in_body(statements: Str) -> Text {
  mistake_in("routine f(p) \{\nlocal a 16\n{statements}\nreturn\n}")
}

test "places become offsets in the frame" {
  text =
    "routine f(p) \{\nlocal a 16\nlocal b 24 # pairs\ncopy b+4[p of 2 by 8], [p-1], 4\nreturn\n}"
  routine = parse(text).routines["f"]
  expect routine.records.map(record => record.start) == [0, 32]
  index = Index { variable: 0, count: 2, stride: 8 }
  expect routine.body[0] == :copy_block(:indexed(36, index), :pointer(0, u64.max_value()), 4)
}

test "an index that's a number is its element's place" {
  text = "routine f() \{\nlocal a 16\ncopy a[0 of 4 by 4], a+1[0x2 of 3 by 5], 4\n"
    + "p = addr a[3 of 4 by 4], 4\nreturn\n}"
  expect parse(text).routines["f"].body[..2]
    == [:copy_block(:local(0), :local(11), 4), :address(0, 12, 4)]
}

test "an index that's a number has to be in range, even if the record has room" {
  index = each("2", "-1", "0x100000000", "0x8000000000000000")
  expect mistake_in_body("x = load4 a[{index} of 2 by 4]") == "3: an index must be from 0 to 1"
}

test "an access may end where its record does" {
  expect mistake_in_body(each("x = load8 a+8", "fill a, 1, 16", "store1 a+3[p of 4 by 4], 0"))
    == "none"
}

test "an access may not go further" {
  statement = each(
    "x = load8 a+9",
    "x = addr a+16, 1",
    "copy a, [p], 17",
    "copy [p], a+1, 16",
    "fill a+4294967296, 0, 1",
    "store2 a+3[p of 4 by 4], 0",
    "store1 a[p of 4294967296 by 4294967296], 0",
    "store2 a+3[0 of 4 by 4], 0",
    "store1 a[0 of 5 by 4], 0",
  )

  expect mistake_in_body(statement) == "3: this reaches past the end of its record"
}

test "mistakes in names" {
  expect mistake_in_body("x = y + 1") == "3: `y` is never given a value"
  expect mistake_in_body("x = a") == "3: `a` is a record, and a variable is needed here"
  expect mistake_in_body("x = load1 p") == "3: no record is named `p`"
  expect mistake_in_body("local p 4") == "3: the name `p` is already in use"
  expect mistake_in_body("load4 = 1") == "3: `load4` is a keyword"
  expect mistake_in("routine f(x, x) \{") == "1: the name `x` is already in use"
  expect mistake_in_body("return\n}\nroutine f() \{") == "5: there's already a routine named `f`"
}

test "mistakes in numbers" {
  expect mistake_in_body("x = 0x10000000000000000")
    == "3: `0x10000000000000000` isn't a number that fits in 64 bits"
  expect mistake_in_body("x = -9223372036854775809")
    == "3: `-9223372036854775809` isn't a number that fits in 64 bits"
  expect mistake_in_body("fill a, x, 1") == "3: expected a number at `x, 1`"
  expect mistake_in_body("fill a, 256, 1") == "3: a byte must be from 0 to 255"
  expect mistake_in_body("copy a, a, 0") == "3: a size must be from 1 to 4294967296"
  expect mistake_in_body("local b 4294967296") == "3: the records don't fit in 4 GiB"
  expect mistake_in_body("local b 4 at 16")
    == "3: `b` must leave a gap after the record before it, which ends at 16"
}

test "mistakes in jumps and calls" {
  expect mistake_in_body("goto end") == "3: no label is named `end`"
  expect mistake_in_body("end:\nend:") == "4: there's already a label named `end`"
  expect mistake_in_body("call g()") == "3: no routine is named `g`"
  expect mistake_in_body("call f()") == "3: `f` takes 1 argument"
  expect mistake_in_body("x, y = call f(p)") == "3: `f` returns 0 values"
  expect mistake_in_body("x, y = 1") == "3: expected `call` at `1`"
  expect mistake_in_body("return p") == "4: an earlier `return` has 1 value"
  expect mistake_in("sample f(1)\nroutine f() \{\nreturn\n}") == "1: `f` takes 0 arguments"
}

test "mistakes in form" {
  expect mistake_in("order middle") == "1: the order must be little or big"
  expect mistake_in("order big\norder big") == "2: the byte order is already given"
  expect mistake_in("x = 1") == "1: expected `routine`, `sample` or `order` at `x = 1`"
  expect mistake_in("routine f() \{\nreturn") == "2: `f` has no closing brace"
  expect mistake_in("routine f() \{\n}") == "2: a routine must end with `return` or `goto`"
  expect mistake_in_body("x = p % 2") == "3: expected an operator at `% 2`"
  expect mistake_in_body("x = p + 1 + 2") == "3: expected the end of the line at `+ 2`"
  expect mistake_in_body("store4 a") == "3: expected `,` at the end of the line"
  expect mistake_in_body("x = load1 [p 8]") == "3: expected `]` at `8]`"
  expect mistake_in_body("x = addr [p], 4") == "3: `addr` needs a known offset"
  expect mistake_in_body("x = addr a[p of 2 by 4], 4") == "3: `addr` needs a known offset"
}

test "an access is accepted if its digits are a width, and is otherwise refused for them" {
  digits = each(List.filled_by(20, number => "{number}") + ["64", "08", "00", "9".repeat(30)])
  place = each(" a", " a+8", " a[p of 2 by 8]", " [p]", "[p-8]")
  for (word, statement) in [
    ("load{digits}", "x = load{digits}{place}"),
    ("store{digits}", "store{digits}{place}, p"),
  ] {
    expected = if digits.size > 1 or digits is "0" | "9" {
      "3: `{word}` isn't an access, since a width is 1 to 8 bytes"
    } else {
      "none"
    }

    expect mistake_in_body(statement) == expected
  }
}

test "a word with a wrong width is like any other name, unless a place follows it" {
  word = each("load0", "load16", "store9", "store08", "load", "store", "load16x", "store1.5")
  statements = each(
    "NAME = 1\nx = NAME\nx = NAME - 1\nx = NAME -1\nstore1 [NAME], NAME",
    "NAME, x = call f(p)",
    "NAME:\ngoto NAME",
    "local NAME 8\nx = load1 NAME",
    "x = NAME",
    "x = NAME % 2",
    "NAME += 1",
  )

  expect mistake_in_body(statements.replace("NAME", word))
    == mistake_in_body(statements.replace("NAME", "other")).replace("other", word)
}

test "a word that doesn't end in just digits isn't taken for an access" {
  suffix = each("", "s", "9x", "_9", "1.5")
  expect mistake_in_body("store{suffix} a, p") == "3: expected `=` at `a, p`"
  expect mistake_in_body("x = load{suffix} [p]") == "3: expected an operator at `[p]`"
}
