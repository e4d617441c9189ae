import ../snippets { routine_of }

// Says what's known of the index `i` after these statements.
fn index_after(statements: Str) -> Text {
  routine = routine_of("f(c)", "local a 16; {statements}; y = load1 a[i of 16 by 1]; return 0")
  carrying = Carrying.of(routine)
  known = Flow.of(routine, carrying).known_at(routine.body.size - 2) else return "not reached"
  match known.value_at(0) {
    :number(number) => "{Int.wrap(number)}"
    :address(_, offset, _) => "a + {Int.wrap(offset)}"
    :unknown => "unknown"
  }
}

test "numbers are known, and so is any operator's result on them" {
  expect index_after("i = i") == "0"
  expect index_after("x = 6; i = x * 7; i = i >> 1; i = 1 - i") == "-20"
  expect index_after("x = 2; next:; y = x; last:; i = y < 3") == "1"
}

test "parameters, loads and call results aren't known, nor is anything made from them" {
  expect index_after(each("i = c", "store1 a, 1; i = load1 a", "i = 1; i = call f(0)")) == "unknown"
  expect index_after("i = c * 0") == "unknown"
}

test "an address stays known if a known number is added or subtracted" {
  start = "p = addr a+4, 4; n = 3"
  expect index_after("{start}; i = p + n") == "a + 7"
  expect index_after("{start}; i = n + p") == "a + 7"
  expect index_after("{start}; i = p - 12") == "a + -8"
  other = each("n - p", "p + p", "p - p", "p + c", "p * 1", "p | 0")
  expect index_after("{start}; i = {other}") == "unknown"
}

test "a variable is known if every path gives it the same value" {
  expect index_after("i = 2; if c goto join; i = 1 + 1; join:") == "2"
  expect index_after("if c goto join; i = 0; join:") == "0"
  expect index_after("if c goto join; i = 1; join:") == "unknown"
  expect index_after("p = addr a, 8; i = p + 1; if c goto join; i = 1 + p; join:") == "a + 1"
  expect index_after("i = addr a, 8; if c goto join; i = addr a, 8; join:") == "unknown"
  expect index_after("x = 1; z = 2; if c goto join; x = 2; z = 1; join:; i = x + z") == "unknown"
}

test "both ways out of an `if` count, but a statement that no path reaches doesn't" {
  expect index_after("i = 1; if 1 goto join; i = 2; join:") == "unknown"
  expect index_after("i = 1; goto join; i = 2; goto join; join:") == "1"
  expect index_after("i = 1; return 0") == "not reached"
}

test "a variable stays known through a loop that leaves it the same" {
  expect index_after("i = 5; top:; i = i + 1; i = i - 1; if c goto top") == "5"
  expect index_after("top:; i = addr a, 8; if c goto top") == "a + 0"
  expect index_after("top:; i = i + 1; if c goto top") == "unknown"
  expect index_after("top:; i = x; x = y; y = z; z = 1; if c goto top") == "unknown"
}
