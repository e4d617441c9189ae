import ./parser

const every_form = """
  order big

  routine f(p, i) \{
    local a 16
    local b 40
    local c 3 at 100
    x = -1
    y = x << 0x1001
    y = 4096 <= y
    y = x - -2
    x = load3 c
    store8 [p-8], x
    store1 b+1[i of 3 by 12], 7
    copy a+4, [p+4], 12
    fill [p], 255, 2
    p = addr b+8, 4
  again:
    x, y = call f(p, 2)
    call g()
    if x goto again
    return x, 0
  }

  routine g() \{
  forever:
    goto forever
  }

  sample f(0x10000, -3)
  sample g()

  """

test "every form prints as it was read" {
  expect program_text(parser.parse(every_form)) == every_form
}

test "any constant reads back the same" (number: u64) {
  routine = Routine {
    name: "f",
    parameter_count: 1,
    variables: ["p"],
    body: [:store(:pointer(0, number), :constant(number), 8), :leave([])],
  }

  var out = ""
  add_routine(edit out, routine)
  expect parser.parse(out).routines["f"] == routine
}

// Splits text into its names, numbers and symbols. Each line's end is a token too.
fn tokens_of(text: Str) -> List<Text> {
  var spaced = text.replace("\n", " ; ")
  for symbol in ["(", ")", "[", "]", "\{", "}", ",", ":", "+", "-"] {
    spaced = spaced.replace(symbol, " {symbol} ")
  }

  spaced.words().map(word => Text(word))
}

fn one_line(tokens: [Text]) -> Text { tokens.filter(token => token != ";").join(" ") }

test "text that lacks a token is refused, or else read as it's written" {
  tokens = tokens_of(every_form)
  var read_count = 0
  for missing in 0..tokens.size {
    others = tokens[..missing] + tokens[missing + 1..]
    program = parser.parse(others.join(" ").replace(";", "\n")) catch _ { continue }
    expect one_line(tokens_of(program_text(program))) == one_line(others)
    read_count += 1
  }

  expect read_count > 0
}
