import ./parser

const every_form = """
  order big

  routine f(p, i) \{
    local a 16
    local b 40
    local c 3 at 100
    x = -1
    y = x << 0x1001
    y = 4096 <= y
    y = x - -2
    x = load3 c
    store8 [p-8], x
    store1 b+1[i of 3 by 12], 7
    copy a+4, [p+4], 12
    fill [p], 255, 2
    p = addr b+8, 4
  again:
    x, y = call f(p, 2)
    call g()
    if x goto again
    return x, 0
  }

  routine g() \{
  forever:
    goto forever
  }

  sample f(0x10000, -3)
  sample g()

  """

test "every form prints as it was read" {
  expect program_text(parser.parse(every_form)) == every_form
}

test "any constant reads back the same" (number: u64) {
  routine = Routine {
    name: "f",
    parameter_count: 1,
    variables: ["p"],
    body: [:store(:pointer(0, number), :constant(number), 8), :leave([])],
  }

  var out = ""
  add_routine(edit out, routine)
  expect parser.parse(out).routines["f"] == routine
}
