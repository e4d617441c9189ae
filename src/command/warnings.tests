// The warnings of stray pointers, and the rest of standard error beside them.
import server/scenarios { run_command }
import ../byte_order { Order }
import ../main { case_file, expect_case, never_compared, with_tool }

// What it says of a run, such as "big: f(1)", whose pointer strayed at this statement of a routine.
fn warning(run: Str, statement: Str, routine: Str) -> Text {
  reason = "a pointer reaches local bytes that haven't escaped"
  "scalars: warning: {run} is skipped: {reason} at `{statement}` in {routine}\n"
}

test "a run is skipped if a pointer strays to bytes that only a followed address covers"
    with scenarios {
  warned = warning("little: stray(7)", "v = load8 [r-8]", "back")
  with_tool(() => expect_case("stray_pointer", 4, warned + never_compared(["stray"])))
}

test "a stray pointer gets a warning, even if no comment describes its run" with scenarios {
  with_tool(() => {
    expect_case("stray_callee", 0, warning("little: f(1)", "y = load8 [p-8]", "before"))
    warned = warning("big: g(11)", "y = load8 [p-8]", "g")
    expect_case("stray_random", 0, warned, "--order big", random_samples: 3)
  })
}

test "a warning is whole, however long it is" with scenarios {
  name = "back".repeat(1000)
  with_tool(() => {
    ran = run_command("--samples 0", input: case_file("stray_pointer.ir").replace("back", name))
    expect ran.stderr.starts_with(warning("little: stray(7)", "v = load8 [r-8]", name))
  })
}

// The file has these routines in this order, which isn't that of their names.
type Name = north | east | south

type Ending = good | bad_index | stray | endless

// A written sample, and how it ends under each order.
data Try { routine: Name, little: Ending, big: Ending }
type Tries = List<Try> where it.size <= 8

fn Try.ending(self, order: Order) -> Ending {
  if order is :little { @little } else { @big }
}

fn Try.call_text(self) -> Text { "{@routine.name}({Int(@little) + 256 * Int(@big)})" }

// The first byte of each routine's argument chooses its ending. A pointer strays in `peek`, which
// has no runs of its own.
fn file_of(tries: Tries, only_order: Order?) -> Text {
  var text = if only_order is some(order) { "order {order.name}\n" } else { "" }
  body = """
    local u 2
    local v 1
    store2 u, x
    ending = load1 u
    i = ending == {Int(Ending.bad_index)}
    y = load1 v[i of 1 by 1]
    i = ending == {Int(Ending.stray)}
    p = addr v, 1
    call peek(p, i)
    i = ending == {Int(Ending.endless)}
    top:
    if i goto top
    return y
    """

  text.add("routine peek(p, i) \{\np = p + i\ny = load1 [p]\nreturn\n}\n")
  for routine in Name.all { text.add("routine {routine.name}(x) \{\n{body}\n}\n") }
  for one in tries { text.add("sample {one.call_text()}\n") }
  text
}

test "just the routines that strayed or were never compared are named, in the file's order" (
  tries: Tries,
  printed: Order,
  is_only_order: Bool,
) with scenarios {
  tried = [printed, printed.opposite()].filter(order => order == printed or not is_only_order)
  var warnings = "", uncompared = List<Str>()
  for routine in Name.all {
    own = tries.filter(one => one.routine == routine)
    strays = tried.flat_map(order => {
      own.filter(one => one.ending(order) is :stray).map(one => "{order.name}: {one.call_text()}")
    })

    if strays.first() is some(run) { warnings.add(warning(run, "y = load1 [p]", "peek")) }
    if not own.is_empty() and tried.any(order => own.all(one => one.ending(order) is not :good)) {
      uncompared.push(routine.name)
    }
  }

  with_tool(() => {
    input = file_of(tries, if is_only_order { printed } else { none })
    ran = run_command("--samples 0 --steps 100 --order {printed.name}", input: input)
    expect ran.exit_code == if uncompared.is_empty() { 0 } else { 4 }
    expect ran.stderr == warnings + never_compared(uncompared)
  })
}
