// These tests run the real main on a simulated machine.
import server/scenarios { CommandResult, run_command, write_file }
import ./snippets { routine_text }

const union: [u8] = embed "../examples/union.ir"
const union_output: [u8] = embed "../examples/union.out"
const tour: [u8] = embed "../examples/tour.ir"
const fields: [u8] = embed "../examples/fields.ir"
const checked: [u8] = embed "../examples/checked.ir"
const cases = embed "../test/cases/"

fn with_tool(scene: fn()) { scenarios.run(main, autostart: false, scene) }

fn refusal(message: Str) -> CommandResult {
  CommandResult { exit_code: 2, stderr: "scalars: {message}\n" }
}

test "the routines are printed, and then the comparison" with scenarios {
  with_tool(() => {
    write_file("union.ir", union)
    expect run_command("union.ir") == CommandResult { stdout: union_output.utf8_lossy() }
  })
}

test "the output can be read again, and is then compared under its own order alone" with scenarios {
  with_tool(() => {
    write_file("tour.ir", tour)
    first = run_command("tour.ir --order big --samples 2")
    expect first.stdout.starts_with("order big\n")
    expect first.stdout.ends_with("# Runs: 20 the same, 0 different, 0 skipped.\n")

    second = run_command("--samples 2", input: first.stdout)
    expect second.stdout.starts_with("order big\n") and not second.stdout.contains("little")
    expect second.stdout.ends_with("# Runs: 10 the same, 0 different, 0 skipped.\n")
  })
}

test "the options reach the plan and the runs" with scenarios {
  with_tool(() => {
    write_file(
      "in",
      "routine f(p) \{\nlocal a 9\nx = load8 [p]\ncopy [p], a, 9\nreturn x\n}\nsample f(0)",
    )
    usual = run_command("in").stdout
    expect usual.contains("# a: 0..8 | 8..9\n")
    expect run_command("in --limit 8").stdout
      .contains("# a: 0..9 in memory (it only moves in bulk)\n")
    expect run_command("in --steps 2").stdout.ends_with("0 the same, 0 different, 66 skipped.\n")
    expect run_command("in --seed 2").stdout != usual
  })
}

test "input that can't be used is refused" with scenarios {
  with_tool(() => {
    expect run_command("x") == refusal("\"x\": no such file or folder")
    expect run_command("", input: "\nroutine")
      == refusal("line 2: expected a name at the end of the line")
    expect run_command("--order big", input: "order little")
      == refusal("the input is only for little-endian machines")
    expect run_command("--order little", input: "order big\nroutine f() \{\n  return\n}\n")
      == refusal("the input is only for big-endian machines")
    write_file("binary", [u8(0xff)])
    expect run_command("binary") == refusal("the input isn't UTF-8")
  })
}

// This is right for little-endian machines, and wrong for a union on a big-endian one.
fn split_as_little(program: Followed, order: Order, limit: plan.Limit) -> Program {
  Program { ..rewrite.split_followed(program, :little, limit), order }
}

test "one run that differs is an error, whichever order is printed" with scenarios {
  order = each("little", "big")
  scenarios.run(() => run(split_as_little), autostart: false, () => {
    ran = run_command("--samples 0 --order {order}", input: union)
    expect ran.exit_code == 1 and ran.stderr == "scalars: a rewrite differs from its original\n"
    expect ran.stdout.contains(
      "# big: header(17, 0x223344, 4096) DIFFERS: it returned 0x11223344, and now 0x22334411\n"
    )
    expect ran.stdout.ends_with("# Runs: 1 the same, 1 different, 0 skipped.\n")
  })
}

// What standard error says of these routines.
fn never_compared(names: [Str]) -> Text {
  reason = "since every run under one byte order or both was skipped"
  names.map(name => "scalars: {name} was never compared, {reason}\n").join("")
}

// What it says of a run, such as "big: f(1)", whose pointer strayed at this statement of a routine.
fn warning(run: Str, statement: Str, routine: Str) -> Text {
  reason = "a pointer reaches local bytes that haven't escaped"
  "scalars: warning: {run} is skipped: {reason} at `{statement}` in {routine}\n"
}

fn case_file(name: Str) -> Text {
  found = cases.first_where(file => file.0 == name) else panic("there's no such case")
  found.1.utf8_lossy()
}

// Runs NAME.ir in test/cases/ on its written samples, and expects it to print NAME.out.
fn expect_case(
  name: Str,
  exit_code: Int = 0,
  stderr: Str = "",
  options: Str = "",
  random_samples: Int = 0,
  steps: Int = 1000,
) {
  expect run_command(
    "--samples {random_samples} --steps {steps} {options}",
    input: case_file("{name}.ir"),
  ) == CommandResult { exit_code, stdout: case_file("{name}.out"), stderr }
}

test "a file with an order is rewritten and compared under that order alone" with scenarios {
  with_tool(() => expect_case("union_big"))
}

test "a record's comment says why each part stays in memory" with scenarios {
  with_tool(() => {
    expect_case("bulk_stretch", options: "--limit 8")
    expect_case("crowded_block", options: "--limit 8")
    expect_case("indexed_overlap")
  })
}

test "a piece gets another name if its own is taken" with scenarios {
  with_tool(() => expect_case("taken_name"))
}

test "a read that no path reaches is no escape, and its variable is set to 0" with scenarios {
  with_tool(() => expect_case("unreached_read"))
}

test "calls nest up to 4,096 deep, and a run that goes deeper is skipped" with scenarios {
  with_tool(() => expect_case("deepest_call", steps: 1_000_000))
}

test "a routine that was never compared is an error, and is still printed" with scenarios {
  with_tool(() => {
    expect_case("all_skipped", 4, never_compared(["pick"]))
    expect_case("one_routine_skipped", 4, never_compared(["pick"]))
    expect_case("one_order_skipped", 4, never_compared(["first_byte"]))
    expect_case("endless", 4, never_compared(["ticker"]))
  })
}

test "a routine with some runs skipped, or with no runs, is no error" with scenarios {
  with_tool(() => expect_case("some_skipped"))
}

test "random runs count, as written samples do" with scenarios {
  with_tool(() => {
    ran = run_command("--steps 1", input: union)
    expect ran.exit_code == 4 and ran.stderr == never_compared(["header"])
    expect ran.stdout.ends_with("0 the same, 0 different, 66 skipped.\n")

    // The written sample is skipped, but some random indexes are in range.
    cured = run_command("", input: case_file("all_skipped.ir"))
    expect cured.exit_code == 0 and cured.stderr == ""
  })
}

test "random runs get fewer steps once one of them has run out" with scenarios {
  with_tool(() => expect_case("fewer_steps", random_samples: 4))
}

test "a call from another routine doesn't count as a run" with scenarios {
  caller = "routine caller() \{\nx = call pick(3)\nreturn x\n}\nsample caller()"
  with_tool(() => {
    ran = run_command("--samples 0", input: case_file("all_skipped.ir") + caller)
    expect ran.exit_code == 4 and ran.stderr == never_compared(["pick"])
  })
}

test "a run that differs outranks a warning, or a routine that was never compared" with scenarios {
  other = each("all_skipped.ir", "stray_callee.ir")
  scenarios.run(() => run(split_as_little), autostart: false, () => {
    ran = run_command("--samples 0", input: case_file(other) + union.utf8_lossy())
    expect ran.exit_code == 1 and ran.stderr == "scalars: a rewrite differs from its original\n"
  })
}

// The file has these routines in this order, which isn't that of their names.
type Name = north | east | south

type Ending = good | bad_index | stray | endless

// A written sample, and how it ends under each order.
data Try { routine: Name, little: Ending, big: Ending }
type Tries = List<Try> where it.size <= 8

fn Try.ending(self, order: Order) -> Ending {
  if order is :little { @little } else { @big }
}

fn Try.call_text(self) -> Text { "{@routine.name}({Int(@little) + 256 * Int(@big)})" }

// The first byte of each routine's argument chooses its ending. A pointer strays in `peek`, which
// has no runs of its own.
fn file_of(tries: Tries, only_order: Order?) -> Text {
  var text = if only_order is some(order) { "order {order.name}\n" } else { "" }
  body = """
    local u 2
    local v 1
    store2 u, x
    ending = load1 u
    i = ending == {Int(Ending.bad_index)}
    y = load1 v[i of 1 by 1]
    i = ending == {Int(Ending.stray)}
    p = addr v, 1
    call peek(p, i)
    i = ending == {Int(Ending.endless)}
    top:
    if i goto top
    return y
    """

  text.add("routine peek(p, i) \{\np = p + i\ny = load1 [p]\nreturn\n}\n")
  for routine in Name.all { text.add("routine {routine.name}(x) \{\n{body}\n}\n") }
  for one in tries { text.add("sample {one.call_text()}\n") }
  text
}

test "just the routines that strayed or were never compared are named, in the file's order" (
  tries: Tries,
  printed: Order,
  is_only_order: Bool,
) with scenarios {
  tried = [printed, printed.opposite()].filter(order => order == printed or not is_only_order)
  var warnings = "", uncompared = List<Str>()
  for routine in Name.all {
    own = tries.filter(one => one.routine == routine)
    strays = tried.flat_map(order => {
      own.filter(one => one.ending(order) is :stray).map(one => "{order.name}: {one.call_text()}")
    })

    if strays.first() is some(run) { warnings.add(warning(run, "y = load1 [p]", "peek")) }
    if not own.is_empty() and tried.any(order => own.all(one => one.ending(order) is not :good)) {
      uncompared.push(routine.name)
    }
  }

  with_tool(() => {
    input = file_of(tries, if is_only_order { printed } else { none })
    ran = run_command("--samples 0 --steps 100 --order {printed.name}", input: input)
    expect ran.exit_code == if uncompared.is_empty() { 0 } else { 4 }
    expect ran.stderr == warnings + never_compared(uncompared)
  })
}

test "a warning is whole, however long it is" with scenarios {
  name = "back".repeat(1000)
  with_tool(() => {
    ran = run_command("--samples 0", input: case_file("stray_pointer.ir").replace("back", name))
    expect ran.stderr.starts_with(warning("little: stray(7)", "v = load8 [r-8]", name))
  })
}

test "a sample's results come from the routines that it calls" with scenarios {
  with_tool(() => expect_case("two_calls"))
}

test "a call may name a result variable twice, and the later result wins" with scenarios {
  with_tool(() => expect_case(each("repeated_indexes", "repeated_pointers")))
}

test "outside addresses that differ only in their high bits are different bytes" with scenarios {
  with_tool(() => expect_case("far_apart"))
}

test "an index that's written as a number and is out of range is bad input" with scenarios {
  input = "routine past_end() \{\n  local v 32\n  x = load4 v[4 of 4 by 4]\n  return x\n}\n"
  with_tool(() => {
    expect run_command("--samples 0", input: input)
      == refusal("line 3: an index must be from 0 to 3")
  })
}

test "a load or a store with a wrong width is refused for that" with scenarios {
  with_tool(() => {
    store = "routine f(x) \{\n  local a 32\n  store9 a, x\n  return x\n}\n"
    expect run_command("--samples 0", input: store)
      == refusal("line 3: `store9` isn't an access, since a width is 1 to 8 bytes")
    expect run_command("--samples 0", input: "routine f(p) \{\n  y = load16 [p]\n  return y\n}\n")
      == refusal("line 2: `load16` isn't an access, since a width is 1 to 8 bytes")
  })
}

test "a word such as `load16` is still a name" with scenarios {
  with_tool(() => expect_case("names_like_accesses"))
}

test "a record that's only reached by followed addresses leaves memory" with scenarios {
  with_tool(() => {
    expect_case("followed_loop")
    expect_case("followed_overlap", options: "--order big")
  })
}

test "an address that escapes keeps just its own bytes in memory" with scenarios {
  with_tool(() => {
    expect_case("one_field_escapes")
    expect_case("merged_addresses")
    expect_case("escaping_uses")
  })
}

test "a record whose indexes are known leaves memory" with scenarios {
  with_tool(() => expect_case("known_indexes"))
}

test "a run is skipped if a pointer strays to bytes that only a followed address covers"
    with scenarios {
  warned = warning("little: stray(7)", "v = load8 [r-8]", "back")
  with_tool(() => expect_case("stray_pointer", 4, warned + never_compared(["stray"])))
}

test "a stray pointer gets a warning, even if no comment describes its run" with scenarios {
  with_tool(() => {
    expect_case("stray_callee", 0, warning("little: f(1)", "y = load8 [p-8]", "before"))
    warned = warning("big: g(11)", "y = load8 [p-8]", "g")
    expect_case("stray_random", 0, warned, "--order big", random_samples: 3)
  })
}

// Runs a routine `f()` once under each order.
fn run_once(statements: Str) -> CommandResult {
  run_command("--samples 0", input: routine_text("f()", statements) + "sample f()")
}

test "an index that's known and out of range stays, and faults" with scenarios {
  with_tool(() => {
    ran = run_once("local v 32; i = 4; x = load4 v[i of 4 by 4]; return x")
    expect ran.exit_code == 4 and ran.stdout.contains("  i = 4\n  x = load4 v.0[i of 4 by 4]\n")
    expect ran.stdout.contains("is skipped: an index is out of range")
  })
}

test "a fault is shown at the statement as it was written" with scenarios {
  with_tool(() => {
    ran = run_once("local a 16; p = addr a, 16; q = addr a+8, 8; copy [p+1], [q-1], 8; return")
    expect ran.stdout.contains("haven't escaped at `copy [p+1], [q-1], 8` in f\n")
  })
}

test "an address still escapes in the rewrite if the store that let it out has gone"
    with scenarios {
  with_tool(() => {
    ran = run_once(
      "local a 16; local b 8; p = addr a, 8; store8 b, p; q = addr a+8, 8; x = load8 [q-8]; return x"
    )
    expect ran.stdout.contains("  p = addr a, 8\n  q = addr a+8, 8\n")
    expect ran.stdout.ends_with("# Runs: 2 the same, 0 different, 0 skipped.\n")
  })
}

test "the output is valid if a variable that's read only ever had a followed address"
    with scenarios {
  statements = each("x = p + 1; p = addr a, 8; return x", "p = addr a, 8; return 1; return p")
  with_tool(() => {
    ran = run_once("local a 8; {statements}")
    expect ran.exit_code == 0 and ran.stdout.contains("unused\n  p = 0\n")
    expect run_command("", input: ran.stdout).exit_code == 0
  })
}

test "README's example of followed addresses" with scenarios {
  expected = """
    routine fields(x) \{
      # a: 0..8 unused | 8..16 | 16..24 in memory (its address escapes)
      local a.16 8 at 16
      a.8 = x
      i = 1
      y = a.8
      p = addr a.16, 8
      call show(p)
      return y
    }
    """

  with_tool(() => {
    expect run_command("", input: fields).stdout.contains(expected)
  })
}

test "a null check or a self-copy check keeps no record in memory" with scenarios {
  with_tool(() => {
    expect_case("null_check")
    expect_case("self_copy_check")
    expect_case("settled_answers", options: "--order big")
  })
}

test "a branch on a known address keeps no record in memory, unless that escapes anyway"
    with scenarios {
  with_tool(() => {
    expect_case("settled_branch")
    expect_case("settled_and_escaped")
  })
}

test "output with settled tests is valid input, and is judged afresh" with scenarios {
  with_tool(() => {
    first =
      run_once("local a 8; p = addr a, 8; x = p != 0; if p goto end; return p; end:; return x")
    expect first.stdout.contains("  p = addr a, 8\n  x = 1\n  goto end\n  return p\n")

    second = run_command("", input: first.stdout)
    expect second.exit_code == 0
      and second.stdout.contains("unused\n  p = 0\n  x = 1\n  goto end\n")
  })
}

test "a test that isn't settled stays, and its addresses escape" with scenarios {
  with_tool(() => expect_case("unsettled_tests"))
}

// `f(n)` makes `n` nested calls, and says whether `q` is 0 in the innermost.
fn null_at(depth: Int, check: Str) -> Text {
  """
    routine f(n) \{
    local a 8
    p = addr a, 8
    q = p - {0x7000_0000_0000 + (depth << 32)}
    {check}
    if n goto deeper
    return is_null
    deeper:
    n = n - 1
    is_null = call f(n)
    return is_null
    }
    sample f({depth})
    sample f({depth ^ 1})
    """
}

test "a null check still finds an address that wraps to 0, at any depth of calls" with scenarios {
  depth = each(0, 1, 4095)
  check = each("is_null = q == 0", "if q goto checked\nis_null = 1\nchecked:")
  with_tool(() => {
    ran = run_command("--samples 0", input: null_at(depth, check))
    expect ran.stdout.contains("f({depth}) returns 1 and")
      and ran.stdout.contains("f({depth ^ 1}) returns 0 and")
    expect ran.stdout.ends_with("# Runs: 4 the same, 0 different, 0 skipped.\n")
  })
}

test "README's example of settled tests" with scenarios {
  expected = """
    routine checked(x) \{
      # a: 0..8
      # b: 0..8
      goto ok
      return -1
    ok:
      a.0 = x
      same = 0
      if same goto done
      b.0 = a.0
    done:
      y = b.0
      return y
    }
    """

  with_tool(() => {
    expect run_command("", input: checked).stdout.contains(expected)
  })
}
