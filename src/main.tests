// These tests run the real main on a simulated machine.
import server/scenarios { CommandResult, run_command, write_file }

const union: [u8] = embed "../examples/union.ir"
const union_output: [u8] = embed "../examples/union.out"
const tour: [u8] = embed "../examples/tour.ir"

fn with_tool(scene: fn()) { scenarios.run(main, autostart: false, scene) }

fn refusal(message: Str) -> CommandResult {
  CommandResult { exit_code: 2, stderr: "scalars: {message}\n" }
}

test "the routines are printed, and then the comparison" with scenarios {
  with_tool(() => {
    write_file("union.ir", union)
    expect run_command("union.ir") == CommandResult { stdout: union_output.utf8_lossy() }
  })
}

test "the output can be read again, and is then compared under its own order alone" with scenarios {
  with_tool(() => {
    write_file("tour.ir", tour)
    first = run_command("tour.ir --order big --samples 2")
    expect first.stdout.starts_with("order big\n")
    expect first.stdout.ends_with("# Runs: 20 the same, 0 different, 0 skipped.\n")

    second = run_command("--samples 2", input: first.stdout)
    expect second.stdout.starts_with("order big\n") and not second.stdout.contains("little")
    expect second.stdout.ends_with("# Runs: 10 the same, 0 different, 0 skipped.\n")
  })
}

test "the options reach the plan and the runs" with scenarios {
  with_tool(() => {
    write_file(
      "in",
      "routine f(p) \{\nlocal a 9\nx = load8 [p]\ncopy [p], a, 9\nreturn x\n}\nsample f(0)",
    )
    plain = run_command("in").stdout
    expect plain.contains("# a: 0..8 | 8..9\n")
    expect run_command("in --limit 8").stdout
      .contains("# a: 0..9 in memory (it only moves in bulk)\n")
    expect run_command("in --steps 2").stdout.ends_with("0 the same, 0 different, 66 skipped.\n")
    expect run_command("in --seed 2").stdout != plain
  })
}

test "input that can't be used is refused" with scenarios {
  with_tool(() => {
    expect run_command("x") == refusal("\"x\": no such file or folder")
    expect run_command("", input: "\nroutine")
      == refusal("line 2: expected a name at the end of the line")
    expect run_command("--order big", input: "order little")
      == refusal("the input is only for little-endian machines")
    write_file("binary", [u8(0xff)])
    expect run_command("binary") == refusal("the input isn't UTF-8")
  })
}

// This is right for little-endian machines, and wrong for a union on a big-endian one.
fn split_as_little(program: Program, order: Order, limit: plan.Limit) -> Program {
  Program { ..rewrite.split_records(program, :little, limit), order }
}

test "one run that differs is an error, whichever order is printed" with scenarios {
  order = each("little", "big")
  scenarios.run(() => run(split_as_little), autostart: false, () => {
    ran = run_command("--samples 0 --order {order}", input: union)
    expect ran.exit_code == 1 and ran.stderr == "scalars: a rewrite differs from its original\n"
    expect ran.stdout.contains(
      "# big: header(17, 0x223344, 4096) DIFFERS: it returned 0x11223344, and now 0x22334411\n"
    )
    expect ran.stdout.ends_with("# Runs: 1 the same, 1 different, 0 skipped.\n")
  })
}

test "skipped runs aren't an error" with scenarios {
  with_tool(() => {
    ran = run_command("--steps 1", input: union)
    expect ran.exit_code == 0 and ran.stdout.ends_with("0 the same, 0 different, 66 skipped.\n")
  })
}
