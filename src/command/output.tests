// What the command prints, and how its options change that.
import server/scenarios { CommandResult, run_command, write_file }
import ../main { expect_case, readme, union, with_tool }

const union_output: [u8] = embed "../../examples/union.out"
const tour: [u8] = embed "../../examples/tour.ir"

test "the routines are printed, and then the comparison" with scenarios {
  with_tool(() => {
    write_file("union.ir", union)
    expect run_command("union.ir") == CommandResult { stdout: union_output.utf8_lossy() }
  })
}

test "README shows that input and its output in full" {
  expect readme.contains(union) and readme.contains(union_output)
}

test "the output can be read again, and is then compared under its own order alone" with scenarios {
  with_tool(() => {
    write_file("tour.ir", tour)
    first = run_command("tour.ir --order big --samples 2")
    expect first.stdout.starts_with("order big\n")
    expect first.stdout.ends_with("# Runs: 20 the same, 0 different, 0 skipped.\n")

    second = run_command("--samples 2", input: first.stdout)
    expect second.stdout.starts_with("order big\n") and not second.stdout.contains("little")
    expect second.stdout.ends_with("# Runs: 10 the same, 0 different, 0 skipped.\n")
  })
}

test "the options reach the plan and the runs" with scenarios {
  with_tool(() => {
    write_file(
      "in",
      "routine f(p) \{\nlocal a 9\nx = load8 [p]\ncopy [p], a, 9\nreturn x\n}\nsample f(0)",
    )
    usual = run_command("in").stdout
    expect usual.contains("# a: 0..8 | 8..9\n")
    expect run_command("in --limit 8").stdout
      .contains("# a: 0..9 in memory (it only moves in bulk)\n")
    expect run_command("in --steps 2").stdout.ends_with("0 the same, 0 different, 66 skipped.\n")
    expect run_command("in --seed 2").stdout != usual
  })
}

test "a file with an order is rewritten and compared under that order alone" with scenarios {
  with_tool(() => expect_case("union_big"))
}

test "a record's comment says why each part stays in memory" with scenarios {
  with_tool(() => {
    expect_case("bulk_stretch", options: "--limit 8")
    expect_case("crowded_block", options: "--limit 8")
    expect_case("indexed_overlap")
  })
}

test "a piece gets another name if its own is taken" with scenarios {
  with_tool(() => expect_case("taken_name"))
}
