// The exit codes for a run that differs, and for a routine that was never compared.
import server/scenarios { run_command }
import ../main { case_file, expect_case, never_compared, union, with_tool, with_wrong_rewrite }

test "one run that differs is an error, whichever order is printed" with scenarios {
  order = each("little", "big")
  with_wrong_rewrite(() => {
    ran = run_command("--samples 0 --order {order}", input: union)
    expect ran.exit_code == 1 and ran.stderr == "scalars: a rewrite differs from its original\n"
    expect ran.stdout.contains(
      "# big: header(17, 0x223344, 4096) DIFFERS: it returned 0x11223344, and now 0x22334411\n"
    )
    expect ran.stdout.ends_with("# Runs: 1 the same, 1 different, 0 skipped.\n")
  })
}

test "a routine that was never compared is an error, and is still printed" with scenarios {
  with_tool(() => {
    expect_case("all_skipped", 4, never_compared(["pick"]))
    expect_case("one_routine_skipped", 4, never_compared(["pick"]))
    expect_case("one_order_skipped", 4, never_compared(["first_byte"]))
    expect_case("endless", 4, never_compared(["ticker"]))
  })
}

test "a routine with some runs skipped, or with no runs, is no error" with scenarios {
  with_tool(() => expect_case("some_skipped"))
}

test "random runs count, as written samples do" with scenarios {
  with_tool(() => {
    ran = run_command("--steps 1", input: union)
    expect ran.exit_code == 4 and ran.stderr == never_compared(["header"])
    expect ran.stdout.ends_with("0 the same, 0 different, 66 skipped.\n")

    // The written sample is skipped, but some random indexes are in range.
    cured = run_command("", input: case_file("all_skipped.ir"))
    expect cured.exit_code == 0 and cured.stderr == ""
  })
}

test "a call from another routine doesn't count as a run" with scenarios {
  caller = "routine caller() \{\nx = call pick(3)\nreturn x\n}\nsample caller()"
  with_tool(() => {
    ran = run_command("--samples 0", input: case_file("all_skipped.ir") + caller)
    expect ran.exit_code == 4 and ran.stderr == never_compared(["pick"])
  })
}

test "a run that differs outranks a warning, or a routine that was never compared" with scenarios {
  other = each("all_skipped.ir", "stray_callee.ir")
  with_wrong_rewrite(() => {
    ran = run_command("--samples 0", input: case_file(other) + union.utf8_lossy())
    expect ran.exit_code == 1 and ran.stderr == "scalars: a rewrite differs from its original\n"
  })
}
