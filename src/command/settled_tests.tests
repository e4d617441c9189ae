// What becomes of null checks, self-copy checks and branches on known addresses.
import server/scenarios { run_command }
import ../main { expect_case, readme, run_once, with_tool }

const checked: [u8] = embed "../../examples/checked.ir"

test "a null check or a self-copy check keeps no record in memory" with scenarios {
  with_tool(() => {
    expect_case("null_check")
    expect_case("self_copy_check")
    expect_case("settled_answers", options: "--order big")
  })
}

test "a branch on a known address keeps no record in memory, unless that escapes anyway"
    with scenarios {
  with_tool(() => {
    expect_case("settled_branch")
    expect_case("settled_and_escaped")
  })
}

test "output with settled tests is valid input, and is judged afresh" with scenarios {
  with_tool(() => {
    first =
      run_once("local a 8; p = addr a, 8; x = p != 0; if p goto end; return p; end:; return x")
    expect first.stdout.contains("  p = addr a, 8\n  x = 1\n  goto end\n  return p\n")

    second = run_command("", input: first.stdout)
    expect second.exit_code == 0
      and second.stdout.contains("unused\n  p = 0\n  x = 1\n  goto end\n")
  })
}

test "a test that isn't settled stays, and its addresses escape" with scenarios {
  with_tool(() => expect_case("unsettled_tests"))
}

// `f(n)` makes `n` nested calls, and says whether `q` is 0 in the innermost.
fn null_at(depth: Int, check: Str) -> Text {
  """
    routine f(n) \{
    local a 8
    p = addr a, 8
    q = p - {0x7000_0000_0000 + (depth << 32)}
    {check}
    if n goto deeper
    return is_null
    deeper:
    n = n - 1
    is_null = call f(n)
    return is_null
    }
    sample f({depth})
    sample f({depth ^ 1})
    """
}

test "a null check still finds an address that wraps to 0, at any depth of calls" with scenarios {
  depth = each(0, 1, 4095)
  check = each("is_null = q == 0", "if q goto checked\nis_null = 1\nchecked:")
  with_tool(() => {
    ran = run_command("--samples 0", input: null_at(depth, check))
    expect ran.stdout.contains("f({depth}) returns 1 and")
      and ran.stdout.contains("f({depth ^ 1}) returns 0 and")
    expect ran.stdout.ends_with("# Runs: 4 the same, 0 different, 0 skipped.\n")
  })
}

test "README's example of settled tests" with scenarios {
  expected = """
    routine checked(x) \{
      # a: 0..8
      # b: 0..8
      goto ok
      return -1
    ok:
      a.0 = x
      same = 0
      if same goto done
      b.0 = a.0
    done:
      y = b.0
      return y
    }
    """

  expect readme.contains(checked) and readme.contains(expected)
  with_tool(() => {
    expect run_command("", input: checked).stdout.contains(expected)
  })
}
