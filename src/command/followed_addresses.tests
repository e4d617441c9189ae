// What becomes of addresses that are followed, and of indexes that are known.
import server/scenarios { run_command }
import ../main { expect_case, readme, run_once, with_tool }

const fields: [u8] = embed "../../examples/fields.ir"

test "a record that's only reached by followed addresses leaves memory" with scenarios {
  with_tool(() => {
    expect_case("followed_loop")
    expect_case("followed_overlap", options: "--order big")
  })
}

test "an address that escapes keeps just its own bytes in memory" with scenarios {
  with_tool(() => {
    expect_case("one_field_escapes")
    expect_case("merged_addresses")
    expect_case("escaping_uses")
  })
}

test "a record whose indexes are known leaves memory" with scenarios {
  with_tool(() => expect_case("known_indexes"))
}

test "an index that's known and out of range stays, and faults" with scenarios {
  with_tool(() => {
    ran = run_once("local v 32; i = 4; x = load4 v[i of 4 by 4]; return x")
    expect ran.exit_code == 4 and ran.stdout.contains("  i = 4\n  x = load4 v.0[i of 4 by 4]\n")
    expect ran.stdout.contains("is skipped: an index is out of range")
  })
}

test "an address still escapes in the rewrite if the store that let it out has gone"
    with scenarios {
  with_tool(() => {
    ran = run_once(
      "local a 16; local b 8; p = addr a, 8; store8 b, p; q = addr a+8, 8; x = load8 [q-8]; return x"
    )
    expect ran.stdout.contains("  p = addr a, 8\n  q = addr a+8, 8\n")
    expect ran.stdout.ends_with("# Runs: 2 the same, 0 different, 0 skipped.\n")
  })
}

test "the output is valid if a variable that's read only ever had a followed address"
    with scenarios {
  statements = each("x = p + 1; p = addr a, 8; return x", "p = addr a, 8; return 1; return p")
  with_tool(() => {
    ran = run_once("local a 8; {statements}")
    expect ran.exit_code == 0 and ran.stdout.contains("unused\n  p = 0\n")
    expect run_command("", input: ran.stdout).exit_code == 0
  })
}

test "a read that no path reaches is no escape, and its variable is set to 0" with scenarios {
  with_tool(() => expect_case("unreached_read"))
}

test "README's example of followed addresses" with scenarios {
  expected = """
    routine fields(x) \{
      # a: 0..8 unused | 8..16 | 16..24 in memory (its address escapes)
      local a.16 8 at 16
      a.8 = x
      i = 1
      y = a.8
      p = addr a.16, 8
      call show(p)
      return y
    }
    """

  expect readme.contains(fields) and readme.contains(expected)
  with_tool(() => {
    expect run_command("", input: fields).stdout.contains(expected)
  })
}
