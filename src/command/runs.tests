// How the command runs samples, and what it says of them.
import server/scenarios
import ../main { expect_case, run_once, with_tool }

test "a sample's results come from the routines that it calls" with scenarios {
  with_tool(() => expect_case("two_calls"))
}

test "a call may name a result variable twice, and the later result wins" with scenarios {
  with_tool(() => expect_case(each("repeated_indexes", "repeated_pointers")))
}

test "outside addresses that differ only in their high bits are different bytes" with scenarios {
  with_tool(() => expect_case("far_apart"))
}

test "calls nest up to 4,096 deep, and a run that goes deeper is skipped" with scenarios {
  with_tool(() => expect_case("deepest_call", steps: 1_000_000))
}

test "random runs get fewer steps once one of them has run out" with scenarios {
  with_tool(() => expect_case("fewer_steps", random_samples: 4))
}

test "a fault is shown at the statement as it was written" with scenarios {
  with_tool(() => {
    ran = run_once("local a 16; p = addr a, 16; q = addr a+8, 8; copy [p+1], [q-1], 8; return")
    expect ran.stdout.contains("haven't escaped at `copy [p+1], [q-1], 8` in f\n")
  })
}
