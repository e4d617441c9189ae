// What the command refuses as input.
import server/scenarios { CommandResult, run_command, write_file }
import ../main { expect_case, with_tool }

fn refusal(message: Str) -> CommandResult {
  CommandResult { exit_code: 2, stderr: "scalars: {message}\n" }
}

test "input that can't be used is refused" with scenarios {
  with_tool(() => {
    expect run_command("x") == refusal("\"x\": no such file or folder")
    expect run_command("", input: "\nroutine")
      == refusal("line 2: expected a name at the end of the line")
    expect run_command("--order big", input: "order little")
      == refusal("the input is only for little-endian machines")
    expect run_command("--order little", input: "order big\nroutine f() \{\n  return\n}\n")
      == refusal("the input is only for big-endian machines")
    write_file("binary", [u8(0xff)])
    expect run_command("binary") == refusal("the input isn't UTF-8")
  })
}

test "an index that's written as a number and is out of range is bad input" with scenarios {
  input = "routine past_end() \{\n  local v 32\n  x = load4 v[4 of 4 by 4]\n  return x\n}\n"
  with_tool(() => {
    expect run_command("--samples 0", input: input)
      == refusal("line 3: an index must be from 0 to 3")
  })
}

test "a load or a store with a wrong width is refused for that" with scenarios {
  with_tool(() => {
    store = "routine f(x) \{\n  local a 32\n  store9 a, x\n  return x\n}\n"
    expect run_command("--samples 0", input: store)
      == refusal("line 3: `store9` isn't an access, since a width is 1 to 8 bytes")
    expect run_command("--samples 0", input: "routine f(p) \{\n  y = load16 [p]\n  return y\n}\n")
      == refusal("line 2: `load16` isn't an access, since a width is 1 to 8 bytes")
  })
}

test "a word such as `load16` is still a name" with scenarios {
  with_tool(() => expect_case("names_like_accesses"))
}
