// What the tests in command/ share. They run the real main on a simulated machine, and have a file
// for each subject.
import server/scenarios { CommandResult, run_command }
import ./snippets { routine_text }

pub const union: [u8] = embed "../examples/union.ir"
pub const readme: [u8] = embed "../README.md"
const cases = embed "../test/cases/"

pub fn with_tool(scene: fn()) { scenarios.run(main, autostart: false, scene) }

pub fn with_wrong_rewrite(scene: fn()) {
  scenarios.run(() => run(split_as_little), autostart: false, scene)
}

// This is right for little-endian machines, and wrong for a union on a big-endian one.
fn split_as_little(program: Followed, order: Order, limit: plan.Limit) -> Program {
  Program { ..rewrite.split_followed(program, :little, limit), order }
}

pub fn case_file(name: Str) -> Text {
  found = cases.first_where(file => file.0 == name) else panic("there's no such case")
  found.1.utf8_lossy()
}

// Runs NAME.ir in test/cases/ on its written samples, and expects it to print NAME.out.
pub fn expect_case(
  name: Str,
  exit_code: Int = 0,
  stderr: Str = "",
  options: Str = "",
  random_samples: Int = 0,
  steps: Int = 1000,
) {
  expect run_command(
    "--samples {random_samples} --steps {steps} {options}",
    input: case_file("{name}.ir"),
  ) == CommandResult { exit_code, stdout: case_file("{name}.out"), stderr }
}

// Runs a routine `f()` once under each order.
pub fn run_once(statements: Str) -> CommandResult {
  run_command("--samples 0", input: routine_text("f()", statements) + "sample f()")
}

// What standard error says of these routines.
pub fn never_compared(names: [Str]) -> Text {
  reason = "since every run under one byte order or both was skipped"
  names.map(name => "scalars: {name} was never compared, {reason}\n").join("")
}
