import cli
import io
import system
import ./byte_order { Order }
import ./comparison { Comparison, has_compared_each_routine }
import ./following/follow { Followed }
import ./ir { Program }
import ./parser
import ./plan
import ./printer
import ./rewrite
import ./schedule { Settings }
import ./verdicts

// Breaks each routine's local records into variables, prints the rewritten routines, and compares
// them with the originals. With no FILE, it reads standard input.
data Options {
  file: cli.File?,
  order: Order?,       // the byte order to print for, if not the file's own or little
  samples: Size = 32,  // how many random inputs to try on each routine
  seed: u64 = 1,       // chooses the random inputs and the outside memory
  // skip a run whose original takes more steps than this. Once one of a routine's
  // random runs under an order has run out, its later ones under that order get a
  // twentieth of this, rounded up. Written samples always get all of it
  steps: verdicts.Steps = 1_000_000,
  limit: plan.Limit = 64,  // keep blocks with more pieces, and longer uncut stretches, in memory
}

Options is cli.Cli { file as "FILE", order as "--order" }

const exit_differs: u8 = 1
const exit_bad_input: u8 = 2
const exit_output_lost: u8 = 3
const exit_never_compared: u8 = 4

type BadInput { message: Text }

fn main() -> u8 {
  // The command never succeeds after a run that differed.
  claim if result == 0 { verdicts.Pair.run never returned :differs(_) }

  // Nor does it if a routine was run under an order, and never compared under it.
  claim if result == 0 { has_compared_each_routine() }

  run(rewrite.split_followed)
}

// The rewrite is a parameter so that tests can see what the command does with a wrong one.
fn run(split: fn(Followed, Order, plan.Limit) -> Program) -> u8 {
  options = cli.read<Options>("scalars") catch e { return cli.report(e) }
  (program, order) = read_input(options) catch e { return report_error(exit_bad_input, e.message) }

  var comparison = Comparison()
  rewritten = rewrite_and_compare(program, order, options, split, edit comparison)
  if program.marked.order is none {
    _ = rewrite_and_compare(program, order.opposite(), options, split, edit comparison)
  }

  print_output(rewritten, comparison) catch e {
    return report_error(exit_output_lost, "the output is incomplete: {e.text()}")
  }

  conclude(program.marked, comparison)
}

// Returns the program, and the byte order to print its rewrite for.
fn read_input(options: Options) -> (Followed, Order) fails BadInput {
  input = io.reader_or_stdin(options.file?.path()).read_all() catch e {
    fail BadInput { message: "{e}" }
  }

  text = input.utf8() else fail BadInput { message: "the input isn't UTF-8" }
  parsed = parser.parse(text) catch e { fail BadInput { message: "line {e.line}: {e.message}" } }
  order = options.order else parsed.order else Order.little
  if parsed.order is some(required) and required != order {
    fail BadInput { message: "the input is only for {required.name}-endian machines" }
  }

  (Followed.of(parsed), order)
}

// Returns the rewrite as text. That text is what's compared, so a slip in printing would show too.
fn rewrite_and_compare(
  program: Followed,
  order: Order,
  options: Options,
  split: fn(Followed, Order, plan.Limit) -> Program,
  edit comparison: Comparison,
) -> Text {
  claim comparison.total.differing >= old comparison.total.differing
  claim comparison.total.differing > old comparison.total.differing
    or verdicts.Pair.run never returned :differs(_)
  claim if comparison.never_compared.is_empty() {
    (old comparison.never_compared).is_empty() and has_compared_each_routine()
  }

  text = printer.program_text(split(program, order, options.limit))

  // Nothing in the rewrite is marked as followed. Each `addr` there escaped in the original, and
  // has to here too, even if the use that let it out has gone.
  rewritten = parser.parse(text) catch e { panic("the rewrite can't be read back: {e.message}") }
  settings = Settings {
    random_samples: options.samples,
    seed: options.seed,
    max_steps: options.steps,
  }

  comparison.try_program(program.marked, rewritten, order, settings)
  text
}

fn print_output(rewritten: Str, comparison: Comparison) {
  io.with_stdout(add => {
    add(rewritten)
    add("\n{comparison.text()}")
  })
}

// Says on standard error what the comparison found wrong, and returns the exit code.
fn conclude(program: Program, comparison: Comparison) -> u8 {
  if comparison.total.differing > 0 {
    return report_error(exit_differs, "a rewrite differs from its original")
  }

  warn_of_strays(program, comparison)
  name_never_compared(program, comparison)
  if comparison.never_compared.is_empty() { 0 } else { exit_never_compared }
}

fn warn_of_strays(program: Program, comparison: Comparison) {
  for name, _ in program.routines {
    if comparison.first_strays.get(name) is some(stray) {
      io.print_error("scalars: warning: {stray}")
    }
  }
}

fn name_never_compared(program: Program, comparison: Comparison) {
  reason = "every run under one byte order or both was skipped"
  for name, _ in program.routines {
    if comparison.never_compared.has(name) {
      log_error("{name} was never compared, since {reason}")
    }
  }
}

fn report_error(exit_code: u8, message: Str) -> u8 {
  log_error(message)
  exit_code
}

fn log_error(message: Str) { Log.line("scalars: {system.unquoted_line(message)}") }
