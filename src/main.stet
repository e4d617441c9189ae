import cli
import io
import system
import ./byte_order { Order }
import ./parser
import ./plan
import ./printer
import ./rewrite

// Breaks each routine's local records into variables.
data Options {
  file: cli.File?,
  order: Order?,           // the byte order to print for (default: the file's, or little)
  limit: plan.Limit = 64,  // the most pieces in a block, and bytes in an uncut stretch, to split
}

Options is cli.Cli { file as "FILE", order as "--order" }

const exit_bad_input: u8 = 2
const exit_output_lost: u8 = 3

fn report_error(exit_code: u8, message: Str) -> u8 {
  io.report(exit_code, "scalars: {system.unquoted_line(message)}")
}

fn main() -> u8 {
  options = cli.read<Options>("scalars") catch e { return cli.report(e) }
  input = io.reader_or_stdin(options.file?.path()).read_all() catch e {
    return report_error(exit_bad_input, "{e}")
  }

  text = input.utf8() else return report_error(exit_bad_input, "the input isn't UTF-8")
  program = parser.parse(text) catch e {
    return report_error(exit_bad_input, "line {e.line}: {e.message}")
  }

  order = options.order else program.order else Order.little
  if program.order is some(required) and required != order {
    return report_error(exit_bad_input, "the input is only for {required.name}-endian machines")
  }

  out = printer.program_text(rewrite.split_records(program, order, options.limit))
  io.with_stdout(add => add(out)) catch e {
    return report_error(exit_output_lost, "the output is incomplete: {e.text()}")
  }

  0
}
