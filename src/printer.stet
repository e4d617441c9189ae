// Writes routines as text that the parser reads back.
import ./ir { Instruction, Operand, Place, Routine }

// Small numbers are decimal, with a sign. The rest are more likely bits or addresses, so they're
// hex.
fn add_number(edit out: Text, number: u64) {
  signed = Int.wrap(number)
  if -4096 <= signed <= 4096 { out.add_int(signed) } else { out.add("0x{number.hex(1)}") }
}

pub fn numbers_text(numbers: [u64]) -> Text {
  var out = ""
  for position, number in numbers {
    if position > 0 { out.add(", ") }
    add_number(edit out, number)
  }

  out
}

pub fn sample_text(sample: ir.Sample) -> Text {
  "{sample.routine}({numbers_text(sample.arguments)})"
}

pub fn program_text(program: ir.Program) -> Text {
  var out = ""
  if program.order is some(order) { out.add("order {order.name}\n") }
  for _, routine in program.routines {
    if not out.is_empty() { out.push('\n') }
    add_routine(edit out, routine)
  }

  if not program.samples.is_empty() { out.push('\n') }
  for sample in program.samples { out.add("sample {sample_text(sample)}\n") }
  out
}

fn add_routine(edit out: Text, routine: Routine) {
  out.add("routine {routine.name}({routine.variables[..routine.parameter_count].join(", ")}) \{\n")
  for comment in routine.comments { out.add("  # {comment}\n") }

  var previous_end: Int? = none
  for record in routine.records {
    out.add("  local {record.name} {record.size}")
    if record.start != ir.default_start(previous_end) { out.add(" at {record.start}") }
    out.push('\n')
    previous_end = record.end()
  }

  for instruction in routine.body {
    if instruction is not :label(_) { out.add("  ") }
    add_instruction(edit out, routine, instruction)
    out.push('\n')
  }

  out.add("}\n")
}

pub fn add_instruction(edit out: Text, routine: Routine, instruction: Instruction) {
  names = routine.variables
  match instruction {
    :move(to, from) => {
      out.add("{names[to]} = ")
      add_operand(edit out, routine, from)
    }
    :compute(to, left, operator, right) => {
      out.add("{names[to]} = ")
      add_operand(edit out, routine, left)
      out.add(" {operator.symbol} ")
      add_operand(edit out, routine, right)
    }
    :load(to, from, width) => {
      out.add("{names[to]} = load{width} ")
      add_place(edit out, routine, from)
    }
    :store(to, from, width) => {
      out.add("store{width} ")
      add_place(edit out, routine, to)
      out.add(", ")
      add_operand(edit out, routine, from)
    }
    :copy_block(to, from, size) => {
      out.add("copy ")
      add_place(edit out, routine, to)
      out.add(", ")
      add_place(edit out, routine, from)
      out.add(", {size}")
    }
    :fill(to, byte, size) => {
      out.add("fill ")
      add_place(edit out, routine, to)
      out.add(", {byte}, {size}")
    }
    :address(to, offset, size) | :followed_address(to, offset, size) => {
      out.add("{names[to]} = addr ")
      add_local(edit out, routine, offset)
      out.add(", {size}")
    }
    :label(label) => out.add("{routine.labels[label]}:")
    :jump(to) => out.add("goto {routine.labels[to]}")
    :jump_if(condition, to) => {
      out.add("if ")
      add_operand(edit out, routine, condition)
      out.add(" goto {routine.labels[to]}")
    }
    :call(results, callee, arguments) => {
      if not results.is_empty() { out.add("{results.map(to => names[to]).join(", ")} = ") }
      out.add("call {callee}(")
      add_operands(edit out, routine, arguments)
      out.push(')')
    }
    :leave(results) => {
      out.add(if results.is_empty() { "return" } else { "return " })
      add_operands(edit out, routine, results)
    }
    :left_out => {}
  }
}

fn add_operand(edit out: Text, routine: Routine, operand: Operand) {
  match operand {
    :variable(variable) => out.add(routine.variables[variable])
    :constant(number) => add_number(edit out, number)
  }
}

fn add_operands(edit out: Text, routine: Routine, operands: [Operand]) {
  for position, operand in operands {
    if position > 0 { out.add(", ") }
    add_operand(edit out, routine, operand)
  }
}

fn add_local(edit out: Text, routine: Routine, offset: Int) {
  record = routine.record_at(offset)
  out.add(record.name)
  if offset > record.start { out.add("+{offset - record.start}") }
}

fn add_place(edit out: Text, routine: Routine, place: Place) {
  match place {
    :local(offset) => add_local(edit out, routine, offset)
    :indexed(offset, index) => {
      add_local(edit out, routine, offset)
      out.add("[{routine.variables[index.variable]} of {index.count} by {index.stride}]")
    }
    :pointer(base, offset) | :followed(base, offset) => {
      out.add("[{routine.variables[base]}")
      if offset != 0 {
        out.add("{if Int.wrap(offset) < 0 { "" } else { "+" }}{Int.wrap(offset)}")
      }

      out.push(']')
    }
  }
}
