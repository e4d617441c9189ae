// Runs routines, and counts the memory that they move.
//
// Each call has 4 GiB of addresses for its frame, wherever its records lie in that. So a byte has
// the same address before and after a rewrite, and routines may compare, return or store pointers.
import ./byte_order { Order }
import ./ir { Instruction, Offset, Operand, Operator, Place, Program, Routine, Sample }
import ./outside { Outside, WriteLog }
import ./spans { Span, SpanSet }

const max_depth = 4096
const stack_base: u64 = 0x7000_0000_0000
const stack_end: u64 = stack_base + max_depth * ir.max_frame_size

pub table Reason | text: Str {
  bad_index      | "an index is out of range"
  stray_pointer  | "a pointer reaches local bytes that haven't escaped"
  too_deep       | "calls nest more than 4096 deep"
  out_of_steps   | "it ran out of steps"
}

// Why a run ended early, and at which instruction.
pub data Stop { reason: Reason, routine: Text, position: Size }

// Bytes that were read or written. A block takes one access for every 8 bytes, or part of that.
pub data Traffic { local_bytes: Int = 0, outside_bytes: Int = 0, accesses: Int = 0 }

pub data Outcome { results: List<u64>, writes: WriteLog, traffic: Traffic, steps: Int }

// What's worked out once for each routine.
data Layout {
  frame_size: Offset,
  label_positions: List<Size>,
  callees: Map<Size, Size>,  // The position of each call has the number of its routine.
  escaped: SpanSet,
}

pub type Machine { pub readonly program: read Program, layouts: List<Layout> }

// A call in progress, and where its bytes and variables start in the run's lists.
data Frame { routine: Size, first_byte: Size, first_variable: Size }

type Location = in_stack(Size) | in_outside(u64)

type Run {
  order: Order,
  steps_left: Int,
  outside: Outside,
  frames: List<Frame> = [],
  stack: List<u8> = [],
  variables: List<u64> = [],
  traffic: Traffic = Traffic {},
}
  claim @frames.size <= max_depth

pub fn Machine.new(program: Program) -> Machine {
  Machine { program, layouts: program.routines.map((_, routine) => layout_of(routine, program)) }
}

fn routine_number(program: Program, name: Str) -> Size {
  program.routines.position(name) else panic("the parser checks every call")
}

fn layout_of(routine: Routine, program: Program) -> Layout {
  var label_positions = List<Size>.filled(routine.labels.size, 0), escaped = List<Span>()
  var callees = Map<Size, Size>()
  for position, instruction in routine.body {
    if instruction is :label(label) { label_positions[label] = position }
    if instruction is :call(_, name, _) { callees[position] = routine_number(program, name) }
    if instruction is :address(_, offset, size) { escaped.push(Span(offset, size)) }
  }

  frame_size = routine.records.last().map(record => record.end()) else 0
  Layout { frame_size, label_positions, callees, escaped: SpanSet.of(escaped) }
}

// `seed` chooses what's in the outside memory. An instruction takes one step, and so does every 8
// bytes of a block or a frame, and every 8 variables or results of a call. So `max_steps` limits
// both the time and the memory of a run.
pub fn Machine.run(self, sample: Sample, order: Order, seed: u64, max_steps: Int) -> Outcome
    fails Stop {
  var run = Run { order, steps_left: max_steps, outside: Outside(seed) }
  number = routine_number(@program, sample.routine)
  results = run.call(self, number, sample.arguments) catch Reason(reason) {
    fail Stop { reason, routine: sample.routine, position: 0 }
  }

  Outcome {
    results,
    writes: run.outside.log,
    traffic: run.traffic,
    steps: max_steps - run.steps_left,
  }
}

fn Run.spend(edit self, steps: Int) {
  if steps > @steps_left { fail Reason.out_of_steps }
  @steps_left -= steps
}

// Fails with a Reason if the call can't start, and with a Stop once it has.
fn Run.call(edit self, machine: Machine, number: Size, arguments: [u64]) -> List<u64>
    fails Reason | Stop {
  routine = machine.program.routines.value_at(number)
  layout = machine.layouts[number]
  if @frames.size == max_depth { fail Reason.too_deep }
  @spend((layout.frame_size + routine.variables.size) / 8)

  frame = Frame { routine: number, first_byte: @stack.size, first_variable: @variables.size }
  @frames.push(frame)
  @stack.grow_by(layout.frame_size, 0)
  @variables.extend(arguments)
  @variables.grow_by(routine.variables.size - arguments.size, 0)

  var position: Size = 0
  loop {
    instruction = routine.body[position]
    target = @execute(machine, frame, position, instruction) catch Reason(reason) {
      fail Stop { reason, routine: routine.name, position }
    }

    if instruction is :leave(operands) {
      results = operands.map(operand => @value(frame, operand))
      @frames.pop()
      @stack.truncate(frame.first_byte)
      @variables.truncate(frame.first_variable)
      return results
    }

    position = if target is some(label) { layout.label_positions[label] } else { position + 1 }
  }
}

// Returns the label to jump to, if there's one.
inline fn Run.execute(
  edit self,
  machine: Machine,
  frame: Frame,
  position: Size,
  instruction: Instruction,
) -> ir.Label? {
  @spend(1)
  match instruction {
    :move(to, from) => @set(frame, to, @value(frame, from))
    :compute(to, left, operator, right) => {
      @set(frame, to, apply(operator, @value(frame, left), @value(frame, right)))
    }
    :load(to, from, width) => {
      var bytes = [u8(0); 8]
      @read(@locate(machine, frame, from, width), edit bytes[..width])
      @set(frame, to, @order.decode(bytes, width))
    }
    :store(to, from, width) => {
      bytes = @order.encode(@value(frame, from), width)
      @write(@locate(machine, frame, to, width), bytes[..width])
    }
    :copy_block(to, from, size) => {
      @spend(size / 8)
      var bytes = List.filled(size, u8(0))
      @read(@locate(machine, frame, from, size), edit bytes)
      @write(@locate(machine, frame, to, size), bytes)
    }
    :fill(to, byte, size) => {
      @spend(size / 8)
      @write(@locate(machine, frame, to, size), List.filled(size, byte))
    }
    :address(to, offset, _) | :followed_address(to, offset, _) => {
      @set(frame, to, @frame_address() + u64(offset))
    }
    :call(results, _, arguments) => {
      callee = machine.layouts[frame.routine].callees[position]
      values = @call(machine, callee, arguments.map(operand => @value(frame, operand)))
      for i, to in results { @set(frame, to, values[i]) }
    }
    :jump(to) => return to
    :jump_if(condition, to) => if @value(frame, condition) != 0 { return to }
    :leave(results) => @spend(results.size / 8)
    :label(_) | :left_out => {}
  }

  none
}

pub fn apply(operator: Operator, left: u64, right: u64) -> u64 {
  match operator {
    :add => left +% right
    :subtract => left -% right
    :multiply => left *% right
    :bit_and => left & right
    :bit_or => left | right
    :bit_xor => left ^ right
    :shift_left => if right < 64 { left <<% Int(right) } else { 0 }
    :shift_right => if right < 64 { left >> Int(right) } else { 0 }
    :equal => u64(left == right)
    :not_equal => u64(left != right)
    :at_most => u64(left <= right)
    :less => u64(left < right)
  }
}

fn Run.value(self, frame: Frame, operand: Operand) -> u64 {
  match operand {
    :variable(variable) => @variables[frame.first_variable + variable]
    :constant(number) => number
  }
}

fn Run.set(edit self, frame: Frame, variable: ir.Variable, value: u64) {
  @variables[frame.first_variable + variable] = value
}

// Whether a call's frame may start at this address.
pub spec fn is_frame(address: u64) -> Bool {
  any depth in 0..max_depth { address == stack_base + depth * ir.max_frame_size }
}

// Whether some call's frame, at some depth, would put address 0 at this offset. Offsets wrap.
pub fn can_be_null(offset: u64) -> Bool {
  claim result == is_frame(0 -% offset)

  frame = 0 -% offset
  stack_base <= frame < stack_end and frame % ir.max_frame_size == 0
}

// The address of the frame of the call that's running.
fn Run.frame_address(self) -> u64 {
  claim is_frame(result)

  stack_base + u64((@frames.size - 1) * ir.max_frame_size)
}

fn Run.locate(self, machine: Machine, frame: Frame, place: Place, size: Offset) -> Location {
  match place {
    :local(offset) => :in_stack(frame.first_byte + offset)
    :indexed(offset, index) => {
      element = @value(frame, :variable(index.variable))
      if element >= u64(index.count) { fail Reason.bad_index }
      :in_stack(frame.first_byte + offset + Int(element) * index.stride)
    }
    :pointer(base, offset) =>
      @locate_unfollowed(machine, @value(frame, :variable(base)) +% offset, size)
    // This goes by what the pointer really holds, so a wrong guess at that would show in the
    // comparison.
    :followed(base, offset) => {
      at = Offset.of(@value(frame, :variable(base)) +% offset -% @frame_address())
      :in_stack(frame.first_byte + (at else panic("a followed pointer stays in its own frame")))
    }
  }
}

// A pointer that isn't followed reaches outside memory, or escaped bytes of a call in progress.
fn Run.locate_unfollowed(self, machine: Machine, address: u64, size: Offset) -> Location {
  // Every bit of an outside address counts.
  claim if succeeds {
    if result is :in_outside(reached) { reached == address }
  }

  if address >= stack_end or address + u64(size) <= stack_base { return :in_outside(address) }
  if address < stack_base { fail Reason.stray_pointer }

  distance = Int(address - stack_base)
  owner = @frames.get(distance / ir.max_frame_size) else fail Reason.stray_pointer
  offset = distance % ir.max_frame_size
  escaped = machine.layouts[owner.routine].escaped.run_at(offset) else fail Reason.stray_pointer
  if offset + size > escaped.end { fail Reason.stray_pointer }
  :in_stack(owner.first_byte + offset)
}

fn Run.read(edit self, from: Location, edit bytes: [u8]) {
  @traffic.count(from, bytes.size)
  match from {
    :in_stack(at) => bytes.copy_from(@stack[at..at + bytes.size])
    :in_outside(address) => @outside.read(address, edit bytes)
  }
}

fn Run.write(edit self, to: Location, bytes: [u8]) {
  @traffic.count(to, bytes.size)
  match to {
    :in_stack(at) => @stack[at..at + bytes.size].copy_from(bytes)
    :in_outside(address) => @outside.write(address, bytes)
  }
}

pub fn Traffic.add(edit self, other: Traffic) {
  @local_bytes += other.local_bytes
  @outside_bytes += other.outside_bytes
  @accesses += other.accesses
}

fn Traffic.count(edit self, location: Location, size: Size) {
  @accesses += size.ceil_div(8)
  match location {
    :in_stack(_) => @local_bytes += size
    :in_outside(_) => @outside_bytes += size
  }
}
