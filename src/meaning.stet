// What a routine's instructions do, as simply as it can be said. The proofs about the rewrite are
// in these terms. Nothing here is built into the program.
part lemmas/meaning

import ./byte_order { Order }
import ./ir { Instruction, Operand, Place, Routine, Variable, Width }
import ./machine
import ./pins

// One call of a routine, partway through.
pub spec data State {
  routine: Routine,  // Its `addr`s that aren't followed say which local bytes a pointer may reach.
  order: Order,
  frame: u64,         // The address of the frame.
  values: List<u64>,  // The variables. Any that are past the end are 0.
  memory: List<u8>,   // All of memory, starting at the frame and wrapping around.
  // Every byte that was written through a pointer that isn't followed, in order.
  written: List<Written>,
  calls: List<Call>,     // The calls that it has made.
  replies: List<Reply>,  // What each of its calls will do.
}

pub spec data Written { address: Int, byte: u8 }

// All that a callee can see.
pub spec data Call { callee: Text, arguments: List<u64>, memory: List<u8?>, written: List<Written> }

// A callee may return anything, and leave anything in the bytes that a pointer can reach.
pub spec data Reply { results: List<u64>, memory: List<u8> }

// All that a caller can see.
pub spec data Outcome {
  results: List<u64>,
  memory: List<u8?>,
  written: List<Written>,
  calls: List<Call>,
}

pub spec data Steps { count: Int }

// Whether the rewritten routine does all that the original does, and moves no more bytes, in every
// run of the original that returns without a fault. It has to write the same in the others too.
pub spec fn does_the_same(original: Routine, rewritten: Routine, order: Order) -> Bool {
  rewritten.name == original.name
    and rewritten.parameter_count == original.parameter_count
    and (every byte: Int {
      pins.escapes(rewritten, byte) == pins.escapes(original, byte)
    })
    and writes_the_same(original, rewritten, order)
    and every start: State, steps: Steps {
      if start.is_start_of(original, order)
          and start.outcome(original.body, steps.count) is some(expected) {
        any others: Steps {
          start.outcome(rewritten.body, others.count) == expected
            and start.traffic(rewritten.body, others.count)
              <= start.traffic(original.body, steps.count)
        }
      }
    }
}

// Whether the two make the same writes and calls as they go, whether or not they ever return.
pub spec fn writes_the_same(original: Routine, rewritten: Routine, order: Order) -> Bool {
  every start: State, steps: Steps {
    if start.is_start_of(original, order) {
      start.catches_up(original.body, rewritten.body, steps.count)
        and start.adds_nothing(original.body, rewritten.body, steps.count)
    }
  }
}

// If the original gets this far without a fault, the rewrite comes to a point where it has made
// just the same writes and calls. A call records the writes before it, so this also covers a run
// that's stuck in a callee, or never stops making calls.
pub spec fn State.catches_up(
  self,
  original: [Instruction],
  rewritten: [Instruction],
  steps: Int,
) -> Bool {
  (_, before) = @after_steps(original, steps) else return true
  any others: Steps {
    @after_steps(rewritten, others.count) is some((_, after))
      and after.written == before.written
      and after.calls == before.calls
  }
}

// If the original runs forever, the rewrite is still running after this many steps, and has only
// made writes and calls that the original makes too.
pub spec fn State.adds_nothing(
  self,
  original: [Instruction],
  rewritten: [Instruction],
  steps: Int,
) -> Bool {
  if not @runs_forever(original) { return true }
  (_, after) = @after_steps(rewritten, steps) else return false
  any others: Steps {
    @after_steps(original, others.count) is some((_, before)) and after.comes_before(before)
  }
}

pub spec fn State.runs_forever(self, body: [Instruction]) -> Bool {
  every steps: Steps { @after_steps(body, steps.count) is not none }
}

// Whether the writes and calls so far are the first of those in another state.
pub spec fn State.comes_before(self, later: State) -> Bool {
  @written.is_prefix_of(later.written) and @calls.is_prefix_of(later.calls)
}

// Records start as 0, and so do variables, but for the arguments. The call may be at any depth,
// and the rest may be anything.
pub spec fn State.is_start_of(self, routine: Routine, order: Order) -> Bool {
  @routine == routine
    and @order == order
    and machine.is_frame(@frame)
    and @values.size <= min(routine.parameter_count, routine.variables.size)
    and @memory.size >= ir.max_frame_size
    and every at in 0..ir.max_frame_size { @memory[at] == 0 }
}

// Returns none unless the body comes to a `return` after just this many steps.
pub spec fn State.outcome(self, body: [Instruction], steps: Int) -> Outcome? {
  (position, state) = @after_steps(body, steps) else return none
  some(:leave(results)) = body.get(position) else return none
  Outcome {
    results: state.values_of(results),
    memory: state.visible(),
    written: state.written,
    calls: state.calls,
  }
}

// The position of the next instruction, and the state. It's none after a fault or a `return`.
pub spec fn State.after_steps(self, body: [Instruction], steps: Int) -> (Int, State)? {
  if steps <= 0 { return (0, self) }
  (position, state) = @after_steps(body, steps - 1) else return none
  state.advance(body, position)
}

// How many bytes the first steps of a run read from memory and write to it.
pub spec fn State.traffic(self, body: [Instruction], steps: Int) -> Int {
  if steps <= 0 { return 0 }
  (position, _) = @after_steps(body, steps - 1) else return 0
  instruction = body.get(position) else return 0
  @traffic(body, steps - 1) + bytes_moved(instruction)
}

pub spec fn bytes_moved(instruction: Instruction) -> Int {
  match instruction {
    :load(_, _, width) | :store(_, _, width) => width
    :fill(_, _, size) => size
    :copy_block(_, _, size) => 2 * size
    else => 0
  }
}

pub spec fn traffic_of(code: [Instruction]) -> Int {
  code.sum(instruction => bytes_moved(instruction))
}

pub spec fn State.advance(self, body: [Instruction], position: Int) -> (Int, State)? {
  instruction = body.get(position) else return none
  if @jump_by(instruction) is some(label) {
    target = body.find_where(each => each == :label(label)) else return none
    return (target, self)
  }

  next = @perform(instruction) else return none
  (position + 1, next)
}

pub spec fn State.jump_by(self, instruction: Instruction) -> ir.Label? {
  match instruction {
    :jump(to) => to
    :jump_if(condition, to) if @value(condition) != 0 => to
    else => none
  }
}

pub spec fn State.perform(self, instruction: Instruction) -> State? {
  match instruction {
    :label(_) | :jump(_) | :jump_if(_, _) => self
    :address(to, offset, _) | :followed_address(to, offset, _) => @set(to, @frame +% u64(offset))
    :call(results, callee, arguments) => {
      reply = @replies.get(@calls.size) else return none
      @after_call(callee, arguments, reply).set_all(results, reply.results)
    }
    else => @step(instruction)
  }
}

// The state once a callee has returned, before its results are assigned.
pub spec fn State.after_call(self, callee: Text, arguments: [Operand], reply: Reply) -> State {
  call = Call { callee, arguments: @values_of(arguments), memory: @visible(), written: @written }
  State { ..self, memory: @memory_after(reply), calls: @calls + [call] }
}

pub spec fn State.is_visible(self, at: Int) -> Bool {
  at >= ir.max_frame_size or pins.escapes(@routine, at)
}

// Memory, with none for each byte that no pointer may reach.
pub spec fn State.visible(self) -> [u8?] {
  range_list(0, @memory.size).map(at => if @is_visible(at) { some(@memory[at]) } else { none })
}

pub spec fn State.memory_after(self, reply: Reply) -> [u8] {
  range_list(0, @memory.size)
    .map(at => if @is_visible(at) { reply.memory.get(at) else 0 } else { @memory[at] })
}

pub spec fn State.values_of(self, operands: [Operand]) -> [u64] {
  operands.map(operand => @value(operand))
}

pub spec fn State.set_all(self, variables: [Variable], values: [u64]) -> State {
  claim result.written == @written and result.calls == @calls

  last = variables.last() else return self
  @set_all(variables[..variables.size - 1], values).set(last, values.get(variables.size - 1) else 0)
}

// Whether an instruction only works on variables and memory.
pub spec fn is_data_operation(instruction: Instruction) -> Bool {
  instruction is :move(_, _)
    | :compute(_, _, _, _)
    | :load(_, _, _)
    | :store(_, _, _)
    | :fill(_, _, _)
    | :copy_block(_, _, _)
    | :left_out
}

pub spec fn is_straight(code: [Instruction]) -> Bool {
  every instruction in code { is_data_operation(instruction) }
}

// Returns none if the instruction faults, or isn't a data operation.
pub spec fn State.step(self, instruction: Instruction) -> State? {
  if not @allows(instruction) { return none }
  match instruction {
    :move(to, from) => @set(to, @value(from))
    :compute(to, left, operator, right) =>
      @set(to, machine.apply(operator, @value(left), @value(right)))
    :load(to, from, width) => @set(to, @order.value_of(@read(@address(from), width), width))
    :store(to, _, _) | :fill(to, _, _) | :copy_block(to, _, _) =>
      @write(@address(to), @bytes_for(instruction), to is :pointer(_, _))
    :left_out => self
    else => none
  }
}

pub spec fn State.run(self, code: [Instruction]) -> State? {
  last = code.last() else return self
  before = @run(code[..code.size - 1]) else return none
  before.step(last)
}

// The bytes that an instruction writes. A copy reads them all before it writes any.
pub spec fn State.bytes_for(self, instruction: Instruction) -> [u8] {
  match instruction {
    :store(_, from, width) => @order.bytes_of(@value(from), width)
    :fill(_, byte, size) => repeated_byte(byte, size)
    :copy_block(_, from, size) => @read(@address(from), size)
    else => []
  }
}

pub spec fn State.allows(self, instruction: Instruction) -> Bool {
  match instruction {
    :load(_, place, width) | :store(place, _, width) => @can_access(place, width)
    :fill(place, _, size) => @can_access(place, size)
    :copy_block(to, from, size) => @can_access(to, size) and @can_access(from, size)
    else => true
  }
}

// An index has to be in range, and a pointer may only reach bytes of this frame that have escaped.
// A followed pointer may reach anything, so marking one wrongly wouldn't excuse a run by a fault.
pub spec fn State.can_access(self, place: Place, size: Int) -> Bool {
  start = @address(place)
  start + size <= @memory.size <= 1 << 64 and match place {
    :local(_) | :followed(_, _) => true
    :indexed(_, index) => @variable(index.variable) < index.count
    :pointer(_, _) => start >= ir.max_frame_size or pins.all_escape(@routine, start, start + size)
  }
}

// Where a place is in `memory`.
pub spec fn State.address(self, place: Place) -> Int {
  match place {
    :local(offset) => offset
    :indexed(offset, index) => offset + Int(@variable(index.variable)) * index.stride
    :pointer(base, offset) | :followed(base, offset) => Int(@variable(base) +% offset -% @frame)
  }
}

pub spec fn State.value(self, operand: Operand) -> u64 {
  match operand {
    :variable(variable) => @variable(variable)
    :constant(number) => number
  }
}

pub spec fn State.variable(self, variable: Int) -> u64 { @values.get(variable) else 0 }

pub spec fn State.set(self, variable: Variable, value: u64) -> State {
  State { ..self, values: with_value(@values, variable, value) }
}

pub spec fn with_value(values: [u64], at: Variable, value: u64) -> [u64] {
  opaque

  claim result.size == max(values.size, at + 1)
  claim every each in 0..result.size {
    result[each] == if each == at { value } else { values.get(each) else 0 }
  }

  range_list(0, max(values.size, at + 1))
    .map(each => if each == at { value } else { values.get(each) else 0 })
}

pub spec fn State.read(self, start: Int, size: Int) -> [u8] {
  if 0 <= start <= start + size <= @memory.size { @memory[start..start + size] } else { [] }
}

pub spec fn State.write(self, start: Int, bytes: [u8], is_by_pointer: Bool) -> State {
  State {
    ..self,
    memory: with_bytes(@memory, start, bytes),
    written: if is_by_pointer { @written + entries(start, bytes) } else { @written },
  }
}

pub spec fn with_bytes(memory: [u8], start: Int, bytes: [u8]) -> [u8] {
  opaque

  claim result.size == memory.size
  claim every at in 0..memory.size {
    result[at] == if start <= at < start + bytes.size { bytes[at - start] } else { memory[at] }
  }

  range_list(0, memory.size).map(at => bytes.get(at - start) else memory[at])
}

pub spec fn entries(start: Int, bytes: [u8]) -> [Written] {
  opaque

  claim result.size == bytes.size
  claim every at, byte in bytes { result[at] == Written { address: start + at, byte } }

  range_list(0, bytes.size).map(at => Written { address: start + at, byte: bytes[at] })
}
