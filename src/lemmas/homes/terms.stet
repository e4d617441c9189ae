// What it means for rewritten code to do what the original does. The rewriter's claims, and the
// lemmas in this folder, are in these terms.
part of homes

// Whether a run of the rewritten routine has got to the same point as a run of the original.
pub spec fn Homes.matches(self, before: State, after: State) -> Bool {
  opaque

  @is_setting_of(before)
    and @is_setting_of(after)
    and before.frame == after.frame
    and before.memory.size == after.memory.size
    and before.written == after.written
    and before.calls == after.calls
    and before.replies == after.replies
    and (every variable in 0..@original.variables.size {
      before.variable(variable) == after.variable(variable)
    })
    and (every at in 0..before.memory.size {
      if @is_in_place(at) { before.memory[at] == after.memory[at] }
    })
    and every position, piece in @plan.pieces {
      if @scalars[position] is some(scalar) {
        after.variable(scalar)
          == @order.value_of(before.read(piece.span.start, piece.span.size()), piece.span.size())
      }
    }
}

pub spec fn Homes.is_setting_of(self, state: State) -> Bool {
  state.routine == @original and state.order == @order and state.memory.size >= ir.max_frame_size
}

// Whether both routines keep this byte in memory. That's true of any that's in no record.
pub spec fn Homes.is_in_place(self, offset: Int) -> Bool {
  every piece in @plan.pieces {
    piece.home is :memory or not piece.span.start <= offset < piece.span.end
  }
}

// Whether the code runs without a fault, and catches up with the original.
pub spec fn Homes.leads_to(self, goal: State, start: State, code: [Instruction]) -> Bool {
  start.run(code) is some(end) and @matches(goal, end)
}

// Whether the code does all that the instruction does, wherever that doesn't fault.
pub spec fn Homes.replaces(self, code: [Instruction], instruction: Instruction) -> Bool {
  opaque

  every before: State, after: State {
    if @matches(before, after) and before.step(instruction) is some(next) {
      @leads_to(next, after, code)
    }
  }
}

// Whether the code may stand for the instruction. A label, a jump, a call, a return and an `addr`
// can only stand for themselves.
pub spec fn Homes.translates(self, code: [Instruction], instruction: Instruction) -> Bool {
  if meaning.is_data_operation(instruction) {
    meaning.is_straight(code)
      and @replaces(code, instruction)
      and meaning.traffic_of(code) <= meaning.bytes_moved(instruction)
  } else {
    code == [instruction]
  }
}

// Whether the code writes the bytes from `start` to `end` of a store, a fill or a copy.
pub spec fn Homes.writes(
  self,
  code: [Instruction],
  instruction: Instruction,
  start: Int,
  end: Int,
) -> Bool {
  opaque

  every before: State, after: State {
    if @matches(before, after) and before.allows(instruction) {
      @leads_to(write_part(before, instruction, start, end), after, code)
    }
  }
}

pub spec fn write_part(state: State, instruction: Instruction, start: Int, end: Int) -> State {
  (to, _) = target_of(instruction) else return state
  bytes = state.bytes_for(instruction)
  if not 0 <= start <= end <= bytes.size { return state }
  state.write(state.address(to) + start, bytes[start..end], to is :pointer(_, _))
}

// Where an instruction writes, and how many bytes.
pub spec fn target_of(instruction: Instruction) -> (Place, Int)? {
  match instruction {
    :store(to, _, width) => (to, width)
    :fill(to, _, size) | :copy_block(to, _, size) => (to, size)
    else => none
  }
}

// Whether the code leaves the bytes of a part of `from` in the low bits of `result`, and only
// changes spare variables.
pub spec fn Homes.lowers(
  self,
  code: [Instruction],
  result: Operand,
  from: Operand,
  part: Part,
) -> Bool {
  every before: State, after: State {
    if @matches(before, after) {
      after.run(code) is some(next)
        and @matches(before, next)
        and @order.bytes_of(next.value(result), part.size)
          == @order.bytes_of(before.value(from), part.width)[part.offset..part.offset + part.size]
    }
  }
}

// Whether the code sets `to` to a part of `from`, and does nothing else.
pub spec fn Homes.extracts(
  self,
  code: [Instruction],
  to: Variable,
  from: Operand,
  part: Part,
) -> Bool {
  opaque
  every state: State {
    state.run(code) == state.set(to, part.extract(@order, state.value(from)))
  }
}

// Whether the rewritten routine may use this variable as it likes.
pub spec fn Homes.is_spare(self, variable: Variable) -> Bool {
  variable >= @original.variables.size and every scalar in @scalars { scalar != variable }
}

// What a load from the holder would give. It's none if that would fault.
pub spec fn get(state: State, holder: Holder, size: Width) -> u64? {
  match holder {
    :variable(scalar) => state.variable(scalar)
    :memory(at) if state.can_access(at, size) =>
      state.order.value_of(state.read(state.address(at), size), size)
    else => none
  }
}

// Whether `result` gets a part's bits, in their place in the whole, and nothing else changes.
pub spec fn Homes.fetches(
  self,
  code: [Instruction],
  result: Variable,
  holder: Holder,
  part: Part,
) -> Bool {
  opaque

  holder is not :nothing
    and if code.is_empty() {
      holder == :variable(result) and part.shift(@order) == 0
    } else {
      every state: State {
        if get(state, holder, part.size) is some(value) {
          state.run(code) == state.set(result, value <<% part.shift(@order))
        }
      }
    }
}

// Whether the code does a load, but for the bits below `lowest`, which it leaves as 0.
pub spec fn Homes.joins(
  self,
  code: [Instruction],
  to: Variable,
  offset: Offset,
  width: Width,
  lowest: Int,
) -> Bool {
  opaque

  every before: State, after: State {
    if @matches(before, after) and before.can_access(:local(offset), width) {
      @leads_to(
        before.set(to, high_bits(@order.value_of(before.read(offset, width), width), lowest)),
        after,
        code,
      )
    }
  }
}

// Whether the instruction copies what's in one holder to another.
pub spec fn is_move(move: Instruction, to: Holder, from: Holder, size: Offset) -> Bool {
  match (to, from) {
    (:variable(target), :variable(source)) => move == :move(target, :variable(source))
    (:variable(target), :memory(source)) =>
      size <= 8 and size >= 1 and move == :load(target, source, size)
    (:memory(target), :variable(source)) =>
      size <= 8 and size >= 1 and move == :store(target, :variable(source), size)
    (:memory(target), :memory(source)) => move == :copy_block(target, source, size)
    else => false
  }
}

// Whether the code has a translation of each of these instructions in turn, from `starts[0]` to its
// end. Each translation ends where the next starts.
pub spec fn Homes.translates_all(
  self,
  code: [Instruction],
  starts: [Int],
  body: [Instruction],
) -> Bool {
  starts.size == body.size + 1
    and starts[body.size] == code.size
    and (every start in starts { 0 <= start <= code.size })
    and every position, instruction in body {
      starts[position] <= starts[position + 1]
        and @translates(code[starts[position]..starts[position + 1]], instruction)
    }
}

// Whether the code does nothing but set variables to the 0 that they start with.
pub spec fn Homes.only_clears(self, code: [Instruction]) -> Bool {
  every instruction in code {
    instruction is :move(to, :constant(0))
      and to >= min(@original.parameter_count, @original.variables.size)
  }
}
