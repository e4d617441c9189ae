// A store, a fill or a copy can be done a part at a time, if the parts go in a safe order.
part of homes

pub proof fn writes_nothing(homes: Homes, instruction: Instruction) {
  claim homes.writes([], instruction, 0, 0)
}

pub proof fn writes_all(homes: Homes, code: [Instruction], instruction: Instruction) {
  require target_of(instruction) is some((_, size)) and homes.writes(code, instruction, 0, size)
  claim homes.replaces(code, instruction)
}

// Whether a write can be split, with its lower bytes first.
pub spec fn Homes.may_go_forward(self, instruction: Instruction) -> Bool {
  match instruction {
    :copy_block(:local(to), :local(from), _) => to <= from
    :copy_block(to, from, size) => not (@is_whole(to, size) and @is_whole(from, size))
    else => true
  }
}

// Whether writing the lower bytes would overwrite a higher one that's yet to be read.
spec fn runs_into_source(state: State, instruction: Instruction) -> Bool {
  instruction is :copy_block(to, from, size)
    and state.address(from) < state.address(to) < state.address(from) + size
}

proof fn stays_clear_of_source(homes: Homes, state: State, instruction: Instruction) {
  require homes.is_setting_of(state),
    homes.handles(instruction),
    state.allows(instruction),
    homes.may_go_forward(instruction)
  claim not runs_into_source(state, instruction)

  if instruction is :copy_block(to, from, size) and runs_into_source(state, instruction) {
    if to is :local(known) and from is not :local(_) {
      overlap_is_foreseen(state, from, Span { start: known, end: known + size })
    }

    if from is :local(known) and to is not :local(_) {
      overlap_is_foreseen(state, to, Span { start: known, end: known + size })
    }
  }
}

proof fn overlap_is_foreseen(state: State, other: Place, known: Span) {
  spec start = state.address(other)

  require other is not :local(_),
    state.can_access(other, known.size()),
    start < known.end,
    known.start < start + known.size()

  claim pins.can_overlap(state.routine, other, known)

  if other is :indexed(_, index) {
    pins.element_is_reached(
      other,
      known.size(),
      Int(state.variable(index.variable)),
      max(start, known.start),
    )
  }
}

pub proof fn writes_in_turn(
  homes: Homes,
  first: [Instruction],
  second: [Instruction],
  instruction: Instruction,
  middle: Int,
  end: Int,
) {
  require homes.handles(instruction), middle == 0 or homes.may_go_forward(instruction)
  require target_of(instruction) is some((_, size)) and 0 <= middle <= end <= size
  require homes.writes(first, instruction, 0, middle),
    homes.writes(second, instruction, middle, end)
  claim homes.writes(first + second, instruction, 0, end)

  prove every before: State, after: State {
    if homes.matches(before, after) and before.allows(instruction) {
      homes.leads_to(write_part(before, instruction, 0, end), after, first + second)
    }
  } by {
    if middle > 0 { stays_clear_of_source(homes, before, instruction) }
    forward(before, instruction, middle, end)
    run_in_turn(after, first, second)
    halfway = write_part(before, instruction, 0, middle)
    if after.run(first) is some(next) {
      prove homes.leads_to(write_part(halfway, instruction, middle, end), next, second)
    }
  }
}

proof fn forward(state: State, instruction: Instruction, middle: Int, end: Int) {
  require state.allows(instruction), middle == 0 or not runs_into_source(state, instruction)
  require target_of(instruction) is some((_, size)) and 0 <= middle <= end <= size
  claim write_part(state, instruction, 0, middle).allows(instruction)
  claim write_part(write_part(state, instruction, 0, middle), instruction, middle, end)
    == write_part(state, instruction, 0, end)

  if target_of(instruction) is some((to, _)) {
    bytes = state.bytes_for(instruction)
    meaning.write_in_turn(
      state,
      state.address(to),
      bytes[..middle],
      bytes[middle..end],
      to is :pointer(_, _),
    )
    prove write_part(state, instruction, 0, middle).bytes_for(instruction).size == bytes.size
  }
}

// A copy to a higher offset can be split, with its higher bytes first.
pub proof fn writes_backward(
  homes: Homes,
  first: [Instruction],
  second: [Instruction],
  instruction: Instruction,
  middle: Int,
  end: Int,
) {
  require instruction is :copy_block(:local(to), :local(from), size)
    and to > from
    and 0 <= middle <= end <= size
  require homes.writes(first, instruction, middle, end),
    homes.writes(second, instruction, 0, middle)
  claim homes.writes(first + second, instruction, 0, end)

  prove every before: State, after: State {
    if homes.matches(before, after) and before.allows(instruction) {
      homes.leads_to(write_part(before, instruction, 0, end), after, first + second)
    }
  } by {
    backward(before, instruction, middle, end)
    run_in_turn(after, first, second)
    halfway = write_part(before, instruction, middle, end)
    if after.run(first) is some(next) {
      prove homes.leads_to(write_part(halfway, instruction, 0, middle), next, second)
    }
  }
}

proof fn backward(state: State, instruction: Instruction, middle: Int, end: Int) {
  spec halfway = write_part(state, instruction, middle, end)

  require instruction is :copy_block(:local(to), :local(from), size)
    and to > from
    and 0 <= middle <= end <= size
  require state.allows(instruction)

  claim halfway.allows(instruction)
  claim write_part(halfway, instruction, 0, middle) == write_part(state, instruction, 0, end)
}
