// The code for one part of a store, a fill or a copy writes that part.
part of homes

pub proof fn skips_part(homes: Homes, instruction: Instruction, start: Int, end: Int) {
  require homes.handles(instruction)
  require target_of(instruction) is some((to, size))
    and end <= size
    and homes.holds(:nothing, to, start, end)
  claim homes.writes([], instruction, start, end)

  prove every before: State, after: State {
    if homes.matches(before, after) and before.allows(instruction) {
      homes.leads_to(write_part(before, instruction, start, end), after, [])
    }
  } by {
    put_part(homes, before, after, instruction, :nothing, start, end)
  }
}

pub proof fn fills_part(
  homes: Homes,
  code: Instruction,
  to: Place,
  byte: u8,
  size: Offset,
  segment: Segment,
) {
  spec instruction = Instruction.fill(to, byte, size)

  require homes.handles(instruction),
    segment.end() <= size,
    homes.holds(segment.holder, to, segment.offset, segment.end())
  require every state: State {
    if state.order == homes.order {
      state.step(code) == put_if_allowed(state, segment.holder, repeated_byte(byte, segment.size))
    }
  }

  claim homes.writes([code], instruction, segment.offset, segment.end())

  prove repeated_byte(byte, size)[segment.offset..segment.end()]
    == repeated_byte(byte, segment.size)
  prove every before: State, after: State {
    if homes.matches(before, after) and before.allows(instruction) {
      homes.leads_to(write_part(before, instruction, segment.offset, segment.end()), after, [code])
    }
  } by {
    put_part(homes, before, after, instruction, segment.holder, segment.offset, segment.end())
  }
}

pub spec fn put_if_allowed(state: State, holder: Holder, bytes: [u8]) -> State? {
  if holder is :memory(at) and not state.can_access(at, bytes.size) {
    none
  } else {
    put(state, holder, bytes)
  }
}

// A part at the bottom needs no shift, and one at the top needs no mask.
pub proof fn shifts_and_masks(
  homes: Homes,
  code: [Instruction],
  to: Variable,
  from: Operand,
  part: Part,
) {
  spec shift = part.shift(homes.order)
  spec mask = Operand.constant(byte_order.mask(part.size))
  spec shifting = Instruction.compute(to, from, :shift_right, :constant(u64(shift)))

  require code == [shifting, :compute(to, :variable(to), :bit_and, mask)]
    or code == [shifting] and shift + 8 * part.size == 64
    or code == [:compute(to, from, :bit_and, mask)] and shift == 0
    or code == [:move(to, from)] and part.size == 8
    or from is :constant(whole) and code == [:move(to, :constant(part.extract(homes.order, whole)))]

  claim homes.extracts(code, to, from, part)

  prove every state: State {
    state.run(code) == state.set(to, part.extract(homes.order, state.value(from)))
  } by {
    (shifted, wanted) = (state.value(from) >> shift, part.extract(homes.order, state.value(from)))
    prove if shift + 8 * part.size == 64 { wanted == shifted } by bits
    prove state.run([shifting]) == state.set(to, shifted)
    prove state.set(to, shifted).variable(to) == shifted
  }
}

pub proof fn stores_to_scalar(
  homes: Homes,
  code: [Instruction],
  offset: Offset,
  from: Operand,
  part: Part,
  scalar: Variable,
) {
  spec instruction = Instruction.store(:local(offset), from, part.width)
  spec end = part.offset + part.size

  require homes.handles(instruction),
    homes.holds(:variable(scalar), :local(offset), part.offset, end)
  require homes.extracts(code, scalar, from, part)

  claim homes.writes(code, instruction, part.offset, end)

  prove every before: State, after: State {
    if homes.matches(before, after) and before.allows(instruction) {
      homes.leads_to(write_part(before, instruction, part.offset, end), after, code)
    }
  } by {
    put_part(homes, before, after, instruction, :variable(scalar), part.offset, end)
    byte_order.part_has_its_bytes(homes.order, part, before.value(from))
    byte_order.loads_back(homes.order, part.extract(homes.order, before.value(from)), part.size)
  }
}

pub proof fn stores_to_memory(
  homes: Homes,
  shifting: [Instruction],
  offset: Offset,
  from: Operand,
  part: Part,
  at: Place,
  lowest: Operand,
) {
  spec instruction = Instruction.store(:local(offset), from, part.width)
  spec end = part.offset + part.size
  spec code = shifting + [Instruction.store(at, lowest, part.size)]

  require homes.handles(instruction), homes.holds(:memory(at), :local(offset), part.offset, end)
  require homes.lowers(shifting, lowest, from, part)

  claim homes.writes(code, instruction, part.offset, end)

  prove every before: State, after: State {
    if homes.matches(before, after) and before.allows(instruction) {
      homes.leads_to(write_part(before, instruction, part.offset, end), after, code)
    }
  } by {
    if after.run(shifting) is some(next) {
      put_part(homes, before, next, instruction, :memory(at), part.offset, end)
    }
  }
}

pub proof fn copies_part(
  homes: Homes,
  move: Instruction,
  to: Place,
  from: Place,
  size: Offset,
  part: Span,
  into: Holder,
  out_of: Holder,
) {
  spec instruction = Instruction.copy_block(to, from, size)

  require homes.handles(instruction), part.end <= size, is_move(move, into, out_of, part.size())
  require homes.holds(into, to, part.start, part.end),
    homes.holds(out_of, from, part.start, part.end)

  claim homes.writes([move], instruction, part.start, part.end)

  prove every before: State, after: State {
    if homes.matches(before, after) and before.allows(instruction) {
      homes.leads_to(write_part(before, instruction, part.start, part.end), after, [move])
    }
  } by {
    get_part(homes, before, after, out_of, from, size, part.start, part.end)
    put_part(homes, before, after, instruction, into, part.start, part.end)
    prove after.order == homes.order
  }
}
