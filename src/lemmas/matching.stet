// How each kind of change to two matching states leaves them matching.
part of homes

pub proof fn run_in_turn(state: State, first: [Instruction], second: [Instruction]) {
  decreases second.size
  claim state.run(first + second)
    == if state.run(first) is some(middle) { middle.run(second) } else { none }

  if second.size > 0 { run_in_turn(state, first, second[..second.size - 1]) }
}

pub proof fn set_spare(homes: Homes, before: State, after: State, spare: Variable, value: u64) {
  require homes.matches(before, after), homes.is_spare(spare)
  claim homes.matches(before, after.set(spare, value))
}

pub proof fn set_both(homes: Homes, before: State, after: State, variable: Variable, value: u64) {
  require homes.matches(before, after), variable < homes.original.variables.size
  claim homes.matches(before.set(variable, value), after.set(variable, value))
}

proof fn write_both(
  homes: Homes,
  before: State,
  after: State,
  start: Int,
  bytes: [u8],
  is_by_pointer: Bool,
) {
  require homes.matches(before, after),
    every at in start..start + bytes.size { homes.is_in_place(at) }
  claim homes.matches(
    before.write(start, bytes, is_by_pointer),
    after.write(start, bytes, is_by_pointer),
  )

  next = before.write(start, bytes, is_by_pointer)
  prove every piece in homes.layout.pieces {
    if piece.home is :scalar {
      next.read(piece.span.start, piece.span.size())
        == before.read(piece.span.start, piece.span.size())
    }
  } by {
    if piece.home is :scalar {
      prove bytes.size == 0
        or start + bytes.size <= piece.span.start
        or homes.is_in_place(max(start, piece.span.start))
        or piece.span.end <= start
    }
  }
}

proof fn write_dropped(homes: Homes, before: State, after: State, start: Int, bytes: [u8]) {
  require homes.matches(before, after),
    every at in start..start + bytes.size { homes.layout.drops(at) }
  claim homes.matches(before.write(start, bytes, false), after)

  next = before.write(start, bytes, false)
  prove every piece in homes.layout.pieces {
    if piece.home is :scalar {
      next.read(piece.span.start, piece.span.size())
        == before.read(piece.span.start, piece.span.size())
    }
  } by {
    if piece.home is :scalar {
      meaning.read_beside_write(before, start, bytes, false, piece.span.start, piece.span.size())
    }
  }
}

proof fn write_scalar(
  homes: Homes,
  before: State,
  after: State,
  scalar: Variable,
  start: Offset,
  bytes: [u8],
) {
  require homes.matches(before, after),
    1 <= bytes.size <= 8,
    homes.holds(:variable(scalar), :local(start), 0, bytes.size)
  claim homes.matches(
    before.write(start, bytes, false),
    after.set(scalar, homes.order.value_of(bytes, bytes.size)),
  )

  next = before.write(start, bytes, false)
  prove every position, piece in homes.layout.pieces {
    if piece.home is :scalar and homes.scalars[position] != scalar {
      next.read(piece.span.start, piece.span.size())
        == before.read(piece.span.start, piece.span.size())
    }
  }
}

// A part of an access that's in memory is at the same address on both sides, and doesn't fault.
proof fn same_address(
  homes: Homes,
  before: State,
  after: State,
  place: Place,
  size: Int,
  at: Place,
  start: Int,
  end: Int,
) {
  require homes.matches(before, after), homes.is_access(place, size), before.can_access(place, size)
  require homes.holds(:memory(at), place, start, end), end <= size
  claim after.can_access(at, end - start)
  claim after.address(at) == before.address(place) + start
  claim (at is :pointer(_, _)) == (place is :pointer(_, _))
  claim every byte in after.address(at)..after.address(at) + end - start { homes.is_in_place(byte) }

  first = before.address(place)
  if place is :indexed(_, index) {
    prove every byte in first..first + size { pins.index_can_reach(place, size, byte) } by {
      pins.element_is_reached(place, size, Int(before.variable(index.variable)), byte)
    }
  }

  if place is :pointer(_, _) {
    prove after.address(at) == first + start
    prove every byte: Int {
      if pins.escapes(homes.original, byte) { homes.layout.has_in_memory(byte) }
    }
  }
}

// The rewritten side, once these bytes are in their holder.
pub spec fn put(state: State, holder: Holder, bytes: [u8]) -> State {
  match holder {
    :variable(scalar) if 1 <= bytes.size <= 8 =>
      state.set(scalar, state.order.value_of(bytes, bytes.size))
    :memory(at) => state.write(state.address(at), bytes, at is :pointer(_, _))
    else => state
  }
}

proof fn put_part(
  homes: Homes,
  before: State,
  after: State,
  instruction: Instruction,
  holder: Holder,
  start: Int,
  end: Int,
) {
  require homes.matches(before, after), homes.handles(instruction), before.allows(instruction)
  require target_of(instruction) is some((to, size))
    and end <= size
    and homes.holds(holder, to, start, end)
  claim end <= before.bytes_for(instruction).size
  claim homes.matches(
    write_part(before, instruction, start, end),
    put(after, holder, before.bytes_for(instruction)[start..end]),
  )
  claim if holder is :memory(at) { after.can_access(at, end - start) }
  claim if holder is :variable(_) { end - start <= 8 }

  if target_of(instruction) is some((to, size)) {
    bytes = before.bytes_for(instruction)[start..end]
    first = before.address(to) + start
    if holder is :variable(scalar) { write_scalar(homes, before, after, scalar, first, bytes) }
    if holder is :nothing { write_dropped(homes, before, after, first, bytes) }
    if holder is :memory(at) {
      same_address(homes, before, after, to, size, at, start, end)
      write_both(homes, before, after, first, bytes, to is :pointer(_, _))
    }
  }
}

pub proof fn writes_nothing(homes: Homes, instruction: Instruction) {
  claim homes.writes([], instruction, 0, 0)
}

pub proof fn writes_all(homes: Homes, code: [Instruction], instruction: Instruction) {
  require target_of(instruction) is some((_, size)) and homes.writes(code, instruction, 0, size)
  claim homes.replaces(code, instruction)
}

// Whether a write can be split, with its lower bytes first.
pub spec fn Homes.may_go_forward(self, instruction: Instruction) -> Bool {
  match instruction {
    :copy_block(:local(to), :local(from), _) => to <= from
    :copy_block(to, from, size) => not (@is_whole(to, size) and @is_whole(from, size))
    else => true
  }
}

// Whether writing the lower bytes would overwrite a higher one that's yet to be read.
spec fn runs_into_source(state: State, instruction: Instruction) -> Bool {
  instruction is :copy_block(to, from, size)
    and state.address(from) < state.address(to) < state.address(from) + size
}

proof fn stays_clear_of_source(homes: Homes, state: State, instruction: Instruction) {
  require homes.is_setting_of(state),
    homes.handles(instruction),
    state.allows(instruction),
    homes.may_go_forward(instruction)
  claim not runs_into_source(state, instruction)

  if instruction is :copy_block(to, from, size) and runs_into_source(state, instruction) {
    if to is :local(known) and from is not :local(_) {
      overlap_is_foreseen(state, from, Span { start: known, end: known + size })
    }

    if from is :local(known) and to is not :local(_) {
      overlap_is_foreseen(state, to, Span { start: known, end: known + size })
    }
  }
}

proof fn overlap_is_foreseen(state: State, other: Place, known: Span) {
  spec start = state.address(other)

  require other is not :local(_),
    state.can_access(other, known.size()),
    start < known.end,
    known.start < start + known.size()

  claim pins.can_overlap(state.routine, other, known)

  if other is :indexed(_, index) {
    pins.element_is_reached(
      other,
      known.size(),
      Int(state.variable(index.variable)),
      max(start, known.start),
    )
  }
}

pub proof fn writes_in_turn(
  homes: Homes,
  first: [Instruction],
  second: [Instruction],
  instruction: Instruction,
  middle: Int,
  end: Int,
) {
  require homes.handles(instruction), middle == 0 or homes.may_go_forward(instruction)
  require target_of(instruction) is some((_, size)) and 0 <= middle <= end <= size
  require homes.writes(first, instruction, 0, middle),
    homes.writes(second, instruction, middle, end)
  claim homes.writes(first + second, instruction, 0, end)

  prove every before: State, after: State {
    if homes.matches(before, after) and before.allows(instruction) {
      homes.leads_to(write_part(before, instruction, 0, end), after, first + second)
    }
  } by {
    if middle > 0 { stays_clear_of_source(homes, before, instruction) }
    forward(before, instruction, middle, end)
    run_in_turn(after, first, second)
    halfway = write_part(before, instruction, 0, middle)
    if after.run(first) is some(next) {
      prove homes.leads_to(write_part(halfway, instruction, middle, end), next, second)
    }
  }
}

proof fn forward(state: State, instruction: Instruction, middle: Int, end: Int) {
  require state.allows(instruction), middle == 0 or not runs_into_source(state, instruction)
  require target_of(instruction) is some((_, size)) and 0 <= middle <= end <= size
  claim write_part(state, instruction, 0, middle).allows(instruction)
  claim write_part(write_part(state, instruction, 0, middle), instruction, middle, end)
    == write_part(state, instruction, 0, end)

  if target_of(instruction) is some((to, _)) {
    bytes = state.bytes_for(instruction)
    meaning.write_in_turn(
      state,
      state.address(to),
      bytes[..middle],
      bytes[middle..end],
      to is :pointer(_, _),
    )
    prove write_part(state, instruction, 0, middle).bytes_for(instruction).size == bytes.size
    prove write_part(state, instruction, 0, middle).bytes_for(instruction)[middle..end]
      == bytes[middle..end]
  }
}

pub proof fn skips_part(homes: Homes, instruction: Instruction, start: Int, end: Int) {
  require homes.handles(instruction)
  require target_of(instruction) is some((to, size))
    and end <= size
    and homes.holds(:nothing, to, start, end)
  claim homes.writes([], instruction, start, end)

  prove every before: State, after: State {
    if homes.matches(before, after) and before.allows(instruction) {
      homes.leads_to(write_part(before, instruction, start, end), after, [])
    }
  } by {
    put_part(homes, before, after, instruction, :nothing, start, end)
  }
}

pub proof fn fills_part(
  homes: Homes,
  code: Instruction,
  to: Place,
  byte: u8,
  size: Offset,
  segment: Segment,
) {
  spec instruction = Instruction.fill(to, byte, size)

  require homes.handles(instruction),
    segment.end() <= size,
    homes.holds(segment.holder, to, segment.offset, segment.end())
  require every state: State {
    if state.order == homes.order {
      state.step(code) == put_if_allowed(state, segment.holder, repeated_byte(byte, segment.size))
    }
  }

  claim homes.writes([code], instruction, segment.offset, segment.end())

  prove repeated_byte(byte, size)[segment.offset..segment.end()]
    == repeated_byte(byte, segment.size)
  prove every before: State, after: State {
    if homes.matches(before, after) and before.allows(instruction) {
      homes.leads_to(write_part(before, instruction, segment.offset, segment.end()), after, [code])
    }
  } by {
    put_part(homes, before, after, instruction, segment.holder, segment.offset, segment.end())
  }
}

pub spec fn put_if_allowed(state: State, holder: Holder, bytes: [u8]) -> State? {
  if holder is :memory(at) and not state.can_access(at, bytes.size) {
    none
  } else {
    put(state, holder, bytes)
  }
}

pub proof fn stores_to_scalar(
  homes: Homes,
  code: [Instruction],
  offset: Offset,
  from: Operand,
  part: Part,
  scalar: Variable,
) {
  spec instruction = Instruction.store(:local(offset), from, part.width)
  spec end = part.offset + part.size

  require homes.handles(instruction),
    homes.holds(:variable(scalar), :local(offset), part.offset, end)
  require homes.extracts(code, scalar, from, part)

  claim homes.writes(code, instruction, part.offset, end)

  prove every before: State, after: State {
    if homes.matches(before, after) and before.allows(instruction) {
      homes.leads_to(write_part(before, instruction, part.offset, end), after, code)
    }
  } by {
    put_part(homes, before, after, instruction, :variable(scalar), part.offset, end)
    byte_order.part_has_its_bytes(homes.order, part, before.value(from))
    byte_order.loads_back(homes.order, part.extract(homes.order, before.value(from)), part.size)
  }
}

pub proof fn stores_to_memory(
  homes: Homes,
  shifting: [Instruction],
  offset: Offset,
  from: Operand,
  part: Part,
  at: Place,
  lowest: Operand,
) {
  spec instruction = Instruction.store(:local(offset), from, part.width)
  spec end = part.offset + part.size
  spec code = shifting + [Instruction.store(at, lowest, part.size)]

  require homes.handles(instruction), homes.holds(:memory(at), :local(offset), part.offset, end)
  require homes.lowers(shifting, lowest, from, part)

  claim homes.writes(code, instruction, part.offset, end)

  prove every before: State, after: State {
    if homes.matches(before, after) and before.allows(instruction) {
      homes.leads_to(write_part(before, instruction, part.offset, end), after, code)
    }
  } by {
    if after.run(shifting) is some(next) {
      put_part(homes, before, next, instruction, :memory(at), part.offset, end)
    }
  }
}

// A holder has the same bytes as the original's memory.
proof fn get_part(
  homes: Homes,
  before: State,
  after: State,
  holder: Holder,
  place: Place,
  size: Int,
  start: Int,
  end: Int,
) {
  spec bytes = before.read(before.address(place), size)

  require homes.matches(before, after), homes.is_access(place, size), before.can_access(place, size)
  require homes.holds(holder, place, start, end), end <= size

  claim bytes.size == size
  claim if holder is :variable(scalar) {
    end - start <= 8
      and after.variable(scalar) == homes.order.value_of(bytes[start..end], end - start)
  }

  claim if holder is :memory(at) {
    after.can_access(at, end - start)
      and after.read(after.address(at), end - start) == bytes[start..end]
  }

  if holder is :memory(at) {
    same_address(homes, before, after, place, size, at, start, end)
  }
}

proof fn get_bits(
  homes: Homes,
  before: State,
  after: State,
  holder: Holder,
  offset: Offset,
  part: Part,
) {
  spec whole = homes.order.value_of(before.read(offset, part.width), part.width)

  require homes.matches(before, after),
    homes.is_access(:local(offset), part.width),
    before.can_access(:local(offset), part.width)
  require holder is not :nothing,
    homes.holds(holder, :local(offset), part.offset, part.offset + part.size)

  claim get(after, holder, part.size) == part.extract(homes.order, whole)

  get_part(
    homes,
    before,
    after,
    holder,
    :local(offset),
    part.width,
    part.offset,
    part.offset + part.size,
  )
  byte_order.part_has_its_bytes(homes.order, part, whole)
  byte_order.loads_back(homes.order, part.extract(homes.order, whole), part.size)
}

pub proof fn joins_first(
  homes: Homes,
  fetching: [Instruction],
  to: Variable,
  offset: Offset,
  part: Part,
  holder: Holder,
  value: Variable,
) {
  spec shift = part.shift(homes.order)
  spec code = if value == to {
    fetching
  } else {
    fetching + [Instruction.move(to, :variable(value))]
  }

  require homes.handles(:load(to, :local(offset), part.width)),
    shift + 8 * part.size == 8 * part.width
  require homes.holds(holder, :local(offset), part.offset, part.offset + part.size)
  require homes.fetches(fetching, value, holder, part), fetching.is_empty() or value == to

  claim homes.joins(code, to, offset, part.width, shift)

  prove fetching.is_empty() == (value != to)
  prove every before: State, after: State {
    if homes.matches(before, after) and before.can_access(:local(offset), part.width) {
      homes.leads_to(
        before.set(
          to,
          high_bits(homes.order.value_of(before.read(offset, part.width), part.width), shift),
        ),
        after,
        code,
      )
    }
  } by {
    whole = homes.order.value_of(before.read(offset, part.width), part.width)
    get_bits(homes, before, after, holder, offset, part)
    byte_order.joining_adds_bits(homes.order, part, whole)
    prove after.run(code) == after.set(to, high_bits(whole, shift))
    set_both(homes, before, after, to, high_bits(whole, shift))
  }
}

pub proof fn joins_next(
  homes: Homes,
  earlier: [Instruction],
  fetching: [Instruction],
  to: Variable,
  offset: Offset,
  part: Part,
  holder: Holder,
  value: Variable,
) {
  spec shift = part.shift(homes.order)
  spec merge = Instruction.compute(to, :variable(to), :bit_or, :variable(value))

  require homes.handles(:load(to, :local(offset), part.width)),
    homes.joins(earlier, to, offset, part.width, shift + 8 * part.size)
  require homes.holds(holder, :local(offset), part.offset, part.offset + part.size)
  require homes.fetches(fetching, value, holder, part), fetching.is_empty() or homes.is_spare(value)

  claim homes.joins(earlier + fetching + [merge], to, offset, part.width, shift)

  prove every before: State, after: State {
    if homes.matches(before, after) and before.can_access(:local(offset), part.width) {
      homes.leads_to(
        before.set(
          to,
          high_bits(homes.order.value_of(before.read(offset, part.width), part.width), shift),
        ),
        after,
        earlier + fetching + [merge],
      )
    }
  } by {
    whole = homes.order.value_of(before.read(offset, part.width), part.width)
    (high, bits) =
      (high_bits(whole, shift + 8 * part.size), part.extract(homes.order, whole) <<% shift)
    so_far = before.set(to, high)
    run_in_turn(after, earlier, fetching)
    run_in_turn(after, earlier + fetching, [merge])
    if after.run(earlier) is some(middle) {
      get_bits(homes, so_far, middle, holder, offset, part)
      fetched = if fetching.is_empty() { middle } else { middle.set(value, bits) }
      if not fetching.is_empty() { set_spare(homes, so_far, middle, value, bits) }
      prove middle.run(fetching) == fetched and fetched.variable(value) == bits
      prove so_far.variable(to) == high
      prove fetched.variable(to) == high
      byte_order.joining_adds_bits(homes.order, part, whole)
      set_both(homes, so_far, fetched, to, high_bits(whole, shift))
      meaning.set_twice(before, to, high, high_bits(whole, shift))
    }
  }
}

pub proof fn joins_all(
  homes: Homes,
  code: [Instruction],
  to: Variable,
  offset: Offset,
  width: Width,
) {
  require homes.joins(code, to, offset, width, 0)
  claim homes.replaces(code, :load(to, :local(offset), width))
}

// A copy to a higher offset can be split, with its higher bytes first.
pub proof fn writes_backward(
  homes: Homes,
  first: [Instruction],
  second: [Instruction],
  instruction: Instruction,
  middle: Int,
  end: Int,
) {
  require instruction is :copy_block(:local(to), :local(from), size)
    and to > from
    and 0 <= middle <= end <= size
  require homes.writes(first, instruction, middle, end),
    homes.writes(second, instruction, 0, middle)
  claim homes.writes(first + second, instruction, 0, end)

  prove every before: State, after: State {
    if homes.matches(before, after) and before.allows(instruction) {
      homes.leads_to(write_part(before, instruction, 0, end), after, first + second)
    }
  } by {
    backward(before, instruction, middle, end)
    run_in_turn(after, first, second)
    halfway = write_part(before, instruction, middle, end)
    if after.run(first) is some(next) {
      prove homes.leads_to(write_part(halfway, instruction, 0, middle), next, second)
    }
  }
}

proof fn backward(state: State, instruction: Instruction, middle: Int, end: Int) {
  spec halfway = write_part(state, instruction, middle, end)

  require instruction is :copy_block(:local(to), :local(from), size)
    and to > from
    and 0 <= middle <= end <= size
  require state.allows(instruction)

  claim halfway.allows(instruction)
  claim write_part(halfway, instruction, 0, middle) == write_part(state, instruction, 0, end)
}

pub proof fn copies_part(
  homes: Homes,
  move: Instruction,
  to: Place,
  from: Place,
  size: Offset,
  part: Span,
  into: Holder,
  out_of: Holder,
) {
  spec instruction = Instruction.copy_block(to, from, size)

  require homes.handles(instruction), part.end <= size, is_move(move, into, out_of, part.size())
  require homes.holds(into, to, part.start, part.end),
    homes.holds(out_of, from, part.start, part.end)

  claim homes.writes([move], instruction, part.start, part.end)

  prove every before: State, after: State {
    if homes.matches(before, after) and before.allows(instruction) {
      homes.leads_to(write_part(before, instruction, part.start, part.end), after, [move])
    }
  } by {
    get_part(homes, before, after, out_of, from, size, part.start, part.end)
    put_part(homes, before, after, instruction, into, part.start, part.end)
    prove after.order == homes.order
  }
}

// Arithmetic, and a load or a store by an index or a pointer, mean what they did before.
pub proof fn needs_no_change(homes: Homes, instruction: Instruction) {
  require homes.handles(instruction)
  require instruction is not :load(_, :local(_), _)
    | :store(:local(_), _, _)
    | :copy_block(_, _, _)
    | :fill(_, _, _)
  claim homes.translates([instruction], instruction)

  prove every before: State, after: State {
    if homes.matches(before, after) and before.step(instruction) is some(next) {
      homes.leads_to(next, after, [instruction])
    }
  } by {
    if instruction is :move(to, from) { set_both(homes, before, after, to, before.value(from)) }

    if instruction is :load(to, from, width) {
      get_part(homes, before, after, :memory(from), from, width, 0, width)
    }

    if instruction is :store(to, from, width) {
      same_address(homes, before, after, to, width, to, 0, width)
      write_both(
        homes,
        before,
        after,
        before.address(to),
        before.bytes_for(instruction),
        to is :pointer(_, _),
      )
    }
  }
}

// A part at the bottom needs no shift, and one at the top needs no mask.
pub proof fn shifts_and_masks(
  homes: Homes,
  code: [Instruction],
  to: Variable,
  from: Operand,
  part: Part,
) {
  spec shift = part.shift(homes.order)
  spec mask = Operand.constant(byte_order.mask(part.size))
  spec shifting = Instruction.compute(to, from, :shift_right, :constant(u64(shift)))

  require code == [shifting, :compute(to, :variable(to), :bit_and, mask)]
    or code == [shifting] and shift + 8 * part.size == 64
    or code == [:compute(to, from, :bit_and, mask)] and shift == 0

  claim homes.extracts(code, to, from, part)

  prove every state: State {
    state.run(code) == state.set(to, part.extract(homes.order, state.value(from)))
  } by {
    (shifted, wanted) = (state.value(from) >> shift, part.extract(homes.order, state.value(from)))
    prove if shift + 8 * part.size == 64 { wanted == shifted } by bits
    prove state.run([shifting]) == state.set(to, shifted)
    prove state.set(to, shifted).variable(to) == shifted
  }
}
