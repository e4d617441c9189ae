// How each kind of change to two matching states leaves them matching.
part of homes

pub proof fn run_in_turn(state: State, first: [Instruction], second: [Instruction]) {
  decreases second.size
  claim state.run(first + second)
    == if state.run(first) is some(middle) { middle.run(second) } else { none }

  if second.size > 0 { run_in_turn(state, first, second[..second.size - 1]) }
}

pub proof fn set_spare(homes: Homes, before: State, after: State, spare: Variable, value: u64) {
  require homes.matches(before, after), homes.is_spare(spare)
  claim homes.matches(before, after.set(spare, value))
}

pub proof fn set_both(homes: Homes, before: State, after: State, variable: Variable, value: u64) {
  require homes.matches(before, after), variable < homes.original.variables.size
  claim homes.matches(before.set(variable, value), after.set(variable, value))
}

proof fn write_both(
  homes: Homes,
  before: State,
  after: State,
  start: Int,
  bytes: [u8],
  is_by_pointer: Bool,
) {
  require homes.matches(before, after),
    every at in start..start + bytes.size { homes.is_in_place(at) }
  claim homes.matches(
    before.write(start, bytes, is_by_pointer),
    after.write(start, bytes, is_by_pointer),
  )

  next = before.write(start, bytes, is_by_pointer)
  prove every piece in homes.plan.pieces {
    if piece.home is :scalar {
      next.read(piece.span.start, piece.span.size())
        == before.read(piece.span.start, piece.span.size())
    }
  } by {
    if piece.home is :scalar {
      prove bytes.size == 0
        or start + bytes.size <= piece.span.start
        or homes.is_in_place(max(start, piece.span.start))
        or piece.span.end <= start
    }
  }
}

proof fn write_dropped(homes: Homes, before: State, after: State, start: Int, bytes: [u8]) {
  require homes.matches(before, after),
    every at in start..start + bytes.size { homes.plan.drops(at) }
  claim homes.matches(before.write(start, bytes, false), after)

  next = before.write(start, bytes, false)
  prove every piece in homes.plan.pieces {
    if piece.home is :scalar {
      next.read(piece.span.start, piece.span.size())
        == before.read(piece.span.start, piece.span.size())
    }
  } by {
    if piece.home is :scalar {
      meaning.read_beside_write(before, start, bytes, false, piece.span.start, piece.span.size())
    }
  }
}

proof fn write_scalar(
  homes: Homes,
  before: State,
  after: State,
  scalar: Variable,
  start: Offset,
  bytes: [u8],
) {
  require homes.matches(before, after),
    1 <= bytes.size <= 8,
    homes.holds(:variable(scalar), :local(start), 0, bytes.size)
  claim homes.matches(
    before.write(start, bytes, false),
    after.set(scalar, homes.order.value_of(bytes, bytes.size)),
  )

  next = before.write(start, bytes, false)
  prove every position, piece in homes.plan.pieces {
    if piece.home is :scalar and homes.scalars[position] != scalar {
      next.read(piece.span.start, piece.span.size())
        == before.read(piece.span.start, piece.span.size())
    }
  }
}

// A part of an access that's in memory is at the same address on both sides, and doesn't fault.
proof fn same_address(
  homes: Homes,
  before: State,
  after: State,
  place: Place,
  size: Int,
  at: Place,
  start: Int,
  end: Int,
) {
  require homes.matches(before, after), homes.is_access(place, size), before.can_access(place, size)
  require homes.holds(:memory(at), place, start, end), end <= size
  claim after.can_access(at, end - start)
  claim after.address(at) == before.address(place) + start
  claim (at is :pointer(_, _)) == (place is :pointer(_, _))
  claim every byte in after.address(at)..after.address(at) + end - start { homes.is_in_place(byte) }

  first = before.address(place)
  if place is :indexed(_, index) {
    prove every byte in first..first + size { pins.index_can_reach(place, size, byte) } by {
      pins.element_is_reached(place, size, Int(before.variable(index.variable)), byte)
    }
  }

  if place is :pointer(_, _) {
    prove after.address(at) == first + start
    prove every byte: Int {
      if pins.escapes(homes.original, byte) { homes.plan.has_in_memory(byte) }
    }
  }
}

// A holder has the same bytes as the original's memory.
proof fn get_part(
  homes: Homes,
  before: State,
  after: State,
  holder: Holder,
  place: Place,
  size: Int,
  start: Int,
  end: Int,
) {
  spec bytes = before.read(before.address(place), size)

  require homes.matches(before, after), homes.is_access(place, size), before.can_access(place, size)
  require homes.holds(holder, place, start, end), end <= size

  claim bytes.size == size
  claim if holder is :variable(scalar) {
    end - start <= 8
      and after.variable(scalar) == homes.order.value_of(bytes[start..end], end - start)
  }

  claim if holder is :memory(at) {
    after.can_access(at, end - start)
      and after.read(after.address(at), end - start) == bytes[start..end]
  }

  if holder is :memory(at) {
    same_address(homes, before, after, place, size, at, start, end)
  }
}

// The rewritten side, once these bytes are in their holder.
pub spec fn put(state: State, holder: Holder, bytes: [u8]) -> State {
  match holder {
    :variable(scalar) if 1 <= bytes.size <= 8 =>
      state.set(scalar, state.order.value_of(bytes, bytes.size))
    :memory(at) => state.write(state.address(at), bytes, at is :pointer(_, _))
    else => state
  }
}

proof fn put_part(
  homes: Homes,
  before: State,
  after: State,
  instruction: Instruction,
  holder: Holder,
  start: Int,
  end: Int,
) {
  require homes.matches(before, after), homes.handles(instruction), before.allows(instruction)
  require target_of(instruction) is some((to, size))
    and end <= size
    and homes.holds(holder, to, start, end)
  claim end <= before.bytes_for(instruction).size
  claim homes.matches(
    write_part(before, instruction, start, end),
    put(after, holder, before.bytes_for(instruction)[start..end]),
  )
  claim if holder is :memory(at) { after.can_access(at, end - start) }
  claim if holder is :variable(_) { end - start <= 8 }

  if target_of(instruction) is some((to, size)) {
    bytes = before.bytes_for(instruction)[start..end]
    first = before.address(to) + start
    if holder is :variable(scalar) { write_scalar(homes, before, after, scalar, first, bytes) }
    if holder is :nothing { write_dropped(homes, before, after, first, bytes) }
    if holder is :memory(at) {
      same_address(homes, before, after, to, size, at, start, end)
      write_both(homes, before, after, first, bytes, to is :pointer(_, _))
    }
  }
}

// Arithmetic, and a load or a store by an index or a pointer, mean what they did before.
pub proof fn needs_no_change(homes: Homes, instruction: Instruction) {
  require homes.handles(instruction)
  require instruction is not :load(_, :local(_), _)
    | :store(:local(_), _, _)
    | :copy_block(_, _, _)
    | :fill(_, _, _)
  claim homes.translates([instruction], instruction)

  prove every before: State, after: State {
    if homes.matches(before, after) and before.step(instruction) is some(next) {
      homes.leads_to(next, after, [instruction])
    }
  } by {
    if instruction is :move(to, from) { set_both(homes, before, after, to, before.value(from)) }

    if instruction is :load(to, from, width) {
      get_part(homes, before, after, :memory(from), from, width, 0, width)
    }

    if instruction is :store(to, from, width) {
      same_address(homes, before, after, to, width, to, 0, width)
      write_both(
        homes,
        before,
        after,
        before.address(to),
        before.bytes_for(instruction),
        to is :pointer(_, _),
      )
    }
  }
}
