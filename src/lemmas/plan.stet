// Steps in the proof that a plan is right for its routine.
part of plan

proof fn has_pins_in_memory(
  plan: Plan,
  routine: Routine,
  instruction: Instruction,
  memory: SpanSet,
  must_stay: [Pin],
) {
  require routine.is_well_formed(), routine.body.has(instruction)
  require every offset: Int {
    plan.has(offset) == ir.lie_in(routine.records, offset, offset + 1)
  }

  require plan.keeps(memory), plan.is_joined()
  require pins.are_enough(must_stay, routine, instruction),
    every pin in must_stay { memory.covers(pin.span) }
  claim every byte: Int {
    if pins.can_reach(instruction, byte) { plan.has_in_memory(byte) }
  }

  claim every known: Span {
    if pins.is_unsafe_to_split(routine, instruction, known) { plan.has_whole(known) }
  } by {
    prove every byte in known.start..known.end { memory.has(byte) }
    prove every byte in known.start..known.end { plan.has(byte) }
    is_in_one_piece(plan, known)
  }

  prove instruction.fits(routine.variables.size, routine.records)
  prove every byte: Int {
    if pins.can_reach(instruction, byte) { plan.has(byte) }
  }

  prove every byte: Int {
    if memory.has(byte) and plan.has(byte) { plan.has_in_memory(byte) }
  }
}

proof fn is_in_one_piece(plan: Plan, span: Span) {
  require plan.is_joined(), every byte in span.start..span.end { plan.has_in_memory(byte) }
  claim plan.has_whole(span)

  prove every piece in plan.pieces {
    if span.has(piece.span.end) { plan.has_in_memory(piece.span.end) }
  }
}
