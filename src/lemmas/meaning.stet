// Facts about the model, of two kinds. The first few are steps that other proofs use. The rest
// prove that the model can tell two routines apart, so that `does_the_same` isn't true of
// everything. Nothing calls the `_is_noticed` proofs, but they have to stay.
part of meaning

pub proof fn read_beside_write(
  state: State,
  start: Int,
  bytes: [u8],
  is_by_pointer: Bool,
  from: Int,
  size: Int,
) {
  require from + size <= start or start + bytes.size <= from or bytes.size == 0
  claim state.write(start, bytes, is_by_pointer).read(from, size) == state.read(from, size)
}

pub proof fn set_twice(state: State, variable: Variable, first: u64, second: u64) {
  claim state.set(variable, first).set(variable, second) == state.set(variable, second)
}

// Two writes that follow on from each other are the same as one.
pub proof fn write_in_turn(state: State, start: Int, low: [u8], high: [u8], is_by_pointer: Bool) {
  claim state.write(start, low, is_by_pointer).write(start + low.size, high, is_by_pointer)
    == state.write(start, low + high, is_by_pointer)
}

// A run gets to a step by way of all the earlier ones, and never takes back a write or a call.
pub proof fn only_adds(start: State, body: [Instruction], steps: Int, more: Int) {
  require steps <= more
  decreases more - steps
  claim if start.after_steps(body, more) is some((_, later)) {
    start.after_steps(body, steps) is some((_, state)) and state.comes_before(later)
  }

  if steps < more { only_adds(start, body, steps, more - 1) }
}

// A model in which nothing ever returned would call any two routines the same. These show that this
// one tells them apart, by a result or by a write far from the frame.
pub proof fn a_lost_result_is_noticed(original: Routine, wrong: Routine, order: Order) {
  require original.variables.size == 1
  require original.body == [:fill(:local(0), 7, 1), :load(0, :local(0), 1), :leave([:variable(0)])]
  require wrong.body == [:leave([:constant(0)])]
  claim not does_the_same(original, wrong, order)

  (start, steps) = (blank(original, order), Steps { count: 2 })
  prove start.is_start_of(original, order)
  filled = start.write(0, repeated_byte(7, 1), false)
  prove filled.read(0, 1) == repeated_byte(7, 1)
  byte_order.repeats_byte(order, 7, 1)
  byte_order.loads_back(order, 7, 1)
  prove start.after_steps(original.body, 1) == (1, filled)
  prove start.after_steps(original.body, 2) == (2, filled.set(0, 7))
  prove start.outcome(original.body, steps.count) is some(ran) and ran.results[0] == 7
  prove every others: Steps {
    if start.after_steps(wrong.body, others.count) is some(point) { point == (0, start) }
  } by {
    returns_at_once(start, wrong.body, others.count)
  }
}

pub proof fn a_lost_write_is_noticed(original: Routine, wrong: Routine, order: Order) {
  require original.body == [:store(:pointer(0, 1 << 63), :constant(0), 1), :leave([])]
  require wrong.body == [:leave([])]
  claim not does_the_same(original, wrong, order)

  (start, steps) = (blank(original, order), Steps { count: 1 })
  prove start.is_start_of(original, order)
  prove start.outcome(original.body, steps.count) is some(ran) and ran.written.size == 1
  prove every others: Steps {
    if start.after_steps(wrong.body, others.count) is some(point) { point == (0, start) }
  } by {
    returns_at_once(start, wrong.body, others.count)
  }
}

// It also tells apart two routines that never return, if one loses a write or adds one.
pub proof fn an_endless_writer_is_noticed(writer: Routine, idler: Routine, order: Order) {
  require writer.body == [:label(0), :store(:pointer(0, 1 << 63), :constant(0), 1), :jump(0)]
  require idler.body == [:label(0), :jump(0)]
  claim not does_the_same(writer, idler, order)
  claim not does_the_same(idler, writer, order)

  steps = Steps { count: 2 }
  (writing, idling) = (blank(writer, order), blank(idler, order))
  prove writing.is_start_of(writer, order) and idling.is_start_of(idler, order)
  prove writing.after_steps(writer.body, steps.count) is some((_, ran)) and ran.written.size == 1
  prove every others: Steps {
    writing.after_steps(idler.body, others.count) is some((_, one))
      and one == writing
      and idling.after_steps(idler.body, others.count) is some((_, other))
      and other == idling
  } by {
    idles(writing, idler.body, others.count)
  }

  prove not writing.catches_up(writer.body, idler.body, steps.count)
  prove not idling.adds_nothing(idler.body, writer.body, steps.count)
}

spec fn blank(routine: Routine, order: Order) -> State {
  State {
    routine,
    order,
    frame: 0x7000_0000_0000,
    values: [],
    memory: repeated_byte(0, 1 << 64),
    written: [],
    calls: [],
    replies: [],
  }
}

proof fn returns_at_once(start: State, body: [Instruction], steps: Int) {
  require body.first() is some(:leave(_))
  claim if start.after_steps(body, steps) is some(point) { point == (0, start) }
}

proof fn idles(start: State, body: [Instruction], steps: Int) {
  require body == [:label(0), :jump(0)]
  decreases steps
  claim start.after_steps(body, steps) is some((position, state))
    and 0 <= position <= 1
    and state == start

  if steps > 0 { idles(start, body, steps - 1) }
}
