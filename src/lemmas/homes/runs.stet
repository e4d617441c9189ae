// From single instructions to whole runs, with their jumps and calls.
part of homes

spec fn is_rewrite(homes: Homes, code: [Instruction], starts: [Int]) -> Bool {
  homes.translates_all(code, starts, homes.original.body) and homes.only_clears(code[..starts[0]])
}

pub proof fn runs_alike(
  homes: Homes,
  rewritten: Routine,
  clearing: [Instruction],
  translated: [Instruction],
  starts: [Int],
) {
  require homes.translates_all(translated, starts, homes.original.body), starts[0] == 0
  require homes.only_clears(clearing), rewritten.body == clearing + translated
  require rewritten.name == homes.original.name,
    rewritten.parameter_count == homes.original.parameter_count
  claim meaning.does_the_same(homes.original, rewritten, homes.order)

  (body, code, moved) =
    (homes.original.body, rewritten.body, starts.map(start => clearing.size + start))

  same_landmarks(homes, code, moved)

  prove every start: State, steps: Steps {
    if start.is_start_of(homes.original, homes.order) {
      start.catches_up(body, code, steps.count) and start.adds_nothing(body, code, steps.count)
    }
  } by {
    same_writes(homes, code, moved, start, steps.count)
    no_other_writes(homes, code, moved, start, steps.count)
  }

  prove every start: State, steps: Steps {
    if start.is_start_of(homes.original, homes.order)
        and start.outcome(body, steps.count) is some(expected) {
      any others: Steps {
        start.outcome(code, others.count) == expected
          and start.traffic(code, others.count) <= start.traffic(body, steps.count)
      }
    }
  } by {
    same_outcome(homes, code, moved, start, steps.count)
  }
}

// Which instruction's translation has this position.
spec fn source_of(starts: [Int], at: Int) -> Int {
  require starts.size > 0, starts[0] <= at < starts[starts.size - 1]
  claim 0 <= result < starts.size - 1 and starts[result] <= at < starts[result + 1]

  if starts[starts.size - 2] <= at {
    starts.size - 2
  } else {
    source_of(starts[..starts.size - 1], at)
  }
}

// Anything but a data operation is in the rewritten routine just where it was in the original.
proof fn same_landmarks(homes: Homes, code: [Instruction], starts: [Int]) {
  spec body = homes.original.body

  require is_rewrite(homes, code, starts)

  claim every position, instruction in body {
    meaning.is_data_operation(instruction)
      or starts[position + 1] == starts[position] + 1 and code[starts[position]] == instruction
  }

  claim every at, instruction in code {
    meaning.is_data_operation(instruction)
      or any position, same in body { same == instruction and starts[position] == at }
  } by {
    if at < starts[0] {
      prove code[..starts[0]][at] == instruction
    } else {
      source = source_of(starts, at)
      prove code[starts[source]..starts[source + 1]][at - starts[source]] == instruction
      prove homes.translates(code[starts[source]..starts[source + 1]], body[source])
    }
  }
}

proof fn same_target(homes: Homes, code: [Instruction], starts: [Int], label: ir.Label) {
  require is_rewrite(homes, code, starts)
  claim if homes.original.body.find_where(each => each == :label(label)) is some(target) {
    code.find_where(each => each == :label(label)) == starts[target]
  }

  same_landmarks(homes, code, starts)
  if homes.original.body.find_where(each => each == :label(label)) is some(target) {
    prove every later in target..starts.size { starts[target] <= starts[later] }
  }
}

// Straight code takes one step for each instruction.
proof fn walks_through(
  start: State,
  code: [Instruction],
  steps: Int,
  state: State,
  from: Int,
  to: Int,
) {
  require steps >= 0, 0 <= from <= to <= code.size, start.after_steps(code, steps) == (from, state)
  require meaning.is_straight(code[from..to])
  decreases to - from
  claim if state.run(code[from..to]) is some(end) {
    start.after_steps(code, steps + to - from) == (to, end)
      and start.traffic(code, steps + to - from)
        == start.traffic(code, steps) + meaning.traffic_of(code[from..to])
  }

  if from < to { walks_through(start, code, steps, state, from, to - 1) }
}

proof fn starts_matching(homes: Homes, start: State, clearing: [Instruction]) {
  require start.is_start_of(homes.original, homes.order), homes.only_clears(clearing)
  decreases clearing.size
  claim start.run(clearing) is some(end)
    and homes.matches(start, end)
    and every variable in 0..1 << 32 { end.variable(variable) == start.variable(variable) }

  prove every piece in homes.plan.pieces {
    if piece.home is :scalar {
      homes.order.value_of(start.read(piece.span.start, piece.span.size()), piece.span.size()) == 0
    }
  }

  if clearing.size > 0 { starts_matching(homes, start, clearing[..clearing.size - 1]) }
}

// A caller or a callee can't tell the two sides apart.
proof fn look_alike(homes: Homes, before: State, after: State, operands: [Operand]) {
  require homes.matches(before, after),
    every operand in operands { operand.fits(homes.original.variables.size) }
  claim before.values_of(operands) == after.values_of(operands), before.visible() == after.visible()
  claim every at in 0..before.memory.size {
    if before.is_visible(at) { homes.is_in_place(at) }
  }

  prove every byte: Int {
    if pins.escapes(homes.original, byte) { homes.plan.has_in_memory(byte) }
  }
}

proof fn set_all_of_both(
  homes: Homes,
  before: State,
  after: State,
  variables: [Variable],
  values: [u64],
) {
  require homes.matches(before, after),
    every variable in variables { variable < homes.original.variables.size }
  decreases variables.size
  claim homes.matches(before.set_all(variables, values), after.set_all(variables, values))

  if variables.last() is some(last) {
    rest = variables[..variables.size - 1]
    set_all_of_both(homes, before, after, rest, values)
    set_both(
      homes,
      before.set_all(rest, values),
      after.set_all(rest, values),
      last,
      values.get(rest.size) else 0,
    )
  }
}

proof fn reply_to_both(
  homes: Homes,
  before: State,
  after: State,
  reply: meaning.Reply,
  calls: [meaning.Call],
) {
  spec next = State { ..before, memory: before.memory_after(reply), calls }

  require homes.matches(before, after)

  claim homes.matches(next, State { ..after, memory: after.memory_after(reply), calls })

  look_alike(homes, before, after, [])
  prove every piece in homes.plan.pieces {
    if piece.home is :scalar {
      next.read(piece.span.start, piece.span.size())
        == before.read(piece.span.start, piece.span.size())
    }
  }
}

proof fn perform_on_both(homes: Homes, before: State, after: State, instruction: Instruction) {
  require homes.matches(before, after),
    homes.handles(instruction),
    not meaning.is_data_operation(instruction)
  claim after.jump_by(instruction) == before.jump_by(instruction)
  claim if before.perform(instruction) is some(next) {
    after.perform(instruction) is some(other) and homes.matches(next, other)
  }

  if instruction is :call(results, callee, arguments)
      and before.replies.get(before.calls.size) is some(reply) {
    look_alike(homes, before, after, arguments)
    calls = before.calls + [
      meaning.Call {
        callee,
        arguments: before.values_of(arguments),
        memory: before.visible(),
        written: before.written,
      },
    ]
    reply_to_both(homes, before, after, reply, calls)
    set_all_of_both(
      homes,
      State { ..before, memory: before.memory_after(reply), calls },
      State { ..after, memory: after.memory_after(reply), calls },
      results,
      reply.results,
    )
  }
}

// How many steps the rewritten routine takes to catch up with this many of the original's.
spec fn steps_for(body: [Instruction], starts: [Int], start: State, steps: Int) -> Int {
  if steps <= 0 { return starts.get(0) else 0 }
  (position, _) = start.after_steps(body, steps - 1) else return 0
  steps_for(body, starts, start, steps - 1)
    + (starts.get(position + 1) else 0)
    - (starts.get(position) else 0)
}

proof fn keeps_up(homes: Homes, code: [Instruction], starts: [Int], start: State, steps: Int) {
  spec body = homes.original.body

  require is_rewrite(homes, code, starts), start.is_start_of(homes.original, homes.order)
  decreases steps

  claim if start.after_steps(body, steps) is some((position, before)) {
    0 <= position <= body.size
      and steps_for(body, starts, start, steps) >= 0
      and start.after_steps(code, steps_for(body, starts, start, steps)) is some((at, after))
      and at == starts[position]
      and homes.matches(before, after)
      and start.traffic(code, steps_for(body, starts, start, steps)) <= start.traffic(body, steps)
  }

  if steps <= 0 {
    starts_matching(homes, start, code[..starts[0]])
    walks_through(start, code, 0, start, 0, starts[0])
  } else {
    keeps_up(homes, code, starts, start, steps - 1)
    taken = steps_for(body, starts, start, steps - 1)
    if start.after_steps(body, steps - 1) is some((position, before))
        and start.after_steps(code, taken) is some((_, after))
        and position < body.size {
      takes_one_step(homes, code, starts, start, taken, position, before, after)
    }
  }
}

proof fn takes_one_step(
  homes: Homes,
  code: [Instruction],
  starts: [Int],
  start: State,
  taken: Int,
  position: Int,
  before: State,
  after: State,
) {
  spec body = homes.original.body

  require is_rewrite(homes, code, starts), homes.matches(before, after), 0 <= position < body.size
  require taken >= 0, start.after_steps(code, taken) == (starts[position], after)

  claim if before.advance(body, position) is some((following, next)) {
    0 <= following <= body.size
      and start.after_steps(code, taken + starts[position + 1] - starts[position])
        is some((at, other))
      and at == starts[following]
      and start.traffic(code, taken + starts[position + 1] - starts[position])
        <= start.traffic(code, taken) + meaning.bytes_moved(body[position])
      and homes.matches(next, other)
  }

  if meaning.is_data_operation(body[position]) {
    walks_through(start, code, taken, after, starts[position], starts[position + 1])
  } else {
    perform_on_both(homes, before, after, body[position])
    if before.jump_by(body[position]) is some(label) { same_target(homes, code, starts, label) }
  }
}

proof fn same_outcome(homes: Homes, code: [Instruction], starts: [Int], start: State, steps: Int) {
  spec body = homes.original.body

  require is_rewrite(homes, code, starts), start.is_start_of(homes.original, homes.order)

  claim if start.outcome(body, steps) is some(expected) {
    any others: Steps {
      start.outcome(code, others.count) == expected
        and start.traffic(code, others.count) <= start.traffic(body, steps)
    }
  }

  keeps_up(homes, code, starts, start, steps)
  others = Steps { count: steps_for(body, starts, start, steps) }
  if start.after_steps(body, steps) is some((position, before))
      and body.get(position) is some(:leave(results))
      and start.after_steps(code, others.count) is some((_, after)) {
    look_alike(homes, before, after, results)
  }
}

proof fn same_writes(homes: Homes, code: [Instruction], starts: [Int], start: State, steps: Int) {
  spec body = homes.original.body

  require is_rewrite(homes, code, starts), start.is_start_of(homes.original, homes.order)

  claim start.catches_up(body, code, steps)

  keeps_up(homes, code, starts, start, steps)
}

// Some instructions turn into nothing, but a jump never does. So the rewrite takes a step at least
// once in each pass through the original's body.
proof fn never_stalls(homes: Homes, code: [Instruction], starts: [Int], start: State, steps: Int) {
  spec body = homes.original.body

  require is_rewrite(homes, code, starts)
  decreases steps

  claim if start.after_steps(body, steps) is some((position, _)) {
    0 <= position <= body.size
      and steps <= position + body.size * steps_for(body, starts, start, steps)
  }

  if steps > 0 { never_stalls(homes, code, starts, start, steps - 1) }
}

proof fn no_other_writes(
  homes: Homes,
  code: [Instruction],
  starts: [Int],
  start: State,
  steps: Int,
) {
  spec body = homes.original.body

  require is_rewrite(homes, code, starts), start.is_start_of(homes.original, homes.order)

  claim start.adds_nothing(body, code, steps)

  if start.runs_forever(body) {
    far = Steps { count: body.size * (max(steps, 0) + 1) + 1 }
    never_stalls(homes, code, starts, start, far.count)
    keeps_up(homes, code, starts, start, far.count)

    // By that step of the original, the rewrite has got at least as far as the one in question.
    prove steps <= steps_for(body, starts, start, far.count)
    meaning.only_adds(start, code, steps, steps_for(body, starts, start, far.count))
  }
}
