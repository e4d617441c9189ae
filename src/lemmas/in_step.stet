// A rewrite of the plain routine is also a rewrite of the one that was written.
part of in_step

pub proof fn carries_over(marked: Routine, plain: Routine, rewritten: Routine, order: Order) {
  require stands_for(plain, marked), meaning.does_the_same(plain, rewritten, order)
  claim meaning.does_the_same(marked, rewritten, order)

  prove every start: State, steps: Steps {
    if start.is_start_of(marked, order) {
      start.catches_up(marked.body, rewritten.body, steps.count)
    }
  } by {
    still_catches_up(marked, plain, rewritten, order, start, steps)
  }

  prove every start: State, steps: Steps {
    if start.is_start_of(marked, order) {
      start.adds_nothing(marked.body, rewritten.body, steps.count)
    }
  } by {
    still_adds_nothing(marked, plain, rewritten, order, start, steps)
  }

  prove every start: State, steps: Steps {
    if start.is_start_of(marked, order)
        and start.outcome(marked.body, steps.count) is some(expected) {
      any others: Steps {
        start.outcome(rewritten.body, others.count) == expected
          and start.traffic(rewritten.body, others.count) <= start.traffic(marked.body, steps.count)
      }
    }
  } by {
    same_outcome(marked, plain, rewritten, order, start, steps)
  }
}

spec fn under(state: State, routine: Routine) -> State { State { ..state, routine } }

proof fn still_catches_up(
  marked: Routine,
  plain: Routine,
  rewritten: Routine,
  order: Order,
  start: State,
  steps: Steps,
) {
  require stands_for(plain, marked),
    meaning.writes_the_same(plain, rewritten, order),
    start.is_start_of(marked, order)
  claim start.catches_up(marked.body, rewritten.body, steps.count)

  prove keeps_step(start, marked.body, plain.body, steps.count)
  prove under(start, plain).catches_up(plain.body, rewritten.body, steps.count)

  runs_under(start, plain, plain.body)
  runs_under(start, plain, rewritten.body)
}

proof fn still_adds_nothing(
  marked: Routine,
  plain: Routine,
  rewritten: Routine,
  order: Order,
  start: State,
  steps: Steps,
) {
  require stands_for(plain, marked),
    meaning.writes_the_same(plain, rewritten, order),
    start.is_start_of(marked, order)
  claim start.adds_nothing(marked.body, rewritten.body, steps.count)

  prove under(start, plain).adds_nothing(plain.body, rewritten.body, steps.count)

  runs_under(start, plain, plain.body)
  runs_under(start, plain, rewritten.body)
  prove if start.runs_forever(marked.body) { under(start, plain).runs_forever(plain.body) }
}

proof fn same_outcome(
  marked: Routine,
  plain: Routine,
  rewritten: Routine,
  order: Order,
  start: State,
  steps: Steps,
) {
  require stands_for(plain, marked),
    meaning.does_the_same(plain, rewritten, order),
    start.is_start_of(marked, order)
  claim if start.outcome(marked.body, steps.count) is some(expected) {
    any others: Steps {
      start.outcome(rewritten.body, others.count) == expected
        and start.traffic(rewritten.body, others.count) <= start.traffic(marked.body, steps.count)
    }
  }

  prove keeps_step(start, marked.body, plain.body, steps.count)

  returns_alike(start, marked.body, plain.body, steps.count)
  prove under(start, plain).is_start_of(plain, order)
  runs_under(start, plain, plain.body)
  runs_under(start, plain, rewritten.body)
}

proof fn returns_alike(start: State, marked: [Instruction], plain: [Instruction], steps: Int) {
  require keeps_step(start, marked, plain, steps), marked.size == plain.size
  claim if start.outcome(marked, steps) is some(expected) {
    start.outcome(plain, steps) == expected
  }

  if start.after_steps(marked, steps) is some((position, before))
      and start.after_steps(plain, steps) is some((_, after))
      and marked.get(position) is some(:leave(results)) {
    prove before.values_of(results) == after.values_of(results)
  }
}

// All that a run takes from its state's routine is which bytes escape.
proof fn runs_under(start: State, routine: Routine, body: [Instruction]) {
  require escape_alike(routine, start.routine)
  claim every steps: Steps { is_same_under(start, routine, body, steps.count) } by {
    steps_under(start, routine, body, steps.count)
  }

  claim every steps: Steps {
    under(start, routine).outcome(body, steps.count) == start.outcome(body, steps.count)
  }
}

spec fn is_same_under(start: State, routine: Routine, body: [Instruction], steps: Int) -> Bool {
  under(start, routine).traffic(body, steps) == start.traffic(body, steps)
    and if start.after_steps(body, steps) is some((position, state)) {
      state.routine == start.routine
        and under(start, routine).after_steps(body, steps) == (position, under(state, routine))
    } else {
      under(start, routine).after_steps(body, steps) is none
    }
}

proof fn steps_under(start: State, routine: Routine, body: [Instruction], steps: Int) {
  require escape_alike(routine, start.routine)
  decreases steps
  claim is_same_under(start, routine, body, steps)

  if steps > 0 {
    steps_under(start, routine, body, steps - 1)
    if start.after_steps(body, steps - 1) is some((position, state))
        and body.get(position) is some(instruction) {
      performs_under(state, routine, instruction)
    }
  }
}

proof fn looks_same_under(state: State, routine: Routine) {
  require escape_alike(routine, state.routine)
  claim under(state, routine).visible() == state.visible()
  claim every reply: meaning.Reply {
    under(state, routine).memory_after(reply) == state.memory_after(reply)
  }
}

proof fn performs_under(state: State, routine: Routine, instruction: Instruction) {
  require escape_alike(routine, state.routine)
  claim under(state, routine).jump_by(instruction) == state.jump_by(instruction)
  claim if state.perform(instruction) is some(next) {
    next.routine == state.routine
      and under(state, routine).perform(instruction) == under(next, routine)
  } else {
    under(state, routine).perform(instruction) is none
  }

  prove under(state, routine).allows(instruction) == state.allows(instruction)

  if instruction is :call(results, callee, arguments)
      and state.replies.get(state.calls.size) is some(reply) {
    looks_same_under(state, routine)
    sets_all_under(state.after_call(callee, arguments, reply), routine, results, reply.results)
  }
}

proof fn sets_all_under(state: State, routine: Routine, variables: [Variable], values: [u64]) {
  decreases variables.size
  claim under(state, routine).set_all(variables, values)
    == under(state.set_all(variables, values), routine)
  claim state.set_all(variables, values).routine == state.routine

  if variables.size > 0 {
    sets_all_under(state, routine, variables[..variables.size - 1], values)
  }
}

// Two statements that do alike leave their states alike, and only change what they assign.
pub proof fn performs_alike(before: State, marked: Instruction, after: State, plain: Instruction) {
  require are_alike(before, after), does_alike(before, marked, after, plain)
  claim after.jump_by(plain) == before.jump_by(marked)
  claim meaning.bytes_moved(plain) == meaning.bytes_moved(marked)
  claim if before.perform(marked) is some(next) {
    after.perform(plain) is some(other)
      and are_alike(next, other)
      and next.frame == before.frame
      and every variable: Variable {
        if marked.assigns(variable) {
          plain is :left_out or next.variable(variable) == other.variable(variable)
        } else {
          next.variable(variable) == before.variable(variable)
            and other.variable(variable) == after.variable(variable)
        }
      }
  }

  if marked is :call(results, callee, arguments)
      and before.replies.get(before.calls.size) is some(reply) {
    prove before.values_of(arguments) == after.values_of(arguments)
    prove before.visible() == after.visible()
    prove before.memory_after(reply) == after.memory_after(reply)
    sets_all_alike(
      before.after_call(callee, arguments, reply),
      after.after_call(callee, arguments, reply),
      results,
      reply.results,
    )
  }
}

proof fn sets_all_alike(before: State, after: State, variables: [Variable], values: [u64]) {
  spec (next, other) = (before.set_all(variables, values), after.set_all(variables, values))

  require are_alike(before, after)
  decreases variables.size

  claim are_alike(next, other) and next.frame == before.frame
  claim every variable: Variable {
    if variables.has(variable) {
      next.variable(variable) == other.variable(variable)
    } else {
      next.variable(variable) == before.variable(variable)
        and other.variable(variable) == after.variable(variable)
    }
  }

  if variables.size > 0 {
    sets_all_alike(before, after, variables[..variables.size - 1], values)
  }
}
