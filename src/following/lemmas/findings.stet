// Why findings that pass the check hold in every run.
part of findings

spec fn Findings.gives(self, routine: Routine, definition: Definition, value: Value) -> Bool {
  if definition.position is some(position) {
    @results.get(position) == value
  } else {
    values.start_value(routine, definition.variable) == value
  }
}

spec fn Findings.may_give(self, routine: Routine, definition: Definition, cell: Cell) -> Bool {
  if definition.position is some(position) {
    @results.get(position) is some(value) and value.describes(cell)
  } else {
    values.start_value(routine, definition.variable).describes(cell)
  }
}

// Whether a variable may hold this, if its latest definition is one of those that are possible.
spec fn Findings.permits(
  self,
  routine: Routine,
  possible: BitSet,
  variable: Variable,
  cell: Cell,
) -> Bool {
  (@pointers.has(variable) or cell.marked == cell.plain)
    and if @reaching.is_tracked.get(variable) == true {
      any number, definition in @reaching.definitions {
        possible.has(number)
          and definition.variable == variable
          and @may_give(routine, definition, cell)
      }
    }
}

// Whether a variable may hold this at a point.
spec fn Findings.allows(
  self,
  routine: Routine,
  point: Point,
  variable: Variable,
  cell: Cell,
) -> Bool {
  @permits(routine, point.possible, variable, cell)
    and if point.known.get(variable) is some(value) { value.describes(cell) }
}

spec fn Findings.has_value(
  self,
  routine: Routine,
  point: Point,
  variable: Variable,
  value: Value,
) -> Bool {
  every cell: Cell {
    if value.describes(cell) { @allows(routine, point, variable, cell) }
  }
}

// Whether a later point allows all that an earlier one did, but for some variables that have
// changed.
spec fn Findings.keeps(
  self,
  routine: Routine,
  earlier: Point,
  later: Point,
  changed: [Variable],
) -> Bool {
  every variable: Variable, cell: Cell {
    if not changed.has(variable) and @allows(routine, earlier, variable, cell) {
      @allows(routine, later, variable, cell)
    }
  }
}

spec fn Findings.is_start(self, routine: Routine, point: Point) -> Bool {
  point.is_reached and every variable: Variable, cell: Cell {
    if variable < routine.variables.size and values.start_value(routine, variable).describes(cell) {
      @allows(routine, point, variable, cell)
    }
  }
}

// Whether the findings allow for a run that goes from this point to the label.
spec fn Findings.expects(self, point: Point, label: Label) -> Bool {
  if point.is_reached {
    @reaching.at_label.get(label) is some(some(expected))
      and (every number: Int {
        if point.possible.has(number) { expected.has(number) }
      })
      and @relayed.get(label) is some(known)
      and every variable, relayed in known {
        point.known.get(variable) is some(held)
          and (relayed == held or relayed is :unknown and not held.is_followed())
      }
  }
}

// Whether a point is right about a run of the marked routine and the plain one's.
spec fn Findings.describes(
  self,
  routine: Routine,
  point: Point,
  before: State,
  after: State,
) -> Bool {
  point.is_reached and machine.is_frame(before.frame) and every variable: Variable {
    if variable < routine.variables.size {
      @allows(routine, point, variable, values.cell_of(before, after, variable))
    }
  }
}

// The same for what was found of a label.
spec fn Findings.describes_label(
  self,
  routine: Routine,
  label: Label,
  before: State,
  after: State,
) -> Bool {
  machine.is_frame(before.frame)
    and @reaching.at_label.get(label) is some(some(possible))
    and @relayed.get(label) is some(known)
    and every variable: Variable {
      if variable < routine.variables.size {
        cell = values.cell_of(before, after, variable)
        @permits(routine, possible, variable, cell)
          and if known.get(variable) is some(value) { value.describes(cell) }
      }
    }
}

spec fn Findings.describes_next(
  self,
  routine: Routine,
  point: Point,
  before: State,
  marked: Instruction,
  after: State,
  plain: Instruction,
) -> Bool {
  if before.perform(marked) is some(next) and after.perform(plain) is some(other) {
    @describes(routine, point, next, other)
  }
}

// Whether a statement's forms do alike at one point, and come to another, leaving any jump aside.
spec fn Findings.performs(
  self,
  routine: Routine,
  from: Point,
  marked: Instruction,
  plain: Instruction,
  to: Point,
) -> Bool {
  every before: State, after: State {
    if in_step.are_alike(before, after) and @describes(routine, from, before, after) {
      in_step.does_alike(before, marked, after, plain)
        and @describes_next(routine, to, before, marked, after, plain)
    }
  }
}

// A run comes to a statement from the one above it, or by a jump.
spec fn Findings.comes_to(
  self,
  routine: Routine,
  point: Point,
  marked: Instruction,
  before: State,
  after: State,
) -> Bool {
  @describes(routine, point, before, after)
    or marked is :label(label) and @describes_label(routine, label, before, after)
}

// Whether a statement's forms do alike, and whatever comes next is described too.
spec fn Findings.leads(
  self,
  routine: Routine,
  from: Point,
  marked: Instruction,
  plain: Instruction,
  to: Point,
) -> Bool {
  opaque

  every before: State, after: State {
    if in_step.are_alike(before, after) and @comes_to(routine, from, marked, before, after) {
      in_step.does_alike(before, marked, after, plain)
        and if before.jump_by(marked) is some(label) {
          @describes_label(routine, label, before, after)
        } else {
          @describes_next(routine, to, before, marked, after, plain)
        }
    }
  }
}

spec fn Findings.leads_through(
  self,
  routine: Routine,
  points: [Point],
  marked: [Instruction],
  plain: [Instruction],
) -> Bool {
  points.size == marked.size + 1
    and plain.size == marked.size
    and marked.size <= routine.body.size
    and @is_start(routine, points[0])
    and every at in 0..marked.size {
      Forms { marked: marked[at], plain: plain[at] }.are_of(routine, routine.body[at])
        and @leads(routine, points[at], marked[at], plain[at], points[at + 1])
    }
}

// A result that's known is what the marked statement really assigns.
proof fn result_is_right(
  marked: Instruction,
  instruction: Instruction,
  position: Size,
  known: Known,
  before: State,
  after: State,
) {
  require in_step.unmarked(marked) == instruction,
    values.is_right_for(known, instruction, before, after)
  claim every variable: Variable {
    if marked.assigns(variable) and before.perform(marked) is some(next) {
      match values.result_of(instruction, position, known) {
        :number(number) => next.variable(variable) == number
        :address(_, offset, _) => next.variable(variable) == before.frame +% offset
        :unknown => true
      }
    }
  }
}

proof fn runs_in_step(
  findings: Findings,
  routine: Routine,
  points: [Point],
  marked: [Instruction],
  plain: [Instruction],
) {
  spec (written, lowered) =
    (Routine { ..routine, body: marked }, Routine { ..routine, body: plain })

  require findings.leads_through(routine, points, marked, plain), marked.size == routine.body.size

  claim in_step.stands_for(lowered, written)

  prove every start: State, steps: Steps {
    if start.is_start_of(written, start.order) {
      in_step.keeps_step(start, marked, plain, steps.count)
    }
  } by {
    stays_described(findings, routine, points, marked, plain, start, steps.count)
  }
}

proof fn stays_described(
  findings: Findings,
  routine: Routine,
  points: [Point],
  marked: [Instruction],
  plain: [Instruction],
  start: State,
  steps: Int,
) {
  require findings.leads_through(routine, points, marked, plain),
    start.values.size <= routine.parameter_count,
    machine.is_frame(start.frame)
  decreases steps
  claim if start.after_steps(marked, steps) is some((position, before)) {
    start.after_steps(plain, steps) is some((at, after))
      and at == position
      and 0 <= position <= marked.size
      and in_step.are_alike(before, after)
      and start.traffic(plain, steps) == start.traffic(marked, steps)
      and if position < marked.size {
        findings.comes_to(routine, points[position], marked[position], before, after)
      }
  }

  if steps > 0 {
    stays_described(findings, routine, points, marked, plain, start, steps - 1)
    if start.after_steps(marked, steps - 1) is some((position, before))
        and start.after_steps(plain, steps - 1) is some((_, after))
        and position < marked.size {
      takes_one_step(findings, routine, points, marked, plain, position, before, after)
    }
  }
}

proof fn takes_one_step(
  findings: Findings,
  routine: Routine,
  points: [Point],
  marked: [Instruction],
  plain: [Instruction],
  position: Int,
  before: State,
  after: State,
) {
  require findings.leads_through(routine, points, marked, plain), 0 <= position < marked.size
  require in_step.are_alike(before, after),
    findings.comes_to(routine, points[position], marked[position], before, after)
  claim meaning.bytes_moved(plain[position]) == meaning.bytes_moved(marked[position])
  claim if before.advance(marked, position) is some((following, next)) {
    after.advance(plain, position) is some((at, other))
      and at == following
      and 0 <= following <= marked.size
      and in_step.are_alike(next, other)
      and if following < marked.size {
        findings.comes_to(routine, points[following], marked[following], next, other)
      }
  }

  // The check has shown that this statement leads from its point to the next.
  prove findings.leads(
    routine,
    points[position],
    marked[position],
    plain[position],
    points[position + 1],
  )

  in_step.performs_alike(before, marked[position], after, plain[position])
  if before.jump_by(marked[position]) is some(label) {
    prove marked.find_where(each => each == :label(label))
      == plain.find_where(each => each == :label(label))
  }
}
