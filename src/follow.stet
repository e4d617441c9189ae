// Decides which addresses are followed, turns the accesses that are known into plain places, and
// settles the tests on known addresses.
import ./carrying { Carrying }
import ./findings { Findings }
import ./flow { Flow }
import ./forms { Forms }
import ./in_step
import ./ir { Instruction, Program, Routine, Variable }
import ./values { Value, value_in }

// Two forms of a program. Each statement has the same position in both.
pub type Followed {
  pub readonly marked: Program,  // As it was written, with what's followed marked. This one is run.
  pub readonly plain: Program,   // With plain places, and no followed addresses. This one is split.
}
  claim @plain.is_well_formed()
  claim every name, routine in @marked.routines {
    @plain.routines.get(name) is some(plain) and in_step.stands_for(plain, routine)
  }

pub fn Followed.of(program: Program) -> Followed {
  proved require program.is_well_formed()

  // What's run is the program as it was written.
  claim result.marked.order == program.order and result.marked.samples == program.samples
  claim result.marked.routines.size == program.routines.size
  claim every name, routine in program.routines {
    result.marked.routines.get(name) is some(marked) and in_step.is_marking_of(marked, routine)
  }

  var marked = Program { order: program.order, samples: program.samples }, plain = copy marked
  for name, routine in program.routines {
    (marked.routines[name], plain.routines[name]) = both_forms(routine)
  }

  Followed { marked, plain }
}

// Returns the marked routine, and the plain one.
fn both_forms(routine: Routine) -> (Routine, Routine) {
  proved require routine.is_well_formed()
  claim in_step.is_marking_of(result.0, routine)
  claim in_step.stands_for(result.1, result.0) and result.1.is_well_formed()

  if not routine.body.any(has_address_or_index) { return (routine, routine) }

  findings_of(routine).apply(routine) catch flaw { panic("the findings are wrong: {flaw.text}") }
}

fn has_address_or_index(instruction: Instruction) -> Bool {
  instruction is :address(_, _, _) or instruction.places().any(place => place is :indexed(_, _))
}

fn findings_of(routine: Routine) -> Findings {
  proved require routine.is_well_formed()

  carrying = Carrying.of(routine)
  flow = Flow.of(routine, carrying)
  escaped = escaped_addresses(routine, flow)
  var results = List<Value>(), pointers = Set<Variable>()
  for position, instruction in routine.body {
    result = with_fate(flow.result_at(position), escaped)
    if result.is_followed() { pointers.extend(instruction.assigned_variables()) }
    results.push(result)
  }

  var relayed = List.filled_by(routine.labels.size, label => flow.relayed_values(label))
  for edit known in relayed {
    for _, edit value in known { value = with_fate(value, escaped) }
  }

  Findings { reaching: carrying.reaching, relayed, results, pointers }
}

fn with_fate(value: Value, escaped: Set<Size>) -> Value {
  if value is :address(origin, _, _) and escaped.has(origin) { value.as_escaped() } else { value }
}

// Returns the position of each `addr` that escapes. Those are the ones whose addresses would still
// be read if every `addr` were followed.
fn escaped_addresses(routine: Routine, flow: Flow) -> Set<Size> {
  proved require routine.is_well_formed()

  var escaped = flow.lost_addresses()
  for position, instruction in routine.body {
    known = flow.known_at(position) else continue
    forms = Forms.of(routine, instruction, known, flow.result_at(position).is_followed())
    for variable in forms.plain.read_variables() {
      if value_in(known, variable) is :address(origin, _, _) { escaped.add(origin) }
    }
  }

  escaped
}
