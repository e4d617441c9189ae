// Decides which addresses are followed, turns the accesses that are known into plain places, and
// settles the tests on known addresses. The rest of the program uses this folder only through here.
//
// A search proposes what's known, and a check decides. The search is these modules, in the order
// that they run. Its answers are only tested.
// - sections divides a routine at its labels and jumps, and finds the paths between the sections.
// - carrying chooses how each variable's value gets past a label, as below.
// - reaching finds which assignments may be the latest at each label.
// - flow works out the values.
// This module then judges which addresses escape, and gathers it all as Findings.
//
// The check is findings.stet. It goes through the routine once, refuses whatever doesn't hold, and
// makes the marked routine and the plain one. It's proved, so a slip in the search can follow too
// little or cause a panic, but can't make a wrong rewrite.
//
// The search and the check share two modules, which the proof covers. values says what can be known
// of a variable, and forms rewrites one statement by that.
//
// Keeping every variable's value at every label would cost too much in a long routine. So a
// variable is only *carried* past labels if it's read after one, and may be an address or an index,
// or go into one. The others are unknown after a label. There are two ways to carry a variable,
// which find the same values, and each gets the one that costs it less.
// - A *tracked* variable's assignments each have a bit at every label, which says whether it may be
//   the latest there. That suits one that's seldom assigned, however long it's kept.
// - A *relayed* variable's value is handed from label to label, but only where it's live, which
//   means that it may yet be read. That suits one that's often assigned, or soon done with.
import ./carrying { Carrying }
import ./findings { Findings }
import ./flow { Flow }
import ./forms { Forms }
import ../in_step
import ../ir { Instruction, Program, Routine, Variable }
import ./values { Value, value_in }

// Two forms of a program. Each statement has the same position in both.
pub type Followed {
  pub readonly marked: Program,  // As it was written, with what's followed marked. This one is run.
  pub readonly plain: Program,   // With plain places, and no followed addresses. This one is split.
}
  claim @plain.is_well_formed()
  claim every name, routine in @marked.routines {
    @plain.routines.get(name) is some(plain) and in_step.stands_for(plain, routine)
  }

pub fn Followed.of(program: Program) -> Followed {
  proved require program.is_well_formed()

  // What's run is the program as it was written.
  claim result.marked.order == program.order and result.marked.samples == program.samples
  claim result.marked.routines.size == program.routines.size
  claim every name, routine in program.routines {
    result.marked.routines.get(name) is some(marked) and in_step.is_marking_of(marked, routine)
  }

  var marked = Program { order: program.order, samples: program.samples }, plain = copy marked
  for name, routine in program.routines {
    (marked.routines[name], plain.routines[name]) = both_forms(routine)
  }

  Followed { marked, plain }
}

// Returns the marked routine, and the plain one.
fn both_forms(routine: Routine) -> (Routine, Routine) {
  proved require routine.is_well_formed()
  claim in_step.is_marking_of(result.0, routine)
  claim in_step.stands_for(result.1, result.0) and result.1.is_well_formed()

  if not routine.body.any(has_address_or_index) { return (routine, routine) }

  findings_of(routine).apply(routine) catch flaw { panic("the findings are wrong: {flaw.text}") }
}

fn has_address_or_index(instruction: Instruction) -> Bool {
  instruction is :address(_, _, _) or instruction.places().any(place => place is :indexed(_, _))
}

fn findings_of(routine: Routine) -> Findings {
  proved require routine.is_well_formed()

  carrying = Carrying.of(routine)
  flow = Flow.of(routine, carrying)
  escaped = escaped_addresses(routine, flow)
  var results = List<Value>(), pointers = Set<Variable>()
  for position, instruction in routine.body {
    result = with_fate(flow.result_at(position), escaped)
    if result.is_followed() { pointers.extend(instruction.assigned_variables()) }
    results.push(result)
  }

  var relayed = List.filled_by(routine.labels.size, label => flow.relayed_values(label))
  for edit known in relayed {
    for _, edit value in known { value = with_fate(value, escaped) }
  }

  Findings { reaching: carrying.reaching, relayed, results, pointers }
}

fn with_fate(value: Value, escaped: Set<Size>) -> Value {
  if value is :address(origin, _, _) and escaped.has(origin) { value.as_escaped() } else { value }
}

// Returns the position of each `addr` that escapes. Those are the ones whose addresses would still
// be read if every `addr` were followed.
fn escaped_addresses(routine: Routine, flow: Flow) -> Set<Size> {
  proved require routine.is_well_formed()

  var escaped = flow.lost_addresses()
  for position, instruction in routine.body {
    known = flow.known_at(position) else continue
    forms = Forms.of(routine, instruction, known, flow.result_at(position).is_followed())
    for variable in forms.plain.read_variables() {
      if value_in(known, variable) is :address(origin, _, _) { escaped.add(origin) }
    }
  }

  escaped
}
