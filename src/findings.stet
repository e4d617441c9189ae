// Rewrites a routine by what was found out about it, and checks all of that as it goes.
//
// Finding which values are known takes a search of the routine's paths. Checking it takes one pass
// from top to bottom, so only this pass has to be right for the rewrite to be.
import bitset { BitSet }
import ./forms { Forms }
import ./ir { Instruction, Label, Routine, Variable }
import ./reaching { Definition, Reaching }
import ./values { Known, Value, value_in }

pub data Findings {
  reaching: Reaching,
  results: List<Value>,     // What each statement assigns. An address that escapes is unknown.
  pointers: Set<Variable>,  // No other variable is ever given a followed address.
}

pub table Flaw      | text: Str {
  missed_definition | "a definition reaches a label unnoticed"
  missed_pointer    | "a pointer isn't listed, or isn't tracked across a label"
  wrong_result      | "a result doesn't follow from its operands"
  missed_escape     | "something depends on a followed address"
}

// What's sure at one point in the pass.
data Point {
  is_reached: Bool,
  known: Known = Known(),  // The variables that were used or assigned since the last label.
  possible: BitSet = BitSet.new(),  // The definitions that may be their variables' latest.
}

// Returns the marked routine, and the plain one.
pub fn Findings.apply(self, routine: Routine) -> (Routine, Routine) fails Flaw {
  proved require routine.is_well_formed()

  var point = Point.at_start(self, routine)
  var marked = List<Instruction>(), plain = List<Instruction>()
  for position in 0..routine.body.size {
    forms = point.advance(self, routine, position)
    marked.push(forms.marked)
    plain.push(forms.plain)
  }

  (Routine { ..routine, body: marked }, Routine { ..routine, body: plain })
}

fn Findings.value_of(self, routine: Routine, number: Size) -> Value {
  definition = @reaching.definitions[number]
  position = definition.position else return values.start_value(routine, definition.variable)
  @results[position]
}

fn Point.at_start(findings: Findings, routine: Routine) -> Point {
  var point = Point { is_reached: true }
  for number in 0..routine.variables.size {
    variable = Variable(number)
    point.assign(
      findings,
      Definition { variable, position: none },
      values.start_value(routine, variable),
    )
  }

  point
}

fn Point.advance(edit self, findings: Findings, routine: Routine, position: Size) -> Forms {
  proved require routine.is_well_formed()

  instruction = routine.body[position]
  if instruction is :label(label) {
    @check_arrival(findings, label)
    self = match findings.reaching.at_label[label] {
      some(possible) => Point { is_reached: true, possible }
      none => Point { is_reached: false }
    }

    return Forms { marked: instruction, plain: instruction }
  }

  // No run comes here, so nothing can read an address that's taken here.
  if not @is_reached {
    return Forms.of(routine, instruction, Known(), instruction is :address(_, _, _))
  }

  forms = @perform(findings, routine, position)
  if instruction is :jump(to) | :jump_if(_, to) { @check_arrival(findings, to) }
  @is_reached = instruction.falls_through()
  forms
}

fn Point.check_arrival(self, findings: Findings, label: Label) {
  is_expected = findings.reaching.at_label[label] is some(expected) and expected.has_all(@possible)
  if @is_reached and not is_expected { fail Flaw.missed_definition }
}

fn Point.perform(edit self, findings: Findings, routine: Routine, position: Size) -> Forms {
  proved require routine.is_well_formed()

  instruction = routine.body[position]
  for variable in instruction.read_variables() { @recall(findings, routine, variable) }

  value = findings.results[position]
  if value is not :unknown and value != values.result_of(instruction, position, @known) {
    fail Flaw.wrong_result
  }

  forms = Forms.of(routine, instruction, @known, value is :address(_, _))
  for variable in forms.plain.read_variables() {
    if value_in(@known, variable) is :address(_, _) { fail Flaw.missed_escape }
  }

  for variable in instruction.assigned_variables() {
    @assign(findings, Definition { variable, position }, value)
  }

  forms
}

// Adds a variable to `known`, if it isn't there yet.
fn Point.recall(edit self, findings: Findings, routine: Routine, variable: Variable) {
  if @known.has(variable) { return }
  if not findings.reaching.is_tracked[variable] {
    if findings.pointers.has(variable) { fail Flaw.missed_pointer }
    @known[variable] = :unknown
    return
  }

  choices =
    findings.reaching.among(@possible, variable).map(number => findings.value_of(routine, number))
  if choices.first() is some(first) and choices.all(choice => choice == first) {
    @known[variable] = first
  } else {
    if choices.any(choice => choice is :address(_, _)) { fail Flaw.missed_escape }
    @known[variable] = :unknown
  }
}

fn Point.assign(edit self, findings: Findings, definition: Definition, value: Value) {
  variable = definition.variable
  if value is :address(_, _) and not findings.pointers.has(variable) { fail Flaw.missed_pointer }
  @known[variable] = value
  if findings.reaching.is_tracked[variable] {
    for number in findings.reaching.among(@possible, variable) { @possible.remove(number) }
    @possible.add(findings.reaching.number_of(definition))
  }
}
