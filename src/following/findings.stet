// Rewrites a routine by what was found out about it, and checks all of that as it goes.
//
// Finding which values are known takes a search of the routine's paths. Checking it takes one pass
// from top to bottom, so only this pass has to be right for the rewrite to be.
part lemmas/findings

import bitset { BitSet }
import ./forms { Forms }
import ../in_step
import ../ir { Instruction, Label, Routine, Variable }
import ../machine
import ../meaning { State, Steps }
import ./reaching { Definition, Reaching }
import ./values { Cell, Known, Value, value_in }

pub data Findings {
  reaching: Reaching,       // Which assignments to the tracked variables reach each label.
  relayed: List<Known>,     // What the relayed variables hold at each label.
  results: List<Value>,     // What each statement assigns.
  pointers: Set<Variable>,  // No other variable is ever given a followed address.
}

pub table Flaw      | text: Str {
  missed_definition | "a definition reaches a label unnoticed"
  wrong_relay       | "a variable may come to a label with another value"
  missed_pointer    | "a pointer isn't listed, or isn't tracked across a label"
  wrong_result      | "a result doesn't follow from its operands"
  missed_escape     | "something depends on a followed address"
}

// What's sure at one point in the pass.
data Point {
  is_reached: Bool,
  known: Known = Known(),  // The variables that were relayed to the last label, or used since.
  possible: BitSet = BitSet.new(),  // The definitions that may be their variables' latest.
}

// Returns the marked routine, and the plain one.
pub fn Findings.apply(self, routine: Routine) -> (Routine, Routine) fails Flaw {
  proved require routine.is_well_formed()
  claim if succeeds {
    in_step.is_marking_of(result.0, routine)
      and in_step.stands_for(result.1, result.0)
      and result.1.is_well_formed()
  }

  var point = Point.at_start(self, routine)
  var marked = List<Instruction>(), plain = List<Instruction>()
  spec var points: [Point] = [point]
  for position in 0..routine.body.size {
    // `points` has what's sure before each statement so far, and after the last of them.
    invariant marked.size == position and identical(points[position], point)

    // Each statement so far leads from its point to the next one, or to what was found of a label.
    invariant @leads_through(routine, points, marked, plain)

    forms = point.advance(self, routine, position)
    spec points = points + [point]
    marked.push(forms.marked)
    plain.push(forms.plain)
  }

  proof runs_in_step(self, routine, points, marked, plain)
  (Routine { ..routine, body: marked }, Routine { ..routine, body: plain })
}

fn Findings.value_of(self, routine: Routine, definition: Definition) -> Value {
  claim @gives(routine, definition, result)

  position = definition.position else return values.start_value(routine, definition.variable)
  @results[position]
}

fn Point.at_start(findings: Findings, routine: Routine) -> Point {
  claim if succeeds { findings.is_start(routine, result) }

  var point = Point { is_reached: true }
  for number in 0..routine.variables.size {
    point.assign(findings, routine, Definition { variable: Variable(number), position: none })
  }

  point
}

fn Point.advance(edit self, findings: Findings, routine: Routine, position: Size) -> Forms {
  proved require routine.is_well_formed() and position < routine.body.size
  claim if succeeds { result.are_of(routine, routine.body[position]) }
  claim if succeeds {
    findings.leads(routine, old self, result.marked, result.plain, self)
  }

  instruction = routine.body[position]
  if instruction is :label(label) {
    @check_arrival(findings, label)
    self = match findings.reaching.at_label[label] {
      some(possible) => Point { is_reached: true, known: findings.relayed[label], possible }
      none => Point { is_reached: false }
    }

    return Forms { marked: instruction, plain: instruction }
  }

  // No run comes here, so nothing can read an address that's taken here.
  if not @is_reached {
    return Forms.of(routine, instruction, Known(), instruction is :address(_, _, _))
  }

  forms = @perform(findings, routine, position)
  if instruction is :jump(to) | :jump_if(_, to) { @check_arrival(findings, to) }
  @is_reached = instruction.falls_through()
  forms
}

fn Point.check_arrival(self, findings: Findings, label: Label) {
  claim if succeeds { findings.expects(self, label) }

  if not @is_reached { return }
  is_expected = findings.reaching.at_label[label] is some(expected) and expected.has_all(@possible)
  if not is_expected { fail Flaw.missed_definition }
  for variable, relayed in findings.relayed[label] {
    held = @known.get(variable) else fail Flaw.wrong_relay
    if relayed != held and relayed is not :unknown { fail Flaw.wrong_relay }
    if relayed != held and held.is_followed() { fail Flaw.missed_escape }
  }
}

fn Point.perform(edit self, findings: Findings, routine: Routine, position: Size) -> Forms {
  proved require routine.is_well_formed() and position < routine.body.size
  claim @is_reached == old @is_reached
  claim if succeeds { result.are_of(routine, routine.body[position]) }
  claim if succeeds {
    findings.performs(routine, old self, result.marked, result.plain, self)
  }

  instruction = routine.body[position]
  read = instruction.read_variables()
  for done, variable in read {
    invariant @is_reached == old @is_reached and findings.keeps(routine, old self, self, [])
    invariant every earlier in read[..done] { @known.has(earlier) }

    @recall(findings, routine, variable)
  }

  spec recalled = self

  value = findings.results[position]
  expected = values.result_of(instruction, position, @known)
  if value is not :unknown and value != expected and value != expected.as_escaped() {
    fail Flaw.wrong_result
  }

  forms = Forms.of(routine, instruction, @known, value.is_followed())
  for variable in forms.plain.read_variables() {
    if value_in(@known, variable).is_followed() { fail Flaw.missed_escape }
  }

  assigned = instruction.assigned_variables()
  for done, variable in assigned {
    invariant @is_reached == old @is_reached
      and findings.keeps(routine, recalled, self, assigned[..done])
    invariant every earlier in assigned[..done] {
      findings.has_value(routine, self, earlier, value)
    }

    @assign(findings, routine, Definition { variable, position })
  }

  prove every before: State, after: State {
    if in_step.are_alike(before, after) and findings.describes(routine, old self, before, after) {
      in_step.does_alike(before, forms.marked, after, forms.plain)
        and findings.describes_next(routine, self, before, forms.marked, after, forms.plain)
    }
  } by {
    prove findings.describes(routine, recalled, before, after)
    prove values.is_right_for(recalled.known, instruction, before, after)
    in_step.performs_alike(before, forms.marked, after, forms.plain)
    result_is_right(forms.marked, instruction, position, recalled.known, before, after)
    if before.perform(forms.marked) is some(next) and after.perform(forms.plain) is some(other) {
      prove every variable in assigned { value.describes(values.cell_of(next, other, variable)) }
    }
  }

  forms
}

// Adds a variable to `known`, if it isn't there yet.
fn Point.recall(edit self, findings: Findings, routine: Routine, variable: Variable) {
  claim @is_reached == old @is_reached
  claim if succeeds {
    @known.has(variable) and findings.keeps(routine, old self, self, [])
  }

  claim every other: Variable {
    if (old @known).has(other) { @known.has(other) }
  }

  if @known.has(variable) { return }
  if not findings.reaching.is_tracked[variable] {
    if findings.pointers.has(variable) { fail Flaw.missed_pointer }
    @known[variable] = :unknown
    return
  }

  choices = findings.reaching.among(@possible, variable)
    .map(number => findings.value_of(routine, findings.reaching.definitions[number]))
  if choices.first() is some(first) and choices.all(choice => choice == first) {
    @known[variable] = first
  } else {
    if choices.any(choice => choice.is_followed()) { fail Flaw.missed_escape }
    @known[variable] = :unknown
  }
}

fn Point.assign(edit self, findings: Findings, routine: Routine, definition: Definition) {
  claim @is_reached == old @is_reached
  claim if succeeds {
    findings.keeps(routine, old self, self, [definition.variable])
  }

  claim every value: Value {
    if succeeds and findings.gives(routine, definition, value) {
      findings.has_value(routine, self, definition.variable, value)
    }
  }

  (variable, value) = (definition.variable, findings.value_of(routine, definition))
  if value.is_followed() and not findings.pointers.has(variable) { fail Flaw.missed_pointer }
  @known[variable] = value
  if findings.reaching.is_tracked[variable] {
    for number in findings.reaching.among(@possible, variable) { @possible.remove(number) }
    @possible.add(findings.reaching.number_of(definition))
  }
}
