// What can be known of a variable without running its routine.
import ../ir { Instruction, Operand, Operator, Routine, Variable }
import ../machine
import ../meaning { State }

// An address has the position of the `addr` that it came from. Its offset is in the frame, and
// wraps.
pub type Value = number(u64) | address(origin: Size, offset: u64, fate: Fate) | unknown

// An address counts as followed until the search is over, and its `addr` is judged.
pub type Fate = followed | escaped

pub fn Value.is_followed(self) -> Bool { self is :address(_, _, :followed) }

// Whether it's a known address that isn't 0 on any run.
pub fn Value.is_never_null(self) -> Bool {
  self is :address(_, offset, _) and not machine.can_be_null(offset)
}

// The same value, once its `addr` is found to escape.
pub fn Value.as_escaped(self) -> Value {
  if self is :address(origin, offset, _) { :address(origin, offset, :escaped) } else { self }
}

// The values of the variables that a statement reads. One that isn't listed is unknown.
pub type Known = Map<Variable, Value>

pub fn value_in(known: Known, variable: Variable) -> Value { known.get(variable) else :unknown }

// What a variable holds at one point in a run of the marked routine, and in the plain one's.
pub spec data Cell { frame: u64, marked: u64, plain: u64 }

pub spec fn cell_of(before: State, after: State, variable: Variable) -> Cell {
  Cell { frame: before.frame, marked: before.variable(variable), plain: after.variable(variable) }
}

// The plain routine never works out a followed address, but it has every other value.
pub spec fn Value.describes(self, cell: Cell) -> Bool {
  match self {
    :number(number) => cell.marked == number and cell.plain == number
    :address(_, offset, fate) =>
      cell.marked == cell.frame +% offset and (fate is :followed or cell.plain == cell.marked)
    :unknown => cell.marked == cell.plain
  }
}

// Whether it's right about each variable that the statement reads, in a frame that a call may have.
pub spec fn is_right_for(
  known: Known,
  instruction: Instruction,
  before: State,
  after: State,
) -> Bool {
  machine.is_frame(before.frame) and every variable: Variable {
    if instruction.reads(variable) {
      value_in(known, variable).describes(cell_of(before, after, variable))
    }
  }
}

pub spec fn reads_nothing_followed(instruction: Instruction, known: Known) -> Bool {
  every variable: Variable {
    if instruction.reads(variable) { not value_in(known, variable).is_followed() }
  }
}

pub fn start_value(routine: Routine, variable: Variable) -> Value {
  if variable < routine.parameter_count { :unknown } else { :number(0) }
}

// What's known where paths with these two values meet.
pub fn Value.merged(self, other: Value) -> Value {
  if self == other { self } else { :unknown }
}

// The value that the statement at this position assigns.
pub fn result_of(instruction: Instruction, position: Size, known: Known) -> Value {
  match instruction {
    :move(_, from) => value_of(from, known)
    :compute(_, left, operator, right) =>
      applied(value_of(left, known), operator, value_of(right, known))
    :address(_, offset, _) => :address(position, u64(offset), :followed)
    else => :unknown
  }
}

pub fn value_of(operand: Operand, known: Known) -> Value {
  match operand {
    :variable(variable) => value_in(known, variable)
    :constant(number) => :number(number)
  }
}

fn applied(left: Value, operator: Operator, right: Value) -> Value {
  match (left, operator, right) {
    (:number(first), _, :number(second)) => :number(machine.apply(operator, first, second))
    (:address(origin, offset, fate), :add, :number(distance))
      | (:number(distance), :add, :address(origin, offset, fate)) =>
        :address(origin, offset +% distance, fate)
    (:address(origin, offset, fate), :subtract, :number(distance)) =>
      :address(origin, offset -% distance, fate)
    else => if settled(left, operator, right) is some(answer) { :number(answer) } else { :unknown }
  }
}

// The answer of a comparison that's settled. It's none for any other arithmetic.
pub fn settled(left: Value, operator: Operator, right: Value) -> u64? {
  if operator is not :equal | :not_equal { return none }
  are_equal = match (left, right) {
    (:address(_, first, _), :address(_, second, _)) => first == second
    (_, :number(0)) if left.is_never_null() => false
    (:number(0), _) if right.is_never_null() => false
    else => return none
  }

  u64(if operator is :equal { are_equal } else { not are_equal })
}
