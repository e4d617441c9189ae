// The routines that the command reads and writes.
//
// A routine's records all lie in one frame, and a local byte is named by its offset in that frame.
// Records never touch, so two runs of bytes that touch are always in the same record.
//
// A routine is either marked or plain. A marked one may have `followed` and `followed_address`, and
// is only ever run. A plain one has neither, as `is_well_formed` says, and only that kind is split.
import ./byte_order { Order }

pub const max_frame_size = 1 << 32

// An offset in a frame, or a number of bytes.
pub type Offset = Int where 0 <= it <= max_frame_size

// How many bytes a load or a store moves.
pub type Width = Int where 1 <= it <= 8

// A position in `Routine.variables`. A variable holds 64 bits, and starts at 0.
pub type Variable = u32

// A position in `Routine.labels`.
pub type Label = u32

pub type Operand = variable(Variable) | constant(u64)

// Arithmetic wraps, and is unsigned.
pub table Operator | symbol: Str {
  add              | "+"
  subtract         | "-"
  multiply         | "*"
  bit_and          | "&"
  bit_or           | "|"
  bit_xor          | "^"
  shift_left       | "<<"
  shift_right      | ">>"
  equal            | "=="
  not_equal        | "!="
  at_most          | "<="
  less             | "<"
}

// Chooses one of `count` elements, which start `stride` bytes apart.
pub data Index { variable: Variable, count: Offset, stride: Offset }

pub type Place =
  | local(offset: Offset)
  | indexed(offset: Offset, index: Index)
  | pointer(base: Variable, offset: u64)
  | followed(base: Variable, offset: u64)  // A pointer that's known to hold a followed address.

pub type Instruction =
  | move(to: Variable, from: Operand)
  | compute(to: Variable, left: Operand, operator: Operator, right: Operand)
  | load(to: Variable, from: Place, width: Width)
  | store(to: Place, from: Operand, width: Width)
  | copy_block(to: Place, from: Place, size: Offset)
  | fill(to: Place, byte: u8, size: Offset)
  | address(to: Variable, offset: Offset, size: Offset)
  | followed_address(to: Variable, offset: Offset, size: Offset)  // Its bytes don't escape.
  | label(Label)
  | jump(to: Label)
  | jump_if(condition: Operand, to: Label)
  | call(results: List<Variable>, callee: Text, arguments: List<Operand>)
  | leave(results: List<Operand>)
  | left_out  // This does nothing. It holds a statement's position until the records are split.

pub data Record { name: Text, start: Offset, size: Offset }

pub data Routine {
  name: Text,
  parameter_count: Size = 0,  // The first variables are the parameters.
  variables: List<Text> = [],
  records: List<Record> = [],  // These are in order of their starts.
  labels: List<Text> = [],
  body: List<Instruction> = [],
  comments: List<Text> = [],  // These are printed, but not read back.
}

// A call to try, both before and after the rewrite.
pub data Sample { routine: Text, arguments: List<u64> }

pub data Program {
  order: Order? = none,  // This is none if the routines are meant for either byte order.
  routines: Map<Text, Routine> = Map(),
  samples: List<Sample> = [],
}

pub fn Record.end(self) -> Int { @start + @size }

// Where a record starts if its declaration doesn't say, given where the one before it ends.
pub fn default_start(previous_end: Int?) -> Int {
  end = previous_end else return 0
  (end + 1).round_up(16)
}

// Returns the record that holds the byte at this offset.
pub fn Routine.record_at(self, offset: Int) -> read Record {
  @records[@records.partition_point(record => record.end() <= offset)]
}

pub fn Instruction.assigned_variables(self) -> List<Variable> {
  claim every variable: Variable { result.has(variable) == @assigns(variable) }

  match self {
    :move(to, _) | :compute(to, _, _, _) | :load(to, _, _) => [to]
    :address(to, _, _) | :followed_address(to, _, _) => [to]
    :call(results, _, _) => results
    :store(_, _, _) | :copy_block(_, _, _) | :fill(_, _, _) => []
    :label(_) | :jump(_) | :jump_if(_, _) | :leave(_) | :left_out => []
  }
}

pub fn Instruction.read_variables(self) -> List<Variable> {
  claim every variable: Variable {
    if @reads(variable) { result.has(variable) }
  }

  match self {
    :move(_, operand) | :jump_if(operand, _) => variables_in([operand])
    :compute(_, left, _, right) => variables_in([left, right])
    :load(_, place, _) | :fill(place, _, _) => place.read_variables()
    :store(to, from, _) => to.read_variables() + variables_in([from])
    :copy_block(to, from, _) => to.read_variables() + from.read_variables()
    :call(_, _, operands) | :leave(operands) => variables_in(operands)
    :address(_, _, _) | :followed_address(_, _, _) | :label(_) | :jump(_) | :left_out => []
  }
}

fn variables_in(operands: [Operand]) -> List<Variable> {
  claim every operand in operands {
    if operand is :variable(variable) { result.has(variable) }
  }

  operands.filter_map(operand => if operand is :variable(variable) { some(variable) } else { none })
}

fn Place.read_variables(self) -> List<Variable> {
  match self {
    :local(_) => []
    :indexed(_, index) => [index.variable]
    :pointer(base, _) | :followed(base, _) => [base]
  }
}

pub fn Instruction.places(self) -> List<Place> {
  match self {
    :load(_, place, _) | :store(place, _, _) | :fill(place, _, _) => [place]
    :copy_block(to, from, _) => [to, from]
    else => []
  }
}

// Whether the instruction after this one may be the next to run.
pub fn Instruction.falls_through(self) -> Bool { self is not :jump(_) | :leave(_) }

// What the parser guarantees, and the proofs about the rewrite rely on.
pub spec fn Program.is_well_formed(self) -> Bool {
  every _, routine in @routines { routine.is_well_formed() }
}

pub spec fn Routine.is_well_formed(self) -> Bool {
  are_apart(@records) and every instruction in @body { instruction.fits(@variables.size, @records) }
}

pub spec fn are_apart(records: [Record]) -> Bool {
  every later, record in records {
    record.size > 0 and record.start + record.size <= max_frame_size and every earlier in 0..later {
      records[earlier].start + records[earlier].size < record.start
    }
  }
}

// Whether these bytes all lie in one record.
pub spec fn lie_in(records: [Record], start: Int, end: Int) -> Bool {
  any record in records { record.start <= start and end <= record.start + record.size }
}

// Whether it names only the routine's own variables, and stays inside its records. What's marked as
// followed is only ever run, and doesn't fit a routine that's to be split.
pub spec fn Instruction.fits(self, variable_count: Int, records: [Record]) -> Bool {
  match self {
    :move(to, from) => to < variable_count and from.fits(variable_count)
    :compute(to, left, _, right) =>
      to < variable_count and left.fits(variable_count) and right.fits(variable_count)
    :load(to, from, width) => to < variable_count and from.fits(width, variable_count, records)
    :store(to, from, width) => to.fits(width, variable_count, records) and from.fits(variable_count)
    :copy_block(to, from, size) =>
      to.fits(size, variable_count, records) and from.fits(size, variable_count, records)
    :fill(to, _, size) => to.fits(size, variable_count, records)
    :address(to, offset, size) =>
      to < variable_count and size > 0 and lie_in(records, offset, offset + size)
    :followed_address(_, _, _) => false
    :label(_) | :jump(_) | :left_out => true
    :jump_if(condition, _) => condition.fits(variable_count)
    :call(results, _, arguments) => (every to in results { to < variable_count })
      and every argument in arguments { argument.fits(variable_count) }
    :leave(results) => every operand in results { operand.fits(variable_count) }
  }
}

pub spec fn Operand.fits(self, variable_count: Int) -> Bool {
  if self is :variable(variable) { variable < variable_count } else { true }
}

pub spec fn Place.fits(self, size: Int, variable_count: Int, records: [Record]) -> Bool {
  size > 0 and match self {
    :local(offset) => lie_in(records, offset, offset + size)
    :indexed(offset, index) => index.variable < variable_count
      and index.count > 0
      and lie_in(records, offset, offset + (index.count - 1) * index.stride + size)
    :pointer(base, _) => base < variable_count
    :followed(_, _) => false
  }
}

pub spec fn Instruction.assigns(self, variable: Variable) -> Bool {
  match self {
    :move(to, _) | :compute(to, _, _, _) | :load(to, _, _) => to == variable
    :address(to, _, _) | :followed_address(to, _, _) => to == variable
    :call(results, _, _) => results.has(variable)
    else => false
  }
}

pub spec fn Instruction.reads(self, variable: Variable) -> Bool {
  match self {
    :move(_, operand) | :jump_if(operand, _) => operand == :variable(variable)
    :compute(_, left, _, right) => left == :variable(variable) or right == :variable(variable)
    :load(_, place, _) | :fill(place, _, _) => place.reads(variable)
    :store(to, from, _) => to.reads(variable) or from == :variable(variable)
    :copy_block(to, from, _) => to.reads(variable) or from.reads(variable)
    :call(_, _, operands) | :leave(operands) => operands.has(:variable(variable))
    else => false
  }
}

pub spec fn Place.reads(self, variable: Variable) -> Bool {
  match self {
    :local(_) => false
    :indexed(_, index) => index.variable == variable
    :pointer(base, _) | :followed(base, _) => base == variable
  }
}
