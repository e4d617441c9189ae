// The rules for following addresses and settling tests, as simply as they can be said. It keeps
// every variable at every statement, and goes over the whole routine until nothing changes.
import ./ir { Instruction, Operand, Place, Routine }
import ./machine

type Exact = number(u64) | past_address(origin: Int, distance: u64)

// A variable's value, if it's known, and each `addr` whose address it may hold.
data Cell { exact: Exact? = none, origins: Set<Int> = Set() }

fn cell_of(operand: Operand, cells: [Cell]) -> Cell {
  match operand {
    :variable(variable) => cells[variable]
    :constant(number) => Cell { exact: :number(number) }
  }
}

// What a known address or number really is, in a call at this depth.
fn at_depth(routine: Routine, exact: Exact, depth: Int) -> u64 {
  match exact {
    :number(number) => number
    :past_address(origin, distance) => {
      :address(_, first, _) = routine.body[origin] else panic("it came from an `addr`")
      u64(0x7000_0000_0000 + (depth << 32) + first) +% distance
    }
  }
}

// A comparison is settled if it's of a kind that may be, and has one answer at every depth.
fn answer_of(routine: Routine, left: Cell, operator: ir.Operator, right: Cell) -> u64? {
  (one, other) = (try left.exact, try right.exact)
  is_kind = (one, other) is (:past_address(_, _), :past_address(_, _) | :number(0))
    | (:number(0), :past_address(_, _))
  if not is_kind or operator is not :equal | :not_equal { return none }

  answer = machine.apply(operator, at_depth(routine, one, 0), at_depth(routine, other, 0))
  for depth in 1..4096 {
    (first, second) = (at_depth(routine, one, depth), at_depth(routine, other, depth))
    if machine.apply(operator, first, second) != answer { return none }
  }

  answer
}

// A branch asks whether its condition isn't 0.
fn is_settled_branch(routine: Routine, condition: Cell) -> Bool {
  answer_of(routine, condition, :not_equal, Cell { exact: :number(0) }) == 1
}

fn computed(routine: Routine, left: Cell, operator: ir.Operator, right: Cell) -> Cell {
  if answer_of(routine, left, operator, right) is some(answer) {
    return Cell { exact: :number(answer) }
  }

  exact: Exact? = match (left.exact, right.exact) {
    (some(:number(a)), some(:number(b))) => :number(machine.apply(operator, a, b))
    (some(:past_address(at, a)), some(:number(b))) if operator is :add | :subtract =>
      :past_address(at, machine.apply(operator, a, b))
    (some(:number(a)), some(:past_address(at, b))) if operator is :add => :past_address(at, a +% b)
    else => none
  }

  Cell { exact, origins: left.origins.union(right.origins) }
}

fn cells_after(
  routine: Routine,
  instruction: Instruction,
  position: Int,
  take before: List<Cell>,
) -> List<Cell> {
  var cells = before
  match instruction {
    :move(to, from) => cells[to] = cell_of(from, cells)
    :compute(to, left, operator, right) =>
      cells[to] = computed(routine, cell_of(left, cells), operator, cell_of(right, cells))
    :address(to, _, _) => cells[to] = Cell {
      exact: :past_address(position, 0),
      origins: Set.of([position]),
    }
    :load(to, _, _) => cells[to] = Cell {}
    :call(results, _, _) => for to in results { cells[to] = Cell {} }
    else => {}
  }

  cells
}

fn joined(one: Cell, other: Cell) -> Cell {
  Cell {
    exact: if one.exact == other.exact { one.exact } else { none },
    origins: one.origins.union(other.origins),
  }
}

// The variables before each statement. They're none if no path comes to it.
fn all_cells(routine: Routine) -> List<List<Cell>?> {
  var all = List<List<Cell>?>.filled(routine.body.size, none), has_changed = true
  all[0] = List.filled_by(routine.variables.size, variable => {
    if variable < routine.parameter_count { Cell {} } else { Cell { exact: :number(0) } }
  })

  while replace(edit has_changed, false) {
    for position, instruction in routine.body {
      before = all[position] else continue
      after = cells_after(routine, instruction, position, before)
      for next, other in routine.body {
        is_next = next == position + 1 and instruction is not :jump(_) | :leave(_)
        is_target = instruction is :jump(to) | :jump_if(_, to) and other == :label(to)
        if not is_next and not is_target { continue }
        cells = List.filled_by(after.size, at => joined(after[at], (all[next] else after)[at]))
        if all[next] != cells { (all[next], has_changed) = (cells, true) }
      }
    }
  }

  all
}

// Where in the frame an access through a known address lies, if that's within the bytes that it
// took.
fn offset_within(routine: Routine, cell: Cell, offset: u64, size: Int) -> Int? {
  some(:past_address(origin, distance)) = cell.exact else return none
  :address(_, first, taken) = routine.body[origin] else panic("it came from an `addr`")
  start = try Int.of(distance +% offset)
  if start <= taken - size { first + start } else { none }
}

fn escapes_by_place(routine: Routine, place: Place, size: Int, cells: [Cell]) -> List<Cell> {
  match place {
    :pointer(base, offset) if offset_within(routine, cells[base], offset, size) is none => [
      cells[base],
    ]
    :indexed(_, index) => [cells[index.variable]]
    else => []
  }
}

// The variables that a statement reads in a way that isn't allowed of a followed address.
fn escapes_by(routine: Routine, instruction: Instruction, cells: [Cell]) -> List<Cell> {
  match instruction {
    :move(to, _) | :compute(to, _, _, _) => {
      result = cells_after(routine, instruction, 0, cells)[to]
      if result.exact is some(:past_address(_, _)) { [] } else { [result] }
    }
    :load(_, place, width) => escapes_by_place(routine, place, width, cells)
    :store(to, from, width) => escapes_by_place(routine, to, width, cells) + [cell_of(from, cells)]
    :fill(to, _, size) => escapes_by_place(routine, to, size, cells)
    :copy_block(to, from, size) =>
      escapes_by_place(routine, to, size, cells) + escapes_by_place(routine, from, size, cells)
    :jump_if(condition, _) if is_settled_branch(routine, cell_of(condition, cells)) => []
    :jump_if(condition, _) => [cell_of(condition, cells)]
    :call(_, _, operands) | :leave(operands) => operands.map(operand => cell_of(operand, cells))
    else => []
  }
}

fn resolved(routine: Routine, place: Place, size: Int, cells: [Cell], escaped: Set<Int>) -> Place {
  if place is :pointer(base, offset)
      and not cells[base].origins.has_any(escaped)
      and offset_within(routine, cells[base], offset, size) is some(start) {
    return :local(start)
  }

  if place is :indexed(offset, index) and cells[index.variable].exact is some(:number(element)) {
    if element < u64(index.count) { return :local(offset + Int(element) * index.stride) }
  }

  place
}

// The routine's body, as it would be if it had been written with plain places and no settled tests.
pub fn plain_body(routine: Routine) -> List<Instruction> {
  all = all_cells(routine)
  var escaped = Set<Int>()
  for position, instruction in routine.body {
    cells = all[position] else continue
    for cell in escapes_by(routine, instruction, cells) { escaped.add_all(cell.origins) }
  }

  var body = List<Instruction>()
  for position, instruction in routine.body {
    cells = all[position] else List.filled(routine.variables.size, Cell {})
    if instruction is :move(to, _) | :compute(to, _, _, _) | :address(to, _, _)
        and cells_after(routine, instruction, position, cells)[to].exact
          is some(:past_address(origin, _))
        and not escaped.has(origin) {
      continue
    }

    body.push(match instruction {
      :compute(to, left, operator, right)
        if answer_of(routine, cell_of(left, cells), operator, cell_of(right, cells))
          is some(answer) => :move(to, :constant(answer))
      :jump_if(condition, to) if is_settled_branch(routine, cell_of(condition, cells)) => :jump(to)
      :load(to, from, width) => :load(to, resolved(routine, from, width, cells, escaped), width)
      :store(to, from, width) => :store(resolved(routine, to, width, cells, escaped), from, width)
      :fill(to, byte, size) => :fill(resolved(routine, to, size, cells, escaped), byte, size)
      :copy_block(to, from, size) => :copy_block(
        resolved(routine, to, size, cells, escaped),
        resolved(routine, from, size, cells, escaped),
        size,
      )
      else => instruction
    })
  }

  body
}
