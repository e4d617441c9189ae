// Decides which addresses are followed, and turns the accesses that are known into plain places.
import ./flow { Flow }
import ./ir { Instruction, Offset, Place, Program, Routine }
import ./values { Known, Value, value_in }

// Two forms of a program. Each statement has the same position in both.
pub type Followed {
  pub readonly marked: Program,  // As it was written, with what's followed marked. This one is run.
  pub readonly plain: Program,   // With plain places, and no followed addresses. This one is split.
}

pub fn Followed.of(take program: Program) -> Followed {
  var marked = Program { order: program.order, samples: program.samples }, plain = copy marked
  for name, routine in take program.routines {
    (marked_body, plain_body) = bodies_of(routine)
    plain.routines[name] = Routine { ..routine, body: plain_body }
    marked.routines[name] = Routine { ..routine, body: marked_body }
  }

  Followed { marked, plain }
}

// Returns the marked body and the plain one.
fn bodies_of(routine: Routine) -> (List<Instruction>, List<Instruction>) {
  if not routine.body.any(has_address_or_index) { return (routine.body, routine.body) }

  flow = Flow.of(routine)
  escaped = escaped_addresses(routine, flow)
  var marked = List<Instruction>(), plain = List<Instruction>()
  for position, instruction in routine.body {
    // An address that escapes is a value like any other that's unknown.
    var known = flow.known_at(position) else Known()
    known.retain((_, value) => not is_from(escaped, value))
    is_left_out = if instruction is :address(_, _, _) {
      not escaped.has(position)
    } else {
      flow.result_at(position) is :address(origin, _) and not escaped.has(origin)
    }

    marked.push(marked_form(instruction, known, is_left_out))
    plain.push(if is_left_out { :left_out } else { plain_form(routine, instruction, known) })
  }

  (marked, plain)
}

fn has_address_or_index(instruction: Instruction) -> Bool {
  instruction is :address(_, _, _) or instruction.places().any(place => place is :indexed(_, _))
}

fn is_from(origins: Set<Size>, value: Value) -> Bool {
  value is :address(origin, _) and origins.has(origin)
}

// Returns the position of each `addr` that escapes. Those are the ones whose addresses would still
// be read if every `addr` were followed.
fn escaped_addresses(routine: Routine, flow: Flow) -> Set<Size> {
  var escaped = flow.lost_addresses()
  for position, instruction in routine.body {
    if flow.result_at(position) is :address(_, _) { continue }
    known = flow.known_at(position) else continue
    for variable in plain_form(routine, instruction, known).read_variables() {
      if value_in(known, variable) is :address(origin, _) { escaped.add(origin) }
    }
  }

  escaped
}

fn plain_form(routine: Routine, instruction: Instruction, known: Known) -> Instruction {
  match instruction {
    :load(to, from, width) => :load(to, plain_place(routine, from, width, known), width)
    :store(to, from, width) => :store(plain_place(routine, to, width, known), from, width)
    :fill(to, byte, size) => :fill(plain_place(routine, to, size, known), byte, size)
    :copy_block(to, from, size) => :copy_block(
      plain_place(routine, to, size, known),
      plain_place(routine, from, size, known),
      size,
    )
    else => instruction
  }
}

fn plain_place(routine: Routine, place: Place, size: Offset, known: Known) -> Place {
  if place is :indexed(offset, index)
      and value_in(known, index.variable) is :number(element)
      and element < u64(index.count) {
    return :local(offset + Int(element) * index.stride)
  }

  if place is :pointer(base, distance)
      and value_in(known, base) is :address(origin, offset)
      and routine.body.get(origin) is some(:address(_, first, taken))
      and Offset.of(offset +% distance) is some(start)
      and first <= start <= first + taken - size {
    return :local(start)
  }

  place
}

fn marked_form(instruction: Instruction, known: Known, is_left_out: Bool) -> Instruction {
  match instruction {
    :address(to, offset, size) if is_left_out => :followed_address(to, offset, size)
    :load(to, from, width) => :load(to, marked_place(from, known), width)
    :store(to, from, width) => :store(marked_place(to, known), from, width)
    :fill(to, byte, size) => :fill(marked_place(to, known), byte, size)
    :copy_block(to, from, size) =>
      :copy_block(marked_place(to, known), marked_place(from, known), size)
    else => instruction
  }
}

fn marked_place(place: Place, known: Known) -> Place {
  if place is :pointer(base, offset) and value_in(known, base) is :address(_, _) {
    :followed(base, offset)
  } else {
    place
  }
}
