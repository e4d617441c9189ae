// Rewrites one statement by what's known of its variables.
import ../in_step
import ../ir { Instruction, Offset, Place, Routine, Variable }
import ../meaning { State }
import ./values { Known, value_in, value_of }

// A statement as it was written, with what's followed marked, and as it is with plain places and
// settled tests.
pub data Forms { marked: Instruction, plain: Instruction }

// What's true of the forms whether or not a run ever comes to them.
pub spec fn Forms.are_of(self, routine: Routine, instruction: Instruction) -> Bool {
  in_step.unmarked(@marked) == instruction
    and @plain.fits(routine.variables.size, routine.records)
    and if @marked is :label(_) | :address(_, _, _) or @plain is :label(_) | :address(_, _, _) {
      @marked == @plain
    }
}

// `makes_address` says that the statement assigns a followed address.
pub fn Forms.of(
  routine: Routine,
  instruction: Instruction,
  known: Known,
  makes_address: Bool,
) -> Forms {
  proved require routine.is_well_formed()
    and instruction.fits(routine.variables.size, routine.records)
  claim result.are_of(routine, instruction)
  claim (result.plain is :left_out)
    == (instruction is :left_out
      or makes_address and instruction is :move(_, _) | :compute(_, _, _, _) | :address(_, _, _))
  claim every before: State, after: State {
    if values.is_right_for(known, instruction, before, after)
        and values.reads_nothing_followed(result.plain, known) {
      in_step.does_alike(before, result.marked, after, result.plain)
    }
  }

  match instruction {
    :address(to, offset, size) if makes_address => Forms {
      marked: :followed_address(to, offset, size),
      plain: :left_out,
    }
    :move(_, _) | :compute(_, _, _, _) if makes_address => Forms {
      marked: instruction,
      plain: :left_out,
    }
    :compute(to, left, operator, right)
      if values.settled(value_of(left, known), operator, value_of(right, known))
        is some(answer) => Forms { marked: instruction, plain: :move(to, :constant(answer)) }
    :jump_if(condition, to) if value_of(condition, known).is_never_null() => Forms {
      marked: instruction,
      plain: :jump(to),
    }
    :load(to, from, width) => {
      (marked, plain) = place_forms(routine, from, width, known)
      Forms { marked: :load(to, marked, width), plain: :load(to, plain, width) }
    }
    :store(to, from, width) => {
      (marked, plain) = place_forms(routine, to, width, known)
      Forms { marked: :store(marked, from, width), plain: :store(plain, from, width) }
    }
    :fill(to, byte, size) => {
      (marked, plain) = place_forms(routine, to, size, known)
      Forms { marked: :fill(marked, byte, size), plain: :fill(plain, byte, size) }
    }
    :copy_block(to, from, size) => {
      (marked_to, plain_to) = place_forms(routine, to, size, known)
      (marked_from, plain_from) = place_forms(routine, from, size, known)
      Forms {
        marked: :copy_block(marked_to, marked_from, size),
        plain: :copy_block(plain_to, plain_from, size),
      }
    }
    else => Forms { marked: instruction, plain: instruction }
  }
}

// Returns the marked place, and the plain one.
fn place_forms(routine: Routine, place: Place, size: Offset, known: Known) -> (Place, Place) {
  proved require routine.is_well_formed()
    and place.fits(size, routine.variables.size, routine.records)
  claim in_step.unmarked_place(result.0) == place
  claim result.1.fits(size, routine.variables.size, routine.records)
  claim every before: State, after: State {
    if every variable: Variable {
      (if place.reads(variable) {
        value_in(known, variable).describes(values.cell_of(before, after, variable))
      }) and if result.1.reads(variable) { not value_in(known, variable).is_followed() }
    } {
      in_step.touches_alike(before, result.0, after, result.1)
    }
  }

  if place is :indexed(offset, index)
      and value_in(known, index.variable) is :number(element)
      and element < u64(index.count) {
    return (place, :local(offset + Int(element) * index.stride))
  }

  if place is :pointer(base, distance)
      and value_in(known, base) is :address(origin, offset, :followed)
      and routine.body.get(origin) is some(:address(_, first, taken))
      and Offset.of(offset +% distance) is some(start)
      and first <= start <= first + taken - size {
    return (:followed(base, distance), :local(start))
  }

  (place, place)
}
