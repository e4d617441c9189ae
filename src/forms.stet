// Rewrites one statement by what's known of its variables.
import ./ir { Instruction, Offset, Place, Routine }
import ./values { Known, value_in }

// A statement as it was written, with what's followed marked, and as it is with plain places.
pub data Forms { marked: Instruction, plain: Instruction }

// Every address that's known counts as followed. `makes_address` says that the statement assigns
// one.
pub fn Forms.of(
  routine: Routine,
  instruction: Instruction,
  known: Known,
  makes_address: Bool,
) -> Forms {
  match instruction {
    :address(to, offset, size) if makes_address => Forms {
      marked: :followed_address(to, offset, size),
      plain: :left_out,
    }
    :move(_, _) | :compute(_, _, _, _) if makes_address => Forms {
      marked: instruction,
      plain: :left_out,
    }
    :load(to, from, width) => {
      (marked, plain) = place_forms(routine, from, width, known)
      Forms { marked: :load(to, marked, width), plain: :load(to, plain, width) }
    }
    :store(to, from, width) => {
      (marked, plain) = place_forms(routine, to, width, known)
      Forms { marked: :store(marked, from, width), plain: :store(plain, from, width) }
    }
    :fill(to, byte, size) => {
      (marked, plain) = place_forms(routine, to, size, known)
      Forms { marked: :fill(marked, byte, size), plain: :fill(plain, byte, size) }
    }
    :copy_block(to, from, size) => {
      (marked_to, plain_to) = place_forms(routine, to, size, known)
      (marked_from, plain_from) = place_forms(routine, from, size, known)
      Forms {
        marked: :copy_block(marked_to, marked_from, size),
        plain: :copy_block(plain_to, plain_from, size),
      }
    }
    else => Forms { marked: instruction, plain: instruction }
  }
}

// Returns the marked place, and the plain one.
fn place_forms(routine: Routine, place: Place, size: Offset, known: Known) -> (Place, Place) {
  if place is :indexed(offset, index)
      and value_in(known, index.variable) is :number(element)
      and element < u64(index.count) {
    return (place, :local(offset + Int(element) * index.stride))
  }

  if place is :pointer(base, distance)
      and value_in(known, base) is :address(origin, offset)
      and routine.body.get(origin) is some(:address(_, first, taken))
      and Offset.of(offset +% distance) is some(start)
      and first <= start <= first + taken - size {
    return (:followed(base, distance), :local(start))
  }

  (place, place)
}
