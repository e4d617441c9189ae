// What it means for a routine with plain places to stand for the one that was written. Nothing here
// is built into the program.
part lemmas/in_step

import ./byte_order { Order }
import ./ir { Instruction, Place, Routine, Variable }
import ./machine
import ./meaning { State, Steps }
import ./pins

// Whether the marks are all that tell the two apart.
pub spec fn is_marking_of(marked: Routine, written: Routine) -> Bool {
  marked == Routine { ..written, body: marked.body }
    and marked.body.size == written.body.size
    and every position, instruction in marked.body {
      unmarked(instruction) == written.body[position]
    }
}

pub spec fn unmarked(instruction: Instruction) -> Instruction {
  match instruction {
    :followed_address(to, offset, size) => :address(to, offset, size)
    :load(to, from, width) => :load(to, unmarked_place(from), width)
    :store(to, from, width) => :store(unmarked_place(to), from, width)
    :fill(to, byte, size) => :fill(unmarked_place(to), byte, size)
    :copy_block(to, from, size) => :copy_block(unmarked_place(to), unmarked_place(from), size)
    else => instruction
  }
}

pub spec fn unmarked_place(place: Place) -> Place {
  if place is :followed(base, offset) { :pointer(base, offset) } else { place }
}

// Whether the same bytes escape in both, and the plain one keeps step with every run of the other.
pub spec fn stands_for(plain: Routine, marked: Routine) -> Bool {
  plain == Routine { ..marked, body: plain.body }
    and plain.body.size == marked.body.size
    and escape_alike(plain, marked)
    and every start: State, steps: Steps {
      if start.is_start_of(marked, start.order) {
        keeps_step(start, marked.body, plain.body, steps.count)
      }
    }
}

pub spec fn escape_alike(one: Routine, other: Routine) -> Bool {
  every byte: Int { pins.escapes(one, byte) == pins.escapes(other, byte) }
}

// If the marked body gets this far without a fault, the plain one is at the same statement, has
// done the same so far, and is about to do the same.
pub spec fn keeps_step(
  start: State,
  marked: [Instruction],
  plain: [Instruction],
  steps: Int,
) -> Bool {
  (position, before) = start.after_steps(marked, steps) else return true
  (at, after) = start.after_steps(plain, steps) else return false
  at == position
    and are_alike(before, after)
    and start.traffic(plain, steps) == start.traffic(marked, steps)
    and if marked.get(position) is some(one) and plain.get(position) is some(other) {
      does_alike(before, one, after, other)
    }
}

// Whether two states differ at most in their variables.
pub spec fn are_alike(before: State, after: State) -> Bool {
  after == State { ..before, values: after.values }
}

// Whether two statements touch the same bytes, and are given the same values. A statement that does
// nothing but set a variable may be left out, since this has to hold of the later ones too. A
// test may be replaced by the answer that it really has.
pub spec fn does_alike(
  before: State,
  marked: Instruction,
  after: State,
  plain: Instruction,
) -> Bool {
  match (marked, plain) {
    (:move(_, _) | :compute(_, _, _, _) | :followed_address(_, _, _), :left_out) => true
    (:compute(to, left, operator, right), :move(same, :constant(answer))) =>
      same == to and machine.apply(operator, before.value(left), before.value(right)) == answer
    (:jump_if(condition, to), :jump(same)) => same == to and before.value(condition) != 0
    (:load(to, from, width), :load(same, place, size)) =>
      same == to and size == width and touches_alike(before, from, after, place)
    (:store(to, from, width), :store(place, same, size)) => same == from
      and size == width
      and touches_alike(before, to, after, place)
      and before.value(from) == after.value(from)
    (:fill(to, byte, width), :fill(place, same, size)) =>
      same == byte and size == width and touches_alike(before, to, after, place)
    (:copy_block(to, from, width), :copy_block(target, source, size)) => size == width
      and touches_alike(before, to, after, target)
      and touches_alike(before, from, after, source)
    else => plain == marked
      and marked is not :followed_address(_, _, _)
      and every variable: Variable {
        if marked.reads(variable) { before.variable(variable) == after.variable(variable) }
      }
  }
}

// A followed pointer, or an index that's taken as known, has to be just where its plain place is.
pub spec fn touches_alike(before: State, marked: Place, after: State, plain: Place) -> Bool {
  match (marked, plain) {
    (:followed(_, _), _) => plain is :local(offset) and before.address(marked) == offset
    (:indexed(_, index), :local(offset)) =>
      before.variable(index.variable) < index.count and before.address(marked) == offset
    (:indexed(_, index), _) =>
      plain == marked and before.variable(index.variable) == after.variable(index.variable)
    (:pointer(base, _), _) => plain == marked and before.variable(base) == after.variable(base)
    (:local(_), _) => plain == marked
  }
}
