// Says where the rewritten routine keeps the bytes of each access.
//
// A scalar's variable holds what a load of its bytes would give, so its high bits are always 0.
part lemmas/homes/terms, lemmas/homes/matching, lemmas/homes/writes
part lemmas/homes/parts, lemmas/homes/loads, lemmas/homes/runs

import ./byte_order { Order, Part, high_bits }
import ./ir { Instruction, Offset, Operand, Place, Routine, Variable, Width }
import ./machine
import ./meaning { State, Steps }
import ./pins
import ./plan { Plan }
import ./spans { Span }

pub type Holder = variable(Variable) | memory(Place) | nothing

// The bytes of an access that lie in one piece. `offset` counts from the start of the access.
pub data Segment { offset: Offset, size: Offset, holder: Holder }

pub type Homes {
  pub readonly original: ProofOnly<Routine>,
  pub readonly order: Order,
  pub readonly plan: Plan,
  pub readonly scalars: List<Variable?>,  // Each piece has its variable here, if it's a scalar.
}
  claim @original.is_well_formed() and @plan.is_right_for(@original)
  claim are_scalars_of(@scalars, @plan.pieces, @original)

// Whether each scalar has a new variable of its own, and no other piece has one.
pub spec fn are_scalars_of(scalars: [Variable?], pieces: [plan.Piece], original: Routine) -> Bool {
  scalars.size == pieces.size and every position, scalar in scalars {
    if scalar is some(variable) {
      pieces[position].home is :scalar
        and variable >= original.variables.size
        and every earlier in 0..position { scalars[earlier] != scalar }
    } else {
      pieces[position].home is not :scalar
    }
  }
}

pub fn Homes.new(
  original: Routine,
  order: Order,
  take plan: Plan,
  take scalars: List<Variable?>,
) -> Homes {
  proved require original.is_well_formed() and plan.is_right_for(original)
  proved require are_scalars_of(scalars, plan.pieces, original)

  Homes { original: proof_only(original), order, plan, scalars }
}

// Whether the plan allows for this instruction, as it does for each of the original's.
pub spec fn Homes.handles(self, instruction: Instruction) -> Bool {
  instruction.fits(@original.variables.size, @original.records)
    and @plan.suits(@original, instruction)
}

// Whether the plan allows for an access to this place.
pub spec fn Homes.is_access(self, place: Place, size: Int) -> Bool {
  place.fits(size, @original.variables.size, @original.records) and every byte: Int {
    if pins.index_can_reach(place, size, byte) { @plan.has_in_memory(byte) }
  }
}

// Whether the holder has the bytes from `start` to `end` of an access at this place.
pub spec fn Homes.holds(self, holder: Holder, place: Place, start: Int, end: Int) -> Bool {
  0 <= start < end and match (holder, place) {
    (:variable(scalar), :local(first)) => any position, piece in @plan.pieces {
      @scalars[position] == scalar and piece.span.is_at(first + start, end - start)
    }
    (:nothing, :local(first)) => every byte in first + start..first + end { @plan.drops(byte) }
    (:memory(at), :local(first)) => is_past(at, place, start)
      and every byte in first + start..first + end { @plan.has_in_memory(byte) }
    (:memory(at), _) => is_past(at, place, start)
    else => false
  }
}

// Whether one place is this many bytes past another.
pub spec fn is_past(later: Place, place: Place, distance: Int) -> Bool {
  match place {
    :local(offset) => later is :local(moved) and moved == offset + distance
    :indexed(offset, index) =>
      later is :indexed(moved, same) and moved == offset + distance and same == index
    :pointer(base, offset) => later == :pointer(base, offset +% u64.wrap(distance))
    :followed(_, _) => false  // No plain routine has one, so any answer would do.
  }
}

// Whether the segments follow on from each other, from 0 to `size`.
pub spec fn make_up(segments: [Segment], size: Int) -> Bool {
  segments.size > 0
    and segments[0].offset == 0
    and segments[segments.size - 1].end() == size
    and (every segment in segments { segment.end() <= size })
    and every later in 1..segments.size { segments[later].offset == segments[later - 1].end() }
}

// How many bytes the first `count` segments have.
pub spec fn size_of(segments: [Segment], count: Int) -> Int {
  segments.get(count - 1).map(segment => segment.end()) else 0
}

// Whether the segment at this position has the byte at this offset.
pub spec fn is_in(offset: Int, segments: [Segment], position: Int) -> Bool {
  segments.get(position) is some(segment) and segment.offset <= offset < segment.end()
}

// Whether an access lies in one stretch of memory.
pub spec fn Homes.is_whole(self, place: Place, size: Int) -> Bool {
  :local(first) = place else return true
  any piece in @plan.pieces { piece.span.start <= first and first + size <= piece.span.end }
}

pub fn Homes.segments(self, place: Place, size: Offset) -> List<Segment> {
  proved require place.fits(size, @original.variables.size, @original.records)
  claim make_up(result, size)
  claim every segment in result { @holds(segment.holder, place, segment.offset, segment.end()) }
  claim if @is_whole(place, size) { result.size == 1 }

  :local(first) = place else return [Segment { offset: 0, size, holder: :memory(place) }]
  prove every byte in first..first + size { @plan.has(byte) }
  prove @plan.has(first) and @plan.has(first + size - 1)

  var segments = List<Segment>()
  (low, high) = (@plan.position_of(first), @plan.position_of(first + size - 1))
  for position in low..high + 1 {
    invariant segments.size == position - low
    invariant position == low
      or make_up(segments, min(@plan.pieces[position - 1].span.end - first, size))
    invariant every segment in segments {
      @holds(segment.holder, place, segment.offset, segment.end())
    }

    piece = @plan.pieces[position]
    prove position == low or @plan.has(@plan.pieces[position - 1].span.end)
    part = Span { start: max(piece.span.start, first), end: min(piece.span.end, first + size) }
    holder: Holder = if @scalars[position] is some(variable) {
      if part != piece.span { panic("the plan cuts at both ends of every access") }
      :variable(variable)
    } else if piece.home is :memory {
      :memory(:local(part.start))
    } else {
      :nothing
    }

    segments.push(Segment { offset: part.start - first, size: part.size(), holder })
  }

  segments
}

pub fn Segment.end(self) -> Int { @offset + @size }

pub fn Segment.part_of(self, width: Width) -> Part { Part { width, offset: @offset, size: @size } }

pub fn Segment.holder_of(self, part: Span) -> Holder {
  proved require @offset <= part.start and part.end <= @end()
  claim every homes: Homes, place: Place {
    if homes.holds(@holder, place, @offset, @end()) {
      homes.holds(result, place, part.start, part.end)
    }
  }

  if @holder is :memory(place) { return :memory(advanced(place, part.start - @offset)) }
  if @holder is :variable(_) and part.size() != @size {
    panic("the plan cuts both sides of a copy alike")
  }

  @holder
}

fn advanced(place: Place, distance: Offset) -> Place {
  match place {
    :local(offset) => :local(offset + distance)
    :indexed(offset, index) => :indexed(offset + distance, index)
    :pointer(base, offset) => :pointer(base, offset +% u64(distance))
    :followed(_, _) => never  // Only a plain routine is split.
  }
}
