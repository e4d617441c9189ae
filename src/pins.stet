// Finds the local bytes that have to stay in memory.
import ./ir { Instruction, Offset, Place, Routine }
import ./spans { Span, SpanSet }

pub table Reason | text: Str {
  escaped        | "its address escapes"
  indexed        | "an unknown index reaches it"
  overlap        | "a copy may overlap itself"
  crowded        | "a block has too many pieces"
  bulk           | "it only moves in bulk"
}

pub data Pin { span: Span, reason: Reason }

// Whether the instruction lets an escaped address or an unknown index reach this byte.
pub spec fn can_reach(instruction: Instruction, byte: Int) -> Bool {
  match instruction {
    :address(_, offset, size) => offset <= byte < offset + size
    :load(_, place, width) | :store(place, _, width) => index_can_reach(place, width, byte)
    :fill(place, _, size) => index_can_reach(place, size, byte)
    :copy_block(to, from, size) =>
      index_can_reach(to, size, byte) or index_can_reach(from, size, byte)
    else => false
  }
}

pub spec fn index_can_reach(place: Place, size: Int, byte: Int) -> Bool {
  :indexed(offset, index) = place else return false
  any element in 0..index.count {
    offset + element * index.stride <= byte < offset + element * index.stride + size
  }
}

pub spec fn escapes(routine: Routine, byte: Int) -> Bool {
  any instruction in routine.body {
    instruction is :address(_, offset, size) and offset <= byte < offset + size
  }
}

spec fn has_escapes_of(routine: Routine, pins: [Pin]) -> Bool {
  every byte: Int {
    if escapes(routine, byte) {
      any pin in pins { pin.reason is :escaped and pin.span.has(byte) }
    }
  }
}

// Whether these bytes are one side of a copy, and an index or a pointer could make the other side
// overlap them.
pub spec fn is_unsafe_to_split(routine: Routine, instruction: Instruction, known: Span) -> Bool {
  instruction is :copy_block(to, from, size)
    and size == known.size()
    and (to == :local(known.start) and can_overlap(routine, from, known)
      or from == :local(known.start) and can_overlap(routine, to, known))
}

pub spec fn can_overlap(routine: Routine, other: Place, known: Span) -> Bool {
  match other {
    :local(_) => false
    :indexed(_, _) => any byte in known.start..known.end {
      index_can_reach(other, known.size(), byte)
    }
    :followed(_, _) => true  // No plain routine has one, so any answer would do.
    :pointer(_, _) => any start in known.start - known.size() + 1..known.end {
      all_escape(routine, start, start + known.size())
    }
  }
}

pub spec fn all_escape(routine: Routine, start: Int, end: Int) -> Bool {
  every byte in start..end { escapes(routine, byte) }
}

// Whether the pins have all that this instruction needs to stay in memory.
pub spec fn are_enough(pins: [Pin], routine: Routine, instruction: Instruction) -> Bool {
  (every byte: Int {
    if can_reach(instruction, byte) {
      any pin in pins { pin.span.has(byte) }
    }
  })
    and every known: Span {
      if is_unsafe_to_split(routine, instruction, known) { is_pinned(known, pins) }
    }
}

// The bytes that have to stay in memory, however the records are cut.
pub fn required(routine: Routine) -> List<Pin> {
  claim every instruction in routine.body { are_enough(result, routine, instruction) }

  reached = reachable(routine)
  reached + possible_overlaps(routine, reached)
}

// The bytes that an escaped address or an unknown index can reach.
fn reachable(routine: Routine) -> List<Pin> {
  claim every instruction in routine.body {
    every byte: Int {
      if can_reach(instruction, byte) {
        any pin in result { pin.span.has(byte) }
      }
    }
  }

  claim has_escapes_of(routine, result)

  var pins = List<Pin>()
  for instruction in routine.body {
    match instruction {
      :address(_, offset, size) => pins.push(Pin { span: Span(offset, size), reason: :escaped })
      :load(_, place, width) | :store(place, _, width) => pin_if_indexed(place, width, edit pins)
      :fill(place, _, size) => pin_if_indexed(place, size, edit pins)
      :copy_block(to, from, size) => {
        pin_if_indexed(to, size, edit pins)
        pin_if_indexed(from, size, edit pins)
      }
      :move(_, _) | :compute(_, _, _, _) | :label(_) | :jump(_) | :jump_if(_, _) => {}
      :call(_, _, _) | :leave(_) | :left_out => {}
      :followed_address(_, _, _) => never  // Only a plain routine is split.
    }
  }

  pins
}

fn pin_if_indexed(place: Place, size: Offset, edit pins: List<Pin>) {
  if place is :indexed(offset, index) {
    pins.push(Pin { span: indexed_span(offset, index, size), reason: :indexed })
  }
}

// From the first element to the last, with whatever lies between them.
fn indexed_span(offset: Offset, index: ir.Index, size: Offset) -> Span {
  claim every element in 0..index.count {
    result.start <= offset + element * index.stride
      and offset + element * index.stride + size <= result.end
  }

  Span(offset, (index.count - 1) * index.stride + size)
}

// A copy is split into moves that run in a fixed order. If its two sides may overlap by an amount
// that's only known at run time, no fixed order is right, so its known side has to stay whole.
fn possible_overlaps(routine: Routine, reached: [Pin]) -> List<Pin> {
  proved require has_escapes_of(routine, reached)
  claim every instruction in routine.body {
    every known: Span {
      if is_unsafe_to_split(routine, instruction, known) {
        is_pinned(known, reached) or is_pinned(known, result)
      }
    }
  }

  escaped = SpanSet.of(reached.filter(pin => pin.reason is :escaped).map(pin => pin.span))
  in_memory = SpanSet.of(reached.map(pin => pin.span))
  prove every byte: Int {
    if escapes(routine, byte) { escaped.has(byte) }
  }

  var pins = List<Pin>()
  for done, instruction in routine.body {
    invariant every earlier in routine.body[..done] {
      every known: Span {
        if is_unsafe_to_split(routine, earlier, known) {
          in_memory.covers(known) or pins.any(pin => pin.span == known)
        }
      }
    }

    :copy_block(to, from, size) = instruction else continue
    for (known, other) in [(to, from), (from, to)] {
      :local(offset) = known else continue
      span = Span(offset, size)
      if may_overlap_unknowably(span, other, escaped) and not in_memory.covers(span) {
        pins.push(Pin { span, reason: :overlap })
      }
    }
  }

  pins
}

pub spec fn is_pinned(span: Span, pins: [Pin]) -> Bool {
  every byte in span.start..span.end {
    any pin in pins { pin.span.has(byte) }
  }
}

fn may_overlap_unknowably(known: Span, other: Place, escaped: SpanSet) -> Bool {
  claim every routine: Routine {
    if can_overlap(routine, other, known) and every byte: Int {
      if escapes(routine, byte) { escaped.has(byte) }
    } {
      result
    }
  }

  prove every start in known.start - known.size() + 1..known.end {
    if every byte in start..start + known.size() { escaped.has(byte) } {
      any run in escaped.runs { run.start <= start and start + known.size() <= run.end }
    }
  } by {
    spans.is_in_one_run(escaped, start, start + known.size())
  }

  match other {
    :local(_) => false
    :indexed(offset, index) => indexed_span(offset, index, known.size()).overlaps(known)
    :followed(_, _) => never  // Only a plain routine is split.
    // A pointer's block lies in one escaped run. It's as long as `known`, so if the two overlap,
    // that run has one of the ends of `known`.
    :pointer(_, _) => [known.start, known.end - 1].any(offset => {
      escaped.run_at(offset) is some(run) and run.size() >= known.size()
    })
  }
}

pub proof fn element_is_reached(place: Place, size: Int, element: Int, byte: Int) {
  require place is :indexed(offset, index)
    and 0 <= element < index.count
    and offset + element * index.stride <= byte < offset + element * index.stride + size
  claim index_can_reach(place, size, byte)
}
