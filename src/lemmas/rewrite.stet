// Steps in the proof that the rewriter's code does what the original does.
part of rewrite

spec fn listed(instruction: Instruction?) -> [Instruction] {
  if instruction is some(one) { [one] } else { [] }
}

proof fn wrote_next(
  first: Rewriter,
  earlier: Rewriter,
  now: Rewriter,
  instruction: Instruction,
  segment: Segment,
) {
  require first.out.body.is_prefix_of(earlier.out.body), earlier.out.body.is_prefix_of(now.out.body)
  require instruction is not :copy_block(_, _, _), now.homes.handles(instruction)
  require homes.target_of(instruction) is some((_, size)) and segment.end() <= size
  require now.homes.writes(earlier.since(first), instruction, 0, segment.offset)
  require now.homes.writes(now.since(earlier), instruction, segment.offset, segment.end())
  claim now.homes.writes(now.since(first), instruction, 0, segment.end())

  homes.writes_in_turn(
    now.homes,
    earlier.since(first),
    now.since(earlier),
    instruction,
    segment.offset,
    segment.end(),
  )
}

proof fn Rewriter.fill_of_is_right(self, to: Place, byte: u8, size: Offset, segment: Segment) {
  spec instruction = Instruction.fill(to, byte, size)

  require @homes.handles(instruction),
    segment.end() <= size,
    @homes.holds(segment.holder, to, segment.offset, segment.end())

  claim @homes.writes(listed(fill_of(segment, byte)), instruction, segment.offset, segment.end())

  if fill_of(segment, byte) is some(code) {
    if code is :move(_, :constant(word)) {
      byte_order.repeats_byte(@homes.order, byte, segment.size)
      byte_order.loads_back(@homes.order, word, segment.size)
    }

    homes.fills_part(@homes, code, to, byte, size, segment)
  } else {
    homes.skips_part(@homes, instruction, segment.offset, segment.end())
  }
}

// The lowest bit of a load that its first `count` segments have.
spec fn lowest_bit(segments: [Segment], count: Int, order: Order, width: Width) -> Int {
  last = segments.get(count - 1) else return 8 * width
  8 * if order is :little { last.offset } else { width - last.end() }
}

// Whether the segments have the bits of a load, from the highest to the lowest.
spec fn are_descending(segments: [Segment], homes: Homes, offset: Offset, width: Width) -> Bool {
  lowest_bit(segments, segments.size, homes.order, width) == 0
    and every position, segment in segments {
      segment.end() <= width
        and homes.holds(segment.holder, :local(offset), segment.offset, segment.end())
        and lowest_bit(segments, position + 1, homes.order, width) + 8 * segment.size
          == lowest_bit(segments, position, homes.order, width)
    }
}

proof fn Rewriter.copied_next(
  self,
  moves: [Instruction],
  move: Instruction?,
  to: Place,
  from: Place,
  size: Offset,
  part: Span,
  into: Holder,
  out_of: Holder,
) {
  spec instruction = Instruction.copy_block(to, from, size)
  spec is_backward = (to, from) is (:local(high), :local(low)) and high > low
  spec all = moves + listed(move)

  require @homes.handles(instruction), part.end <= size
  require @homes.holds(into, to, part.start, part.end),
    @homes.holds(out_of, from, part.start, part.end)
  require if move is some(one) {
    homes.is_move(one, into, out_of, part.size())
  } else {
    into is :nothing
  }

  require part.start == 0 or not (@homes.is_whole(to, size) and @homes.is_whole(from, size))
  require @homes.writes(
    if is_backward { moves.reversed() } else { moves },
    instruction,
    0,
    part.start,
  )

  claim @homes.writes(if is_backward { all.reversed() } else { all }, instruction, 0, part.end)

  if move is some(one) {
    homes.copies_part(@homes, one, to, from, size, part, into, out_of)
  } else {
    homes.skips_part(@homes, instruction, part.start, part.end)
  }

  if is_backward {
    homes.writes_backward(@homes, listed(move), moves.reversed(), instruction, part.start, part.end)
  } else {
    homes.writes_in_turn(@homes, moves, listed(move), instruction, part.start, part.end)
  }
}
