// Decides where each byte of a routine's records will live.
import ./cuts { Block }
import ./ir { Offset, Place, Record, Routine }
import ./pins { Pin, Reason }
import ./spans { Span, SpanSet }

pub type Home = scalar | memory | unused

pub data Piece { span: Span, home: Home, reasons: List<Reason> = [] }

// A scalar has at most 8 bytes. An access at a known offset covers whole scalars, and a copy puts
// each one on a scalar of the same size, or elsewhere.
pub type Plan { pub readonly pieces: List<Piece> }
  // The pieces are in order, so no byte has two homes.
  claim every later in 0..@pieces.size {
    every earlier in 0..later { @pieces[earlier].span.end <= @pieces[later].span.start }
  }

// Whether the byte at this offset is in some piece.
pub spec fn Plan.has(self, offset: Int) -> Bool {
  any piece in @pieces { piece.span.has(offset) }
}

// A block stays in memory if it would fall into more pieces than this, and so does a stretch of
// more bytes than this that has no cut.
pub type Limit = Int where 8 <= it <= ir.max_frame_size

// What a routine does at known offsets.
data Uses {
  edges: List<Offset> = [],
  reads: List<Span> = [],  // These leave out copies to known offsets, which `blocks` describes.
  blocks: List<Block> = [],
  copies: List<Copy> = [],
}

data Copy { to: Span, from: Span }

pub fn make(routine: Routine, limit: Limit) -> Plan {
  proved require routine.is_well_formed()

  // The pieces have all the bytes of the records, and no others.
  claim every offset: Int {
    result.has(offset) == ir.lie_in(routine.records, offset, offset + 1)
  }

  // No byte that an escaped address or an unknown index can reach is made a scalar, or dropped.
  claim every instruction in routine.body {
    every piece in result.pieces {
      if pins.can_reach(instruction, piece.span) { piece.home is :memory }
    }
  }

  uses = survey(routine)
  reached = pins.reachable(routine)
  spec must_stay = reached
  var all_pins = reached + pins.possible_overlaps(routine, reached)
  loop {
    invariant every pin in must_stay { all_pins.has(pin) }

    memory = SpanSet.of(all_pins.map(pin => pin.span))
    var seeds = copy uses.edges
    for run in memory.runs { seeds.extend([run.start, run.end]) }
    found = cuts.carry(seeds, uses.blocks, memory, limit)

    // Pinning a block only takes cuts away. So there's at most one round for the blocks that the
    // seeds crowd, and one for those that carried cuts do.
    if not found.crowded.is_empty() {
      for span in found.crowded { all_pins.push(Pin { span, reason: :crowded }) }
      continue
    }

    var rough = cut_records(routine.records, found.points, memory)
    rough.find_needed(uses)
    var plan = rough.fit_to_variables(limit, edit all_pins)
    for pin in all_pins {
      plan.pieces[plan.position_of(pin.span.start)].reasons.push_unique(pin.reason)
    }

    return plan
  }
}

// Whether every piece that has any of these bytes is in memory.
spec fn Plan.keeps(self, memory: SpanSet) -> Bool {
  every piece in @pieces {
    piece.home is :memory or every run in memory.runs { not run.overlaps(piece.span) }
  }
}

// Returns the position of the piece that has the byte at this offset.
pub fn Plan.position_of(self, offset: Int) -> Size {
  @pieces.partition_point(piece => piece.span.end <= offset)
}

fn survey(routine: Routine) -> Uses {
  var uses = Uses {}
  for instruction in routine.body {
    match instruction {
      :load(_, from, width) => if uses.touch(from, width) is some(span) { uses.reads.push(span) }
      :store(to, _, width) => _ = uses.touch(to, width)
      :fill(to, _, size) => if uses.touch(to, size) is some(span) {
        uses.blocks.push(Block { span })
      }
      :copy_block(to, from, size) => uses.add_copy(to, from, size)
      :move(_, _) | :compute(_, _, _, _) | :address(_, _, _) | :label(_) | :jump(_) => {}
      :jump_if(_, _) | :call(_, _, _) | :leave(_) => {}
    }
  }

  uses
}

// Notes the edges of an access, and returns its bytes, if its offset is known.
fn Uses.touch(edit self, place: Place, size: Offset) -> Span? {
  :local(offset) = place else return none
  span = Span(offset, size)
  @edges.extend([span.start, span.end])
  span
}

fn Uses.add_copy(edit self, to: Place, from: Place, size: Offset) {
  match (@touch(to, size), @touch(from, size)) {
    (some(target), some(source)) => {
      @blocks.push(Block { span: target, twin: source.start })
      @blocks.push(Block { span: source, twin: target.start })
      @copies.push(Copy { to: target, from: source })
    }
    (some(target), none) => @blocks.push(Block { span: target })
    (none, some(source)) => {
      @blocks.push(Block { span: source })
      @reads.push(source)
    }
    (none, none) => {}
  }
}

// Makes a piece between each two cuts. Those that aren't in memory start out as unused.
fn cut_records(records: [Record], points: [Offset], memory: SpanSet) -> Plan {
  proved require ir.are_apart(records)
  claim every offset: Int { result.has(offset) == ir.lie_in(records, offset, offset + 1) }
  claim result.keeps(memory)

  var plan = Plan { pieces: [] }, next = 0
  for done, record in records {
    invariant every offset: Int {
      plan.has(offset) == ir.lie_in(records[..done], offset, offset + 1)
    }

    invariant plan.keeps(memory)
    invariant every later in records[done..] { plan.ends_by(later.start) }

    var start = record.start
    while start < record.end() {
      invariant record.start <= start <= record.end() and plan.ends_by(start) and plan.keeps(memory)
      invariant every offset: Int {
        plan.has(offset)
          == (ir.lie_in(records[..done], offset, offset + 1) or record.start <= offset < start)
      }

      while next < points.size and points[next] <= start { next += 1 }
      span = Span { start, end: min(points.get(next) else record.end(), record.end()) }
      plan.add(span, if memory.overlaps(span) { :memory } else { :unused })
      start = span.end
    }
  }

  plan
}

spec fn Plan.ends_by(self, offset: Int) -> Bool {
  every piece in @pieces { piece.span.end <= offset }
}

fn Plan.add(edit self, span: Span, home: Home) {
  proved require @ends_by(span.start)
  claim @pieces == old @pieces + [Piece { span, home }]
  claim every offset: Int { @has(offset) == ((old self).has(offset) or span.has(offset)) }

  @pieces.push(Piece { span, home })
}

// Visits the parts of a copy that lie in one piece on each side, with the positions of those
// pieces.
fn Plan.each_pair(self, one: Copy, visit: fn(Size, Size)) {
  var to = @position_of(one.to.start), from = @position_of(one.from.start)
  loop {
    visit(to, from)
    to_done = @pieces[to].span.end - one.to.start
    from_done = @pieces[from].span.end - one.from.start
    if min(to_done, from_done) >= one.to.size() { return }
    if to_done <= from_done { to += 1 }
    if from_done <= to_done { from += 1 }
  }
}

// A piece is needed if it's read, or is copied to one that's needed or in memory.
fn Plan.find_needed(edit self, uses: Uses) {
  claim every offset: Int { @has(offset) == (old self).has(offset) }
  claim every memory: SpanSet {
    if (old self).keeps(memory) { @keeps(memory) }
  }

  var sources = List.filled(@pieces.size, List<Size>())
  for one in Set.of(uses.copies) { @each_pair(one, (to, from) => sources[to].push(from)) }

  var pending = List<Size>()
  for position, piece in @pieces {
    if piece.home is :memory { pending.extend(sources[position]) }
  }

  for run in SpanSet.of(uses.reads).runs {
    for position in @position_of(run.start)..=@position_of(run.end - 1) { pending.push(position) }
  }

  while pending.pop() is some(position) {
    if @pieces[position].home is not :unused { continue }
    @pieces[position].home = :scalar
    pending.extend(sources[position])
  }
}

// Cuts long scalars into words, or leaves them in memory. Both choices depend only on a piece's
// size, so the two sides of a copy stay alike. Neighbors that aren't scalars are joined.
fn Plan.fit_to_variables(self, limit: Limit, edit all_pins: List<Pin>) -> Plan {
  claim every offset: Int { result.has(offset) == @has(offset) }
  claim every memory: SpanSet {
    if @keeps(memory) { result.keeps(memory) }
  }

  var plan = Plan { pieces: [] }
  for piece in @pieces {
    span = piece.span
    if piece.home is not :scalar {
      plan.add_joined(span, piece.home)
    } else if span.size() > limit {
      plan.add_joined(span, :memory)
      all_pins.push(Pin { span, reason: :bulk })
    } else {
      for start in span.start..span.end by 8 {
        plan.add(Span { start, end: min(start + 8, span.end) }, :scalar)
      }
    }
  }

  plan
}

fn Plan.add_joined(edit self, span: Span, home: Home) {
  proved require @ends_by(span.start)
  claim @ends_by(span.end)
  claim every offset: Int { @has(offset) == ((old self).has(offset) or span.has(offset)) }
  claim every memory: SpanSet {
    if (old self).keeps(memory) and (home is :memory or not memory.overlaps(span)) {
      @keeps(memory)
    }
  }

  if edit @pieces.last() is some(last) and last.home == home and last.span.end == span.start {
    last.span = Span { start: last.span.start, end: span.end }
  } else {
    @add(span, home)
  }
}
