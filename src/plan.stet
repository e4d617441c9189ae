// Decides where each byte of a routine's records will live.
part lemmas/plan

import ./cuts { Block }
import ./ir { Instruction, Offset, Place, Record, Routine }
import ./pins { Pin, Reason }
import ./spans { Span, SpanSet }

pub type Home = scalar | memory | unused

pub data Piece { span: Span, home: Home, reasons: List<Reason> = [] }

// An access at a known offset covers whole scalars, and a copy puts each one on a scalar of the
// same size, or elsewhere. Those two aren't proved, but the rewrite checks them as it goes.
pub type Plan { pub readonly pieces: List<Piece> }
  // The pieces are in order, so no byte has two homes.
  claim every later in 0..@pieces.size {
    every earlier in 0..later { @pieces[earlier].span.end <= @pieces[later].span.start }
  }

// Whether the byte at this offset is in some piece.
pub spec fn Plan.has(self, offset: Int) -> Bool {
  any piece in @pieces { piece.span.has(offset) }
}

pub spec fn Plan.has_in_memory(self, offset: Int) -> Bool {
  any piece in @pieces { piece.span.has(offset) and piece.home is :memory }
}

// Whether one piece in memory has all of these bytes.
pub spec fn Plan.has_whole(self, span: Span) -> Bool {
  any piece in @pieces { piece.span.covers(span) and piece.home is :memory }
}

// Whether the byte at this offset is in a piece that's unused.
pub spec fn Plan.drops(self, offset: Int) -> Bool {
  any piece in @pieces { piece.span.has(offset) and piece.home is :unused }
}

// Whether the instruction would lose something by the bytes that are dropped. It may only read one
// in order to copy it to another.
pub spec fn Plan.starves(self, instruction: Instruction) -> Bool {
  match instruction {
    :load(_, :local(from), width) => any byte in from..from + width { @drops(byte) }
    :copy_block(to, :local(from), size) => any byte in from..from + size {
      @drops(byte) and not (to is :local(target) and @drops(target + byte - from))
    }
    else => false
  }
}

// The most pieces that a block may have, and the most bytes that may become words without a cut.
// What doesn't fit stays in memory.
pub type Limit = Int where 8 <= it <= ir.max_frame_size

// What a routine does at known offsets.
data Uses {
  edges: List<Offset> = [],
  reads: List<Span> = [],  // These leave out copies to known offsets, which `blocks` describes.
  blocks: List<Block> = [],
  copies: List<Copy> = [],
}

data Copy { to: Span, from: Span } where to.size() == from.size()

spec fn Uses.notes_read_by(self, instruction: Instruction) -> Bool {
  match instruction {
    :load(_, :local(from), width) => any span in @reads { span.is_at(from, width) }
    :copy_block(:local(to), :local(from), size) => any one in @copies {
      one.to.is_at(to, size) and one.from.is_at(from, size)
    }
    :copy_block(_, :local(from), size) => any span in @reads { span.is_at(from, size) }
    else => true
  }
}

pub spec fn Plan.is_right_for(self, routine: Routine) -> Bool {
  // The pieces have all the bytes of the records, and no others.
  (every offset: Int {
    @has(offset) == ir.lie_in(routine.records, offset, offset + 1)
  })
    and @has_small_scalars()
    and every instruction in routine.body { @suits(routine, instruction) }
}

pub spec fn Plan.suits(self, routine: Routine, instruction: Instruction) -> Bool {
  // Every byte that an escaped address or an unknown index can reach is in memory.
  (every byte: Int {
    if pins.can_reach(instruction, byte) { @has_in_memory(byte) }
  })
    // No byte that's read is dropped.
    and not @starves(instruction)
    // A copy that may overlap itself by an unknown amount isn't split.
    and every known: Span {
      if pins.is_unsafe_to_split(routine, instruction, known) { @has_whole(known) }
    }
}

pub spec fn Plan.has_small_scalars(self) -> Bool {
  every piece in @pieces { piece.home is not :scalar or piece.span.size() <= 8 }
}

pub fn make(routine: Routine, limit: Limit) -> Plan {
  proved require routine.is_well_formed()

  claim result.is_right_for(routine)

  uses = survey(routine)
  var all_pins = pins.required(routine)
  spec must_stay = all_pins
  (points, memory) = find_cuts(uses, limit, edit all_pins)
  var rough = cut_records(routine.records, points, memory)
  rough.find_needed(uses)
  wordy = rough.too_many_words(uses.blocks, limit)
  var plan = rough.fit_to_variables(limit, wordy, edit all_pins)
  prove every instruction in routine.body { plan.suits(routine, instruction) } by {
    has_pins_in_memory(plan, routine, instruction, memory, must_stay)
  }

  plan.add_reasons(all_pins)
  plan
}

// Returns the cuts, and the bytes that stay in memory. Those include any block that would fall into
// too many pieces, which gets a pin.
fn find_cuts(uses: Uses, limit: Limit, edit all_pins: List<Pin>) -> (List<Offset>, SpanSet) {
  claim every pin in old all_pins { result.1.covers(pin.span) }

  loop {
    memory = SpanSet.of(all_pins.map(pin => pin.span))
    var seeds = copy uses.edges
    for run in memory.runs { seeds.extend([run.start, run.end]) }
    found = cuts.carry(seeds, uses.blocks, memory, limit)
    if found.crowded.is_empty() { return (found.points, memory) }

    // Pinning a block only takes cuts away. So there's at most one round for the blocks that the
    // seeds crowd, and one for those that carried cuts do.
    for span in found.crowded { all_pins.push(Pin { span, reason: :crowded }) }
  }
}

fn Plan.add_reasons(edit self, all_pins: [Pin]) {
  claim every routine: Routine {
    if (old self).is_right_for(routine) { @is_right_for(routine) }
  }

  for pin in all_pins {
    @pieces[@position_of(pin.span.start)].reasons.push_unique(pin.reason)
  }
}

// Whether no byte that's read is dropped, and a dropped byte is only copied to another.
spec fn Plan.serves(self, uses: Uses) -> Bool {
  (every span in uses.reads {
    every byte in span.start..span.end { not @drops(byte) }
  })
    and every one in uses.copies {
      every byte in one.from.start..one.from.end {
        target = one.to.start + byte - one.from.start
        if @drops(byte) and @has(target) { @drops(target) }
      }
    }
}

// Whether every piece that has any of these bytes is in memory.
spec fn Plan.keeps(self, memory: SpanSet) -> Bool {
  every piece in @pieces {
    piece.home is :memory or every run in memory.runs { not run.overlaps(piece.span) }
  }
}

// Whether no two pieces in memory touch.
spec fn Plan.is_joined(self) -> Bool {
  every later in 0..@pieces.size {
    every earlier in 0..later {
      if @pieces[earlier].home is :memory and @pieces[later].home is :memory {
        @pieces[earlier].span.end < @pieces[later].span.start
      }
    }
  }
}

// Returns the position of the piece that has the byte at this offset.
pub fn Plan.position_of(self, offset: Int) -> Size {
  claim every position, piece in @pieces { (position < result) == (piece.span.end <= offset) }

  @pieces.partition_point(piece => piece.span.end <= offset)
}

fn survey(routine: Routine) -> Uses {
  claim every instruction in routine.body { result.notes_read_by(instruction) }

  var uses = Uses {}
  for instruction in routine.body {
    match instruction {
      :load(_, from, width) => if uses.touch(from, width) is some(span) { uses.reads.push(span) }
      :store(to, _, width) => _ = uses.touch(to, width)
      :fill(to, _, size) => if uses.touch(to, size) is some(span) {
        uses.blocks.push(Block { span })
      }
      :copy_block(to, from, size) => uses.add_copy(to, from, size)
      :move(_, _) | :compute(_, _, _, _) | :address(_, _, _) | :label(_) | :jump(_) => {}
      :jump_if(_, _) | :call(_, _, _) | :leave(_) | :left_out => {}
      :followed_address(_, _, _) => never  // Only a plain routine is split.
    }
  }

  uses
}

// Notes the edges of an access, and returns its bytes, if its offset is known.
fn Uses.touch(edit self, place: Place, size: Offset) -> Span? {
  :local(offset) = place else return none
  span = Span(offset, size)
  @edges.extend([span.start, span.end])
  span
}

fn Uses.add_copy(edit self, to: Place, from: Place, size: Offset) {
  match (@touch(to, size), @touch(from, size)) {
    (some(target), some(source)) => {
      @blocks.push(Block { span: target, twin: source.start })
      @blocks.push(Block { span: source, twin: target.start })
      @copies.push(Copy { to: target, from: source })
    }
    (some(target), none) => @blocks.push(Block { span: target })
    (none, some(source)) => {
      @blocks.push(Block { span: source })
      @reads.push(source)
    }
    (none, none) => {}
  }
}

// Makes a piece between each two cuts. Those that aren't in memory start out as unused.
fn cut_records(records: [Record], points: [Offset], memory: SpanSet) -> Plan {
  proved require ir.are_apart(records)
  claim every offset: Int { result.has(offset) == ir.lie_in(records, offset, offset + 1) }
  claim result.keeps(memory)
  claim every piece in result.pieces { piece.home is not :scalar }

  var plan = Plan { pieces: [] }, next = 0
  for done, record in records {
    invariant plan.keeps(memory)
    invariant every later in records[done..] { plan.ends_by(later.start) }

    var start = record.start
    while start < record.end() {
      invariant every offset: Int {
        plan.has(offset)
          == (ir.lie_in(records[..done], offset, offset + 1) or record.start <= offset < start)
      }

      while next < points.size and points[next] <= start { next += 1 }
      span = Span { start, end: min(points.get(next) else record.end(), record.end()) }
      plan.add(span, if memory.overlaps(span) { :memory } else { :unused })
      start = span.end
    }
  }

  plan
}

spec fn Plan.ends_by(self, offset: Int) -> Bool {
  every piece in @pieces { piece.span.end <= offset }
}

fn Plan.add(edit self, span: Span, home: Home) {
  proved require @ends_by(span.start)
  claim @pieces == old @pieces + [Piece { span, home }]
  claim @has_added(old self, span, home)

  @pieces.push(Piece { span, home })
}

// Whether the copy takes some byte of one piece to the other.
spec fn Copy.links(self, to: Span, from: Span) -> Bool {
  max(0, max(to.start - @to.start, from.start - @from.start))
    < min(@to.size(), min(to.end - @to.start, from.end - @from.start))
}

// For each piece, lists the positions of the pieces that are copied to it.
fn Plan.sources(self, copies: [Copy]) -> List<List<Size>> {
  claim result.size == @pieces.size
  claim every one in copies { @lists_sources(one, result) }

  var sources = List.filled(@pieces.size, List<Size>())
  distinct = Set.of(copies)
  for one in distinct {
    invariant every other in copies { _rest.has(other) or @lists_sources(other, sources) }

    @add_sources(one, edit sources)
  }

  sources
}

spec fn Plan.lists_sources(self, one: Copy, sources: [List<Size>]) -> Bool {
  sources.size == @pieces.size and every to, target in @pieces {
    every from, source in @pieces {
      if one.links(target.span, source.span) { sources[to].has(from) }
    }
  }
}

fn Plan.add_sources(self, one: Copy, edit sources: List<List<Size>>) {
  proved require sources.size == @pieces.size
  claim @lists_sources(one, sources)
  claim every to, before in old sources {
    every from in before { sources[to].has(from) }
  }

  var to = @position_of(one.to.start), from = @position_of(one.from.start)
  loop {
    invariant every i, target in @pieces {
      every j, source in @pieces {
        if one.links(target.span, source.span) { sources[i].has(j) or to <= i and from <= j }
      }
    }

    sources[to].push(from)
    to_done = @pieces[to].span.end - one.to.start
    from_done = @pieces[from].span.end - one.from.start
    if min(to_done, from_done) >= one.to.size() { return }
    if to_done <= from_done { to += 1 }
    if from_done <= to_done { from += 1 }
  }
}

// A piece is needed if it's read, or is copied to one that's needed or in memory.
fn Plan.find_needed(edit self, uses: Uses) {
  proved require every piece in @pieces { piece.home is not :scalar }
  claim every offset: Int { @has(offset) == (old self).has(offset) }
  claim every memory: SpanSet {
    if (old self).keeps(memory) { @keeps(memory) }
  }

  claim @serves(uses)

  sources = @sources(uses.copies)
  var pending = List<Size>()
  for position, piece in @pieces {
    invariant every to in 0..position {
      @pieces[to].home is :unused or every from in sources[to] { pending.has(from) }
    }

    if piece.home is :memory { pending.extend(sources[position]) }
  }

  pending.append(@positions_in(SpanSet.of(uses.reads)))
  spec wanted = pending
  while pending.pop() is some(position) {
    invariant every at in wanted { @is_needed(at, pending) }
    invariant every to, piece in @pieces {
      piece.home is :unused or every from in sources[to] { @is_needed(from, pending) }
    }

    if @pieces[position].home is not :unused { continue }
    @pieces[position].home = :scalar
    pending.extend(sources[position])
  }
}

spec fn Plan.is_needed(self, position: Size, pending: [Size]) -> Bool {
  pending.has(position) or position < @pieces.size and @pieces[position].home is not :unused
}

// Returns the positions of the pieces that have any of these bytes.
fn Plan.positions_in(self, bytes: SpanSet) -> List<Size> {
  claim every run in bytes.runs {
    every position, piece in @pieces {
      if piece.span.overlaps(run) { result.has(position) }
    }
  }

  var positions = List<Size>()
  for run in bytes.runs {
    for position in @position_of(run.start)..=@position_of(run.end - 1) { positions.push(position) }
  }

  positions
}

// Returns the bytes of the blocks that would have too many pieces if their scalars became words.
fn Plan.too_many_words(self, blocks: [Block], limit: Limit) -> SpanSet {
  SpanSet.of(blocks.map(block => block.span).filter(span => @count_as_words(span, limit) > limit))
}

// How many pieces `fit_to_variables` would leave in a block that isn't wordy.
fn Plan.count_as_words(self, block: Span, limit: Limit) -> Int {
  var count = 0, previous: Home? = none
  for piece in @pieces[@position_of(block.start)..@position_of(block.end - 1) + 1] {
    home: Home = if piece.home is :scalar and piece.span.size() > limit {
      :memory
    } else {
      piece.home
    }

    count += if home is :scalar { piece.span.size().ceil_div(8) } else { Int(home != previous) }
    previous = home
  }

  count
}

// Cuts long scalars into words, or leaves them in memory if they're too long or `wordy` has them.
// Words count from a piece's start, so they're alike on both sides of a copy. Neighbors that aren't
// scalars are joined.
fn Plan.fit_to_variables(self, limit: Limit, wordy: SpanSet, edit all_pins: List<Pin>) -> Plan {
  claim every offset: Int { result.has(offset) == @has(offset) }
  claim every offset: Int { result.drops(offset) == @drops(offset) }
  claim result.is_joined(), result.has_small_scalars()
  claim every memory: SpanSet {
    if @keeps(memory) { result.keeps(memory) }
  }

  var plan = Plan { pieces: [] }
  for piece in @pieces {
    span = piece.span
    if piece.home is not :scalar {
      plan.add_joined(span, piece.home)
    } else if span.size() > limit or span.size() > 8 and wordy.covers(span) {
      plan.add_joined(span, :memory)
      all_pins.push(Pin { span, reason: :bulk })
    } else {
      plan.add_words(span)
    }
  }

  plan
}

// Whether this is the plan from before, followed by these bytes.
spec fn Plan.has_added(self, before: Plan, span: Span, home: Home) -> Bool {
  @ends_by(span.end)
    and (every offset: Int { @has(offset) == (before.has(offset) or span.has(offset)) })
    and (every offset: Int {
      @drops(offset) == (before.drops(offset) or home is :unused and span.has(offset))
    })
    and every memory: SpanSet {
      if before.keeps(memory) and (home is :memory or not memory.overlaps(span)) { @keeps(memory) }
    }
}

fn Plan.add_words(edit self, span: Span) {
  proved require @ends_by(span.start)
  claim @has_added(old self, span, :scalar)
  claim if (old self).is_joined() { @is_joined() }
  claim if (old self).has_small_scalars() { @has_small_scalars() }

  var start = span.start
  while start < span.end {
    word = Span { start, end: min(start + 8, span.end) }
    @add(word, :scalar)
    start = word.end
  }
}

fn Plan.add_joined(edit self, span: Span, home: Home) {
  proved require @ends_by(span.start)
  claim @has_added(old self, span, home)
  claim if (old self).is_joined() { @is_joined() }

  if edit @pieces.last() is some(last) and last.home == home and last.span.end == span.start {
    last.span = Span { start: last.span.start, end: span.end }
  } else {
    @add(span, home)
  }
}
