// Rewrites each access to a record as accesses to its pieces.
part lemmas/rewrite

import ./byte_order { Order, Part }
import ./following/follow { Followed }
import ./homes { Holder, Homes, Segment }
import ./in_step
import ./ir { Instruction, Offset, Operand, Place, Program, Record, Routine, Variable, Width }
import ./meaning { State }
import ./pins
import ./plan { Limit, Piece, Plan }
import ./spans { Span }

type Rewriter { homes: Homes, out: Routine, taken_names: Set<Text>, scratch: Variable? = none }
  claim @out.variables.size >= @homes.original.variables.size
  claim every scalar in @homes.scalars {
    if scalar is some(variable) { variable < @out.variables.size }
  }
  claim if @scratch is some(variable) { @homes.is_spare(variable) }
  claim every method { (old @out.body).is_prefix_of(@out.body) }
  claim every method except [emit, translate] { meaning.is_straight(@since(old self)) }
  claim every method {
    @homes == old @homes
      and @out == Routine { ..old @out, variables: @out.variables, body: @out.body }
  }

// The command's rewrite. It splits the plain program, which stands for the one that was written.
pub fn split_followed(program: Followed, order: Order, limit: Limit) -> Program {
  claim result.order == order

  // The spec's promises hold against each routine as it was written.
  claim every name, routine in program.marked.routines {
    result.routines.get(name) is some(rewritten)
      and meaning.does_the_same(routine, rewritten, order)
      and program.plain.routines.get(name) is some(plain)
      and in_step.stands_for(plain, routine)
      and keeps_reachable(plain, rewritten)
  }

  split = split_plain(program.plain, order, limit)
  prove every name, routine in program.marked.routines {
    split.routines.get(name) is some(rewritten) and meaning.does_the_same(routine, rewritten, order)
  } by {
    in_step.carries_over(routine, program.plain.routines[name], split.routines[name], order)
  }

  split
}

// Splits a program just as it stands. Nothing is followed here, so each `addr` that's left keeps
// its bytes in memory, and so does each index that's a variable.
pub fn split_plain(program: Program, order: Order, limit: Limit) -> Program {
  proved require program.is_well_formed()
  claim result.order == order

  // This only speaks of the routines that it's given. `split_followed` carries it back to those
  // that were written.
  claim every name, routine in program.routines {
    result.routines.get(name) is some(rewritten)
      and keeps_reachable(routine, rewritten)
      and meaning.does_the_same(routine, rewritten, order)
  }

  var rewritten = Program { order, samples: program.samples }
  for name, routine in program.routines {
    rewritten.routines[name] = split_routine(routine, order, limit)
  }

  rewritten
}

// Whether the rewritten routine declares, at its old offset, every byte that an escaped address or
// an unknown index can reach.
pub spec fn keeps_reachable(routine: Routine, rewritten: Routine) -> Bool {
  every instruction in routine.body {
    every byte: Int {
      if pins.can_reach(instruction, byte) { ir.lie_in(rewritten.records, byte, byte + 1) }
    }
  }
}

fn split_routine(routine: Routine, order: Order, limit: Limit) -> Routine {
  proved require routine.is_well_formed()
  claim keeps_reachable(routine, result)
  claim meaning.does_the_same(routine, result, order)

  var rewriter = Rewriter(routine, order, plan.make(routine, limit))
  spec var starts: [Int] = [0]
  for done, instruction in routine.body {
    // Each instruction so far has its own stretch of the new body, and `starts` says where.
    invariant rewriter.homes.translates_all(rewriter.out.body, starts, routine.body[..done])

    rewriter.translate(instruction)
    spec starts = starts + [rewriter.out.body.size]
  }

  clearing = rewriter.clearing()
  spec (prefix, translated) = (clearing, rewriter.out.body)
  if not clearing.is_empty() { rewriter.out.body.replace_range(0, 0, clearing) }
  proof homes.runs_alike(rewriter.homes, rewriter.out, prefix, translated, starts)
  rewriter.out
}

// Gives each piece a variable or a record, which is named for its offset.
fn Rewriter.new(routine: Routine, order: Order, take plan: Plan) -> Rewriter {
  proved require routine.is_well_formed() and plan.is_right_for(routine)
  claim result.homes.original == routine
    and result.homes.order == order
    and result.out.body.is_empty()
  claim result.out.name == routine.name and result.out.parameter_count == routine.parameter_count
  claim keeps_reachable(routine, result.out)

  var out = Routine {
    name: routine.name,
    parameter_count: routine.parameter_count,
    variables: routine.variables,
    labels: routine.labels,
    comments: routine.records.map(record => describe(record, plan)),
  }

  var taken_names = Set.of(routine.variables + routine.records.map(record => record.name))
  var scalars = List<Variable?>()
  for done, piece in plan.pieces {
    invariant every scalar in scalars {
      if scalar is some(variable) { variable < out.variables.size }
    }

    invariant every earlier in plan.pieces[..done] {
      if earlier.home is :memory { ir.lie_in(out.records, earlier.span.start, earlier.span.end) }
    }

    (start, size) = (piece.span.start, piece.span.size())
    record = routine.record_at(start)
    name = "{record.name}.{start - record.start}"
    if piece.home is :memory {
      part_name = if size == record.size { record.name } else { fresh_name(name, edit taken_names) }
      out.records.push(Record { name: part_name, start, size })
    }

    scalars.push(
      if piece.home is :scalar {
        new_variable(name, edit out.variables, edit taken_names)
      } else {
        none
      }
    )
  }

  Rewriter { homes: Homes(routine, order, plan, scalars), out, taken_names }
}

fn fresh_name(take wanted: Text, edit taken_names: Set<Text>) -> Text {
  var name = wanted
  while not taken_names.add(name) { name.push('_') }
  name
}

fn new_variable(
  take wanted_name: Text,
  edit variables: List<Text>,
  edit taken_names: Set<Text>,
) -> Variable {
  variables.push(fresh_name(wanted_name, edit taken_names))
  Variable(variables.size - 1)
}

// Says what becomes of each piece of a record.
fn describe(record: Record, plan: Plan) -> Text {
  pieces = plan.pieces[plan.position_of(record.start)..plan.position_of(record.end())]
  "{record.name}: {pieces.map(piece => describe_piece(piece, record)).join(" | ")}"
}

fn describe_piece(piece: Piece, record: Record) -> Text {
  bytes = "{piece.span.start - record.start}..{piece.span.end - record.start}"
  match piece.home {
    :scalar => bytes
    :unused => "{bytes} unused"
    :memory => "{bytes} in memory ({piece.reasons.map(reason => reason.text).join(", ")})"
  }
}

// What has been emitted since an earlier point.
spec fn Rewriter.since(self, earlier: Rewriter) -> [Instruction] {
  @out.body[min(earlier.out.body.size, @out.body.size)..]
}

spec fn Rewriter.traffic_since(self, earlier: Rewriter) -> Int {
  meaning.traffic_of(@out.body) - meaning.traffic_of(earlier.out.body)
}

fn Rewriter.emit(edit self, take instruction: Instruction) { @out.body.push(instruction) }

fn Rewriter.scratch_variable(edit self) -> Variable {
  variable = @scratch else new_variable("t", edit @out.variables, edit @taken_names)
  @scratch = variable
  variable
}

fn Rewriter.translate(edit self, instruction: Instruction) {
  proved require @homes.handles(instruction)
  claim @homes.translates(@since(old self), instruction)

  match instruction {
    :load(to, :local(offset), width) => @load(to, offset, width)
    :store(:local(offset), from, width) => @store(offset, from, width)
    :copy_block(to, from, size) => @copy_block(to, from, size)
    :fill(to, byte, size) => @fill(to, byte, size)
    :left_out => {}
    // What stays in memory keeps its offset in the frame, so nothing else has to change.
    else => {
      @emit(instruction)
      proof homes.needs_no_change(@homes, instruction)
    }
  }
}

// Joins the pieces, starting with the most significant.
fn Rewriter.load(edit self, to: Variable, offset: Offset, width: Width) {
  spec instruction = Instruction.load(to, :local(offset), width)
  proved require @homes.handles(instruction)
  claim @homes.replaces(@since(old self), instruction)
  claim @traffic_since(old self) <= meaning.bytes_moved(instruction)

  var segments = @homes.segments(:local(offset), width)
  if @homes.order is :little { segments.reverse() }
  prove are_descending(segments, @homes, offset, width)
  for position, segment in segments {
    spec lowest = lowest_bit(segments, position, @homes.order, width)

    invariant position > 0 or @since(old self).is_empty()
    invariant position == 0 or @homes.joins(@since(old self), to, offset, width, lowest)
    invariant 8 * @traffic_since(old self) <= 8 * width - lowest

    spec earlier = self
    part = segment.part_of(width)
    value = @shift_into_place(segment.holder, part, if position == 0 { to } else { none })
    spec (joined, fetching) = (earlier.since(old self), @since(earlier))
    if position > 0 {
      merge: Instruction = :compute(to, :variable(to), :bit_or, :variable(value))
      proof homes.joins_next(@homes, joined, fetching, to, offset, part, segment.holder, value)
      spec code = joined + fetching + [merge]
      @emit(merge)
      prove @since(old self) == code
    } else {
      if value != to { @emit(:move(to, :variable(value))) }
      proof homes.joins_first(@homes, fetching, to, offset, part, segment.holder, value)
      prove @since(old self)
        == if value == to { fetching } else { fetching + [:move(to, :variable(value))] }
    }
  }

  proof homes.joins_all(@homes, @since(old self), to, offset, width)
}

// Returns a variable that has a part's bits where they belong in the whole. If that takes any work,
// it's done in `working`, or else in the scratch variable.
fn Rewriter.shift_into_place(
  edit self,
  holder: Holder,
  part: Part,
  working: Variable?,
) -> Variable {
  claim @traffic_since(old self) <= part.size
  claim @homes.fetches(@since(old self), result, holder, part)
  claim @since(old self).is_empty()
    or if working is some(given) { result == given } else { @homes.is_spare(result) }

  shift = part.shift(@homes.order)
  if holder is :variable(scalar) and shift == 0 { return scalar }

  into = working else @scratch_variable()
  value = match holder {
    :variable(scalar) => scalar
    :memory(place) => {
      @emit(:load(into, place, part.size))
      into
    }
    :nothing => panic("the plan keeps every piece that's read")
  }

  if shift > 0 {
    @emit(:compute(into, :variable(value), :shift_left, :constant(u64(shift))))
  }

  prove every state: State, first: u64, second: u64 {
    state.set(into, first).set(into, second) == state.set(into, second)
  }

  into
}

fn Rewriter.store(edit self, offset: Offset, from: Operand, width: Width) {
  spec instruction = Instruction.store(:local(offset), from, width)
  proved require @homes.handles(instruction)
  claim @homes.replaces(@since(old self), instruction)
  claim @traffic_since(old self) <= meaning.bytes_moved(instruction)

  segments = @homes.segments(:local(offset), width)
  proof homes.writes_nothing(@homes, instruction)
  for done, segment in segments {
    // The code so far stores the bytes of the segments that are done.
    invariant @homes.writes(@since(old self), instruction, 0, homes.size_of(segments, done))
    invariant @traffic_since(old self) <= homes.size_of(segments, done)

    spec earlier = self
    part = segment.part_of(width)
    match segment.holder {
      :variable(scalar) => {
        @extract(scalar, from, part)
        proof homes.stores_to_scalar(@homes, @since(earlier), offset, from, part, scalar)
      }
      :memory(place) => {
        lowest = @with_part_lowest(from, part)
        spec shifting = @since(earlier)
        @emit(:store(place, lowest, part.size))
        proof homes.stores_to_memory(@homes, shifting, offset, from, part, place, lowest)
        prove @since(earlier) == shifting + [:store(place, lowest, part.size)]
      }
      :nothing => {
        proof homes.skips_part(@homes, instruction, segment.offset, segment.end())
      }
    }

    proof wrote_next(old self, earlier, self, instruction, segment)
  }

  proof homes.writes_all(@homes, @since(old self), instruction)
}

fn Rewriter.extract(edit self, to: Variable, from: Operand, part: Part) {
  claim @traffic_since(old self) == 0
  claim @homes.extracts(@since(old self), to, from, part)

  shift = part.shift(@homes.order)
  if from is :constant(whole) {
    @emit(:move(to, :constant(part.extract(@homes.order, whole))))
  } else if part.size == 8 {
    @emit(:move(to, from))
  } else {
    if shift > 0 {
      @emit(:compute(to, from, :shift_right, :constant(u64(shift))))
    }

    if shift + 8 * part.size < 64 {
      shifted: Operand = if shift > 0 { :variable(to) } else { from }
      @emit(:compute(to, shifted, :bit_and, :constant(byte_order.mask(part.size))))
    }
  }

  proof homes.shifts_and_masks(@homes, @since(old self), to, from, part)
}

// A store drops the high bits itself, so its operand needs no mask.
fn Rewriter.with_part_lowest(edit self, from: Operand, part: Part) -> Operand {
  proved require from.fits(@homes.original.variables.size)
  claim @traffic_since(old self) == 0
  claim @homes.lowers(@since(old self), result, from, part)

  prove every whole: u64 {
    bytes = @homes.order.bytes_of(whole, part.width)[part.offset..part.offset + part.size]
    @homes.order.bytes_of(part.extract(@homes.order, whole), part.size) == bytes
      and @homes.order.bytes_of(whole >> part.shift(@homes.order), part.size) == bytes
  } by {
    byte_order.part_has_its_bytes(@homes.order, part, whole)
  }

  if from is :constant(whole) { return :constant(part.extract(@homes.order, whole)) }
  shift = part.shift(@homes.order)
  if shift == 0 { return from }

  shifted = @scratch_variable()
  @emit(:compute(shifted, from, :shift_right, :constant(u64(shift))))
  prove every before: State, after: State, value: u64 {
    if @homes.matches(before, after) { @homes.matches(before, after.set(shifted, value)) }
  } by {
    homes.set_spare(@homes, before, after, shifted, value)
  }

  :variable(shifted)
}

fn Rewriter.fill(edit self, to: Place, byte: u8, size: Offset) {
  spec instruction = Instruction.fill(to, byte, size)
  proved require @homes.handles(instruction)
  claim @homes.replaces(@since(old self), instruction)
  claim @traffic_since(old self) <= meaning.bytes_moved(instruction)

  segments = @homes.segments(to, size)
  proof homes.writes_nothing(@homes, instruction)
  for done, segment in segments {
    invariant @homes.writes(@since(old self), instruction, 0, homes.size_of(segments, done))
    invariant @traffic_since(old self) <= homes.size_of(segments, done)

    spec earlier = self
    if fill_of(segment, byte) is some(part) { @emit(part) }
    prove @since(earlier) == listed(fill_of(segment, byte))
    proof @fill_of_is_right(to, byte, size, segment)
    proof wrote_next(old self, earlier, self, instruction, segment)
  }

  proof homes.writes_all(@homes, @since(old self), instruction)
}

fn fill_of(segment: Segment, byte: u8) -> Instruction? {
  word = u64(byte) * 0x0101_0101_0101_0101
  match segment.holder {
    :variable(scalar) => :move(scalar, :constant(word & byte_order.mask(segment.size)))
    :memory(place) => :fill(place, byte, segment.size)
    :nothing => none
  }
}

fn Rewriter.copy_block(edit self, to: Place, from: Place, size: Offset) {
  spec instruction = Instruction.copy_block(to, from, size)
  proved require @homes.handles(instruction)
  claim @homes.replaces(@since(old self), instruction)
  claim @traffic_since(old self) <= meaning.bytes_moved(instruction)

  // As in memmove, a copy to a higher offset goes backward, so that it reads each byte before it
  // overwrites it. Any other goes forward, which keeps outside writes in their order.
  is_backward = (to, from) is (:local(high), :local(low)) and high > low

  targets = @homes.segments(to, size)
  sources = @homes.segments(from, size)
  var moves = List<Instruction>(), target = 0, source = 0, done: Offset = 0
  proof homes.writes_nothing(@homes, instruction)
  while done < size {
    // In the order that they'll run, the moves so far copy the first `done` bytes.
    invariant @homes.writes(
      if is_backward { moves.reversed() } else { moves },
      instruction,
      0,
      done,
    )
    invariant meaning.is_straight(moves) and meaning.traffic_of(moves) <= 2 * done
    invariant done <= size
      and (done == size
        or homes.is_in(done, targets, target) and homes.is_in(done, sources, source))

    end = min(targets[target].end(), sources[source].end())
    part = Span { start: done, end }
    (into, out_of) = (targets[target].holder_of(part), sources[source].holder_of(part))
    move = move_between(into, out_of, part.size())
    proof @copied_next(moves, move, to, from, size, part, into, out_of)
    if move is some(one) { moves.push(one) }
    if targets[target].end() == end { target += 1 }
    if sources[source].end() == end { source += 1 }
    done = end
  }

  if is_backward { moves.reverse() }
  proof homes.writes_all(@homes, moves, instruction)
  @out.body.append(moves)
}

fn move_between(to: Holder, from: Holder, size: Offset) -> Instruction? {
  claim if result is some(move) { homes.is_move(move, to, from, size) } else { to is :nothing }

  match (to, from) {
    (:nothing, _) => none
    (_, :nothing) => panic("the plan keeps every piece that's copied to one it keeps")
    (:variable(target), :variable(source)) => :move(target, :variable(source))
    (:variable(target), :memory(source)) => :load(target, source, size)
    (:memory(target), :variable(source)) => :store(target, :variable(source), size)
    (:memory(target), :memory(source)) => :copy_block(target, source, size)
  }
}

// Sets to 0 each variable that's in use but never assigned. It starts at 0 anyway, but the parser
// would take it for a typo.
fn Rewriter.clearing(self) -> List<Instruction> {
  proved require @out.parameter_count == @homes.original.parameter_count
  claim @homes.only_clears(result)

  var is_assigned = flag_variables(@out, instruction => instruction.assigned_variables())
  var clearing = List<Instruction>()
  for to in @variables_in_use() {
    if not replace(edit is_assigned[to], true) { clearing.push(:move(to, :constant(0))) }
  }

  clearing
}

// Lists the scalars, and then whatever is read, but for the parameters. That includes a variable
// whose assignments were all left out. A scalar may be listed twice.
fn Rewriter.variables_in_use(self) -> List<Variable> {
  claim every variable in result {
    variable >= min(@out.parameter_count, @homes.original.variables.size)
  }

  var in_use = @homes.scalars.filter_map(scalar => scalar)
  is_read = flag_variables(@out, instruction => instruction.read_variables())
  for variable in @out.parameter_count..@out.variables.size {
    if is_read[variable] { in_use.push(Variable(variable)) }
  }

  in_use
}

fn flag_variables(routine: Routine, named_by: fn(Instruction) -> List<Variable>) -> List<Bool> {
  var flags = List.filled(routine.variables.size, false)
  for instruction in routine.body {
    for variable in named_by(instruction) { flags[variable] = true }
  }

  flags
}
