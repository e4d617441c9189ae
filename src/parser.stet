// Turns text into routines, and refuses any whose known offsets leave their records.
import ./byte_order { Order }
import ./ir {
  Index, Instruction, Offset, Operand, Operator, Place, Program, Record, Routine, Variable, Width,
}
import ./tokens { Line, Mistake }

const keywords = ["addr", "call", "copy", "fill", "goto", "if", "local", "return", "routine"]

// Variables and records share one set of names.
type Meaning = variable(Variable) | record(Size)

// Where a name first appeared, and whether anything defines it.
data Mention { line: Int, is_defined: Bool }

// A call or a sample. It may come before its routine, so it's checked at the end.
data CallSite { line: Int, callee: Text, argument_count: Size, result_count: Size }

// A routine whose closing brace hasn't been read yet.
type Draft {
  routine: Routine,
  names: Map<Text, Meaning> = Map(),
  variable_mentions: List<Mention> = [],
  label_mentions: Map<Text, Mention> = Map(),
  call_sites: List<CallSite> = [],
  result_count: Size? = none,
}
  claim @routine.is_well_formed()
  claim every _, meaning in @names {
    if meaning is :variable(variable) { variable < @routine.variables.size }
  }

  claim every method { @routine.variables.size >= old @routine.variables.size }
  claim every method except [statement, declare_record] { @routine.records == old @routine.records }

type Parser {
  program: Program = Program {},
  result_counts: Map<Text, Size?> = Map(),  // It's none for a routine with no `return`.
  call_sites: List<CallSite> = [],
}
  claim @program.is_well_formed()

pub fn parse(text: Str) -> Program fails Mistake {
  claim if succeeds { result.is_well_formed() }

  var parser = Parser {}, open: Draft? = none
  lines = text.lines()
  for index, line_text in lines {
    var line = Line(index + 1, line_text)
    if line.is_at_end() { continue }

    if edit open is some(draft) {
      if not line.eat("}") {
        draft.statement(edit line)
      } else if open.take() is some(closed) {
        parser.add_routine(closed, line)
      }
    } else if line.eat_keyword("routine") {
      open = parser.start_routine(edit line)
    } else if line.eat_keyword("sample") {
      parser.add_sample(edit line)
    } else if line.eat_keyword("order") {
      parser.set_order(edit line)
    } else {
      fail line.unexpected("`routine`, `sample` or `order`")
    }

    line.skip_end()
  }

  if open is some(draft) {
    fail Mistake { line: lines.size, message: "`{draft.routine.name}` has no closing brace" }
  }

  for site in parser.call_sites {
    if parser.problem_with(site) is some(message) { fail Mistake { line: site.line, message } }
  }

  parser.program
}

fn Parser.problem_with(self, site: CallSite) -> Text? {
  callee = @program.routines.get(site.callee) else return "no routine is named `{site.callee}`"
  if site.argument_count != callee.parameter_count {
    return "`{site.callee}` takes {callee.parameter_count.with_noun("argument", "arguments")}"
  }

  // A caller takes all of the results, or none of them.
  result_count = try @result_counts[site.callee]
  if site.result_count == 0 or site.result_count == result_count { return none }
  "`{site.callee}` returns {result_count.with_noun("value", "values")}"
}

fn Parser.set_order(edit self, edit line: Line) {
  if @program.order is not none { fail line.mistake("the byte order is already given") }
  order = Order.from_name(line.name()) else fail line.mistake("the order must be little or big")
  @program.order = order
}

fn Parser.add_sample(edit self, edit line: Line) {
  routine = line.name()
  var arguments = List<u64>()
  each_in_parentheses(edit line, (edit rest) => arguments.push(rest.constant()))
  @call_sites.push(CallSite {
    line: line.number,
    callee: routine,
    argument_count: arguments.size,
    result_count: 0,
  })

  @program.samples.push(ir.Sample { routine, arguments })
}

// Reads items that are separated by commas, in parentheses.
fn each_in_parentheses(edit line: Line, read_item: fn(edit Line) fails Mistake) {
  line.skip("(")
  if line.eat(")") { return }
  read_item(edit line)
  while line.eat(",") { read_item(edit line) }
  line.skip(")")
}

fn Parser.start_routine(self, edit line: Line) -> Draft {
  name = line.name()
  if @program.routines.has(name) {
    fail line.mistake("there's already a routine named `{name}`")
  }

  var draft = Draft { routine: Routine { name } }
  each_in_parentheses(edit line, (edit rest) => {
    parameter = rest.name()
    draft.check_is_free(parameter, rest)
    _ = draft.assigned(parameter, rest)
    draft.routine.parameter_count += 1
  })

  line.skip("\{")
  draft
}

fn Parser.add_routine(edit self, take draft: Draft, closing_line: Line) {
  draft.check_is_complete(closing_line)
  Draft { routine, call_sites, result_count, .. } = take draft
  @call_sites.append(call_sites)
  name = copy routine.name
  @result_counts[name] = result_count
  @program.routines[name] = routine
}

fn Draft.check_is_complete(self, closing_line: Line) {
  for variable, mention in @variable_mentions {
    if not mention.is_defined {
      message = "`{@routine.variables[variable]}` is never given a value"
      fail Mistake { line: mention.line, message }
    }
  }

  for label, mention in @label_mentions {
    if not mention.is_defined {
      fail Mistake { line: mention.line, message: "no label is named `{label}`" }
    }
  }

  if @routine.body.last() is not some(:leave(_) | :jump(_)) {
    fail closing_line.mistake("a routine must end with `return` or `goto`")
  }
}

spec fn Draft.fits(self, instruction: Instruction) -> Bool {
  instruction.fits(@routine.variables.size, @routine.records)
}

// Returns the width in a word such as `load4`.
fn width_after(prefix: Str, word: Str) -> Width? {
  digits = try word.strip_prefix(prefix)
  if digits.size != 1 { return none }
  Width.of(try digits.to_int())
}

// The same, for a word that was just read. One such as `load16` is a name, unless a place follows
// it.
fn access_width(prefix: Str, word: Str, edit line: Line) -> Width? {
  if width_after(prefix, word) is some(width) { return width }
  digits = try word.strip_prefix(prefix)
  if not digits.is_empty() and digits.bytes.all(byte => byte.is_digit()) and line.is_at_place() {
    fail line.mistake("`{word}` isn't an access, since a width is 1 to 8 bytes")
  }

  none
}

fn Draft.check_is_free(self, name: Str, line: Line) {
  is_access = width_after("load", name) is not none or width_after("store", name) is not none
  if is_access or keywords.has(name) { fail line.mistake("`{name}` is a keyword") }
  if @names.has(name) { fail line.mistake("the name `{name}` is already in use") }
}

fn Draft.variable(edit self, name: Str, line: Line) -> Variable {
  claim if succeeds { result < @routine.variables.size }

  match @names.get(name) {
    some(:variable(known)) => return known
    some(:record(_)) => fail line.mistake("`{name}` is a record, and a variable is needed here")
    none => @check_is_free(name, line)
  }

  variable = Variable(@routine.variables.size)
  @routine.variables.push(name)
  @variable_mentions.push(Mention { line: line.number, is_defined: false })
  @names[name] = :variable(variable)
  variable
}

fn Draft.assigned(edit self, name: Str, line: Line) -> Variable {
  variable = @variable(name, line)
  @variable_mentions[variable].is_defined = true
  variable
}

fn Draft.label(edit self, name: Str, line: Line) -> ir.Label {
  label = @label_mentions.position_or_insert(name, Mention { line: line.number, is_defined: false })
  if label == @routine.labels.size { @routine.labels.push(name) }
  ir.Label(label)
}

fn Draft.define_label(edit self, name: Str, line: Line) -> Instruction {
  label = @label(name, line)
  edit mention = @label_mentions.value_at(label)
  if mention.is_defined { fail line.mistake("there's already a label named `{name}`") }
  mention.is_defined = true
  :label(label)
}

fn Draft.operand(edit self, edit line: Line) -> Operand {
  claim if succeeds { result.fits(@routine.variables.size) }

  if line.is_at_number() { return :constant(line.constant()) }
  name = line.name()
  :variable(@variable(name, line))
}

fn Draft.statement(edit self, edit line: Line) {
  word = line.name()
  if line.eat(":") {
    @routine.body.push(@define_label(word, line))
  } else if word == "local" {
    @declare_record(edit line)
  } else {
    @routine.body.push(@instruction(word, edit line))
  }
}

fn Draft.declare_record(edit self, edit line: Line) {
  name = line.name()
  @check_is_free(name, line)
  size = read_size(edit line)
  previous_end = @routine.records.last().map(record => record.end())
  start = if line.eat_keyword("at") {
    read_offset(edit line)
  } else {
    ir.default_start(previous_end)
  }

  if previous_end is some(end) and start <= end {
    fail line.mistake("`{name}` must leave a gap after the record before it, which ends at {end}")
  }

  if start + size > ir.max_frame_size { fail line.mistake("the records don't fit in 4 GiB") }
  @names[name] = :record(@routine.records.size)
  @routine.records.push(Record { name, start, size })
}

fn read_size(edit line: Line) -> Offset { line.number_between(1, ir.max_frame_size, "a size") }

fn read_offset(edit line: Line) -> Offset { line.number_between(0, ir.max_frame_size, "an offset") }

// `word` is the first on the line, and has been read.
fn Draft.instruction(edit self, word: Str, edit line: Line) -> Instruction {
  claim if succeeds { @fits(result) }

  if access_width("store", word, edit line) is some(width) {
    to = @place(edit line).holding(width, line)
    line.skip(",")
    return :store(to, @operand(edit line), width)
  }

  match word {
    "copy" => {
      to = @place(edit line)
      line.skip(",")
      from = @place(edit line)
      line.skip(",")
      size = read_size(edit line)
      :copy_block(to.holding(size, line), from.holding(size, line), size)
    }
    "fill" => {
      to = @place(edit line)
      line.skip(",")
      byte = u8(line.number_between(0, 255, "a byte"))
      line.skip(",")
      size = read_size(edit line)
      :fill(to.holding(size, line), byte, size)
    }
    "goto" => :jump(@label(line.name(), line))
    "if" => {
      condition = @operand(edit line)
      line.skip_keyword("goto")
      :jump_if(condition, @label(line.name(), line))
    }
    "call" => @call([], edit line)
    "return" => @leave(edit line)
    else => @assignment(word, edit line)
  }
}

fn Draft.call(edit self, take results: List<Variable>, edit line: Line) -> Instruction {
  proved require every to in results { to < @routine.variables.size }
  claim if succeeds { @fits(result) }

  callee = line.name()
  var arguments = List<Operand>()
  each_in_parentheses(edit line, (edit rest) => arguments.push(@operand(edit rest)))
  @call_sites.push(CallSite {
    line: line.number,
    callee,
    argument_count: arguments.size,
    result_count: results.size,
  })

  :call(results, callee, arguments)
}

fn Draft.leave(edit self, edit line: Line) -> Instruction {
  claim if succeeds { @fits(result) }

  var results = List<Operand>()
  if not line.is_at_end() { results.push(@operand(edit line)) }
  while line.eat(",") { results.push(@operand(edit line)) }
  if @result_count is some(count) and count != results.size {
    fail line.mistake("an earlier `return` has {count.with_noun("value", "values")}")
  }

  @result_count = results.size
  :leave(results)
}

fn Draft.assignment(edit self, first_name: Str, edit line: Line) -> Instruction {
  claim if succeeds { @fits(result) }

  to = @assigned(first_name, line)
  var others = List<Variable>()
  while line.eat(",") { others.push(@assigned(line.name(), line)) }
  line.skip("=")
  if line.eat_keyword("call") { return @call([to] + others, edit line) }
  if not others.is_empty() { fail line.unexpected("`call`") }
  @value(to, edit line)
}

// Reads what follows the `=`.
fn Draft.value(edit self, to: Variable, edit line: Line) -> Instruction {
  proved require to < @routine.variables.size
  claim if succeeds { @fits(result) }

  if line.is_at_number() {
    return @arithmetic(to, :constant(line.constant()), edit line)
  }

  word = line.name()
  if access_width("load", word, edit line) is some(width) {
    return :load(to, @place(edit line).holding(width, line), width)
  }

  if word == "addr" {
    part = @place(edit line)
    line.skip(",")
    size = read_size(edit line)
    :local(offset) = part.holding(size, line) else fail line.mistake("`addr` needs a known offset")
    return :address(to, offset, size)
  }

  left = @variable(word, line)
  @arithmetic(to, :variable(left), edit line)
}

fn Draft.arithmetic(edit self, to: Variable, left: Operand, edit line: Line) -> Instruction {
  if line.is_at_end() { return :move(to, left) }

  // The table lists `<<` and `<=` before `<`, so the longest symbol wins.
  for operator in Operator.all {
    if line.eat(operator.symbol) { return :compute(to, left, operator, @operand(edit line)) }
  }

  fail line.unexpected("an operator")
}

// A place whose access has a size that's yet to be read. `room` is the largest that would fit.
type UnsizedPlace { place: Place, room: Offset }

fn UnsizedPlace.holding(self, size: Offset, line: Line) -> Place {
  if size > @room { fail line.mistake(past_the_end) }
  @place
}

const past_the_end = "this reaches past the end of its record"

fn Draft.place(edit self, edit line: Line) -> UnsizedPlace {
  claim if succeeds {
    every size in 1..=result.room {
      result.place.fits(size, @routine.variables.size, @routine.records)
    }
  }

  if line.eat("[") {
    name = line.name()
    base = @variable(name, line)
    offset = if line.eat("+") or line.is_at_minus() { line.constant() } else { 0 }
    line.skip("]")
    return UnsizedPlace { place: :pointer(base, offset), room: ir.max_frame_size }
  }

  name = line.name()
  some(:record(number)) = @names.get(name) else fail line.mistake("no record is named `{name}`")
  end = @routine.records[number].end()
  start = @routine.records[number].start + if line.eat("+") { read_offset(edit line) } else { 0 }
  if start >= end { fail line.mistake(past_the_end) }
  if not line.eat("[") {
    return UnsizedPlace { place: :local(start), room: end - start }
  }

  (element, count, stride) = @index(edit line)
  if count - 1 > (end - start) / stride { fail line.mistake(past_the_end) }
  place: Place = match element {
    :variable(variable) => :indexed(start, Index { variable, count, stride })
    :constant(known) if known < u64(count) => :local(start + Int(known) * stride)
    :constant(_) => fail line.mistake("an index must be from 0 to {count - 1}")
  }

  UnsizedPlace { place, room: end - (start + (count - 1) * stride) }
}

// Reads the rest of `[i of 4 by 8]` or `[2 of 4 by 8]`, and returns its three parts.
fn Draft.index(edit self, edit line: Line) -> (Operand, Offset, Offset) {
  element = @operand(edit line)
  line.skip_keyword("of")
  count = line.number_between(1, ir.max_frame_size, "a count")
  line.skip_keyword("by")
  stride = read_size(edit line)
  line.skip("]")
  (element, count, stride)
}
