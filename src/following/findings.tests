import ./sections { Sections }
import ../parser

fn routine_of(statements: Str) -> Routine {
  text = "routine f(c) \{\nlocal a 8\n{statements.replace(";", "\n")}\nreturn\n}"
  parser.parse(text).routines["f"]
}

fn reaching_of(routine: Routine, is_tracked: Bool = true) -> Reaching {
  Reaching.of(routine, Sections.of(routine), List.filled(routine.variables.size, is_tracked))
}

// Applies the right definitions, with these results, to statements that are separated by
// semicolons.
fn applied(statements: Str, results: [Value], has_pointers: Bool = true) -> List<Instruction> {
  routine = routine_of(statements)
  Findings {
    reaching: reaching_of(routine),
    relayed: List.filled(routine.labels.size, Known()),
    results: List.filled_by(routine.body.size, at => results.get(at) else :unknown),
    pointers: if has_pointers { Set.of([u32(0), 1, 2]) } else { Set() },
  }.apply(routine).1.body
}

test "findings that are right are applied, even if they say less than they could" {
  statements = "p = addr a, 8; next:; store1 [p+1], 0"
  expect applied(statements, [:address(0, 0, :followed)])[2] == :store(:local(1), :constant(0), 1)
  expect applied(statements, [])[2] == :store(:pointer(1, 1), :constant(0), 1)
}

test "a wrong value is refused" {
  expect applied("i = 1", [:number(2)]) fails :wrong_result
  expect applied("i = c", [:number(0)]) fails :wrong_result
  expect applied("p = addr a, 8", [:address(0, 1, :followed)]) fails :wrong_result
  expect applied("top:; i = i + 1; if c goto top; store1 a[i of 8 by 1], 0", [
    :unknown,
    :number(1),
  ]) fails :wrong_result
}

test "an address that escapes can't be followed" {
  use = each("call f(p)", "q = p", "store8 [p+1], 0", "if c goto join; p = c; join:; store1 [p], 0")
  expect applied("p = addr a, 8; {use}", [:address(0, 0, :followed)]) fails :missed_escape
  expect applied(
    "p = addr a, 8",
    [:address(0, 0, :followed)],
    has_pointers: false,
  ) fails :missed_pointer
}

test "an address that escapes is still known, and its statements stay" {
  statements = "p = addr a, 8; q = p + 1; next:; store1 [q], 0; call f(q)"
  (first, second) = (Value.address(0, 0, :escaped), Value.address(0, 1, :escaped))
  expect applied(statements, [first, second]) == applied(statements, [])
  expect applied(statements, [first, first]) fails :wrong_result
  expect applied(statements, [first, :address(0, 1, :followed)]) fails :wrong_result
  expect applied(statements, [:address(0, 0, :followed), second]) fails :missed_escape
}

test "definitions that miss a path are refused" {
  text =
    "routine f(c) \{\nlocal a 8\nif c goto one\ni = 1\none:\nstore1 a[i of 2 by 1], 0\nreturn\n}"
  routine = parser.parse(text).routines["f"]
  jumping = parser.parse(text.replace("if c goto", "goto")).routines["f"]
  results = List<Value>.filled(routine.body.size, :unknown)
  findings = Findings {
    reaching: reaching_of(jumping),
    relayed: [Known()],
    results,
    pointers: Set(),
  }

  expect findings.apply(routine) fails :missed_definition
}

// The same with no definitions. The first variable after `c` is relayed to each label, if that has
// a value here.
fn relaying(statements: Str, results: [Value], at_labels: [Value?]) -> List<Instruction> {
  routine = routine_of(statements)
  Findings {
    reaching: reaching_of(routine, is_tracked: false),
    relayed: at_labels.map(one => one.map(value => Map.of_pairs([(u32(1), value)])) else Known()),
    results: List.filled_by(routine.body.size, at => results.get(at) else :unknown),
    pointers: Set.of([u32(1)]),
  }.apply(routine).1.body
}

test "a relayed value is taken only if every way to its label brings it" {
  statements = "i = 1; if c goto join; i = 2; join:; store1 a[i of 8 by 1], 0"
  results: List<Value> = [:number(1), :unknown, :number(2)]
  expect relaying(statements, results, [Value.number(each(0, 1, 2))]) fails :wrong_relay
  expect relaying(statements, results, [Value.unknown])[4] is :store(:indexed(_, _), _, _)

  same = statements.replace("2", "1")
  expect relaying(same, [:number(1), :unknown, :number(1)], [Value.number(1)])[4]
    == :store(:local(1), :constant(0), 1)
}

test "a followed address has to be relayed to every label on its way" {
  statements = "p = addr a, 8; one:; two:; store1 [p], 0"
  address = Value.address(0, 0, :followed)
  expect relaying(statements, [address], [address, address])[3]
    == :store(:local(0), :constant(0), 1)
  expect relaying(statements, [address], [none, address]) fails :wrong_relay
  expect relaying(statements, [address], [address, none]) fails :missed_pointer
  expect relaying(statements, [address], [address, Value.unknown]) fails :missed_escape
}
