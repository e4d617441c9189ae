import ./sections { Sections }
import ../snippets { routine_of }

// `c` is variable 0, and the others are numbered as they appear.
fn with_record(statements: Str) -> Routine { routine_of("f(c)", "local a 8; {statements}; return") }

// Findings with these results for the first statements. If there are `relays`, variable 1 is
// relayed to each label that has a value there, and nothing is tracked. Otherwise every variable
// is.
fn findings_for(routine: Routine, results: [Value], relays: [Value?] = []) -> Findings {
  is_tracked = List.filled(routine.variables.size, relays.is_empty())
  relayed = List.filled_by(routine.labels.size, label => {
    if relays.get(label) is some(some(value)) { Map.of_pairs([(u32(1), value)]) } else { Known() }
  })

  Findings {
    reaching: Reaching.of(routine, Sections.of(routine), is_tracked),
    relayed,
    results: List.filled_by(routine.body.size, at => results.get(at) else :unknown),
    pointers: Set.of([u32(1), 2]),
  }
}

// Applies those findings, and returns the plain routine's body.
fn applied(statements: Str, results: [Value], relays: [Value?] = []) -> List<Instruction> {
  routine = with_record(statements)
  findings_for(routine, results, relays).apply(routine).1.body
}

test "findings that are right are applied, even if they say less than they could" {
  statements = "p = addr a, 8; next:; store1 [p+1], 0"
  expect applied(statements, [:address(0, 0, :followed)])[2] == :store(:local(1), :constant(0), 1)
  expect applied(statements, [])[2] == :store(:pointer(1, 1), :constant(0), 1)
}

test "a wrong value is refused" {
  expect applied("i = 1", [:number(2)]) fails :wrong_result
  expect applied("i = c", [:number(0)]) fails :wrong_result
  expect applied("p = addr a, 8", [:address(0, 1, :followed)]) fails :wrong_result
  expect applied("top:; i = i + 1; if c goto top; store1 a[i of 8 by 1], 0", [
    :unknown,
    :number(1),
  ]) fails :wrong_result
}

test "an address that escapes can't be followed" {
  use = each("call f(p)", "q = p", "store8 [p+1], 0", "if c goto join; p = c; join:; store1 [p], 0")
  expect applied("p = addr a, 8; {use}", [:address(0, 0, :followed)]) fails :missed_escape
}

test "a variable that's given a followed address has to be listed as a pointer" {
  routine = with_record("p = addr a, 8")
  findings = Findings { ..findings_for(routine, [:address(0, 0, :followed)]), pointers: Set() }
  expect findings.apply(routine) fails :missed_pointer
}

test "an address that escapes is still known, and its statements stay" {
  statements = "p = addr a, 8; q = p + 1; next:; store1 [q], 0; call f(q)"
  (first, second) = (Value.address(0, 0, :escaped), Value.address(0, 1, :escaped))
  expect applied(statements, [first, second]) == applied(statements, [])
  expect applied(statements, [first, first]) fails :wrong_result
  expect applied(statements, [first, :address(0, 1, :followed)]) fails :wrong_result
  expect applied(statements, [:address(0, 0, :followed), second]) fails :missed_escape
}

test "definitions that miss a path are refused" {
  rest = "goto one; i = 1; one:; store1 a[i of 2 by 1], 0"
  expect findings_for(with_record(rest), [])
    .apply(with_record("if c {rest}")) fails :missed_definition
}

test "a relayed value is taken only if every way to its label brings it" {
  statements = "i = 1; if c goto join; i = 2; join:; store1 a[i of 8 by 1], 0"
  results: List<Value> = [:number(1), :unknown, :number(2)]
  expect applied(statements, results, [Value.number(each(0, 1, 2))]) fails :wrong_relay
  expect applied(statements, results, [Value.unknown])[4] is :store(:indexed(_, _), _, _)

  same = statements.replace("2", "1")
  expect applied(same, [:number(1), :unknown, :number(1)], [Value.number(1)])[4]
    == :store(:local(1), :constant(0), 1)
}

test "a followed address has to be relayed to every label on its way" {
  statements = "p = addr a, 8; one:; two:; store1 [p], 0"
  address = Value.address(0, 0, :followed)
  expect applied(statements, [address], [address, address])[3] == :store(:local(0), :constant(0), 1)
  expect applied(statements, [address], [none, address]) fails :wrong_relay
  expect applied(statements, [address], [address, none]) fails :missed_pointer
  expect applied(statements, [address], [address, Value.unknown]) fails :missed_escape
}
