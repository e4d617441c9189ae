import ../parser
import ../snippets { routine_of }
import ../tangled

// Walks from a definition along every path, until its variable is assigned again.
fn positions_from(routine: Routine, start: Size, variable: Variable?) -> Set<Size> {
  var seen = Set<Size>(), pending: List<Size> = [start]
  while pending.pop() is some(position) {
    if not seen.add(position) { continue }
    instruction = routine.body[position]
    if variable is some(own) and instruction.assigned_variables().has(own) { continue }
    if instruction is not :jump(_) | :leave(_) { pending.push(position + 1) }
    if instruction is :jump(to) | :jump_if(_, to) {
      pending.push(routine.body.find(:label(to)) else panic("the label is defined"))
    }
  }

  seen
}

test "a definition reaches just the labels that a slow search from it finds" {
  for seed in 0..300 {
    // The long routines have variables with more definitions than fit in a word.
    routine =
      parser.parse(tangled.program_text(seed, if seed % 10 == 0 { 400 } else { 20 })).routines["f"]
    reaching = Reaching.of(routine, Sections.of(routine), List.filled(routine.variables.size, true))
    reached = positions_from(routine, 0, none)
    expect reaching.is_reached == List.filled_by(routine.body.size, at => reached.has(at))
    for number, definition in reaching.definitions {
      found = match definition.position {
        none => positions_from(routine, 0, definition.variable)
        some(at) if reached.has(at) => positions_from(routine, at + 1, definition.variable)
        some(_) => Set()
      }

      for position, instruction in routine.body {
        :label(label) = instruction else continue
        expected: Bool? = if reached.has(position) { found.has(position) } else { none }
        expect (seed, reaching.at_label[label].map(set => set.has(number))) == (seed, expected)
      }
    }
  }
}

test "only a tracked variable has definitions, and each is listed with its own" {
  routine = routine_of("f(x, y, z)", "x = 1; y = 2; if z goto end; x = 3; z = 4; end:; return")
  reaching = Reaching.of(routine, Sections.of(routine), [true, false, true])
  at_end = reaching.at_label[0] else panic("the label is reached")
  for (variable, expected) in [(u32(0), "0 3"), (1, ""), (2, "-1 4")] {
    numbers = reaching.among(at_end, variable)
    expect numbers.map(number => "{reaching.definitions[number].position else -1}").join(" ")
      == expected
  }
}
