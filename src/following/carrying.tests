import ../parser
import ../tangled

// Walks along every path from a statement, and says whether one reads the variable before assigning
// it.
fn is_live(routine: Routine, start: Size, variable: Variable) -> Bool {
  var seen = Set<Size>(), pending: List<Size> = [start]
  while pending.pop() is some(position) {
    if not seen.add(position) { continue }
    instruction = routine.body[position]
    if instruction.read_variables().has(variable) { return true }
    if instruction.assigned_variables().has(variable) { continue }
    if instruction is not :jump(_) | :leave(_) { pending.push(position + 1) }
    if instruction is :jump(to) | :jump_if(_, to) {
      pending.push(routine.body.find(:label(to)) else panic("the label is defined"))
    }
  }

  false
}

fn relays_of(routine: Routine) -> Relays {
  Relays.of(routine, Sections.of(routine), List.filled(routine.variables.size, true))
}

test "a relayed variable is listed at just the labels where a slow search finds it live" {
  var relayed = 0, left = 0
  for seed in 0..2000 {
    routine = parser.parse(tangled.program_text(seed, seed % 40)).routines["f"]
    (sections, relays) = (Sections.of(routine), relays_of(routine))
    for position, instruction in routine.body {
      :label(label) = instruction else continue
      live = List.filled_by(routine.variables.size, number => Variable(number)).filter(variable => {
        sections.is_reached[sections.of_label[label]] and is_live(routine, position, variable)
      })

      expected = live.filter(variable => relays.is_relayed[variable])
      expect (seed, relays.at_label[label].map(relay => relay.variable)) == (seed, expected)
      relayed += expected.size
      left += live.size - expected.size
    }
  }

  // So the other tests of these routines try both ways of carrying a value.
  expect relayed > 2000 and left > 2000
}

test "a variable is relayed if it's often assigned or soon done with" {
  var text = "routine f(often, brief, seldom) \{\n"
  for at in 0..1000 {
    text.add("if seldom goto l{at}\noften = often + 1\nl{at}:\n")
    if at == 0 { text.add("often = brief\n") }
  }

  expect relays_of(parser.parse("{text}return\n}").routines["f"]).is_relayed == [true, true, false]
}
