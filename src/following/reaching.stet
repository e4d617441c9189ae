// Finds which assignments to a variable may be the latest when a run comes to each label.
import bitset { BitSet }
import ./sections { Sections, entry_section }
import ../ir { Routine, Variable }

// An assignment. With no position, it's the value that the variable starts with.
pub data Definition { variable: Variable, position: Size? }

pub type Reaching {
  // Whether each variable has any definitions here.
  pub readonly is_tracked: List<Bool>,
  // These are in order of their variables, and then of their positions.
  pub readonly definitions: List<Definition>,
  // The numbers of the definitions that reach each label. It's none if no path comes to the label.
  pub readonly at_label: List<BitSet?>,
  // Whether any path comes to each statement.
  pub readonly is_reached: List<Bool>,
}
  claim are_in_order(@definitions)

spec fn are_in_order(definitions: [Definition]) -> Bool {
  every later, definition in definitions {
    every earlier in 0..later { definitions[earlier].variable <= definition.variable }
  }
}

// Only the variables that are tracked get definitions, since each takes a bit at every label.
pub fn Reaching.of(routine: Routine, sections: Sections, is_tracked: [Bool]) -> Reaching {
  definitions = definitions_of(routine, is_tracked)

  // Taking 64 definitions at a time limits how often a section is visited, however the loops nest.
  var words = List.filled(routine.labels.size, List<u64>())
  for first in 0..definitions.size by 64 {
    arriving = spread(sections, effects_of(sections, definitions, first))
    for label, section in sections.of_label { words[label].push(arriving[section]) }
  }

  var at_label = List<BitSet?>()
  for label, bits in take words {
    at_label.push(
      if sections.is_reached[sections.of_label[label]] { BitSet.of_words(bits) } else { none }
    )
  }

  is_reached = sections.of_position.map(section => sections.is_reached[section])
  Reaching { is_tracked, definitions, at_label, is_reached }
}

fn definitions_of(routine: Routine, is_tracked: [Bool]) -> List<Definition> {
  claim are_in_order(result)

  var all = List.filled_by(routine.variables.size, variable => {
    Definition { variable: Variable(variable), position: none }
  })

  for position, instruction in routine.body {
    // A call may name a variable more than once, and that's still one definition.
    for variable in Set.of(instruction.assigned_variables()) {
      all.push(Definition { variable, position })
    }
  }

  all.retain(definition => is_tracked[definition.variable])
  all.sorted_by(definition => definition.variable)
}

// Returns the number of the first definition of this variable, or else of a later variable.
fn first_of(definitions: [Definition], variable: Int) -> Size {
  definitions.partition_point(definition => definition.variable < variable)
}

pub fn Reaching.number_of(self, wanted: Definition) -> Size {
  claim result < @definitions.size and @definitions[result] == wanted

  number = @definitions.partition_point(definition => definition.rank() < wanted.rank())
  if @definitions[number] != wanted { panic("each assignment of a tracked variable is listed") }
  number
}

fn Definition.rank(self) -> (Variable, Int) { (@variable, @position else -1) }

// Returns the numbers of a variable's definitions that are in the set.
pub fn Reaching.among(self, set: BitSet, variable: Variable) -> List<Size> {
  claim every number in result {
    number < @definitions.size and @definitions[number].variable == variable
  }

  claim every number, definition in @definitions {
    if definition.variable == variable and set.has(number) { result.has(number) }
  }

  var numbers = List<Size>(), next = first_of(@definitions, variable)
  while set.first_from(next) is some(number) and @definitions[number].variable == variable {
    invariant every earlier, definition in @definitions {
      if definition.variable == variable and set.has(earlier) and earlier < next {
        numbers.has(earlier)
      }
    }

    invariant every later, definition in @definitions {
      later < next or definition.variable >= variable
    }

    numbers.push(number)
    next = number + 1
  }

  numbers
}

// What a section does to 64 definitions, which have a bit each.
data Effect { replaced: u64 = 0, made: u64 = 0 }

// Returns each section's effect on the 64 definitions that start at `first`.
fn effects_of(sections: Sections, definitions: [Definition], first: Size) -> List<Effect> {
  var effects = List.filled(sections.edges.node_count, Effect {})
  group = definitions[first..].first_items(64)
  for variable in Set.of(group.map(definition => definition.variable)) {
    (start, end) = (first_of(definitions, variable), first_of(definitions, Int(variable) + 1))
    var siblings: u64 = 0
    for number in start..end { siblings |= bit_of(number - first) }
    for number in start..end {
      section = definitions[number].position.map(position => sections.of_position[position])
        else entry_section
      edit effect = effects[section]
      effect.replaced |= siblings
      effect.made = (effect.made & ~siblings) | bit_of(number - first)
    }
  }

  effects
}

// A definition outside the 64 has no bit, though it still replaces those of its variable.
fn bit_of(offset: Int) -> u64 {
  if 0 <= offset < 64 { u64(1) << offset } else { 0 }
}

// Returns the bits that arrive at each section. It starts with one pass in order, so that the bits
// travel together.
fn spread(sections: Sections, effects: [Effect]) -> List<u64> {
  var arriving = List.filled(effects.size, u64(0))
  var is_pending = copy sections.is_reached, pending = Deque<Size>()
  for section in sections.in_order { pending.push_back(section) }

  while pending.pop_front() is some(section) {
    is_pending[section] = false
    leaving = (arriving[section] & ~effects[section].replaced) | effects[section].made
    for next in sections.edges.successors(section) {
      if (leaving & ~arriving[next]) == 0 { continue }
      arriving[next] |= leaving
      if not replace(edit is_pending[next], true) { pending.push_back(next) }
    }
  }

  arriving
}
