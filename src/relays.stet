// Chooses the variables whose values are relayed from each label to the next, and finds those
// labels.
//
// There are two ways to carry a value past a label. Listing the definitions that reach it takes a
// bit for each definition at every label, which suits a variable that's seldom assigned. Relaying
// takes an entry for the variable, but only where it's live, which means that it may yet be read.
// That suits one that's often assigned, or soon done with. Both find the same values.
import graph { Graph }
import ./sections { Sections }
import ./ir { Label, Routine, Variable }

pub data Relays {
  is_relayed: List<Bool>,
  at_label: List<List<Variable>>,  // The relayed variables that are live at each label.
}

// Relaying a value along an edge between sections costs about as much as this many bits.
const bits_per_relay = 512

// The section of each assignment to a variable, and each section that reads it before it assigns
// it.
data Uses { assigning: List<Size> = [], reading: List<Size> = [] }

// Relays each wanted variable, unless its definitions would cost less.
pub fn Relays.of(routine: Routine, sections: Sections, is_wanted: [Bool]) -> Relays {
  var relays = Relays {
    is_relayed: List.filled(routine.variables.size, false),
    at_label: List.filled(routine.labels.size, []),
  }

  var label_of = List<Label?>.filled(sections.edges.node_count, none)
  for label, section in sections.of_label { label_of[section] = Label(label) }

  var search = Search(sections)
  edges_per_definition = 1 + sections.edges.targets.size / bits_per_relay
  for number, own in uses_of(routine, sections, is_wanted) {
    if not is_wanted[number] { continue }
    variable = Variable(number)
    max_edges = (1 + own.assigning.size) * edges_per_definition
    live = search.live_sections(variable, own, max_edges) else continue
    relays.is_relayed[variable] = true
    for section in live {
      if label_of[section] is some(label) { relays.at_label[label].push(variable) }
    }
  }

  relays
}

fn uses_of(routine: Routine, sections: Sections, is_wanted: [Bool]) -> List<Uses> {
  var all = List.filled(routine.variables.size, Uses {})
  for position, instruction in routine.body {
    section = sections.of_position[position]
    if not sections.is_reached[section] { continue }
    for variable in instruction.read_variables() {
      edit own = all[variable]
      if is_wanted[variable] and own.assigning.last() != section and own.reading.last() != section {
        own.reading.push(section)
      }
    }

    for variable in instruction.assigned_variables() {
      if is_wanted[variable] { all[variable].assigning.push(section) }
    }
  }

  all
}

// Goes backward from a variable's reads to its assignments. Each section is marked with the last
// variable that has no need to enter it, so no marks have to be cleared.
type Search { earlier: Graph, marks: List<Variable?> }

fn Search.new(sections: Sections) -> Search {
  Search {
    earlier: sections.edges.filter_edges((from, _) => sections.is_reached[from]).reversed(),
    marks: List.filled(sections.edges.node_count, none),
  }
}

// Returns the sections at whose top the variable is live, or none if more than `max_edges` lead to
// them.
fn Search.live_sections(edit self, variable: Variable, own: Uses, max_edges: Int) -> List<Size>? {
  for section in own.assigning + own.reading { @marks[section] = variable }

  var live = copy own.reading, done = 0, edges = 0
  while live.get(done) is some(section) {
    edges += @earlier.successors(section).size
    if edges > max_edges { return none }
    for before in @earlier.successors(section) {
      if replace(edit @marks[before], variable) != variable { live.push(before) }
    }

    done += 1
  }

  live
}
