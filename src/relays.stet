// Chooses the variables whose values are relayed from each label to the next, and finds those
// labels.
//
// There are two ways to carry a value past a label. Listing the definitions that reach it takes a
// bit for each definition at every label, which suits a variable that's seldom assigned. Relaying
// takes an entry for the variable, but only where it's live, which means that it may yet be read.
// That suits one that's often assigned, or soon done with. Both find the same values.
import graph { Graph }
import ./blocks { Blocks }
import ./ir { Label, Routine, Variable }

pub data Relays {
  is_relayed: List<Bool>,
  at_label: List<List<Variable>>,  // The relayed variables that are live at each label.
}

// Relaying a value along an edge between blocks costs about as much as this many bits.
const bits_per_relay = 512

// The block of each assignment to a variable, and each block that reads it before it assigns it.
data Uses { assigning: List<Size> = [], reading: List<Size> = [] }

// Relays each wanted variable, unless its definitions would cost less.
pub fn Relays.of(routine: Routine, blocks: Blocks, is_wanted: [Bool]) -> Relays {
  var relays = Relays {
    is_relayed: List.filled(routine.variables.size, false),
    at_label: List.filled(routine.labels.size, []),
  }

  var label_of = List<Label?>.filled(blocks.flow.node_count, none)
  for label, block in blocks.of_label { label_of[block] = Label(label) }

  var search = Search(blocks)
  edges_per_definition = 1 + blocks.flow.targets.size / bits_per_relay
  for number, own in uses_of(routine, blocks, is_wanted) {
    if not is_wanted[number] { continue }
    variable = Variable(number)
    max_edges = (1 + own.assigning.size) * edges_per_definition
    live = search.live_blocks(variable, own, max_edges) else continue
    relays.is_relayed[variable] = true
    for block in live {
      if label_of[block] is some(label) { relays.at_label[label].push(variable) }
    }
  }

  relays
}

fn uses_of(routine: Routine, blocks: Blocks, is_wanted: [Bool]) -> List<Uses> {
  var all = List.filled(routine.variables.size, Uses {})
  for position, instruction in routine.body {
    block = blocks.of_position[position]
    if not blocks.is_reached[block] { continue }
    for variable in instruction.read_variables() {
      edit own = all[variable]
      if is_wanted[variable] and own.assigning.last() != block and own.reading.last() != block {
        own.reading.push(block)
      }
    }

    for variable in instruction.assigned_variables() {
      if is_wanted[variable] { all[variable].assigning.push(block) }
    }
  }

  all
}

// Goes backward from a variable's reads to its assignments. Each block is marked with the last
// variable that has no need to enter it, so no marks have to be cleared.
type Search { earlier: Graph, marks: List<Variable?> }

fn Search.new(blocks: Blocks) -> Search {
  Search {
    earlier: blocks.flow.filter_edges((from, _) => blocks.is_reached[from]).reversed(),
    marks: List.filled(blocks.flow.node_count, none),
  }
}

// Returns the blocks at whose top the variable is live, or none if more than `max_edges` lead to
// them.
fn Search.live_blocks(edit self, variable: Variable, own: Uses, max_edges: Int) -> List<Size>? {
  for block in own.assigning + own.reading { @marks[block] = variable }

  var live = copy own.reading, done = 0, edges = 0
  while live.get(done) is some(block) {
    edges += @earlier.successors(block).size
    if edges > max_edges { return none }
    for before in @earlier.successors(block) {
      if replace(edit @marks[before], variable) != variable { live.push(before) }
    }

    done += 1
  }

  live
}
