// Chooses which variables are carried past labels, and whether each is tracked or relayed.
// follow.stet says what those words mean.
import graph { Graph }
import ../ir { Label, Routine, Variable }
import ./reaching { Reaching }
import ./sections { Sections }

pub data Carrying { reaching: Reaching, relays: Relays }

pub fn Carrying.of(routine: Routine) -> Carrying {
  (sections, is_carried) = (Sections.of(routine), carried_variables(routine))
  relays = Relays.of(routine, sections, is_carried)
  is_tracked = List.filled_by(is_carried.size, at => is_carried[at] and not relays.is_relayed[at])
  Carrying { reaching: Reaching.of(routine, sections, is_tracked), relays }
}

fn carried_variables(routine: Routine) -> List<Bool> {
  (crosses_label, affects_place) = (read_across_labels(routine), affecting_places(routine))
  List.filled_by(routine.variables.size, at => crosses_label[at] and affects_place[at])
}

// Flags each variable that's read somewhere with no assignment since the last label.
fn read_across_labels(routine: Routine) -> List<Bool> {
  var crosses_label = List.filled(routine.variables.size, false), assigned: Set<Variable>? = none
  for instruction in routine.body {
    if edit assigned is some(since_label) {
      for variable in instruction.read_variables() {
        if not since_label.has(variable) { crosses_label[variable] = true }
      }

      since_label.extend(instruction.assigned_variables())
    }

    if instruction is :label(_) { assigned = Set() }
  }

  crosses_label
}

// Flags each variable that may be an address or an index, or go into one.
fn affecting_places(routine: Routine) -> List<Bool> {
  var edges = List<(Int, Int)>(), indexes = List<Variable>()
  var is_address = List.filled(routine.variables.size, false)
  for instruction in routine.body {
    if instruction is :move(to, _) | :compute(to, _, _, _) {
      for variable in instruction.read_variables() { edges.push((variable, to)) }
    }

    if instruction is :address(to, _, _) { is_address[to] = true }
    for place in instruction.places() {
      if place is :indexed(_, index) { indexes.push(index.variable) }
    }
  }

  feeds = Graph.from_edges(is_address.size, edges) else panic("each edge joins two variables")
  var is_address_or_index = feeds.descendants(is_address)
  for variable in indexes { is_address_or_index[variable] = true }
  feeds.ancestors(is_address_or_index)
}

// A relayed variable at a label where it's live. A routine's relays are numbered from 0.
pub data Relay { variable: Variable, number: u32 = 0 }

pub data Relays { is_relayed: List<Bool>, at_label: List<List<Relay>>, count: u32 = 0 }

// Relaying a value along an edge between sections costs about as much as this many bits.
const bits_per_relay = 512

// The section of each assignment to a variable, and each section that reads it before it assigns
// it.
data Uses { assigning: List<Size> = [], reading: List<Size> = [] }

// Relays each carried variable, unless tracking it would cost less.
fn Relays.of(routine: Routine, sections: Sections, is_carried: [Bool]) -> Relays {
  var relays = Relays {
    is_relayed: List.filled(routine.variables.size, false),
    at_label: List.filled(routine.labels.size, []),
  }

  var label_of = List<Label?>.filled(sections.edges.node_count, none)
  for label, section in sections.of_label { label_of[section] = Label(label) }

  var search = Search(sections)
  edges_per_definition = 1 + sections.edges.targets.size / bits_per_relay
  for number, own in uses_of(routine, sections, is_carried) {
    if not is_carried[number] { continue }
    variable = Variable(number)
    max_edges = (1 + own.assigning.size) * edges_per_definition
    live = search.live_sections(variable, own, max_edges) else continue
    relays.is_relayed[variable] = true
    for section in live {
      if label_of[section] is some(label) { relays.at_label[label].push(Relay { variable }) }
    }
  }

  relays.give_numbers()
  relays
}

// Going label by label puts the flow's nodes in the order that they're visited. Any other order is
// slower on a long routine whose jumps go anywhere.
fn Relays.give_numbers(edit self) {
  for edit own in @at_label {
    for edit relay in own {
      relay.number = @count
      @count += 1
    }
  }
}

fn uses_of(routine: Routine, sections: Sections, is_carried: [Bool]) -> List<Uses> {
  var all = List.filled(routine.variables.size, Uses {})
  for position, instruction in routine.body {
    section = sections.of_position[position]
    if not sections.is_reached[section] { continue }
    for variable in instruction.read_variables() {
      edit own = all[variable]
      if is_carried[variable]
          and own.assigning.last() != section
          and own.reading.last() != section {
        own.reading.push(section)
      }
    }

    for variable in instruction.assigned_variables() {
      if is_carried[variable] { all[variable].assigning.push(section) }
    }
  }

  all
}

// Goes backward from a variable's reads to its assignments. Each section is marked with the last
// variable that has no need to enter it, so no marks have to be cleared.
type Search { earlier: Graph, marks: List<Variable?> }

fn Search.new(sections: Sections) -> Search {
  Search {
    earlier: sections.edges.filter_edges((from, _) => sections.is_reached[from]).reversed(),
    marks: List.filled(sections.edges.node_count, none),
  }
}

// Returns the sections at whose top the variable is live, or none if more than `max_edges` lead to
// them.
fn Search.live_sections(edit self, variable: Variable, own: Uses, max_edges: Int) -> List<Size>? {
  for section in own.assigning + own.reading { @marks[section] = variable }

  var live = copy own.reading, done = 0, edges = 0
  while live.get(done) is some(section) {
    edges += @earlier.successors(section).size
    if edges > max_edges { return none }
    for before in @earlier.successors(section) {
      if replace(edit @marks[before], variable) != variable { live.push(before) }
    }

    done += 1
  }

  live
}
