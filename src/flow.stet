// Works out which values are known at each statement.
//
// Values flow through a graph. It has a node for each statement's result, and one for each variable
// that's read after a label, where its definitions merge. A relayed variable has one at each label
// where it's live, which merges just what the jumps to that label bring. A node's value changes at
// most twice, so no loop is gone through again and again.
import bitset { BitSet }
import graph { Graph }
import ./sections { Sections }
import ./ir { Routine, Variable }
import ./reaching { Reaching }
import ./relays { Relays }
import ./values { Known, Value }

// A statement's node is its position. The others come after those.
type NodeId = u32

// It has no value until one arrives, so a loop that doesn't change a variable leaves it known.
data Node { value: Value? = none, users: List<NodeId> = [] }

pub type Flow {
  pub readonly reaching: Reaching,
  nodes: List<Node>,
  sources: List<List<(Variable, NodeId)>>,  // For each statement, where its variables come from.
  relays: List<List<(Variable, NodeId)>> = [],  // For each label, its relayed variables' nodes.
  changed: List<NodeId> = [],  // The users of these have yet to be told.
}

pub fn Flow.of(routine: Routine) -> Flow {
  (sections, is_wanted) = (Sections.of(routine), wanted_variables(routine))
  relays = Relays.of(routine, sections, is_wanted)
  is_tracked = List.filled_by(is_wanted.size, at => is_wanted[at] and not relays.is_relayed[at])
  var flow = Flow {
    reaching: Reaching.of(routine, sections, is_tracked),
    nodes: List.filled(routine.body.size, Node {}),
    sources: List.filled(routine.body.size, []),
  }

  for live in relays.at_label {
    flow.relays.push(live.map(variable => (variable, flow.add_node())))
  }

  flow.connect(routine)
  while flow.changed.pop() is some(node) {
    for user in copy flow.nodes[node].users {
      if user < routine.body.size {
        flow.evaluate(routine, user)
      } else if flow.nodes[node].value is some(value) {
        flow.receive(user, value)
      }
    }
  }

  flow
}

// Flags the variables whose values matter across a label. Those are the ones that are read across
// one, and may be an address or an index, or go into one. After a label, the rest count as unknown.
fn wanted_variables(routine: Routine) -> List<Bool> {
  var edges = List<(Int, Int)>(), indexes = List<Variable>()
  var is_address = List.filled(routine.variables.size, false)
  var is_carried = List.filled(routine.variables.size, false), assigned: Set<Variable>? = none
  for instruction in routine.body {
    for variable in instruction.read_variables() {
      if assigned is some(since_label) and not since_label.has(variable) {
        is_carried[variable] = true
      }

      if instruction is :move(to, _) | :compute(to, _, _, _) { edges.push((variable, to)) }
    }

    if instruction is :label(_) { assigned = Set() }
    if edit assigned is some(since_label) { since_label.extend(instruction.assigned_variables()) }
    if instruction is :address(to, _, _) { is_address[to] = true }
    for place in instruction.places() {
      if place is :indexed(_, index) { indexes.push(index.variable) }
    }
  }

  feeds = Graph.from_edges(is_carried.size, edges) else panic("each edge joins two variables")
  var is_wanted = feeds.descendants(is_address)
  for variable in indexes { is_wanted[variable] = true }
  is_needed = feeds.ancestors(is_wanted)
  List.filled_by(is_carried.size, variable => is_carried[variable] and is_needed[variable])
}

fn Flow.connect(edit self, routine: Routine) {
  var latest = Map<Variable, NodeId>(), label: ir.Label? = none, falls_through = true
  for position, instruction in routine.body {
    if not @reaching.is_reached[position] { continue }
    if instruction is :label(next) {
      if falls_through { @relay(routine, edit latest, next) }
      (latest, label) = (Map.of_pairs(@relays[next]), next)
    }

    for variable in instruction.read_variables() {
      source = latest.get_or_insert_by(variable, () => @add_merge(routine, label, variable))
      @sources[position].push((variable, source))
      if instruction is :move(_, _) | :compute(_, _, _, _) {
        @nodes[source].users.push(NodeId(position))
      }
    }

    @evaluate(routine, position)
    for variable in instruction.assigned_variables() { latest[variable] = NodeId(position) }
    if instruction is :jump(to) | :jump_if(_, to) { @relay(routine, edit latest, to) }
    falls_through = instruction.falls_through()
  }
}

// Connects the latest values to a label's relayed variables. One that's live there and isn't among
// the latest has had no label or assignment yet.
fn Flow.relay(edit self, routine: Routine, edit latest: Map<Variable, NodeId>, to: ir.Label) {
  for (variable, node) in copy @relays[to] {
    source = latest.get_or_insert_by(variable, () => @add_merge(routine, none, variable))
    @nodes[source].users.push(node)
  }
}

fn Flow.add_node(edit self) -> NodeId {
  @nodes.push(Node {})
  NodeId(@nodes.size - 1)
}

// Adds a node for the value that a variable has at a label, or else at the routine's start.
fn Flow.add_merge(edit self, routine: Routine, label: ir.Label?, variable: Variable) -> NodeId {
  merge = @add_node()
  if label is some(at) {
    arriving: BitSet = @reaching.at_label[at] else panic("a path comes to the label")
    numbers = @reaching.among(arriving, variable)
    if numbers.is_empty() { @receive(merge, :unknown) }
    for number in numbers {
      match @reaching.definitions[number].position {
        some(position) => @nodes[position].users.push(merge)
        none => @receive(merge, values.start_value(routine, variable))
      }
    }
  } else {
    @receive(merge, values.start_value(routine, variable))
  }

  merge
}

// Arithmetic waits until each of its operands has a value.
fn Flow.evaluate(edit self, routine: Routine, position: Size) {
  instruction = routine.body[position]
  known = if instruction is :move(_, _) | :compute(_, _, _, _) {
    @known_at(position) else return
  } else {
    Known()
  }

  @receive(NodeId(position), values.result_of(instruction, position, known))
}

fn Flow.receive(edit self, node: NodeId, value: Value) {
  merged = @nodes[node].value?.merged(value) else value
  if @nodes[node].value == merged { return }
  @nodes[node].value = merged
  @changed.push(node)
}

// Returns each `addr` whose address may be in a variable that's read where it isn't known, or that
// goes into arithmetic whose result isn't.
pub fn Flow.lost_addresses(self) -> Set<Size> {
  var origins = Set<Size>()
  for node in @nodes {
    some(:address(origin, _, _)) = node.value else continue
    if node.users.any(user => @nodes[user].value is some(:unknown)) { origins.add(origin) }
  }

  origins
}

// What the statement assigns. It's unknown if no path comes to it.
pub fn Flow.result_at(self, position: Size) -> Value { @nodes[position].value else :unknown }

// What the relayed variables hold at a label.
pub fn Flow.relayed_to(self, label: Size) -> Known {
  Map.of(@relays[label], ((variable, node)) => {
    (variable, @nodes[node].value else panic("a path comes to the label"))
  })
}

// It's none if no path comes to the statement.
pub fn Flow.known_at(self, position: Size) -> Known? {
  if not @reaching.is_reached[position] { return none }
  var known = Known()
  for (variable, source) in @sources[position] { known[variable] = try @nodes[source].value }
  known
}
