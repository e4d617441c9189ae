// Works out which values are known at each statement.
//
// Values flow through a graph. It has a node for each statement's result, and one for each relay,
// which merges what the ways to its label bring. Any other variable gets a node where it's read
// with no assignment since the last label or the routine's start. A node's value changes at most
// twice, so no loop is gone through again and again.
import bitset { BitSet }
import ./carrying { Carrying, Relay }
import ../ir { Label, Routine, Variable }
import ./values { Known, Value }

// A statement's node is its position. The relays' nodes come next, and then the others.
type NodeId = u32

// It has no value until one arrives, so a loop that doesn't change a variable leaves it known.
data Node { value: Value? = none, users: List<NodeId> = [] }

pub type Flow {
  routine: read Routine,
  carrying: read Carrying,
  nodes: List<Node>,
  sources: List<List<(Variable, NodeId)>>,  // For each statement, where its variables come from.
  changed: List<NodeId> = [],               // The users of these have yet to be told.
}

pub fn Flow.of(routine: Routine, carrying: Carrying) -> Flow {
  var flow = Flow {
    routine,
    carrying,
    nodes: List.filled(routine.body.size + carrying.relays.count, Node {}),
    sources: List.filled(routine.body.size, []),
  }

  flow.connect()
  flow.solve()
  flow
}

fn Flow.node_of(self, relay: Relay) -> NodeId { NodeId(@routine.body.size + relay.number) }

// Builds the graph, in one pass. `latest` has the nodes of the variables that have one since the
// last label.
fn Flow.connect(edit self) {
  var latest = Map<Variable, NodeId>(), label: Label? = none, falls_through = true
  for position, instruction in @routine.body {
    if not @carrying.reaching.is_reached[position] { continue }
    if instruction is :label(next) {
      if falls_through { @connect_relays(edit latest, next) }
      latest = Map.of(@carrying.relays.at_label[next], relay => (relay.variable, @node_of(relay)))
      label = next
    }

    for variable in instruction.read_variables() {
      source = latest.get_or_insert_by(variable, () => {
        if label is some(last) { @add_merge(last, variable) } else { @add_start(variable) }
      })

      @sources[position].push((variable, source))
      if instruction is :move(_, _) | :compute(_, _, _, _) {
        @nodes[source].users.push(NodeId(position))
      }
    }

    @evaluate(position)
    for variable in instruction.assigned_variables() { latest[variable] = NodeId(position) }
    if instruction is :jump(to) | :jump_if(_, to) { @connect_relays(edit latest, to) }
    falls_through = instruction.falls_through()
  }
}

// Connects the latest values to a label's relays. A variable that's live there was either relayed
// to the last label or assigned since, so it can only be missing before the first label.
fn Flow.connect_relays(edit self, edit latest: Map<Variable, NodeId>, to: Label) {
  for relay in @carrying.relays.at_label[to] {
    source = latest.get_or_insert_by(relay.variable, () => @add_start(relay.variable))
    @nodes[source].users.push(@node_of(relay))
  }
}

fn Flow.add_node(edit self) -> NodeId {
  @nodes.push(Node {})
  NodeId(@nodes.size - 1)
}

// Adds a node for the value that a variable has at the routine's start.
fn Flow.add_start(edit self, variable: Variable) -> NodeId {
  start = @add_node()
  @receive(start, values.start_value(@routine, variable))
  start
}

// Adds a node that merges the definitions of a variable that reach a label. One that isn't carried
// has none, and is unknown there.
fn Flow.add_merge(edit self, label: Label, variable: Variable) -> NodeId {
  merge = @add_node()
  reaching = @carrying.reaching
  arriving: BitSet = reaching.at_label[label] else panic("a path comes to the label")
  numbers = reaching.among(arriving, variable)
  if numbers.is_empty() { @receive(merge, :unknown) }
  for number in numbers {
    match reaching.definitions[number].position {
      some(position) => @nodes[position].users.push(merge)
      none => @receive(merge, values.start_value(@routine, variable))
    }
  }

  merge
}

// Passes values along the graph until none changes.
fn Flow.solve(edit self) {
  while @changed.pop() is some(node) {
    for user in copy @nodes[node].users {
      if user < @routine.body.size {
        @evaluate(user)
      } else if @nodes[node].value is some(value) {
        @receive(user, value)
      }
    }
  }
}

// Arithmetic waits until each of its operands has a value.
fn Flow.evaluate(edit self, position: Size) {
  instruction = @routine.body[position]
  known = if instruction is :move(_, _) | :compute(_, _, _, _) {
    @known_at(position) else return
  } else {
    Known()
  }

  @receive(NodeId(position), values.result_of(instruction, position, known))
}

fn Flow.receive(edit self, node: NodeId, value: Value) {
  merged = @nodes[node].value?.merged(value) else value
  if @nodes[node].value == merged { return }
  @nodes[node].value = merged
  @changed.push(node)
}

// Returns each `addr` whose address may be in a variable that's read where it isn't known, or that
// goes into arithmetic whose result isn't.
pub fn Flow.lost_addresses(self) -> Set<Size> {
  var origins = Set<Size>()
  for node in @nodes {
    some(:address(origin, _, _)) = node.value else continue
    if node.users.any(user => @nodes[user].value is some(:unknown)) { origins.add(origin) }
  }

  origins
}

// What the statement assigns. It's unknown if no path comes to it.
pub fn Flow.result_at(self, position: Size) -> Value { @nodes[position].value else :unknown }

// What the relayed variables hold at a label.
pub fn Flow.relayed_values(self, label: Size) -> Known {
  Map.of(@carrying.relays.at_label[label], relay => {
    (relay.variable, @nodes[@node_of(relay)].value else panic("a path comes to the label"))
  })
}

// It's none if no path comes to the statement.
pub fn Flow.known_at(self, position: Size) -> Known? {
  if not @carrying.reaching.is_reached[position] { return none }
  var known = Known()
  for (variable, source) in @sources[position] { known[variable] = try @nodes[source].value }
  known
}
