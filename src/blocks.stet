// Divides a routine into blocks, and finds the paths between them.
import graph { Graph }
import ./ir { Routine }

// Runs of statements that are only entered at the top, and only left at the bottom.
pub data Blocks {
  of_position: List<Size>,
  of_label: List<Size>,
  flow: Graph,
  is_reached: List<Bool>,
  in_order: List<u32>,  // The reached blocks. Loops aside, each is after those that lead to it.
}

// This block has no statements, and gives each variable its first value.
pub const entry_block = 0

pub fn Blocks.of(routine: Routine) -> Blocks {
  var of_position = List<Size>(), of_label = List<Size>.filled(routine.labels.size, 0)
  var edges = List<(Int, Int)>(), block = entry_block
  for position, instruction in routine.body {
    previous = routine.body.get(position - 1)
    if instruction is :label(_) or previous is none | some(:jump(_) | :jump_if(_, _) | :leave(_)) {
      if previous?.falls_through() else true { edges.push((block, block + 1)) }
      block += 1
    }

    if instruction is :label(label) { of_label[label] = block }
    of_position.push(block)
  }

  for position, instruction in routine.body {
    if instruction is :jump(to) | :jump_if(_, to) {
      edges.push((of_position[position], of_label[to]))
    }
  }

  flow = Graph.from_edges(block + 1, edges) else panic("each edge joins two blocks")
  in_order = flow.postorder([entry_block]).reversed()
  Blocks { of_position, of_label, flow, is_reached: flow.reached([entry_block]), in_order }
}
