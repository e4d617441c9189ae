// Divides a routine into sections, and finds the paths between them.
import graph { Graph }
import ../ir { Routine }

// Runs of statements that are only entered at the top, and only left at the bottom. Compilers call
// them basic blocks, but here a block is bytes that are copied or filled.
pub data Sections {
  of_position: List<Size>,
  of_label: List<Size>,
  edges: Graph,
  is_reached: List<Bool>,
  in_order: List<u32>,  // The reached sections. Loops aside, each is after those that lead to it.
}

// This section has no statements, and gives each variable its first value.
pub const entry_section = 0

pub fn Sections.of(routine: Routine) -> Sections {
  var of_position = List<Size>(), of_label = List<Size>.filled(routine.labels.size, 0)
  var pairs = List<(Int, Int)>(), section = entry_section
  for position, instruction in routine.body {
    previous = routine.body.get(position - 1)
    if instruction is :label(_) or previous is none | some(:jump(_) | :jump_if(_, _) | :leave(_)) {
      if previous?.falls_through() else true { pairs.push((section, section + 1)) }
      section += 1
    }

    if instruction is :label(label) { of_label[label] = section }
    of_position.push(section)
  }

  for position, instruction in routine.body {
    if instruction is :jump(to) | :jump_if(_, to) {
      pairs.push((of_position[position], of_label[to]))
    }
  }

  edges = Graph.from_edges(section + 1, pairs) else panic("each edge joins two sections")
  in_order = edges.postorder([entry_section]).reversed()
  Sections { of_position, of_label, edges, is_reached: edges.reached([entry_section]), in_order }
}
