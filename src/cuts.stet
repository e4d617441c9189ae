// Carries cut points across block copies, until both sides of every copy are cut alike.
import ./ir { Offset }
import ./spans { Span, SpanSet }

// Local bytes that are copied or filled as one. If they're one side of a copy between known
// offsets, `twin` is where the other side starts.
pub data Block { span: Span, twin: Offset? = none }

// `points` are in order. `crowded` has the blocks that fell into too many pieces. Those stopped
// carrying cuts, so the points are only complete if there are none.
pub data Cuts { points: List<Offset>, crowded: List<Span> }

// No cut is made inside a run of `memory`, or carried through one. A block is visited at most
// `max_pieces` times, so even a huge copy that overlaps itself takes little work.
pub fn carry(seeds: [Offset], blocks: [Block], memory: SpanSet, max_pieces: Int) -> Cuts {
  var pending = seeds.filter(point => not is_inside_run(memory, point))
  pending.sort_by_int(point => point)
  pending.dedup()

  // A block that the seeds alone would crowd is found first, so that its cuts spread no further.
  var crowded =
    blocks.map(block => block.span).filter(span => count_inside(pending, span) >= max_pieces)
  if not crowded.is_empty() { return Cuts { points: pending, crowded } }

  var tree = BlockTree(blocks), points = Set<Offset>()
  var piece_counts = List.filled(tree.blocks.size, 1), crossed = List<Size>()
  while pending.pop() is some(point) {
    if is_inside_run(memory, point) or not points.add(point) { continue }

    crossed.clear()
    tree.find_crossed(point, 1, 0, tree.leaf_count, edit crossed)
    for number in crossed {
      block = tree.blocks[number]
      piece_counts[number] += 1
      if piece_counts[number] > max_pieces {
        crowded.push(block.span)
        tree.remove(number)
      } else if block.twin is some(twin) {
        pending.push(twin + point - block.span.start)
      }
    }
  }

  var in_order = points.keys()
  in_order.sort_by_int(point => point)
  Cuts { points: in_order, crowded }
}

fn is_inside_run(memory: SpanSet, point: Offset) -> Bool {
  memory.run_at(point) is some(run) and run.start < point
}

fn count_inside(sorted_points: [Offset], span: Span) -> Int {
  before_end = sorted_points.partition_point(point => point < span.end)
  before_end - sorted_points.partition_point(point => point <= span.start)
}

// An interval tree. Its leaves are the blocks, in order of their starts. Node 1 is the root, and
// node n has the children 2n and 2n + 1.
type BlockTree {
  blocks: List<Block>,
  leaf_count: Size,
  furthest_ends: List<Offset>,  // Each node has the greatest end among the blocks below it.
}

fn BlockTree.new(all_blocks: [Block]) -> BlockTree {
  var blocks = Set.of(all_blocks).keys()
  blocks.sort_by_int(block => block.span.start)

  leaf_count = 1 << u64(blocks.size).bit_width()
  var ends = List<Offset>.filled(2 * leaf_count, 0)
  for number, block in blocks { ends[leaf_count + number] = block.span.end }
  for node in reverse 1..leaf_count { ends[node] = max(ends[2 * node], ends[2 * node + 1]) }
  BlockTree { blocks, leaf_count, furthest_ends: ends }
}

// Finds the blocks that have bytes on both sides of the point, among the leaves below `node`.
fn BlockTree.find_crossed(
  self,
  point: Offset,
  node: Int,
  first_leaf: Size,
  leaves: Size,
  edit found: List<Size>,
) {
  if @furthest_ends[node] <= point or @blocks[first_leaf].span.start >= point { return }
  if leaves == 1 { return found.push(first_leaf) }

  half = leaves / 2
  @find_crossed(point, 2 * node, first_leaf, half, edit found)
  @find_crossed(point, 2 * node + 1, first_leaf + half, half, edit found)
}

fn BlockTree.remove(edit self, number: Size) {
  var node: Int = @leaf_count + number
  @furthest_ends[node] = 0
  while node > 1 {
    node /= 2
    @furthest_ends[node] = max(@furthest_ends[2 * node], @furthest_ends[2 * node + 1])
  }
}
