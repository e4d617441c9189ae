type Small = Int where 0 <= it < 40

data Copy { to: Small, from: Small, size: Small }

fn sides(to: Offset, from: Offset, size: Offset) -> List<Block> {
  [Block { span: Span(to, size), twin: from }, Block { span: Span(from, size), twin: to }]
}

// The slow and obvious way: go over every byte of every copy until nothing changes.
fn slow_points(seeds: [Small], copies: [Copy], memory_start: Int, memory_end: Int) -> List<Int> {
  var is_cut = List.filled_by(100, at => seeds.any(seed => seed == at))
  loop {
    for at in memory_start + 1..memory_end { is_cut[at] = false }
    before = copy is_cut
    for one in copies {
      for step in 1..one.size + 1 {
        if not before[one.to + step] and not before[one.from + step] { continue }
        for at in [one.to + step, one.from + step] {
          if not memory_start < at < memory_end { is_cut[at] = true }
        }
      }
    }

    if is_cut == before { break }
  }

  List.filled_by(100, at => at).filter(at => is_cut[at])
}

test "the cuts match a slow search's" (
  seeds: List<Small>,
  copies: List<Copy>,
  memory: (Small, Small),
) {
  blocks = copies.flat_map(one => sides(one.to, one.from, one.size + 1))
  kept = Span(memory.0, memory.1 + 1)
  cuts = carry(seeds.map(seed => Offset(seed)), blocks, SpanSet.of([kept]), 40)
  expect cuts.points.map(point => Int(point)) == slow_points(seeds, copies, kept.start, kept.end)
  expect cuts.crowded.is_empty()
}

test "a cut travels along a chain of copies, with them and against them" {
  cuts = carry([36], sides(32, 0, 16) + sides(66, 34, 8), SpanSet.of([]), 64)
  expect cuts == Cuts { points: [4, 36, 68], crowded: [] }
}

test "a block may have just as many pieces as the limit" {
  blocks = [Block { span: Span(0, 16) }]
  expect carry([0, 4, 8, 16], blocks, SpanSet.of([]), 3).crowded.is_empty()
  expect carry([4, 8, 12], blocks, SpanSet.of([]), 3).crowded == [Span(0, 16)]
}

test "a huge copy that overlaps itself soon stops carrying" {
  cuts = carry([1], sides(1, 0, 4_000_000_000), SpanSet.of([]), 64)
  expect cuts.points.size <= 130 and not cuts.crowded.is_empty()
}

test "carried cuts count toward the limit" {
  blocks = sides(32, 0, 16)
  expect carry([4, 40], blocks, SpanSet.of([]), 3).crowded.is_empty()
  expect not carry([4, 40, 44], blocks, SpanSet.of([]), 3).crowded.is_empty()
}
