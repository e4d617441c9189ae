// Runs of bytes in a frame.
import ./ir { Offset }

pub data Span { start: Offset, end: Offset } where start < end

pub fn Span.new(start: Offset, size: Offset) -> Span { Span { start, end: start + size } }

pub fn Span.size(self) -> Offset { @end - @start }

pub spec fn Span.is_at(self, start: Int, size: Int) -> Bool {
  @start == start and @end == start + size
}

pub fn Span.has(self, offset: Int) -> Bool { @start <= offset < @end }

pub fn Span.covers(self, other: Span) -> Bool { @start <= other.start and other.end <= @end }

pub fn Span.overlaps(self, other: Span) -> Bool { @start < other.end and other.start < @end }

// A set of bytes, as its longest runs in order.
pub type SpanSet { pub readonly runs: List<Span> }
  claim every later in 0..@runs.size {
    every earlier in 0..later { @runs[earlier].end < @runs[later].start }
  }

pub spec fn SpanSet.has(self, offset: Int) -> Bool {
  any run in @runs { run.has(offset) }
}

pub fn SpanSet.of(spans: [Span]) -> SpanSet {
  // No byte is left out.
  claim every span in spans {
    any run in result.runs { run.covers(span) }
  }

  // No byte is added.
  claim every offset: Int {
    if result.has(offset) {
      any span in spans { span.has(offset) }
    }
  }

  in_order = spans.sorted_by(span => span.start)
  var runs = List<Span>()
  for done, span in in_order {
    invariant every run in runs {
      every next in in_order[done..] { run.start <= next.start }
    }

    if runs.last() is some(last) and span.start <= last.end {
      runs[runs.size - 1] = Span { start: last.start, end: max(last.end, span.end) }
    } else {
      runs.push(span)
    }
  }

  SpanSet { runs }
}

// Returns the run that has the byte at this offset.
pub fn SpanSet.run_at(self, offset: Int) -> Span? {
  claim if result is some(found) { found.has(offset) and @runs.has(found) }
  claim if result is none {
    every run in @runs { not run.has(offset) }
  }

  run = try @runs.get(@runs.partition_point(each => each.end <= offset))
  if run.start <= offset { run } else { none }
}

pub fn SpanSet.overlaps(self, span: Span) -> Bool {
  claim result == any run in @runs { run.overlaps(span) }

  @runs.get(@runs.partition_point(each => each.end <= span.start)) is some(run)
    and run.start < span.end
}

pub fn SpanSet.covers(self, span: Span) -> Bool {
  @run_at(span.start) is some(run) and run.covers(span)
}

// Runs never touch, so a stretch of a set's bytes lies in just one.
pub proof fn is_in_one_run(set: SpanSet, start: Int, end: Int) {
  require start < end, every offset in start..end { set.has(offset) }
  claim any run in set.runs { run.start <= start and end <= run.end }

  prove every run in set.runs {
    if start < run.end < end { set.has(run.end) }
  }
}
