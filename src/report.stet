// Says how the comparison went, in comments, so that the output can be read back.
import unicode
import ./byte_order { Order }
import ./ir { Program, Routine, Sample }
import ./machine { Stop }
import ./printer
import ./verdicts { Difference, Pair, Tally, Verdict }

// A table with a row for each routine and order, and then remarks on single runs.
pub type Report { pub readonly rows: List<List<Text>> = [], pub readonly remarks: List<Text> = [] }

const headings: List<Text> = [
  "routine", "order", "same", "differ", "skipped", "record bytes", "local traffic",
  "outside traffic", "accesses",
]

pub fn Report.new() -> Report { Report {} }

pub fn Report.add_remark(edit self, pair: Pair, sample: Sample, verdict: Verdict) {
  @remarks.push(describe_run(pair, sample, verdict))
}

pub fn describe_run(pair: Pair, sample: Sample, verdict: Verdict) -> Text {
  "{pair.order.name}: {printer.sample_text(sample)} {verdict_text(pair, verdict)}"
}

fn verdict_text(pair: Pair, verdict: Verdict) -> Text {
  match verdict {
    :same(outcome, _) => {
      written = outcome.writes.bytes.size.with_noun("byte", "bytes")
      "returns {results_text(outcome.results)} and writes {written} outside, before and after"
    }
    :skipped(stop) => "is skipped: {stop_text(stop, pair.original.program)}"
    :differs(difference) => "DIFFERS: {difference_text(difference, pair.rewritten.program)}"
  }
}

fn results_text(results: [u64]) -> Text {
  if results.is_empty() { "nothing" } else { printer.numbers_text(results) }
}

fn difference_text(difference: Difference, rewritten: Program) -> Text {
  match difference {
    :results(before, after) => "it returned {results_text(before)}, and now {results_text(after)}"
    :writes => "its outside writes have changed"
    :stopped(stop) => "the rewrite stops, because {stop_text(stop, rewritten)}"
  }
}

fn stop_text(stop: Stop, program: Program) -> Text {
  if stop.reason is :out_of_steps { return "{stop.reason.text} in {stop.routine}" }
  routine = program.routines[stop.routine]
  var instruction = ""
  printer.add_instruction(edit instruction, routine, routine.body[stop.position])
  "{stop.reason.text} at `{instruction}` in {stop.routine}"
}

pub fn Report.add_row(
  edit self,
  original: Routine,
  rewritten: Routine,
  order: Order,
  tally: Tally,
) {
  (before, after) = (tally.before, tally.after)
  @rows.push([
    original.name,
    order.name,
    "{tally.same}",
    "{tally.differing}",
    "{tally.skipped}",
    "{record_bytes(original)} -> {record_bytes(rewritten)}",
    "{before.local_bytes} -> {after.local_bytes}",
    "{before.outside_bytes} -> {after.outside_bytes}",
    "{before.accesses} -> {after.accesses}",
  ])
}

fn record_bytes(routine: Routine) -> Int { routine.records.sum(record => Int(record.size)) }

pub fn Report.text(self, total: Tally) -> Text {
  alignments =
    List<unicode.Align>.filled_by(headings.size, column => if column < 2 { :left } else { :right })
  var out = ""
  for line in unicode.format_table([headings] + @rows, alignments).lines() { out.add("# {line}\n") }
  if not @remarks.is_empty() { out.add("#\n") }
  for remark in @remarks { out.add("# {remark}\n") }
  out.add(
    "#\n# Runs: {total.same} the same, {total.differing} different, {total.skipped} skipped.\n"
  )
  out
}
