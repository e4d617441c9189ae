// Compares whole programs, and says how that went in comments, so that the output can be read back.
import random
import unicode
import ./byte_order { Order }
import ./compare { Difference, Pair, Steps, Tally, Verdict }
import ./ir { Program, Routine, Sample }
import ./machine { Machine, Stop }
import ./printer

pub data Trials { random_samples: Size, seed: u64, max_steps: Steps }

pub type Report {
  pub readonly total: Tally = Tally {},
  // The routines whose runs under some order were all skipped.
  pub readonly never_compared: Set<Text> = Set(),
  // Describes the first run of each routine that was skipped for a stray pointer.
  pub readonly first_strays: Map<Text, Text> = Map(),
  rows: List<List<Text>> = [],
  remarks: List<Text> = [],
}

const headings: List<Text> = [
  "routine", "order", "same", "differ", "skipped", "record bytes", "local traffic",
  "outside traffic", "accesses",
]

pub fn Report.new() -> Report { Report {} }

// Tries every routine on its written samples, and then on random ones.
pub fn Report.compare(
  edit self,
  original: Program,
  rewritten: Program,
  order: Order,
  trials: Trials,
) {
  claim has_counted_runs(old @total, @total)
  claim @total.differing > old @total.differing or Pair.run never returned :differs(_)
  claim if @never_compared.is_empty() {
    (old @never_compared).is_empty() and has_compared_each_routine()
  }

  claim has_noted_strays(old @first_strays, @first_strays)

  (before, after) = (Machine(original), Machine(rewritten))
  pair = Pair { original: before, rewritten: after, order, max_steps: trials.max_steps }
  hurried = Pair { ..pair, max_steps: trials.max_steps.ceil_div(20) }
  written_samples = original.samples.group_by(sample => copy sample.routine)
  for name, routine in original.routines {
    invariant has_counted_runs(old @total, @total)
    invariant has_noted_strays(old @first_strays, @first_strays)
    invariant if @never_compared.is_empty() {
      (old @never_compared).is_empty() and has_compared_each_routine()
    }

    var tally = Tally {}
    if written_samples.get(routine.name) is some(samples) {
      for sample in samples {
        invariant has_counted_runs(old @total, @total)
        invariant has_noted_strays(old @first_strays, @first_strays)
        invariant tally.same >= 0 and tally.differing >= 0 and tally.skipped >= 0
        invariant if @never_compared.is_empty() { is_tallying(routine.name, order, tally) }

        verdict = pair.run(sample, trials.seed)
        @remark(order, sample, describe(verdict, original, rewritten))
        tally.add(verdict)
        @count(order, sample, verdict, original)
      }
    }

    // If one random run doesn't end, as in a walk along a list of noise, most of the rest won't.
    var rng = random.new(trials.seed), has_run_out = false
    for _ in 0..trials.random_samples {
      invariant has_counted_runs(old @total, @total)
      invariant has_noted_strays(old @first_strays, @first_strays)
      invariant tally.same >= 0 and tally.differing >= 0 and tally.skipped >= 0
      invariant if @never_compared.is_empty() { is_tallying(routine.name, order, tally) }

      sample = compare.random_sample(routine, edit rng)
      verdict = (if has_run_out { hurried } else { pair }).run(sample, rng.next())
      if verdict is :skipped(stop) and stop.reason is :out_of_steps { has_run_out = true }
      if is_first_problem(verdict, tally) {
        @remark(order, sample, describe(verdict, original, rewritten))
      }

      tally.add(verdict)
      @count(order, sample, verdict, original)
    }

    if tally.is_all_skipped() { @never_compared.add(name) }
    @rows.push(row(routine, rewritten.routines[name], order, tally))
  }
}

fn Report.count(edit self, order: Order, sample: Sample, verdict: Verdict, original: Program) {
  @total.add(verdict)
  if verdict is :skipped(stop)
      and stop.reason is :stray_pointer
      and not @first_strays.has(sample.routine) {
    @first_strays[sample.routine] = remark_text(order, sample, skip_text(stop, original))
  }
}

// Whether the totals have gained each run so far once, by its verdict.
pub spec fn has_counted_runs(before: Tally, after: Tally) -> Bool {
  after.same == before.same + Pair.run.calls.count(call => call.result is some(:same(_, _)))
    and after.differing
      == before.differing + Pair.run.calls.count(call => call.result is some(:differs(_)))
    and after.skipped
      == before.skipped + Pair.run.calls.count(call => call.result is some(:skipped(_)))
}

// Whether the routines that are noted have gained just those that had a run whose pointer strayed.
spec fn has_noted_strays(before: Map<Text, Text>, after: Map<Text, Text>) -> Bool {
  every name: Text {
    after.has(name)
      == (before.has(name)
        or any Pair.run(_, sample, _) returned verdict {
          sample.routine == name and verdict is :skipped(Stop { reason: :stray_pointer, .. })
        })
  }
}

// Whether each routine that was run under an order had a run under it that wasn't skipped.
pub spec fn has_compared_each_routine() -> Bool {
  every Pair.run(pair, sample, _) returned _ { was_compared(sample.routine, pair.order) }
}

pub spec fn was_compared(routine: Text, order: Order) -> Bool {
  any Pair.run(pair, sample, _) returned verdict {
    sample.routine == routine and pair.order == order and verdict is not :skipped(_)
  }
}

// Whether the tally is right about the routine whose turn it is, and all the others were compared.
spec fn is_tallying(routine: Text, order: Order, tally: Tally) -> Bool {
  (if tally.same + tally.differing > 0 { was_compared(routine, order) })
    and every Pair.run(pair, sample, _) returned _ {
      was_compared(sample.routine, pair.order)
        or sample.routine == routine and pair.order == order and tally.skipped > 0
    }
}

fn is_first_problem(verdict: Verdict, earlier: Tally) -> Bool {
  match verdict {
    :same(_, _) => false
    :differs(_) => earlier.differing == 0
    :skipped(_) => earlier.skipped == 0
  }
}

fn Report.remark(edit self, order: Order, sample: Sample, text: Str) {
  @remarks.push(remark_text(order, sample, text))
}

fn remark_text(order: Order, sample: Sample, text: Str) -> Text {
  "{order.name}: {printer.sample_text(sample)} {text}"
}

fn describe(verdict: Verdict, original: Program, rewritten: Program) -> Text {
  match verdict {
    :same(outcome, _) => {
      written = outcome.writes.bytes.size.with_noun("byte", "bytes")
      "returns {results_text(outcome.results)} and writes {written} outside, before and after"
    }
    :skipped(stop) => skip_text(stop, original)
    :differs(difference) => "DIFFERS: {difference_text(difference, rewritten)}"
  }
}

fn skip_text(stop: Stop, original: Program) -> Text { "is skipped: {stop_text(stop, original)}" }

fn results_text(results: [u64]) -> Text {
  if results.is_empty() { "nothing" } else { printer.numbers_text(results) }
}

fn difference_text(difference: Difference, rewritten: Program) -> Text {
  match difference {
    :results(before, after) => "it returned {results_text(before)}, and now {results_text(after)}"
    :writes => "its outside writes have changed"
    :stopped(stop) => "the rewrite stops, because {stop_text(stop, rewritten)}"
  }
}

fn stop_text(stop: Stop, program: Program) -> Text {
  if stop.reason is :out_of_steps { return "{stop.reason.text} in {stop.routine}" }
  routine = program.routines[stop.routine]
  var instruction = ""
  printer.add_instruction(edit instruction, routine, routine.body[stop.position])
  "{stop.reason.text} at `{instruction}` in {stop.routine}"
}

fn row(original: Routine, rewritten: Routine, order: Order, tally: Tally) -> List<Text> {
  (before, after) = (tally.before, tally.after)
  [
    original.name,
    order.name,
    "{tally.same}",
    "{tally.differing}",
    "{tally.skipped}",
    "{record_bytes(original)} -> {record_bytes(rewritten)}",
    "{before.local_bytes} -> {after.local_bytes}",
    "{before.outside_bytes} -> {after.outside_bytes}",
    "{before.accesses} -> {after.accesses}",
  ]
}

fn record_bytes(routine: Routine) -> Int { routine.records.sum(record => Int(record.size)) }

pub fn Report.text(self) -> Text {
  alignments =
    List<unicode.Align>.filled_by(headings.size, column => if column < 2 { :left } else { :right })
  var out = ""
  for line in unicode.format_table([headings] + @rows, alignments).lines() { out.add("# {line}\n") }
  if not @remarks.is_empty() { out.add("#\n") }
  for remark in @remarks { out.add("# {remark}\n") }
  out.add(
    "#\n# Runs: {@total.same} the same, {@total.differing} different, {@total.skipped} skipped.\n"
  )
  out
}
