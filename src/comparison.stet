// Compares whole programs with their rewrites, and keeps what the command needs to know of that.
import random
import ./byte_order { Order }
import ./ir { Program, Sample }
import ./machine { Machine, Stop }
import ./report { Report }
import ./verdicts { Pair, Steps, Tally, Verdict }

pub data Trials { random_samples: Size, seed: u64, max_steps: Steps }

pub type Comparison {
  pub readonly total: Tally = Tally {},
  // The routines whose runs under some order were all skipped.
  pub readonly never_compared: Set<Text> = Set(),
  // Describes the first run of each routine that was skipped for a stray pointer.
  pub readonly first_strays: Map<Text, Text> = Map(),
  report: Report = Report(),
}

pub fn Comparison.new() -> Comparison { Comparison {} }

pub fn Comparison.text(self) -> Text { @report.text(@total) }

// Tries every routine on its written samples, and then on random ones.
pub fn Comparison.try_program(
  edit self,
  original: Program,
  rewritten: Program,
  order: Order,
  trials: Trials,
) {
  claim has_counted_runs(old @total, @total)
  claim @total.differing > old @total.differing or Pair.run never returned :differs(_)
  claim if @never_compared.is_empty() {
    (old @never_compared).is_empty() and has_compared_each_routine()
  }

  claim has_noted_strays(old @first_strays, @first_strays)

  (before, after) = (Machine(original), Machine(rewritten))
  pair = Pair { original: before, rewritten: after, order, max_steps: trials.max_steps }
  hurried = Pair { ..pair, max_steps: trials.max_steps.ceil_div(20) }
  written_samples = original.samples.group_by(sample => copy sample.routine)
  for name, routine in original.routines {
    invariant has_counted_runs(old @total, @total)
    invariant has_noted_strays(old @first_strays, @first_strays)
    invariant if @never_compared.is_empty() {
      (old @never_compared).is_empty() and has_compared_each_routine()
    }

    var tally = Tally {}
    if written_samples.get(routine.name) is some(samples) {
      for sample in samples {
        invariant has_counted_runs(old @total, @total)
        invariant has_noted_strays(old @first_strays, @first_strays)
        invariant tally.same >= 0 and tally.differing >= 0 and tally.skipped >= 0
        invariant if @never_compared.is_empty() { is_tallying(routine.name, order, tally) }

        verdict = pair.run(sample, trials.seed)
        @report.add_remark(pair, sample, verdict)
        tally.add(verdict)
        @total.add(verdict)
        @note_if_stray(pair, sample, verdict)
      }
    }

    // If one random run doesn't end, as in a walk along a list of noise, most of the rest won't.
    var rng = random.new(trials.seed), has_run_out = false
    for _ in 0..trials.random_samples {
      invariant has_counted_runs(old @total, @total)
      invariant has_noted_strays(old @first_strays, @first_strays)
      invariant tally.same >= 0 and tally.differing >= 0 and tally.skipped >= 0
      invariant if @never_compared.is_empty() { is_tallying(routine.name, order, tally) }

      sample = verdicts.random_sample(routine, edit rng)
      verdict = (if has_run_out { hurried } else { pair }).run(sample, rng.next())
      if verdict is :skipped(stop) and stop.reason is :out_of_steps { has_run_out = true }
      if is_first_problem(verdict, tally) { @report.add_remark(pair, sample, verdict) }

      tally.add(verdict)
      @total.add(verdict)
      @note_if_stray(pair, sample, verdict)
    }

    if tally.is_all_skipped() { @never_compared.add(name) }
    @report.add_row(routine, rewritten.routines[name], order, tally)
  }
}

fn Comparison.note_if_stray(edit self, pair: Pair, sample: Sample, verdict: Verdict) {
  has_strayed = verdict is :skipped(Stop { reason: :stray_pointer, .. })
  if has_strayed and not @first_strays.has(sample.routine) {
    @first_strays[sample.routine] = report.describe_run(pair, sample, verdict)
  }
}

// Whether the totals have gained each run so far once, by its verdict.
pub spec fn has_counted_runs(before: Tally, after: Tally) -> Bool {
  after.same == before.same + Pair.run.calls.count(call => call.result is some(:same(_, _)))
    and after.differing
      == before.differing + Pair.run.calls.count(call => call.result is some(:differs(_)))
    and after.skipped
      == before.skipped + Pair.run.calls.count(call => call.result is some(:skipped(_)))
}

// Whether the routines that are noted have gained just those that had a run whose pointer strayed.
spec fn has_noted_strays(before: Map<Text, Text>, after: Map<Text, Text>) -> Bool {
  every name: Text {
    after.has(name)
      == (before.has(name)
        or any Pair.run(_, sample, _) returned verdict {
          sample.routine == name and verdict is :skipped(Stop { reason: :stray_pointer, .. })
        })
  }
}

// Whether each routine that was run under an order had a run under it that wasn't skipped.
pub spec fn has_compared_each_routine() -> Bool {
  every Pair.run(pair, sample, _) returned _ { was_compared(sample.routine, pair.order) }
}

pub spec fn was_compared(routine: Text, order: Order) -> Bool {
  any Pair.run(pair, sample, _) returned verdict {
    sample.routine == routine and pair.order == order and verdict is not :skipped(_)
  }
}

// Whether the tally is right about the routine whose turn it is, and all the others were compared.
spec fn is_tallying(routine: Text, order: Order, tally: Tally) -> Bool {
  (if tally.same + tally.differing > 0 { was_compared(routine, order) })
    and every Pair.run(pair, sample, _) returned _ {
      was_compared(sample.routine, pair.order)
        or sample.routine == routine and pair.order == order and tally.skipped > 0
    }
}

fn is_first_problem(verdict: Verdict, earlier: Tally) -> Bool {
  match verdict {
    :same(_, _) => false
    :differs(_) => earlier.differing == 0
    :skipped(_) => earlier.skipped == 0
  }
}
