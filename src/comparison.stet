// Compares whole programs with their rewrites, and keeps what the command needs to know of that.
import ./byte_order { Order }
import ./ir { Program, Sample }
import ./machine { Machine, Stop }
import ./report { Report }
import ./schedule { Schedule, Settings }
import ./verdicts { Pair, Tally, Verdict }

pub type Comparison {
  pub readonly total: Tally = Tally {},
  // The routines whose runs under some order were all skipped.
  pub readonly never_compared: Set<Text> = Set(),
  // Describes the first run of each routine that was skipped for a stray pointer.
  pub readonly first_strays: Map<Text, Text> = Map(),
  report: Report = Report(),
}

pub fn Comparison.new() -> Comparison { Comparison {} }

pub fn Comparison.text(self) -> Text { @report.text(@total) }

// Tries every routine under one order.
pub fn Comparison.try_program(
  edit self,
  original: Program,
  rewritten: Program,
  order: Order,
  settings: Settings,
) {
  claim has_counted_runs(old @total, @total)
  claim @total.differing >= old @total.differing
  claim @total.differing > old @total.differing or Pair.run never returned :differs(_)
  claim if @never_compared.is_empty() {
    (old @never_compared).is_empty() and has_compared_each_routine()
  }

  claim has_noted_strays(old @first_strays, @first_strays)

  (before, after) = (Machine(original), Machine(rewritten))
  pair = Pair { original: before, rewritten: after, order }
  var written_samples = original.samples.group_by(sample => copy sample.routine)
  for name, routine in original.routines {
    invariant has_counted_runs(old @total, @total)
    invariant has_noted_strays(old @first_strays, @first_strays)

    // The samples that are left are still filed under their own routines.
    invariant every owner: Text {
      if written_samples.get(owner) is some(own) {
        every sample in own { sample.routine == owner }
      }
    }

    written = written_samples.swap_remove(routine.name) else []
    tally = @try_routine(pair, Schedule(routine, written, settings))
    if tally.is_all_skipped() { @never_compared.add(name) }
    @report.add_row(routine, rewritten.routines[name], order, tally)
  }
}

// Makes all of one routine's runs, and returns how they went.
fn Comparison.try_routine(edit self, pair: Pair, take schedule: Schedule) -> Tally {
  claim has_counted_runs(old @total, @total)
  claim has_noted_strays(old @first_strays, @first_strays)
  claim result.is_all_skipped() or has_compared_each_routine()

  spec name = schedule.routine.name
  var tally = Tally {}
  while schedule.next() is some(trial) {
    invariant has_noted_strays(old @first_strays, @first_strays)
    invariant schedule.routine.name == name and is_tallying(name, pair.order, tally)

    verdict = pair.run(trial.sample, trial.seed, trial.max_steps)
    schedule.cut_steps_if_run_out(trial, verdict)
    if not trial.is_random or is_first_problem(verdict, tally) {
      @report.add_remark(pair, trial.sample, verdict)
    }

    @note_if_stray(pair, trial.sample, verdict)
    @total.add(verdict)
    tally.add(verdict)
  }

  tally
}

fn Comparison.note_if_stray(edit self, pair: Pair, sample: Sample, verdict: Verdict) {
  has_strayed = verdict is :skipped(Stop { reason: :stray_pointer, .. })
  if has_strayed and not @first_strays.has(sample.routine) {
    @first_strays[sample.routine] = report.describe_run(pair, sample, verdict)
  }
}

// Whether the totals have gained each run so far once, by its verdict.
pub spec fn has_counted_runs(before: Tally, after: Tally) -> Bool {
  after.same == before.same + Pair.run.calls.count(call => call.result is some(:same(_, _)))
    and after.differing
      == before.differing + Pair.run.calls.count(call => call.result is some(:differs(_)))
    and after.skipped
      == before.skipped + Pair.run.calls.count(call => call.result is some(:skipped(_)))
}

// Whether the routines that are noted have gained just those that had a run whose pointer strayed.
spec fn has_noted_strays(before: Map<Text, Text>, after: Map<Text, Text>) -> Bool {
  every name: Text {
    after.has(name)
      == (before.has(name)
        or any Pair.run(_, sample, _) returned verdict {
          sample.routine == name and verdict is :skipped(Stop { reason: :stray_pointer, .. })
        })
  }
}

// Whether each routine that was run under an order had a run under it that wasn't skipped.
pub spec fn has_compared_each_routine() -> Bool {
  every Pair.run(pair, sample, _) returned _ { was_compared(sample.routine, pair.order) }
}

pub spec fn was_compared(routine: Text, order: Order) -> Bool {
  any Pair.run(pair, sample, _) returned verdict {
    sample.routine == routine and pair.order == order and verdict is not :skipped(_)
  }
}

// Whether every run so far was of this routine under this order, and the tally has counted it.
spec fn is_tallying(routine: Text, order: Order, tally: Tally) -> Bool {
  has_counted_runs(Tally {}, tally)
    and every Pair.run(pair, sample, _) returned _ {
      sample.routine == routine and pair.order == order
    }
}

fn is_first_problem(verdict: Verdict, earlier: Tally) -> Bool {
  match verdict {
    :same(_, _) => false
    :differs(_) => earlier.differing == 0
    :skipped(_) => earlier.skipped == 0
  }
}
