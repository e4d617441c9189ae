// Runs a routine and its rewrite on one input, and says whether they agree.
import ./byte_order { Order }
import ./ir { Sample }
import ./machine { Machine, Outcome, Stop, Traffic }

pub type Steps = Int where 1 <= it <= 1 << 48

// No step of the original turns into more steps of the rewrite than this.
const max_growth = 64

pub type Difference = results(before: List<u64>, after: List<u64>) | writes | stopped(Stop)

// A run is skipped if the original stops early, since there's then nothing to agree with.
pub type Verdict = same(before: Outcome, after: Outcome) | differs(Difference) | skipped(Stop)

pub data Pair { original: read Machine, rewritten: read Machine, order: Order }

// `seed` chooses what's in the outside memory.
pub fn Pair.run(self, sample: Sample, seed: u64, max_steps: Steps) -> Verdict {
  // A run is the same only if both sides ran to the end, on the same input, and agreed.
  claim if result is :same(first, second) {
    @original.run(sample, @order, seed, max_steps) returns one
      and @rewritten.run(sample, @order, seed, max_growth * one.steps) returns other
      and first == one
      and second == other
      and one.results == other.results
      and one.writes == other.writes
  }

  // Nothing that the rewrite does can get a run skipped.
  claim (result is :skipped(_)) == (@original.run(sample, @order, seed, max_steps) fails)

  // There are no false alarms.
  claim if @original.run(sample, @order, seed, max_steps) returns one
      and @rewritten.run(sample, @order, seed, max_growth * one.steps) returns other {
    if one.results == other.results and one.writes == other.writes { result is :same(_, _) }
  }

  before = @original.run(sample, @order, seed, max_steps) catch stop { return :skipped(stop) }
  after = @rewritten.run(sample, @order, seed, max_growth * before.steps) catch stop {
    return :differs(:stopped(stop))
  }

  if before.results != after.results { return :differs(:results(before.results, after.results)) }
  if before.writes != after.writes { return :differs(:writes) }
  :same(before, after)
}

// How the runs of one routine went. The traffic is a total over those that were the same.
pub data Tally {
  same: Int = 0,
  differing: Int = 0,
  skipped: Int = 0,
  before: Traffic = Traffic {},
  after: Traffic = Traffic {},
}

pub fn Tally.add(edit self, verdict: Verdict) {
  claim @same == old @same + Int(verdict is :same(_, _))
  claim @differing == old @differing + Int(verdict is :differs(_))
  claim @skipped == old @skipped + Int(verdict is :skipped(_))

  match verdict {
    :same(before, after) => {
      @same += 1
      @before.add(before.traffic)
      @after.add(after.traffic)
    }
    :differs(_) => @differing += 1
    :skipped(_) => @skipped += 1
  }
}

// Whether there were runs, and every one was skipped.
pub fn Tally.is_all_skipped(self) -> Bool { @skipped > 0 and @same == 0 and @differing == 0 }
