// Chooses the inputs that a routine is tried on, and how many steps each run gets.
import random
import ./ir { Routine, Sample }
import ./machine { Stop }
import ./verdicts { Steps, Verdict }

pub data Settings { random_samples: Size, seed: u64, max_steps: Steps }

// One run to make. `seed` chooses what's in the outside memory.
pub data Trial { sample: Sample, seed: u64, max_steps: Steps, is_random: Bool }

// If one random run doesn't end, as in a walk along a list of noise, most of the rest won't. So
// their steps are divided by this.
const step_divisor = 20

// One routine's trials under one order. Its written samples come first, and then the random ones.
pub type Schedule {
  pub readonly routine: read Routine,
  written: List<Sample>,  // Those that are left, with the next one last.
  settings: Settings,
  rng: random.Rng,
  random_left: Size,
  random_steps: Steps,  // What the next random trial gets.
}
  claim every sample in @written { sample.routine == @routine.name }

pub fn Schedule.new(routine: Routine, take written: List<Sample>, settings: Settings) -> Schedule {
  proved require every sample in written { sample.routine == routine.name }

  written.reverse()
  rng = random.new(settings.seed)
  Schedule {
    routine,
    written,
    settings,
    rng,
    random_left: settings.random_samples,
    random_steps: settings.max_steps,
  }
}

pub fn Schedule.next(edit self) -> Trial? {
  claim if result is some(trial) { trial.sample.routine == @routine.name }

  if @written.pop() is some(sample) {
    return Trial { sample, seed: @settings.seed, max_steps: @settings.max_steps, is_random: false }
  }

  if @random_left == 0 { return none }
  @random_left -= 1
  sample = random_sample(@routine, edit @rng)
  Trial { sample, seed: @rng.next(), max_steps: @random_steps, is_random: true }
}

pub fn Schedule.cut_steps_if_run_out(edit self, trial: Trial, verdict: Verdict) {
  if trial.is_random and verdict is :skipped(Stop { reason: :out_of_steps, .. }) {
    @random_steps = @settings.max_steps.ceil_div(step_divisor)
  }
}

// Nothing says which parameters are indexes or counts, and which are data, so each is small about
// as often as not. Any of them will do as a pointer, and small ones make blocks overlap.
const argument_bits = [1, 2, 3, 4, 8, 32, 64, 64]

pub fn random_sample(routine: Routine, edit rng: random.Rng) -> Sample {
  arguments = List.filled_by(routine.parameter_count, _ => {
    bits = argument_bits[rng.below(argument_bits.size)]
    rng.next() >> (64 - bits)
  })

  Sample { routine: routine.name, arguments }
}
