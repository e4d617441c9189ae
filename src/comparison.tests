import random
import ./parser
import ./printer
import ./snippets { routine_text }

fn comparison_of(original: Str, rewritten: Str, random_samples: Size, seed: u64 = 1) -> Comparison {
  var comparison = Comparison()
  settings = Settings { random_samples, seed, max_steps: 1000 }
  comparison.try_program(parser.parse(original), parser.parse(rewritten), :big, settings)
  comparison
}

test "a difference is counted every time, and described once" {
  comparison =
    comparison_of(routine_text("f()", "return 1, 2"), routine_text("f()", "return 1, 3"), 5)
  expect comparison.total == Tally { differing: 5 }
  expect comparison.report.remarks == ["big: f() DIFFERS: it returned 1, 2, and now 1, 3"]
  expect comparison.text().ends_with("# Runs: 0 the same, 5 different, 0 skipped.\n")
}

test "each written sample is described, even if it's skipped" {
  text =
    routine_text("f(i)", "local a 4; store1 a[i of 4 by 1], 0; return") + "sample f(3)\nsample f(4)"
  expect comparison_of(text, text, 0).report.remarks == [
    "big: f(3) returns nothing and writes 0 bytes outside, before and after",
    "big: f(4) is skipped: an index is out of range at `store1 a[i of 4 by 1], 0` in f",
  ]
}

test "every written sample is counted, in its row and in the total" {
  samples = "sample f(0, 1)\nsample f(1, 1)\nsample f(1, 2)\nsample f(2, 0)"
  check = "local a 2; x = load1 a[p of 2 by 1]"
  comparison = comparison_of(
    routine_text("f(p, q)", "{check}; return p") + samples,
    routine_text("f(p, q)", "{check}; return q"),
    0,
  )
  expect (comparison.total.same, comparison.total.differing, comparison.total.skipped) == (1, 2, 1)
  expect comparison.report.rows.map(row => row[..5].join(" ")) == ["f big 1 2 1"]
}

test "each kind of difference is described" {
  original = routine_text("f(p, q)", "store1 [p], 1; return") + "sample f(8, 4)"
  expect comparison_of(original, routine_text("f(p, q)", "store1 [q], 1; return"), 0).report.remarks
    == ["big: f(8, 4) DIFFERS: its outside writes have changed"]
  expect comparison_of(original, routine_text("f(p, q)", "top:; goto top"), 0).report.remarks
    == ["big: f(8, 4) DIFFERS: the rewrite stops, because it ran out of steps in f"]
}

test "the random runs notice a rewrite that's only wrong on some arguments or outside bytes" {
  (original, rewritten) = each(
    ("return p", "return q"),
    ("return p", "x = p & 0xffffffffffffff; return x"),
    ("local a 4; store1 a[p of 4 by 1], 1; x = load1 a+1; return x", "return 0"),
    ("x = load8 [p]; return x", "x = load7 [p+1]; return x"),
    ("copy [q], [p], 8; return", "copy [q], [p], 4; copy [q+4], [p+4], 4; return"),
  )

  expect comparison_of(
    routine_text("f(p, q)", original),
    routine_text("f(p, q)", rewritten),
    32,
  ).total.differing > 0
}

// The routine ignores its arguments, so only the outside memory can tell its runs apart.
test "each random run has its own outside memory" {
  original = routine_text("f(p, q)", "p = 0; x = load1 [p]; x = x & 1; return x")
  total = comparison_of(original, routine_text("f(p, q)", "return 0"), 200).total
  expect total.same > 70 and total.differing > 70
}

test "the seed chooses the random arguments, and a written sample's outside memory" {
  reader = routine_text("f(p, q)", "x = load8 [p]; return x") + "sample f(0, 0)"
  expect comparison_of(reader, reader, 0, seed: 1).report.remarks
    != comparison_of(reader, reader, 0, seed: 2).report.remarks

  (zero, one) = (routine_text("f(p, q)", "return 0"), routine_text("f(p, q)", "return 1"))
  expect comparison_of(zero, one, 1, seed: 1).report.remarks
    != comparison_of(zero, one, 1, seed: 2).report.remarks
}

test "skipped random runs are counted every time, and described once" {
  text = routine_text("f()", "top:; goto top")
  comparison = comparison_of(text, text, 5)
  expect comparison.total == Tally { skipped: 5 }
  expect comparison.report.remarks == ["big: f() is skipped: it ran out of steps in f"]
}

// A run takes more steps the larger `n` is. It strays if `n` is 5, and has a bad index if it's 6.
fn counter_text(name: Str) -> Text {
  """
    routine {name}(n) \{
    local a 1
    p = n == 5
    p = p * 0x700000000000
    x = load1 [p]
    i = n == 6
    x = load1 a[i of 1 by 1]
    n = n + 1
    top:
    n = n - 1
    if n goto top
    return
    }
    """
    + "\n"
}

type FewSteps = Int where 1 <= it <= 1000
type WrittenArguments = List<u8> where it.size <= 3

test "each run gets the steps that it should, and the first that strays is kept" (
  seed: u64,
  max_steps: FewSteps,
  written: WrittenArguments,
) {
  samples = written.map(n => "sample f({n})\n").join("")
  program = parser.parse(counter_text("f") + counter_text("g") + samples)
  var comparison = Comparison(), rows = List<Text>(), first_strays = Map<Text, Text>()
  for order in Order.all {
    comparison.try_program(program, program, order, Settings {
      random_samples: 24,
      seed,
      max_steps,
    })

    for name, routine in program.routines {
      var runs = program.samples.filter(one => one.routine == name).map(one => (one, seed, false))
      var rng = random.new(seed)
      for _ in 0..24 {
        runs.push((schedule.random_sample(routine, edit rng), rng.next(), true))
      }

      var steps = max_steps, skipped = 0
      for (sample, noise, is_random) in runs {
        _ = Machine(program).run(sample, order, noise, steps) catch stop {
          skipped += 1
          if is_random and stop.reason is :out_of_steps { steps = (max_steps + 19) / 20 }
          if stop.reason is :stray_pointer {
            _ = first_strays.get_or_insert(name, "{order.name}: {printer.sample_text(sample)}")
          }
        }
      }

      rows.push("{name} {order.name} {runs.size - skipped} 0 {skipped}")
    }
  }

  expect comparison.report.rows.map(row => row[..5].join(" ")) == rows
  expect comparison.first_strays.map((name, text) => "{name} {text.cut_text(" is skipped").0}")
    == first_strays.map((name, run) => "{name} {run}")
}

// Only an argument of 0 or 1 returns, and that takes 10 steps.
test "a twentieth of the steps is rounded up" {
  text = routine_text("f(p, q)", "{"x = 0;".repeat(6)} x = 1 < p; top:; if x goto top; return")
  program = parser.parse(text)
  same_with = [180, 181, 1000].map(max_steps => {
    var comparison = Comparison()
    comparison.try_program(program, program, :big, Settings {
      random_samples: 64,
      seed: 1,
      max_steps,
    })

    comparison.total.same
  })

  expect same_with[0] < same_with[1] and same_with[1] == same_with[2]
}
