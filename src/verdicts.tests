import ./rewrite
import ./snippets { program_of }

fn verdict_on(original: ir.Program, rewritten: ir.Program) -> Verdict {
  (before, after) = (Machine(original), Machine(rewritten))
  pair = Pair { original: before, rewritten: after, order: :little }
  pair.run(Sample { routine: "f", arguments: [5] }, 0, 1000)
}

fn verdict(original: Str, rewritten: Str) -> Verdict {
  verdict_on(program_of("f(p)", original), program_of("f(p)", rewritten))
}

test "a wrong rewrite is noticed" {
  expect verdict("return p", "return 6") is :differs(:results([5], [6]))
  expect verdict("return", "top:; goto top") is :differs(:stopped(_))
  wrong =
    each("return", "store2 [p], 2; return", "store2 [p+1], 1; return", "store4 [p], 1; return")
  expect verdict("store2 [p], 1; return", wrong) is :differs(:writes)
}

test "a store may be split" {
  expect verdict("store2 [p], 0x0102; return", "store1 [p], 2; store1 [p+1], 1; return")
    is :same(_, _)
}

test "a run whose original stops is never counted as the same" {
  statements = each("top:; goto top", "local a 4; x = load1 a[p of 4 by 1]; return")
  var tally = Tally {}
  tally.add(verdict(statements, statements))
  expect tally == Tally { skipped: 1 }
}

test "the rewrite has enough steps to split a load into single bytes, over and over" {
  loads = "x = load8 a+1; ".repeat(200)
  original = program_of("f(p)", "local a 9; copy a+1, a, 8; {loads}return x")
  expect verdict_on(original, rewrite.split_plain(original, :little, 64)) is :same(_, _)
}
