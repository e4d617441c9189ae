import ./parser

fn report_on(original: Str, rewritten: Str, random_samples: Size) -> Report {
  var report = Report()
  trials = Trials { random_samples, seed: 1, max_steps: 1000 }
  report.compare(parser.parse(original), parser.parse(rewritten), :big, trials)
  report
}

test "a difference is counted every time, and described once" {
  report = report_on("routine f() \{\nreturn 1, 2\n}", "routine f() \{\nreturn 1, 3\n}", 5)
  expect report.total == Tally { differing: 5 }
  expect report.remarks == ["big: f() DIFFERS: it returned 1, 2, and now 1, 3"]
  expect report.text().ends_with("# Runs: 0 the same, 5 different, 0 skipped.\n")
}

test "each written sample is described, even if it's skipped" {
  text = "routine f(i) \{\nlocal a 4\nstore1 a[i of 4 by 1], 0\nreturn\n}\nsample f(3)\nsample f(4)"
  expect report_on(text, text, 0).remarks == [
    "big: f(3) returns nothing and writes 0 bytes outside, before and after",
    "big: f(4) is skipped: an index is out of range at `store1 a[i of 4 by 1], 0` in f",
  ]
}
