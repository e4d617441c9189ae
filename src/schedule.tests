test "each random argument is often a small index, often uses all 64 bits, and is its own" {
  routine = Routine { name: "f", parameter_count: 3 }
  var rng = random.new(1)
  drawn = List.filled_by(800, _ => random_sample(routine, edit rng).arguments)
  for at in 0..3 {
    for small in 0..4 {
      expect drawn.count(arguments => arguments[at] == u64(small)) >= 20
    }

    for bit in 0..64 {
      expect drawn.count(arguments => ((arguments[at] >> bit) & 1) == 1) >= 50
    }

    expect drawn.count(arguments => arguments[at] == arguments[(at + 1) % 3]) < 100
  }
}
