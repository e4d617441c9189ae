# Notes

## Rules that must always hold
1. The rewrite does the same as the routine as I wrote it, and that's the one that the comparison runs.
   - It returns the same values, and overlapping reads see the same bits, under either byte order.
   - It makes the same outside writes, even if it never returns: the same bytes to the same addresses
     in the same order, and no others. Their widths may differ, since a copy may turn into several stores.
   - It never moves more bytes through memory.
2. Bytes that an escaped address or an unknown index can reach stay in memory, at the same addresses.
3. A small record with no such bytes leaves memory, and a copy of it becomes a few moves. A settled test,
   by itself, keeps nothing in memory.
4. Nothing is taken as known unless it's so on every run. An address is followed, or an index taken as
   known, only if each such access always touches those same bytes, and nothing else that the routine
   does depends on that address. A test is settled only if it has that answer at any depth of calls.
5. The whole output is valid input.
6. I'm told that a run agreed only if the original and the printed rewrite both ran to the end, and
   agreed. Exit code 0 means that no run differed, and that each routine that was run was compared at
   least once under each order that was tried.
7. A sample's printed results are true. Each call runs the routine that it names, and each result goes to
   its own variable. Those may come in any order, with any repeats, and the later result wins. Outside
   addresses that differ in any of their 64 bits are different bytes.
8. With exit code 0 or 4, I'm warned of just those routines that had a run whose pointer strayed.

## Other rules

### The input
- A record is declared before it's used. Records come in order of their offsets, with a gap between
  each two, and fit in 4 GiB. With no `at`, one starts at the next multiple of 16 after a gap.
- A variable that's read, but assigned nowhere in its routine, is a mistake in the input.
- An index that's written as a number needs room in the record for all of its elements, as a variable does.
- `addr v[i of 4 by 4], 4` is refused, even where `i` is known. With a number for the index, it's accepted.
- A word such as `store9` or `load08` is refused for its width where a store or a load could stand, if
  a name or `[` follows it. Anywhere else it's a name like any other.
- A shift by 64 or more gives 0.

### What's followed and settled
- An operator's result isn't known if an operand isn't, even where only one result is possible, as
  with `x * 0`.
- A statement that no path reaches reads nothing, so it makes no `addr` an escape. An `addr` there is left
  out. Any other statement there keeps its pointers and its variable indexes, and no test there is settled.
- Whether an address can be 0 is judged for all 4,096 depths of calls, whoever really calls the routine.
- A variable that's still read, but whose assignments were all left out, is set to 0 at the routine's top.
- The output doesn't say which `addr` statements escaped, so it's judged afresh if it's given back as
  input. One whose escaping use has gone, or is now skipped by a `goto`, is then followed.

### How records are split
- An index that's unknown, or known and out of range, keeps everything from its first element to its last
  in memory, gaps included.
- A copy's known side stays in memory if the other side is a pointer or an index that could overlap it.
- A piece is unused if no load reads it, and no chain of copies takes it to a load or to memory.
  Writes to it are dropped, and a copy skips it. The order of the statements isn't considered.
- A block (a fill, or one side of a copy) never has more than `--limit` pieces. If its cuts alone would
  give it more, all of it stays in memory, and so do the blocks around it, with all of their fields.
- A stretch with no cut becomes 8-byte words. One of more than 8 bytes stays in memory if it's longer
  than `--limit` bytes, or if words would give a block that it's in too many pieces.
- A small record is split even if that takes more accesses. A 64-byte record that's copied onto itself
  one byte along becomes 64 variables, and each copy of it 64 moves.
- A piece's name gets a `_` added if it's taken, even by a variable that was left out.

### The comparison
- Frames have the addresses from 0x700000000000 up to 0x800000000000, and calls nest up to 4,096 deep.
  Each frame starts 4 GiB after its caller's. A pointer into that range faults unless it's followed, or
  reaches only escaped bytes of a call in progress.
- Every other address is outside memory, which starts as noise that `--seed` chooses. To try a routine
  on particular bytes, sample another that stores them and then calls it.
- An instruction takes one step, and so does every 8 bytes of a block or a frame, and every 8
  variables or results of a call.
- Only an original that runs out of steps cuts the steps of later random runs, and they're cut just once.
  A rewrite that runs out is a difference.
- A block counts as one access for every 8 bytes.
- Of a routine's random runs under one order, only the first that's skipped and the first that differs
  are described.
