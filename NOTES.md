# Notes

## Open questions
- **What is promised when the original faults?** The spec doesn't say. As in a C compiler, nothing:
  an index that's out of range, or a pointer that strays from the part it was given, makes the run
  invalid. This lets a copy skip bytes that nobody reads.
- **When does an address escape?** Whenever `addr` takes it, wherever in the routine that is. Pointers
  aren't followed, so one that never leaves the routine still keeps its part in memory.
- **What are "the same outside writes"?** The same bytes to the same addresses in the same order. A
  block copy may turn into several stores, so the widths of the writes may differ.
- **Should it be an error if a routine was never compared?** Today the exit code is 0 even if every
  run was skipped, and only the table shows it. That's always so for a routine that never returns, or
  whose frame has 8 MB at the default `--steps`. One with a few indexes as parameters may get only a run
  or two, unless it has a `sample`. The alternative is an exit code for a routine with no run compared.
- **Should a block with too many cuts keep the blocks around it in memory too?** Today it does. If a
  200-byte buffer in a record is shifted by one byte, and the record is copied whole, both records stay
  in memory with all of their fields. The alternative is to keep the smallest such block first, and
  count the others again, which takes more rounds.
- **Should a small record be split even if that takes more accesses?** Today it is, by rule 5. A 64-byte
  record that's copied onto itself one byte along becomes 64 variables, and each copy of it 64 moves.
  The alternative is to keep such a record in memory, as a smaller `--limit` does.

## Rules that must always hold
1. My rewritten routine returns the same values as the original.
2. It makes the same outside writes.
3. Bytes that an escaped address or an unknown index can reach stay in memory, at the same addresses.
4. Overlapping reads see the same bits as before, under either byte order.
5. A small record with no such bytes leaves memory, and a copy of it becomes a few moves.
6. The rewritten routine never moves more bytes through memory than the original did.
7. I'm told that a run agreed only if the original and the printed rewrite both ran to the end, and
   agreed.

## Other rules
- A piece is unused if no load reads it, and no chain of copies takes it to a load or to memory.
  Writes to it are dropped. The order of the statements isn't considered.
- An index keeps everything from its first element to its last in memory, gaps included.
- A block (a fill, or one side of a copy) never has more than `--limit` pieces. If its cuts alone would
  give it more, all of it stays in memory.
- A stretch with no cut becomes 8-byte words. One of more than 8 bytes stays in memory if it's longer
  than `--limit` bytes, or if words would give a block that it's in too many pieces.
- A copy's known side stays in memory if the other side is a pointer or an index that could overlap it.
- A piece is named for its record and offset, as in `a.8`, with `_` added if that name is taken.
- The rewrite is for one byte order, which its first line names. It's little unless the file or
  `--order` says otherwise. A file with an `order` is only rewritten and compared under that order.
- A record is declared before it's used. Records come in order of their offsets, with a gap between
  each two, and fit in 4 GiB. With no `at`, one starts at the next multiple of 16 after a gap.
- A variable that's read, but assigned nowhere in its routine, is a mistake in the input.
- A shift by 64 or more gives 0.
- Frames have the addresses from 0x700000000000 up to 0x800000000000, and calls nest up to 4,096 deep.
  A pointer into that range faults unless it reaches only escaped bytes of a call in progress.
- Every other address is outside memory, which starts as noise that `--seed` chooses. To try a routine
  on particular bytes, sample another that stores them and then calls it.
- An instruction takes one step, and so does every 8 bytes of a block or a frame, and every 8
  variables or results of a call.
- A block counts as one access for every 8 bytes. Splitting it can raise the number of accesses.
- Skipped runs don't change the exit code. Of a routine's random runs under one order, only the first
  that's skipped and the first that differs are described.
