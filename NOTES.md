# Notes

## Open questions
None.

## Rules that must always hold
1. My rewritten routine returns the same values as the original.
2. It makes the same outside writes, even if it never returns: the same bytes to the same addresses in
   the same order, and no others. Their widths may differ, since a copy may turn into several stores.
3. Bytes that an escaped address or an unknown index can reach stay in memory, at the same addresses.
4. Overlapping reads see the same bits as before, under either byte order.
5. A small record with no such bytes leaves memory, and a copy of it becomes a few moves.
6. The rewritten routine never moves more bytes through memory than the original did.
7. I'm told that a run agreed only if the original and the printed rewrite both ran to the end, and
   agreed.
8. Exit code 0 means that no run differed, and that each routine that was run was compared at least
   once under each order that was tried.
9. A sample's printed results are true. Each call runs the routine that it names, each result goes to
   its own variable, and outside addresses that differ in any of their 64 bits are different bytes.
10. An address is followed, or an index taken as known, only if each such access touches those same
    bytes on every run, and nothing else that the routine does depends on that address.
11. Rules 1, 2, 4 and 6 hold against the routine as I wrote it, and that's what the comparison runs.
12. A test is settled only if it has that answer on every run, at any depth of calls.
13. A settled test, by itself, keeps nothing in memory.
14. The whole output is valid input.
15. A call may name its result variables in any order, with any repeats, and the later result wins.
16. With exit code 0 or 4, I'm warned of just those routines that had a run whose pointer strayed.

## Other rules
- Nothing is promised of a run in which the original faults, as at an index that's out of range, or a
  pointer that strays from the part it was given. This lets a copy skip bytes that nobody reads.
- An operator's result is known only if both operands are known at that statement. So `x * 0` isn't, nor
  is `x + y` where the paths give 1 and 2, or 2 and 1. A number that's stored and loaded again isn't known.
- A statement that no path reaches reads nothing, so it makes no `addr` an escape. An `addr` there is left
  out. Any other statement there keeps its pointers and its variable indexes, and no test there is settled.
- `==` and `!=` are settled between two known addresses, or a known address and a known 0. So is a branch
  on a known address. That holds even if the address escapes by another use.
- An address that's 0 at some depth of calls isn't settled against 0, or as a branch, and its `addr`
  escapes. That's so for all 4,096 depths, whoever really calls the routine.
- Two known addresses are equal if they're at the same offset in the frame, whichever `addr` or record
  each came from. So one that's moved past its record's end may equal one in the next record.
- A settled comparison's answer is a known number. Both ways out of a settled branch still count as paths.
- The output doesn't say which `addr` statements escaped, so it's judged afresh if it's given back as
  input. One whose escaping use has gone, or is now skipped by a `goto`, is then followed.
- `addr v[i of 4 by 4], 4` is refused, even where `i` is known. With a number for the index, it's accepted.
- A variable that's still read, but whose assignments were all left out, is set to 0 at the routine's top.
- An index that's written as a number needs room in the record for all of its elements, as a variable does.
- An index that's known and out of range keeps its elements in memory, as an unknown one does.
- A piece is unused if no load reads it, and no chain of copies takes it to a load or to memory.
  Writes to it are dropped. The order of the statements isn't considered.
- An unknown index keeps everything from its first element to its last in memory, gaps included.
- A block (a fill, or one side of a copy) never has more than `--limit` pieces. If its cuts alone would
  give it more, all of it stays in memory, and so do the blocks around it, with all of their fields.
- A small record is split even if that takes more accesses. A 64-byte record that's copied onto itself
  one byte along becomes 64 variables, and each copy of it 64 moves.
- A stretch with no cut becomes 8-byte words. One of more than 8 bytes stays in memory if it's longer
  than `--limit` bytes, or if words would give a block that it's in too many pieces.
- A copy's known side stays in memory if the other side is a pointer or an index that could overlap it.
- A piece is named for its record and offset, as in `a.8`, with `_` added if that name is taken,
  even by a variable that was left out.
- The rewrite is for one byte order, which its first line names. It's little unless the file or
  `--order` says otherwise. A file with an `order` is only rewritten and compared under that order.
- A record is declared before it's used. Records come in order of their offsets, with a gap between
  each two, and fit in 4 GiB. With no `at`, one starts at the next multiple of 16 after a gap.
- A variable that's read, but assigned nowhere in its routine, is a mistake in the input.
- A word such as `store9` or `load08` is refused for its width where a store or a load could stand, if
  a name or `[` follows it. Anywhere else it's a name like any other.
- A shift by 64 or more gives 0.
- Frames have the addresses from 0x700000000000 up to 0x800000000000, and calls nest up to 4,096 deep.
  Each frame starts 4 GiB after its caller's. A pointer into that range faults unless it's followed, or
  reaches only escaped bytes of a call in progress.
- Every other address is outside memory, which starts as noise that `--seed` chooses. To try a routine
  on particular bytes, sample another that stores them and then calls it.
- An instruction takes one step, and so does every 8 bytes of a block or a frame, and every 8
  variables or results of a call.
- Only an original that runs out of steps cuts the steps of later random runs, and they're cut just once.
  A rewrite that runs out is a difference.
- A block counts as one access for every 8 bytes. Splitting it can raise the number of accesses.
- A routine was never compared if, under either order that was tried, its own row of the table has at
  least one run, and all of them were skipped. Being called by another routine doesn't count as a run.
- A routine that never returns is never compared, so running it gives exit code 4.
- Each routine that was never compared gets one line on standard error, in the file's order, and the
  exit code is 4. Codes 1, 2, 3 and 141 outrank that, and then those lines aren't printed.
- A routine gets one warning at most, for its own runs, even if the pointer strayed in a callee. Written
  samples come before random runs under each order. Warnings are in the file's order.
- Of a routine's random runs under one order, only the first that's skipped and the first that differs
  are described.
