# Notes

## Open questions
- **What is promised when the original faults?** The spec doesn't say. As in a C compiler, nothing:
  an index that's out of range, or a pointer that strays from the part it was given, makes the run
  invalid. This lets a copy skip bytes that nobody reads.
- **When does an address escape?** Whenever `addr` takes it, wherever in the routine that is. Pointers
  aren't followed, so one that never leaves the routine still keeps its part in memory.
- **What are "the same outside writes"?** The same bytes to the same addresses in the same order. A
  block copy may turn into several stores, so the widths of the writes may differ.

## Rules that must always hold
1. My rewritten routine returns the same values as the original.
2. It makes the same outside writes.
3. Bytes that an escaped address or an unknown index can reach stay in memory, at the same addresses.
4. Overlapping reads see the same bits as before, under either byte order.
5. The rest of a small record leaves memory, and a copy of it becomes a few moves.
6. The rewritten routine never moves more bytes through memory than the original did.
7. I'm told that a run agreed only if the original and the printed rewrite both ran to the end, and
   agreed.
