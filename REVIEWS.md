# Reviews

## 2027-01-09, at 571bd0f: no bug found

### What was tried
- 276,000 random routines, with unions, overlapping copies, loops, calls, pointer tests and names that
  clash with pieces' names, under both orders and five limits. A separate interpreter and a separate
  model of README.md's rules agreed with the command on results, outside writes, and what's followed
  and settled. No rewrite moved more bytes, reachable bytes stayed in memory, and other small records
  left it. Nothing panicked, and every output was accepted as input.
- 8,452 routines with no settled test, on the builds from before and after the ticket. The output was
  the same. The given cases pass, with the turned one in its new form.
- Odd text (CRLF, a byte-order mark, keywords as labels, the largest numbers), a file cut short at
  every byte, a link, a full disk, piping the command into itself, a 4 GiB record, and addresses that wrap.
- Large inputs of ten shapes, up to 500,000 lines. Those of 50,000 lines took 5 s at most.

### For the owner to decide
README.md or NOTES.md names each of these gaps, so none is counted as a bug.

1. **Exit code 0 can rest on runs that only took an early `return`.** The rewrite of this routine drops
   `store8 a, 7`, which `before` is meant to read, as C's `container_of` would. The pointer strays from
   its `addr`, so that's a fault, and 30 of 32 runs are skipped. The other two have `x` = 0, so the exit
   code is 0, and only comments in the output say so. Should a stray pointer be an error, or a warning?

       routine f(x) {
         local a 16
         store8 a, 7
         p = addr a+8, 8
         y = 0
         if x goto use
         return y
       use:
         y = call before(p)
         return y
       }
       routine before(p) {
         y = load8 [p-8]
         return y
       }

2. **A routine that walks a linked list is slow to compare, and its loop isn't compared.** Outside memory
   is noise, so the list never ends, and each run with a pointer that isn't 0 uses all of its steps. A
   file of 200 such routines (2,000 lines) took 44 s, skipped 12,000 of 12,800 runs, and compared only
   empty lists. Should the random runs stop after a few in a row run out of steps?

3. **An index that's assigned between many labels takes time and memory by the square.** The input was
   one routine with N repeats of `if x goto sK`, `store1 st[i of N by 1], x`, `i = i + 1` and `sK:`.
   It took 3 s and 0.5 GB at 50,000 lines, 15 s and 1.9 GB at 100,000, and 61 s and 7.5 GB at 200,000.
   Do routines of that size matter?

4. **A second pass over the output can break a routine that worked.** You've already ruled that output is
   judged afresh, and this is what that costs. With records `a` (16 bytes) and `b` (8), this returns 7,
   and so does its rewrite: `store8 a, 7`, `p = addr a, 8`, `store8 b, p`, `q = addr a+8, 8`,
   `y = load8 [q-8]`, `return y`. Given back as input, it loses the store of 7, and every run is skipped,
   with exit code 4.

NOTES.md's open question was tried too. `p - 0x700000000000` really is 0 in an outermost call and not
in a deeper one, so leaving that test unsettled is what keeps the results the same.
