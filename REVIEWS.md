# Reviews

## 2027-01-09, at 571bd0f: no bug found

### What was tried
- 276,000 random routines, with unions, overlapping copies, loops, calls, pointer tests and names that
  clash with pieces' names, under both orders and five limits. A separate interpreter and a separate
  model of README.md's rules agreed with the command on results, outside writes, and what's followed
  and settled. No rewrite moved more bytes, reachable bytes stayed in memory, and other small records
  left it. Nothing panicked, and every output was accepted as input.
- 8,452 routines with no settled test, on the builds from before and after the ticket. The output was
  the same. The given cases pass, with the turned one in its new form.
- Odd text (CRLF, a byte-order mark, keywords as labels, the largest numbers), a file cut short at
  every byte, a link, a full disk, piping the command into itself, a 4 GiB record, and addresses that wrap.
- Large inputs of ten shapes, up to 500,000 lines. Those of 50,000 lines took 5 s at most.

### For the owner to decide
README.md or NOTES.md names each of these gaps, so none is counted as a bug.

1. **Exit code 0 can rest on runs that only took an early `return`.** The rewrite of this routine drops
   `store8 a, 7`, which `before` is meant to read, as C's `container_of` would. The pointer strays from
   its `addr`, so that's a fault, and 30 of 32 runs are skipped. The other two have `x` = 0, so the exit
   code is 0, and only comments in the output say so. Should a stray pointer be an error, or a warning?

       routine f(x) {
         local a 16
         store8 a, 7
         p = addr a+8, 8
         y = 0
         if x goto use
         return y
       use:
         y = call before(p)
         return y
       }
       routine before(p) {
         y = load8 [p-8]
         return y
       }

2. **A routine that walks a linked list is slow to compare, and its loop isn't compared.** Outside memory
   is noise, so the list never ends, and each run with a pointer that isn't 0 uses all of its steps. A
   file of 200 such routines (2,000 lines) took 44 s, skipped 12,000 of 12,800 runs, and compared only
   empty lists. Should the random runs stop after a few in a row run out of steps?

3. **An index that's assigned between many labels takes time and memory by the square.** The input was
   one routine with N repeats of `if x goto sK`, `store1 st[i of N by 1], x`, `i = i + 1` and `sK:`.
   It took 3 s and 0.5 GB at 50,000 lines, 15 s and 1.9 GB at 100,000, and 61 s and 7.5 GB at 200,000.
   Do routines of that size matter?

4. **A second pass over the output can break a routine that worked.** You've already ruled that output is
   judged afresh, and this is what that costs. With records `a` (16 bytes) and `b` (8), this returns 7,
   and so does its rewrite: `store8 a, 7`, `p = addr a, 8`, `store8 b, p`, `q = addr a+8, 8`,
   `y = load8 [q-8]`, `return y`. Given back as input, it loses the store of 7, and every run is skipped,
   with exit code 4.

NOTES.md's open question was tried too. `p - 0x700000000000` really is 0 in an outermost call and not
in a deeper one, so leaving that test unsettled is what keeps the results the same.

## 2027-01-09, at 92bfe60: one bug found

### Bug: a call that names a result variable twice can make the command panic
    routine three() {
      return 0, 1, 2
    }
    routine f() {
      local a 32
      store8 a+16, 7
      i, j, i = call three()
    next:
      x = load8 a[i of 4 by 8]
      y = load8 a[j of 4 by 8]
      return x, y
    }
    sample f()

**The right answer** is a rewrite that keeps `a` in memory, the line `f() returns 7, 0`, and exit code 0.
Nothing in README.md or NOTES.md forbids naming a variable twice, as one might to throw a result away,
and the later result wins elsewhere. The command gives just that answer if the label `next:` is taken
out, or if the results are `j, i, i`. Even if such a call were bad input, the exit code would be 2.

**What it did:** it printed no rewrite of any routine in the file, and exited with code 101:

    stopped: Panic at src/follow.stet:46 "the findings are wrong: {flaw.text}" (only a test or --dev prints the values)

It also panics on `t, p, t = call three()`, where `t` and `p` are later given addresses that are used
after a label, though none of the call's results is ever read.

### What was tried
This looked where the review above didn't. Results were judged by the command's own comparison, and not
by a separate interpreter.
- 25,000 random routines whose calls have four results, which may repeat. 2,831 panicked as above.
- 39,000 more with no repeats, of up to 300 statements, 40 labels and 80 pointers and indexes. None
  panicked or differed, though in two fifths a routine was never compared. Adding up to 70 unrelated
  indexes to each changed nothing else in its rewrite.
- 92,000 random layouts with records of up to 1,500 bytes, overlapping blocks, and limits from 8 to 500.
  None differed, no block had too many pieces, and small records that didn't escape left memory.
- Recursion to 4,096 calls and one more, with pointers into callers' frames, and on a 256 KiB stack.
  Odd spellings of numbers, options just out of range, an empty file, and a folder as the file.
- Fourteen large shapes, such as 50,000 samples, a call with 50,000 results, and labels in reverse order.
  Twelve took 6 s at most. The other two are below.

### For the owner to decide
The four gaps above still stand. One more is like the second, and isn't counted as a bug.

5. **The comparison is slow where routines make very many calls.** `--steps` limits each run, but nothing
   limits the whole file. A chain of 3,125 routines, each calling the next, took 48 s. A file of 101
   routines, each calling the next twice, took 92 s and gave exit code 4. Should there be a limit on the
   steps of all the runs together?
