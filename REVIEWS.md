# Reviews

## 2027-01-06, of a38fa93
There are two small bugs, both in what an update costs. No label was missed and no spoiled input was accepted, apart from the known gaps below. Label n is RR, then n in nine digits, then GB. Memory is a built program's peak resident size.

### Bugs
1. **An update between half-size copies takes up to half as much again as README.md allows.**
   - Input: plan for 10,000,000 labels at 1%, which gives 193,909 blocks and 6 probes. Add labels 1 to 4,000,000, and take a half-size copy. Add the next 1,000, take another, and make the update between the two copies.
   - Right answer: at most 16,048 bytes. README.md says 48 bytes, and "at most 16 for each label if the filter has up to seven probes, as it does at 1%". It makes no exception for copies, and this is how it tells the office to update its scanners. Rule 13 in NOTES.md allows this plan 16,100.
   - What it did: 23,328 bytes, where the update between the originals takes 16,032. Adding just label 2 to the empty filter gives 80 bytes between the copies, and not 64. A plan for 10,000,050, which has an even number of blocks, keeps to the limit.
2. **Making an update can take well over three times its size in memory.**
   - Input: load two filters that were planned for 10,000,000 labels at 1%, one empty and one with labels 1 to 700,000. Make the update between them, which is 10,679,824 bytes.
   - Right answer: about 21 MB more than the two filters. README.md says "Making one takes about twice its size in memory".
   - What it did: about 37 MB more, in each of four runs. The program peaked at 27 MB without the call, and at 63 to 65 MB with it.

### For the owner to decide
Each of these is a gap that README.md or NOTES.md names, or follows from their advice. Each was tried, and could hurt a user.
1. **Should a scanner be told to drop its filter before it loads another?** README.md tells it to load the whole copy in place of a long update, to save memory. Done as the sorter's example does it, by assigning the loaded filter over the old one, that peaks at 30 MB even with `Filter.load`, and a scanner has 16. Dropping the old one first peaks at 15 to 16 MB, but leaves no filter if the load fails. Applying an update of 100,000 labels peaks at 16 to 18 MB.
2. **Should the sorter's example guard against the two mistakes that README.md warns of?** Callers will copy it.
   - If a sorter has added a label of its own, `catch_up` drops that label without a word, and `must_ask_register` is then false for it.
   - If the office sends an update with nothing new, and then rebuilds without dropping the updates that it kept, `catch_up` loops for ever. The example has no step for a rebuild.
3. **Is an odd filter's copy good enough?** This is the open question in NOTES.md, and the plan for ten million at 1% is odd. With four million labels, its copy gives 2.06% false alarms. The copy of a filter that's one block larger has the same size, and gives 0.39%. `current_false_alarm_rate()` is right about both.
4. **Is a small filter near enough to its target?** One for 100 labels at one in a million, given labels 293,301 to 293,400, reported 1,066 of fifty million others, which is 21 times the target. One for 75 at 0.01%, given labels 174,376 to 174,450, gave 3.8 times. Each was the worst of 3,000 sets of labels, of which under one in a hundred were over.
5. **Can anyone untrusted choose labels, or touch the bytes?** None of these is likely by accident.
   - The owner has accepted stamps that agree, but they're easy to bring about with ordinary labels, and the loss lasts. An empty filter for 10,000 at 1% keeps its stamp when given labels 2, 4 to 8, 13, 20, 21, 25, 27 to 30, 32, 33, 35, 39, 41, 42, 45 to 52, 54, 56, 58, 61 and 64. The sorter answers `:already_current`, applies the next update too, and still misses all 33.
   - An update whose body was removed, with its length and checksum mended, is answered with `:applied`. The sorter then misses a new label, and isn't at the update's end stamp.
   - A saved filter of 1.1 GB loaded with two bits flipped, 8,589,606,914 bits apart, and missed a label.
6. **Should a plan that's larger than memory fail, and not stop the program?** `Filter.new(1 << 40, 0.01)` stops it.

### What else was tried
All of it ran in a separate project that added the package by `stet add`, and none of it showed a fault.
- README.md's three examples, as they're written.
- 120 plans, with 1 to 24 probes, with and without a backlog, and labels of 0 to 89 bytes. Each had single adds, a batch, a merge, a merge with itself, up to two halvings, and an update applied twice at each size. All 319 saved forms matched a separate model in Python, and came out the same under valgrind, which has no AVX-512.
- False alarm rates for 14 kinds of label, such as counters, padded numbers, URLs, repeated halves and UTF-8, at five targets from a half to one in a billion. Each had a million labels and twenty million queries.
- Capacities from 0 to 2^56, with rates of 0, 1, NaN, the least float and the greatest below 1. No plan took more than 12 ms.
- `Filter.load` of a file that was empty, cut short, doubled, spliced from two versions, an update, reached through a link, or replaced during the load. Its memory was as README.md says, for filters of 9 to 136 MB.

## 2027-01-06, of fb862fa
This second review looked where the one above didn't, and found no new bug. The code hasn't changed, so the two above are still open. Labels are numbered as above.

### For the owner to decide
Each of these is a gap that README.md or NOTES.md names, or follows from their advice. Each was tried, and could hurt a user.
1. **Is a scanner's 16 MB an enforced limit? If so, it may be unable to load its copy at all.** README.md says that a filter of over 8 MB reserves 33 MB of address space, but its advice to scanners counts only resident memory. These limits count the reserve too. The input was the ticket's copy of 13,788,736 bytes, read from a file by `Filter.load`.
   - Under Stet's own `tasks.Limits { memory: 16 << 20 }`, the load is stopped as out of memory. It first succeeds at 34 MB. Within the same 16 MB, a plain `copy` of that filter fits, and applies an update of 1,000 labels.
   - Under `ulimit -d`, a program that starts in 18,000 KB is stopped by the load even with 48,000. Built for Wasm, its memory grows by 38 MB.
   - Checking `bytes_needed` first doesn't help. It gives 8,440,768 for 6,800,000 labels at 1%, and `Filter.new` of that plan is stopped by the 16 MB limit.
2. **How should a scanner hand in labels of its own?** README.md says that it "does as a sorter does", and a sorter may pass them on "as a filter to merge". For a scanner, only passing the labels themselves works. Plan for 1,000 at 1%, add labels 1 to 500, and let the scanner add 999 to its half-size copy.
   - Merging that into the office's filter is refused as mismatched.
   - Merging it into the copy that the office last sent succeeds, but the next update is then refused as losing labels. If the scanner reloads, as after a rebuild, it misses 999.
3. **Should a sorter start out as behind?** In README.md's example, `is_behind` starts as false, and nothing says what to do after a restart. Let a sorter miss the update for label 1, refuse the next, and restart from its saved filter. `must_ask_register` for label 1 was true, and is now false until it refuses another update or catches up.
4. **Should `Filter.load` ask again after a short read?** A sound saved filter that arrives 64 KB at a time, as it may from a socket, is refused as truncated unless the caller's `read_at` loops. Asking for the bytes again, as README.md advises, would never help.
5. **Small filters can be further over their targets than README.md's worst cases.** This adds to question 4 above. Each row is the worst of three million filters: 5,000 sets of labels for each capacity from 1 to 600. For no plan were more than 1.8% over, and `current_false_alarm_rate()` was right about each row.

   | Plan | Labels | False alarms | Times the target | README.md's worst |
   |-|-|-|-|-|
   | 158 at 0.01% | 325,481 to 325,638 | 26,389 of fifty million | 5.3 | 3.8 |
   | 72 at one in a million | 289,945 to 290,016 | 1,842 of fifty million | 37 | 21 |
   | 275 at one in a billion | 1,336,226 to 1,336,500 | 142 of 990 million | about 140 | 26 |

One more figure in README.md is off, by too little to hurt. It says that asking about a label in the backlog "takes about twice as long". After just one single add to a loaded filter for ten million at 0.01%, asking about that label takes 220 ns, and 8 ns once the filter is saved and loaded again.

### What else was tried
All of it ran in a separate project that added the package by `stet add`, and none of it showed a fault.
- Forty random runs of 120 steps on three filters, which mixed single adds, batches, merges, updates, copies, reloads and halvings, on both sides of the size at which a backlog starts. No label was missed, and every update led to the later filter's bytes.
- The same runs, and 3,000 random plans, built for JavaScript and for Wasm. The stamps and sizes were the native build's. No ARM build was run.
- `stet release` of a caller that saves, loads, merges, updates and halves. Its answers were the plain build's.
- Rates too low for the first review's queries to measure. At one in a hundred million there were 120 false alarms in 15 billion queries, and at one in a billion, 18 in 20 billion.
- A billion labels at 1%, which gave 1.00%, a target of 99%, and a label of 500 MB.
- Halving the 28 MB filter 19 times, down to one block. Every copy reported all four million labels, and gave the false alarm rate that it said it would.
- Three hundred rounds each of loading and dropping a filter, making a new one, and halving for an update. The peak memory grew by under 2 MB.
- Queries from several threads on a filter that has a backlog.
- A save over an older file, failing at each of its 55 writes in turn. Each failure was reported, and the older file was kept.
