# Reviews

## 2027-01-06, of a38fa93
There are two small bugs, both in what an update costs. No label was missed and no spoiled input was accepted, apart from the known gaps below. Label n is RR, then n in nine digits, then GB. Memory is a built program's peak resident size.

### Bugs
1. **An update between half-size copies takes up to half as much again as README.md allows.**
   - Input: plan for 10,000,000 labels at 1%, which gives 193,909 blocks and 6 probes. Add labels 1 to 4,000,000, and take a half-size copy. Add the next 1,000, take another, and make the update between the two copies.
   - Right answer: at most 16,048 bytes. README.md says 48 bytes, and "at most 16 for each label if the filter has up to seven probes, as it does at 1%". It makes no exception for copies, and this is how it tells the office to update its scanners. Rule 13 in NOTES.md allows this plan 16,100.
   - What it did: 23,328 bytes, where the update between the originals takes 16,032. Adding just label 2 to the empty filter gives 80 bytes between the copies, and not 64. A plan for 10,000,050, which has an even number of blocks, keeps to the limit.
2. **Making an update can take well over three times its size in memory.**
   - Input: load two filters that were planned for 10,000,000 labels at 1%, one empty and one with labels 1 to 700,000. Make the update between them, which is 10,679,824 bytes.
   - Right answer: about 21 MB more than the two filters. README.md says "Making one takes about twice its size in memory".
   - What it did: about 37 MB more, in each of four runs. The program peaked at 27 MB without the call, and at 63 to 65 MB with it.

### For the owner to decide
Each of these is a gap that README.md or NOTES.md names, or follows from their advice. Each was tried, and could hurt a user.
1. **Should a scanner be told to drop its filter before it loads another?** README.md tells it to load the whole copy in place of a long update, to save memory. Done as the sorter's example does it, by assigning the loaded filter over the old one, that peaks at 30 MB even with `Filter.load`, and a scanner has 16. Dropping the old one first peaks at 15 to 16 MB, but leaves no filter if the load fails. Applying an update of 100,000 labels peaks at 16 to 18 MB.
2. **Should the sorter's example guard against the two mistakes that README.md warns of?** Callers will copy it.
   - If a sorter has added a label of its own, `catch_up` drops that label without a word, and `must_ask_register` is then false for it.
   - If the office sends an update with nothing new, and then rebuilds without dropping the updates that it kept, `catch_up` loops for ever. The example has no step for a rebuild.
3. **Is an odd filter's copy good enough?** This is the open question in NOTES.md, and the plan for ten million at 1% is odd. With four million labels, its copy gives 2.06% false alarms. The copy of a filter that's one block larger has the same size, and gives 0.39%. `current_false_alarm_rate()` is right about both.
4. **Is a small filter near enough to its target?** One for 100 labels at one in a million, given labels 293,301 to 293,400, reported 1,066 of fifty million others, which is 21 times the target. One for 75 at 0.01%, given labels 174,376 to 174,450, gave 3.8 times. Each was the worst of 3,000 sets of labels, of which under one in a hundred were over.
5. **Can anyone untrusted choose labels, or touch the bytes?** None of these is likely by accident.
   - The owner has accepted stamps that agree, but they're easy to bring about with ordinary labels, and the loss lasts. An empty filter for 10,000 at 1% keeps its stamp when given labels 2, 4 to 8, 13, 20, 21, 25, 27 to 30, 32, 33, 35, 39, 41, 42, 45 to 52, 54, 56, 58, 61 and 64. The sorter answers `:already_current`, applies the next update too, and still misses all 33.
   - An update whose body was removed, with its length and checksum mended, is answered with `:applied`. The sorter then misses a new label, and isn't at the update's end stamp.
   - A saved filter of 1.1 GB loaded with two bits flipped, 8,589,606,914 bits apart, and missed a label.
6. **Should a plan that's larger than memory fail, and not stop the program?** `Filter.new(1 << 40, 0.01)` stops it.

### What else was tried
All of it ran in a separate project that added the package by `stet add`, and none of it showed a fault.
- README.md's three examples, as they're written.
- 120 plans, with 1 to 24 probes, with and without a backlog, and labels of 0 to 89 bytes. Each had single adds, a batch, a merge, a merge with itself, up to two halvings, and an update applied twice at each size. All 319 saved forms matched a separate model in Python, and came out the same under valgrind, which has no AVX-512.
- False alarm rates for 14 kinds of label, such as counters, padded numbers, URLs, repeated halves and UTF-8, at five targets from a half to one in a billion. Each had a million labels and twenty million queries.
- Capacities from 0 to 2^56, with rates of 0, 1, NaN, the least float and the greatest below 1. No plan took more than 12 ms.
- `Filter.load` of a file that was empty, cut short, doubled, spliced from two versions, an update, reached through a link, or replaced during the load. Its memory was as README.md says, for filters of 9 to 136 MB.
