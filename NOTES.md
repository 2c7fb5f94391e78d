# Notes

## Open questions
None.

## Rules that must always hold
1. A label that was added is always reported as possibly present, whatever is added after it, and by every half-size copy that's made afterward.
2. Up to the planned capacity, the false alarm rate stays near or below the target.
3. A saved filter gives the same answers when it's loaded, whole or in pieces. The two still agree after the same adds, and when they're saved again.
4. A truncated or damaged saved filter is refused, and never crashes the program that loads it, provided that the bytes that really come fit in memory.
5. All of a label's bits are in one block of 64 bytes, and adding or checking it allocates nothing. A single add may put off setting them, but no answer or saved byte shows that.
6. Ten million labels and fifty million queries take seconds.
7. A new filter reports nothing. An add sets only its labels' own bits, singly or in a batch, and never panics.
8. A sorter that holds an update's earlier filter always accepts it, and then saves as the later filter's bytes. The exception is two different filters whose stamps agree: that update is still made, and is answered with "already current".
9. No merge or update loses a label. After a merge, the receiver saves as if both filters' labels had been added to it, along with any spare bits that the other got from halving an odd filter. An update that was edited on purpose never clears a bit or crashes the program.
10. A refused merge or update changes nothing. An update that's cut short or damaged is always refused, and never as out of step.
11. Filters that save as the same bytes have the same stamp, on every machine. Others have different ones, barring the chance that two 64-bit checksums agree.
12. Merges, stamps, updates and half-size copies count a label from the moment that it's added. An update is applied in place, with no second copy of the filter.
13. No update is more than 100 bytes longer than the saved filter. For ten million labels at 1%, it takes at most 100 bytes and 16 for each label added in between, unless the filters are half-size copies (rule 20). There a stamp, a merge, and making or applying an update of a thousand labels each take under a tenth of a second.
14. Making a half-size copy never changes the original. Filters that save as the same bytes give copies that save as the same bytes.
15. If an update can be made from one filter to another, one can be made between their half-size copies.
16. Halving the 28 MB filter, for ten million labels at 0.01%, takes under a tenth of a second.
17. A sorter or scanner that follows README.md never loses a label of its own, and rules out no parcel between a start or a refusal and catching up. Catching up always ends, whatever updates the office kept.
18. Making a filter of up to 16 MB, or loading it in pieces, takes at most 1 MB more than its size. A scanner loads its copy and applies an update of a thousand labels within an enforced 16 MB. Such limits count reserved memory, and their 1 MB is 1,048,576 bytes.
19. Making an update takes at most twice its size plus 1 MB beside the two filters, counted as in rule 18.
20. With up to seven probes, an update between half-size copies takes at most 48 bytes and 32 for each label added to the original, however often it was halved. It's 16 for each if no halving was of an odd number of blocks.

## Other rules
- A half-size copy is an ordinary filter with the same probes and half as many blocks, rounded up, and no capacity or target of its own. Counting from 0, its block n has the bits of the original's blocks 2n and 2n + 1, and of 2n - 1 too if the original has an odd number. A filter of one block is refused as too small.
- Two filters match if they have the same size and number of probes, whatever was planned. Merging others, or making an update between them, is refused as mismatched. Otherwise making one is refused as losing labels if the earlier filter has a bit that the later lacks.
- Applying an update first refuses bytes that aren't a whole, sound update, as reading its stamps does. Then it's "already current" if the filter's stamp is the update's end, "applied" if it's the start, and otherwise out of step.
- An update with extra bytes after it is refused as damaged. One whose length was damaged upward may be reported as truncated.
- A filter keeps taking labels past its capacity, and its false alarm rate then rises above the target.
- Labels are compared byte for byte, so `rr1` and `RR1` are two labels.
- A capacity counts different labels, so adding one again uses none of it. A capacity of 0 gives a filter of one block.
- A plan is out of reach if its rate is no more than capacity / 2^64, which is how often hashes collide, or if it needs more than 2^47 bytes.
- A saved filter with extra bytes after it is refused as damaged. One whose block count was damaged upward may be reported as truncated.
- `Filter.load` takes memory before it has seen the checksum. Whatever size is promised, it reserves no more than 33 MB, or twice the bytes that have come, and one buffer of 256 KB.
- The saved form doesn't keep the capacity or the target rate.
