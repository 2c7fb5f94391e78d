# Notes

## Open questions
- What if an update's two filters differ, but their stamps agree? The ticket accepts that chance, and also says that the earlier filter always becomes the later one. Applying follows the ticket's order, so the answer is "already current", and the new labels are missing. By accident that's about one update in 10^19, but someone who chooses the labels could arrange it. The alternative is to refuse to make such an update.

## Rules that must always hold
1. A label that was added is always reported as possibly present, whatever is added after it.
2. Up to the planned capacity, the false alarm rate stays near or below the target.
3. A saved filter gives the same answers when it's loaded, whole or in pieces. The two still agree after the same adds, and when they're saved again.
4. A truncated or damaged saved filter is refused, and never crashes the program that loads it, provided that the bytes that really come fit in memory.
5. All of a label's bits are in one block of 64 bytes, and adding or checking it allocates nothing. A single add may put off setting them, but no answer or saved byte shows that.
6. Ten million labels and fifty million queries take seconds.
7. A new filter reports nothing. An add sets only its labels' own bits, singly or in a batch, and never panics.
8. A sorter that holds an update's earlier filter always accepts it, and then saves as the later filter's bytes, barring the chance above.
9. No merge or update loses a label. After a merge, the receiver saves as if both filters' labels had been added to it. An update that was edited on purpose never clears a bit or crashes the program.
10. A refused merge or update changes nothing. An update that's cut short or damaged is always refused, and never as out of step.
11. Filters that save as the same bytes have the same stamp, on every machine. Others have different ones, barring the chance that two 64-bit checksums agree.
12. Merges, stamps and updates count a label from the moment that it's added. An update is applied in place, with no second copy of the filter.
13. No update is more than 100 bytes longer than the saved filter. For ten million labels at 1%, it takes at most 100 bytes and 16 for each label added in between. There a stamp, a merge, and making or applying an update of a thousand labels each take under a tenth of a second.

## Other rules
- Two filters match if they have the same size and number of probes, whatever was planned. Merging others, or making an update between them, is refused as mismatched. Otherwise making one is refused as losing labels if the earlier filter has a bit that the later lacks.
- Applying an update first refuses bytes that aren't a whole, sound update, as reading its stamps does. Then it's "already current" if the filter's stamp is the update's end, "applied" if it's the start, and otherwise out of step.
- An update with extra bytes after it is refused as damaged. One whose length was damaged upward may be reported as truncated.
- A filter keeps taking labels past its capacity, and its false alarm rate then rises above the target.
- Labels are compared byte for byte, so `rr1` and `RR1` are two labels.
- A capacity counts different labels, so adding one again uses none of it. A capacity of 0 gives a filter of one block.
- A plan is out of reach if its rate is no more than capacity / 2^64, which is how often hashes collide, or if it needs more than 2^47 bytes.
- A saved filter with extra bytes after it is refused as damaged. One whose block count was damaged upward may be reported as truncated.
- `Filter.load` takes memory before it has seen the checksum. Whatever size is promised, it reserves no more than 33 MB, or twice the bytes that have come, and one buffer of 256 KB.
- The saved form doesn't keep the capacity or the target rate.
