# Notes

## Open questions
None.

## Rules that must always hold
1. No label is lost. From the moment that it's added, it's reported as possibly present, whatever adds, merges and updates follow, and it counts in every merge, stamp, update and half-size copy. Even an update that was edited on purpose never clears a bit or crashes the program.
2. Up to the planned capacity, the false alarm rate stays near or below the target.
3. A saved filter gives the same answers when it's loaded, whole or in pieces. The two still agree after the same adds, and when they're saved again.
4. A truncated or damaged saved filter is refused, and never crashes the program that loads it, provided that the bytes that really come fit in memory.
5. All of a label's bits are in one block of 64 bytes, and adding or checking it allocates nothing. A single add may put off setting them, but no answer or saved byte shows that.
6. A new filter reports nothing. An add sets only its labels' own bits, singly or in a batch, and never panics.
7. After a merge, the receiver saves as if both filters' labels had been added to it, along with any spare bits that the other got from halving an odd number of blocks.
8. A sorter that holds an update's earlier filter always accepts it, and then saves as the later filter's bytes. The exception is two different filters whose stamps agree: that update is still made, and is answered with "already current".
9. A refused merge or update changes nothing. An update that's cut short or damaged is always refused, and never as out of step.
10. Filters that save as the same bytes have the same stamp, on every machine. Others have different ones, barring the chance that two 64-bit checksums agree.
11. Making a half-size copy never changes the original. Filters that save as the same bytes give copies that save as the same bytes.
12. If an update can be made from one filter to another, one can be made between their half-size copies.
13. A sorter or scanner that follows README.md never loses a label of its own, and rules out no parcel between a start or a refusal and catching up. Catching up always ends, whatever updates the office kept.
14. No update is more than 24 bytes longer than the saved filter. With up to seven probes, it takes at most 48 bytes and 16 for each label added in between. Between half-size copies that's 32 for each label added to the original, if any halving was of an odd number of blocks.
15. Ten million labels and fifty million queries take seconds. For ten million labels at 1%, a stamp, a merge, and making or applying an update of a thousand labels each take under a tenth of a second. So does halving the filter for ten million at 0.01%.
16. Making a filter of up to 16 MiB, or loading it in pieces, takes at most 1 MiB more than its size. Making an update takes at most twice its size plus 1 MiB beside the two filters, and it's applied in place, with no second copy. A scanner loads its copy and applies an update of a thousand labels within an enforced 16 MiB. These limits count reserved memory, and 1 MiB is 1,048,576 bytes.

## Other rules
- Labels are compared byte for byte, so `rr1` and `RR1` are two labels.
- A capacity counts different labels, so adding one again uses none of it. A capacity of 0 gives a filter of one block.
- A plan is out of reach if its rate is no more than capacity / 2^64, which is how often hashes collide, or if it needs more than 2^47 bytes.
- The saved form doesn't keep the capacity or the target rate.
- A saved filter or an update with extra bytes after it is refused as damaged. One whose block count or length was damaged upward may be reported as truncated.
- `Filter.load` takes memory before it has seen the checksum. Whatever size is promised, it reserves no more than 33 MiB, or twice the bytes that have come, and one buffer of 256 KiB.
