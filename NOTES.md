# Notes

## Open questions
- The spec doesn't say what happens past the planned capacity. The filter keeps taking labels, since refusing one would lose a redirection, and its false alarm rate rises above the target.
- The spec doesn't say whether `rr1` and `RR1` are one label. Labels are compared byte for byte, so the caller has to spell a label the same way when it's added and when it's checked.
- How near the target does a small filter have to stay? Its rate depends on which labels it gets. At targets of one in a million or less, an unlucky one is several times over, and README.md has the figures. A wider margin would make that rarer, and small filters larger.
- Should there be a limit on a filter's memory? The spec gives none, so a plan or a saved input that's larger than the machine's memory stops the program. Callers have to check `bytes_needed`, or the input's size. The alternative is a limit that `Filter.new` and `Filter.load` take, and fail past.

## Rules that must always hold
1. A label that was added is always reported as possibly present, whatever is added after it.
2. Up to the planned capacity, the false alarm rate stays near or below the target.
3. A saved filter gives the same answers when it's loaded, whole or in pieces. The two still agree after the same adds, and when they're saved again.
4. A truncated or damaged saved filter is refused, and never crashes the program that loads it, provided that the bytes that really come fit in memory.
5. All of a label's bits are in one block of 64 bytes, and adding or checking it allocates nothing. A single add may put off setting them, but no answer or saved byte shows that.
6. Ten million labels and fifty million queries take seconds.
7. A new filter reports nothing. An add sets only its labels' own bits, singly or in a batch, and never panics.

## Other rules
- A capacity counts different labels, so adding one again uses none of it. A capacity of 0 gives a filter of one block.
- A plan is out of reach if its rate is no more than capacity / 2^64, which is how often hashes collide, or if it needs more than 2^47 bytes.
- A saved filter with extra bytes after it is refused as damaged. One whose block count was damaged upward may be reported as truncated.
- `Filter.load` takes memory before it has seen the checksum. Whatever size is promised, it reserves no more than 33 MB, or twice the bytes that have come, and one buffer of 256 KB.
- The saved form doesn't keep the capacity or the target rate.
