# bloom
This is a blocked Bloom filter, which lets a parcel sorter rule out nearly every label before it asks the slow redirection register. It never misses a label that was added, but it gives false alarms for a few others. You say how many labels to expect and how many false alarms you can bear, and it chooses its own size. Each label sets a few bits, its *probes*, in one *block* of 64 bytes, the size of a cache line.

## Using it
Add it to your project with `stet add PATH_TO_THIS_FOLDER parcels/bloom`, and then run this:

```stet
import parcels/bloom { Filter, Fingerprint }

fn main() {
  var redirected = Filter.new(capacity: 1_000_000, false_alarm_rate: 0.01)
  redirected.add("RR123456785GB")
  saved = redirected.to_bytes()  // Write these to a file, or send them to the sorter.

  // This fails if the bytes are truncated or damaged.
  filter = Filter.from_bytes(saved)
  if filter.might_contain("RR123456785GB") { Console.print("Ask.") }  // Ask.

  // With many labels at hand, asking in a batch is about twice as fast.
  labels = ["RR123456785GB", "RR000000014GB"]
  var answers = List.filled(labels.size, false)
  filter.might_contain_each(labels.map(label => Fingerprint.of(label)), edit answers)
  Console.print("{answers}")  // [true, false]
}
```

| Call | What it does |
|-|-|
| `Filter.new(capacity, false_alarm_rate)` | Makes an empty filter. It fails with `:bad_rate` unless the rate is between 0 and 1, or with `:out_of_reach` if no filter could meet it. |
| `bytes_needed(capacity, false_alarm_rate)` | Gives that filter's size, without making it. |
| `add(label)`, `might_contain(label)` | Add and check a label, which is any text or bytes. |
| `add_each(fingerprints)`, `might_contain_each(fingerprints, edit answers)` | Do the same for a batch. |
| `size_in_bytes()`, `probes`, `current_false_alarm_rate()` | Describe the filter as it is now. |
| `to_bytes()`, `Filter.from_bytes(bytes)` | Save and load. Loading fails with `:not_a_filter`, `:unknown_version`, `:truncated` or `:damaged`. |
| `save(write)`, `Filter.load(size, read_at)` | Do the same in pieces, with no second copy in memory. |
| `merge(other)` | Adds another filter's labels. It fails with `:mismatched` unless the two have the same size and probes, whatever was planned. |
| `stamp()` | Reads the whole filter, and returns a 64-bit number for its contents, which is the same on every machine. |
| `make_update(earlier, later)` | Returns the bytes that turn one filter into the other. It fails with `:mismatched`, or else with `:loses_labels` if the earlier has a bit that the later lacks. |
| `update_stamps(update)` | Returns those filters' stamps, as `start` and `end`. It fails with `:not_an_update`, `:unknown_version`, `:truncated` or `:damaged`. |
| `apply(update)` | Checks the bytes in the same way. Then it returns `:already_current` if the filter has the end stamp, or `:applied` if it has the start stamp and the stated size. Otherwise it fails with `:out_of_step`. |
| `half_size_copy()` | Returns an ordinary filter with the same labels and probes, and half the blocks, rounded up. It fails with `:too_small` if there's only one. |

core/saved.stet and core/update.stet describe the two formats.

## Keeping sorters and scanners in step
A saved filter goes out of date, so an office sends updates to its sorters. **Copy demo/office.stet and demo/sorter.stet,** and change their `import bloom` to `import parcels/bloom`. `stet run demo/main.stet` shows them at work. A handheld scanner is a sorter with a half-size copy of the filter. They follow these rules:

- **After a start, a refusal or adding a label of its own, a sorter asks the register about every parcel until it has caught up.** It has caught up when its stamp is the office's latest. An answer of `:applied` or `:already_current` doesn't show that, since the update may be old.
- A sorter keeps its own labels on its disk until they expire. It hands them to the office as labels whenever it catches up.
- Catching up always ends. If the office's kept updates are refused, or don't lead to the latest stamp, the sorter loads the whole filter.
- A sorter only learns that it missed an update when another arrives, so in a quiet spell the office can send one with nothing new.
- For scanners, the office adds labels to the original, halves it afresh, and makes updates between those copies. A full-size update is out of step for a scanner.
- A scanner loads the whole copy in place of an update of over 1 MiB. It drops its filter before any load, and asks about every parcel until one succeeds.

## Limits
On this page, 1 MiB is 1,048,576 bytes and 1 KiB is 1,024.

- **Labels and bytes have to come from people you trust.** The hash and the checksum have no secret. Someone can craft labels that cause false alarms or make stamps agree, or edit a saved filter. An edited update can leave out new labels and still be `:applied`.
- **Two different filters may share a stamp,** and damage to several bytes may get past the checksum. By chance, each happens about once in 10^19 times. An update between such filters is answered with `:already_current`, so the sorter misses its labels.
- **Labels can't be removed.** To drop expired ones, the office rebuilds its filter, and every sorter loads it whole.
- **A short read means truncated.** `Filter.load` doesn't ask again, so a `read_at` on a socket has to fill each piece itself.

### False alarms
Up to the capacity, the rate stays near or below the target. Check `current_false_alarm_rate()` in these cases:
- A filter still takes labels past its capacity, and its rate then rises above the target.
- One or two small filters in a hundred end up over their target. Among three million of up to 600 labels, the worst gave 5.3 times its target at 0.01%, 37 times at one in a million, and about 140 times at one in a billion. Those are no bound.
- A half-size copy gives more false alarms, and has no capacity or target of its own.
- Halving an odd number of blocks isn't refused, but sets spare bits, which go along in a merge. About half of all plans are odd, including ten million labels at 1%. With four million labels and 12 probes, the copy of 430,898 blocks gives 0.002%, and that of 430,899 gives 0.04%. Halved again, they give 2.8% and 1.0%.

### Memory
These limits count memory that's only reserved, too.
- A plan or an input that doesn't fit in memory stops the program, so check `bytes_needed` or the input's size first.
- Making a filter of up to 16 MiB, or loading it in pieces, takes at most 1 MiB more than its size. `from_bytes` needs room for the saved bytes too.
- A larger filter reserves at least 33 MiB, and may use up to 2 MiB more than its size. That gets it huge pages on Linux, which a smaller one may not get.
- Making an update takes at most twice its size plus 1 MiB, beside the two filters.
- Within an enforced 16 MiB, a scanner can load its copy in pieces and apply an update of a thousand labels. That's for ten million labels at 0.01%, whose copy has 13,788,736 bytes. Its own labels have to fit as well.

### An update's size
- An update takes 48 bytes, and 16 for every seven new bits in a block, rounded up. It's never more than 24 bytes longer than the saved filter.
- With up to seven probes, as at 1%, that's at most 16 bytes for each label added. Between half-size copies, it's 32 for each label added to the original if any halving was of an odd number of blocks, and otherwise still 16.

### Time
- Ten million labels and fifty million queries take seconds.
- For ten million labels at 1%, a stamp, a merge, and making or applying an update of a thousand labels each take under a tenth of a second. So does halving the filter for ten million at 0.01%.
- A filter of 256 KiB or more keeps its last 16 single adds in a *backlog* while their blocks are fetched. Asking about one of those has taken up to 220 ns. A query that can't overlap its wait for memory with others took about 130 ns.
- Stet can't ask for aligned memory, so in a filter of a few KiB a block may lie across two cache lines.

## Measured speed
bench/day.stet adds ten million labels, saves and loads the filter, and asks about fifty million, half singly and half in batches. These are the medians of seven runs on one core of a shared virtual server with AVX-512, where one run may take twice as long as another. They leave out making the labels.

| Target | The day | An add, singly | In a batch | A query, singly | In a batch | Saving and loading |
|-|-|-|-|-|-|-|
| 1% | 1.1 s | 17 ns | 16 ns | 26 ns | 9 ns | 11 ms |
| 0.01% | 1.4 s | 23 ns | 24 ns | 32 ns | 12 ns | 18 ms |

The day peaks at 29 MiB with `save` and `load`, and at 55 MiB with `to_bytes` and `from_bytes`. The two filters take 9.9 and 22.1 bits a label, and bench/main.stet measures their rates as 0.997% and 0.0098%. bench/updates.stet and bench/halving.stet time the other calls.

## What's proved
These rules count a label from the moment that it's added. proved.stet has those that span several calls.

Adding and checking:
- A label that was added is reported, whatever is added after it, and even past the capacity.
- A new filter has no bit set, reports no label, and has the size that `bytes_needed` gives.
- An add sets its label's own bits, all in one block, and no others. A batch gives the same bits and answers as single calls.
- The fast code gives every label the hash that core/plain_hash.stet defines.

Saving and loading:
- `save` writes all the bytes of `to_bytes`, in order. It fails just if a write does, and then writes no more.
- Those bytes always load, either way, and give the same answer for every label.
- Loading accepts exactly the inputs that have a valid header, the size that it states and a matching CRC-64. So it refuses one that's cut short, lengthened or changed in any one byte, and fails on a short read.
- Filters that save as the same bytes have the same stamp, which is that CRC, and the same half-size copies. Their answers and bytes still agree after the same adds.

Merging, updating and halving:
- `merge`, `make_update`, `apply` and `half_size_copy` succeed just when the table of calls says. A refusal changes nothing.
- A merge leaves just the bits that either filter had, so it loses no label. If both grew from one filter by adds, the receiver saves as if it had been given all of their labels.
- An update can always be made from a copy that was kept before some adds. It carries both stamps, and keeps to its limit against the saved filter's size.
- A sorter that holds the earlier filter accepts the update. It then saves as the later filter's bytes, unless their stamps agree, when it stays as it was.
- An update that's cut short, lengthened or changed in any one byte is refused, and never as out of step. Whatever bytes it's given, `apply` never clears a bit or loses a label.
- A half-size copy reports every label that the original does, however often it's halved, and the original can't change. Its block n has just the bits of the original's blocks 2n and 2n + 1, and of 2n - 1 if the original has an odd number.
- If an update can be made between two filters, one can be made between their half-size copies.

Panics and allocation:
- Planning, adding, checking, merging, stamping, updating and halving never panic, provided that `answers` is as long as its batch. That length is checked on every call.
- Saving and loading have no panic of their own, whatever the input is, and whatever `write` and `read_at` return.
- Adding, checking, `merge`, `stamp` and `apply` allocate nothing. That's checked in this package's native build, and not again in yours.

The proofs suppose that memory and time don't run out, and rely on the claims of Stet's library, such as its CRC. They take the code's word for which bits are a label's own. They follow bytes as far as your `write`, and not to the disk. What `Filter.load` accepts is proved for bytes in memory, and for a readable file that doesn't change meanwhile. Another `read_at` has to give the bytes at the offset that it's asked for.

## What's only tested
- The false alarm rate is measured at full size, `current_false_alarm_rate()` is compared with a count, and the sizing with a separate calculation. A poor hash would meet the proofs.
- Only tests show which plans are refused, which reason is given for bad bytes, and that `Filter.load` asks for offsets in order.
- The limits on memory, on time and on an update's bytes for each label are checked at full size. Tests also show that a load takes memory for the bytes that come, and not for a size that was only promised.
- Samples show that different filters have different stamps, and that wiped or swapped blocks are refused.
- The copy of a filter with an even number of blocks saves as if its labels had been added at that size.
- The hash, a label's bits and both formats are compared with bytes that a separate program wrote, so that later builds can read today's files.
- The demo's sorter and scanner go through generated runs of lost updates, rebuilds and power cuts. They keep their own labels, finish catching up, and rule out nothing while they're behind.

`stet test --scripts` runs all of these, including the programs in tests/full_size/ and this page's example as it's written.
