# bloom
A blocked Bloom filter, which lets a parcel sorter rule out nearly every label before it asks the slow redirection register. You say how many labels to expect and how many false alarms you can bear, and it chooses its own size. A label's hash picks one block of 64 bytes, the size of a cache line, and all of its bits are set or tested there.

Add it to your project with `stet add PATH_TO_THIS_FOLDER parcels/bloom`, and then:

```stet
import parcels/bloom { Filter, Fingerprint }

fn main() {
  var redirected = Filter.new(capacity: 1_000_000, false_alarm_rate: 0.01)
  redirected.add("RR123456785GB")
  saved = redirected.to_bytes()  // Write these to a file, or send them to the sorter.

  // This fails if the bytes are truncated or damaged.
  filter = Filter.from_bytes(saved)
  if filter.might_contain("RR123456785GB") { Console.print("Ask.") }  // Ask.

  // With many labels at hand, a batch is about twice as fast.
  labels = ["RR123456785GB", "RR000000014GB"]
  var answers = List.filled(labels.size, false)
  filter.might_contain_each(labels.map(label => Fingerprint.of(label)), edit answers)
  Console.print("{answers}")  // [true, false]
}
```

A filter that was saved earlier may be out of date, so a real sorter has to catch up before it trusts one, as in "Keeping sorters and scanners in step" below.

| Call | What it does |
|-|-|
| `Filter.new(capacity, false_alarm_rate)` | Makes an empty filter. It fails with `:bad_rate` unless the rate is between 0 and 1, and with `:out_of_reach` if no filter could meet it. |
| `bytes_needed(capacity, false_alarm_rate)` | Says how much memory that would take, without taking it. |
| `add(label)` | Adds a label, which is any text or bytes. Labels can't be removed. |
| `might_contain(label)` | Returns false only if the label was never added. |
| `add_each(fingerprints)`, `might_contain_each(fingerprints, edit answers)` | Do the same for a batch. `answers` has to be as long as the batch. |
| `to_bytes()`, `Filter.from_bytes(bytes)` | Save and load. Loading fails with `:not_a_filter`, `:unknown_version`, `:truncated` or `:damaged`. core/saved.stet describes the format. |
| `save(write)`, `Filter.load(size, read_at)` | Save and load the same bytes in pieces, as to and from a file, with no second copy in memory. bench/day.stet shows how. |
| `merge(other)` | Adds all of another filter's labels. It fails with `:mismatched` unless the two *match*: they have the same size and the same number of probes, whatever was planned. |
| `stamp()` | A 64-bit number for the filter's contents, which is the same on every machine. It's the saved form's checksum, and reads the whole filter. |
| `make_update(earlier, later)` | Returns the bytes that turn one filter into the other. It fails with `:mismatched`, or else with `:loses_labels` if the earlier has a bit that the later lacks. core/update.stet describes the format. |
| `update_stamps(update)` | Returns an update's `start` and `end`, which are those two filters' stamps. It fails with `:not_an_update`, `:unknown_version`, `:truncated` or `:damaged`. |
| `apply(update)` | Changes the filter in place. It first checks the bytes, as `update_stamps` does. Then it returns `:already_current` if the filter's stamp is the end, or `:applied` if it's the start, and otherwise fails with `:out_of_step`. |
| `half_size_copy()` | Returns a filter that reports all of this one's labels, with the same probes and half as many blocks, rounded up. It fails with `:too_small` if there's only one block. |
| `size_in_bytes()`, `probes` | The size that was chosen, and how many bits each label sets. |
| `current_false_alarm_rate()` | The rate that the bits now set will give, which shows when a filter is overfull. |

## Limits
- **Labels and bytes have to come from people you trust.** The hash and the checksum have no secret. They won't stop someone who crafts labels to cause false alarms, or to make two filters' stamps agree, or who edits a saved filter or an update on purpose. A checksum can also miss accidental damage to several bytes.
- **You have to check that a plan fits in memory,** with `bytes_needed`. One that doesn't fit stops the program.
- **A read that comes up short means truncated.** `Filter.load` doesn't ask again, so a `read_at` that reads from a socket has to fill each piece itself.
- **A small filter may be over its target.** Its size has a margin for bad luck, but one or two in a hundred still end up over. Among three million filters of up to 600 labels, the worst gave 5.3 times its target at 0.01%, 37 times at one in a million, and about 140 times at one in a billion. Those are no bound, so check `current_false_alarm_rate()`.

The next two sections give the limits for scanners, and for halving an odd number of blocks.

## Keeping sorters and scanners in step
An office keeps a copy of the filter that it last sent, and sends an update from that to the one it has now. Other offices' filters can be merged into its own first. A handheld scanner does just as a sorter does, with a half-size copy of the filter, so one `Sorter` serves for both.

Copy demo/office.stet and demo/sorter.stet, and change their `import bloom` to `import parcels/bloom`. `stet run demo/main.stet` takes them through a lost update, a restart and a rebuild.

**After it starts, and after any refusal, a sorter or scanner has to ask the register about every parcel until it has caught up.** Its filter may lack redirections. It has caught up when its stamp is the office's latest. An answer of `:applied` or `:already_current` doesn't show that, since the update may have been an old one.

- **A sorter keeps its own labels itself,** on its disk, until they expire. It hands them to the office as labels, whenever it catches up. A scanner has no other way, since its filter can't be merged into the office's.
- **Catching up always ends,** whatever updates the office kept. If they don't lead to the latest stamp, or are refused, the sorter loads the whole filter.
- **A rebuild** without expired redirections can't be sent as an update, so every sorter loads the whole filter.
- **A scanner drops its filter before it loads another,** and asks about every parcel until a load succeeds.
- A sorter only learns that it missed an update when another arrives. So in a quiet spell the office can publish one with nothing new, which takes 48 bytes.

## A half-size copy for a scanner
A half-size copy is an ordinary filter, with the same saved form. It takes more labels, merges, has a stamp, and can be halved again. It gives more false alarms than the original, and has no planned capacity or target of its own, so its `current_false_alarm_rate()` tells the office whether it's good enough to send.

**To keep the scanners current, the office makes updates between its half-size copies.** An update between the full-size filters is out of step for a scanner.

```stet
import parcels/bloom { Filter }

fn main() {
  var office = Filter.new(capacity: 10_000_000, false_alarm_rate: 0.0001)
  office.add("RR000000001GB")

  half = office.half_size_copy()
  if half.current_false_alarm_rate() > 0.01 { Console.print("It's too full to send.") }
  Console.print("{half.size_in_bytes()}")  // 13788736
  Console.print("{half.might_contain("RR000000001GB")}")  // true
}
```

Within an enforced 16 MB, a scanner can load that copy with `Filter.load`, and apply an update of a thousand labels. `from_bytes` needs room for the saved bytes too. An update has to fit beside the filter, so the demo's office has its scanners load the whole copy in place of one of over 1 MB. A scanner's own labels have to fit as well.

**A filter with an odd number of blocks gives a fuller copy, and isn't refused.** A block is 64 bytes. About half of all plans are odd, including the one for ten million labels at 1%. With an even number, each block of the copy has the bits of two neighbours. With an odd number that would miss labels, so it has those of the block before them too. These filters are planned for about ten million labels at 0.01%, and hold four million:

| Blocks | The copy's false alarm rate | Halved again |
|-|-|-|
| 430,898, as above | 0.002% | 2.8% |
| 430,899 | 0.04% | 1.0% |

The spare bits go along in a merge. They also mean that adding a label to such a copy may set fewer bits than adding it to the original and halving that. So the office adds labels to the original, and halves it again for each update, as above.

## Size and speed
Some blocks get more labels than others, so the textbook size would give too many false alarms. core/sizing.stet works out the rate from the chance of each load, and adds a margin for an unlucky set of labels.

bench/main.stet adds ten million labels of 13 bytes, and asks about fifty million others:

| Target | Bits a label | Probes | Measured rate |
|-|-|-|-|
| 1% | 9.9 | 6 | 0.997% |
| 0.01% | 22.1 | 12 | 0.0098% |
| 1 in a million | 38.9 | 16 | 62 alarms, where chance gives 50 ± 7 |

bench/day.stet times a depot's day, with labels of 13 to 34 bytes mixed together. It adds ten million, saves and loads the filter, and asks about fifty million, doing half of each singly and half in batches of 250. These times are from one core of a virtual server with AVX-512. They leave out making the labels, and vary by about a third from run to run. With only AVX2, adds take about a third longer.

| Target | The day | An add, singly | In a batch | A query, singly | In a batch | Saving and loading |
|-|-|-|-|-|-|-|
| 1% | 0.65 s | 10 ns | 10 ns | 13 ns | 7 ns | 6 ms |
| 0.01% | 0.85 s | 16 ns | 16 ns | 20 ns | 8 ns | 13 ms |

At 0.01% the filter takes 28 MB. The day peaks at 29 MB with `save` and `load`, and at 59 MB with `to_bytes` and `from_bytes`.

- Single queries in a loop overlap their waits for memory. One that can't, as when its label was only just written, took about 130 ns at 0.01%.
- A single add doesn't wait for memory. A filter of 256 KB or more keeps its last 16 labels in a *backlog* while their blocks are fetched, and queries and saves count those too. Asking about one of them is slower, and has taken up to 220 ns.
- Making a filter of up to 16 MB, or loading it in pieces, takes at most 1 MB more than its size, reserved memory included. In this page's limits on memory, 1 MB is 1,048,576 bytes. Such a filter may not get huge pages, and at 1% its queries then take nearly a tenth longer than the table says.
- A filter of over 16 MB reserves at least 33 MB of address space, which gets it huge pages on Linux. It may use up to 2 MB more memory than `bytes_needed` says.

An update takes 48 bytes, and 16 for every seven new bits in a block, rounded up. That's at most 16 for each label if the filter has up to seven probes, as it does at 1%. Between such a filter's half-size copies, it's at most 32 for each label that was added to the original, however often it was halved, and still 16 if no halving was of an odd number of blocks. If the filter's blocks would be shorter, it holds those instead, so it's never more than 24 bytes longer than the saved filter.

Beside the two filters, making an update takes at most twice its size plus 1 MB, reserved memory included. bench/updates.stet times a filter for ten million labels at 1%:

| A stamp | A merge | Making an update of 1,000 labels | Applying it | Making one of 9 million | Applying it |
|-|-|-|-|-|-|
| 1 ms | 2 ms | 8 ms | 2 ms | 50 ms | 4 ms |

Halving the 28 MB filter takes 5 ms.

Stet has no way to ask for aligned memory. In the lists that were measured, blocks started on a cache line whenever there were more than a few kilobytes of them. In a smaller filter a block may lie across two.

## What's proved
These rules count a label from the moment that it's added. They all suppose that memory doesn't run out.

Adding and checking:
- A label that was added is reported as possibly present, singly or in a batch, whatever is added after it, and even past the capacity.
- A new filter has no bit set, and reports no label. An add sets its labels' own bits and no others, and each label's bits are in one block.
- A batch of adds leaves the same bits as single adds would, and a batch of queries gives the same answers as single ones.
- Adding and checking allocate nothing. They never panic, provided that `answers` is as long as the batch, which is checked on every call.
- No rate, and no capacity from 0 to 2^56, makes `Filter.new` or `bytes_needed` panic. A new filter has the size that `bytes_needed` gives.
- The fast code gives every label the hash that core/plain_hash.stet defines.

Saving and loading:
- `save` writes the bytes that `to_bytes` returns, in order and with none left out. It fails just if a write does, and then writes no more.
- Those bytes always load, with `from_bytes` or `Filter.load`, and give the same answer for every label.
- Two filters that save as the same bytes, such as a filter and its loaded copy, give the same answers. After the same adds, their answers and their bytes still agree.
- `from_bytes` and `Filter.load` accept exactly the inputs that have a valid header, the size that it states and a matching CRC-64. So they refuse a saved filter that has lost any of its end, has anything after it, or has any one byte changed. `Filter.load` also fails if a read comes up short.
- Saving and loading have no panic of their own, whatever the input is, and whatever `write` and `read_at` return.

Merging and updating:
- A merge succeeds just if the filters match. The receiver then has the bits that either had and no others, and reports every label that either did. If both were built by adding labels to the same starting filter, such as an empty one, the receiver saves as if it had been given all of those labels.
- A stamp is the CRC-64 that ends the saved form, so filters that save as the same bytes have the same stamp.
- `make_update` fails as mismatched just if the filters don't match, and otherwise fails just if the earlier has a bit that the later lacks. So it always succeeds from a copy that was kept before some adds. The update carries both stamps, and is at most 24 bytes longer than the saved filter.
- A sorter that holds the earlier filter accepts the update. If the two stamps differ, it's then saved as the later filter's bytes. If they agree, it answers `:already_current` and stays as it was, even if the later filter has labels that it lacks.
- `apply` first refuses bytes that aren't a whole, valid update. Then it answers `:already_current` if the filter has the update's end stamp, or else `:applied` if it has the start stamp and the size that the update states. Any other filter is out of step.
- `apply` and `update_stamps` refuse an update that has lost any of its end, has anything after it, or has any one byte changed, and never as out of step.
- A refused merge or update changes nothing. Whatever bytes it's given, `apply` never clears a bit, or loses a label that the filter had. But an update that was edited on purpose can leave out new labels, and still be answered with `:applied`.
- `merge`, `stamp`, `make_update`, `update_stamps` and `apply` never panic. `merge`, `stamp` and `apply` allocate nothing, so they make no second copy.

Halving:
- `half_size_copy` fails just if the filter has one block, and never panics. It can't change the original, which the compiler only lets it read.
- The copy reports every label that the original does, whether the number of blocks is even or odd, and however often it's halved again.
- It has the same probes and half as many blocks, rounded up. Each has just the bits of a pair of the original's blocks, and of the block before that pair if the original has an odd number.
- Filters that save as the same bytes give copies that save as the same bytes.
- If an update can be made from one filter to another, and they can be halved, one can be made between their copies.

proved.stet has the rules that span several calls. The proofs stop here:
- **Your `write` and `read_at`.** The bytes are followed as far as `write`, and not to the disk. What `Filter.load` accepts is proved for bytes in memory, and for a file that can be read and doesn't change meanwhile. Another `read_at` has to give the bytes at the offset that it's asked for.
- **Which bits are a label's own.** The claims take the code's word for that, in `Table.index_of` and `block.position`, so they'd hold even if the bits were chosen badly.
- **Memory and time.** The proofs suppose that neither runs out. A plan or an input that's larger than memory stops the program, so check `bytes_needed` or the input's size if it comes from outside.
- **Stet itself.** The proofs rely on the claims of its library, such as its CRC. That nothing is allocated is checked in this package's own native build, and not again in your program.

## What's only tested
- **The false alarm rate.** A hash that spread labels badly, or a filter that was too small, would meet the proofs. The sizing is compared with a separate calculation, and the rate is measured at full size. It's a matter of chance, so a small filter may end up over its target (see Limits). `current_false_alarm_rate()`, which is also only tested, shows when one is.
- **Which plans are refused.** A `Filter.new` that refused every plan would meet the proofs.
- **Which reason is given for refusing a saved filter, or an update's bytes,** such as `:truncated` or `:damaged`. `Filter.load` is compared with `from_bytes` on cut and damaged input, which also checks that it asks for offsets in order.
- **That a load takes memory for the bytes that come,** and not for a size that was only promised.
- **That damage to several bytes changes the checksum.** The tests wipe and swap blocks. Random damage gets past a CRC-64 about once in 10^19 times.
- **That different filters have different stamps.** Two may share one by that same chance, or because someone chose the labels to make them.
- **That an update takes at most 16 bytes for each label, or 32 between half-size copies.** That's checked on generated filters, after every halving. test/full_size.sh checks it at full size, along with the times for stamps, merges, updates and halving.
- **The limits on memory** for making or loading a filter of up to 16 MB, for a scanner, and for making an update. tests/full_size/memory.stet runs those at full size under `tasks.Limits`, which counts what's reserved.
- **This page's examples,** which test/readme.sh runs as they're written. demo/sorter.tests takes the sorter and the scanner through generated runs of lost updates, rebuilds and power cuts, and checks that they keep their own labels, finish catching up, and rule out nothing while they're behind.
- **That the copy of a filter with an even number of blocks is saved as if its labels had been added at that size.**
- **That the hash, a label's bits and both formats stay the same,** so that a later build can read today's files and updates. They're compared with bytes that a separate program wrote.
- **The speed,** by test/full_size.sh, which runs bench/main.stet. It also runs the day, and checks how many labels it reports, both in memory and through a real file. The day's figures for memory were measured by hand.
