# bloom
A blocked Bloom filter, which lets a parcel sorter rule out nearly every label before it asks the slow redirection register. You say how many labels to expect and how many false alarms you can bear, and it chooses its own size. A label's hash picks one block of 64 bytes, the size of a cache line, and all of its bits are set or tested there.

Add it to your project with `stet add PATH_TO_THIS_FOLDER parcels/bloom`, and then:

```stet
import parcels/bloom { Filter, Fingerprint }

fn main() {
  var redirected = Filter.new(capacity: 1_000_000, false_alarm_rate: 0.01)
  redirected.add("RR123456785GB")
  saved = redirected.to_bytes()  // Write these to a file, or send them to the sorter.

  // This fails if the bytes are truncated or damaged.
  filter = Filter.from_bytes(saved)
  if filter.might_contain("RR123456785GB") { Console.print("Ask the register.") }

  // With many labels at hand, a batch is about twice as fast.
  labels = ["RR123456785GB", "RR000000014GB"]
  var answers = List.filled(labels.size, false)
  filter.might_contain_each(labels.map(label => Fingerprint.of(label)), edit answers)
  Console.print("{answers}")  // [true, false]
}
```

demo/main.stet is a longer example. Build it with `stet build demo/main.stet -o tmp/demo`, and run `tmp/demo`.

| Call | What it does |
|-|-|
| `Filter.new(capacity, false_alarm_rate)` | Makes an empty filter. It fails with `:bad_rate` unless the rate is between 0 and 1, and with `:out_of_reach` if no filter could meet it. |
| `bytes_needed(capacity, false_alarm_rate)` | Says how much memory that would take, without taking it. |
| `add(label)` | Adds a label, which is any text or bytes. Labels can't be removed. |
| `might_contain(label)` | Returns false only if the label was never added. |
| `add_each(fingerprints)`, `might_contain_each(fingerprints, edit answers)` | Do the same for a batch. `answers` has to be as long as the batch. |
| `to_bytes()`, `Filter.from_bytes(bytes)` | Save and load. Loading fails with `:not_a_filter`, `:unknown_version`, `:truncated` or `:damaged`. core/saved.stet describes the format. |
| `save(write)`, `Filter.load(size, read_at)` | Save and load the same bytes in pieces, as to and from a file, with no second copy in memory. bench/day.stet shows how. |
| `size_in_bytes()`, `probes` | The size that was chosen, and how many bits each label sets. |
| `current_false_alarm_rate()` | The rate that the bits now set will give, which shows when a filter is overfull. |

The hash and the checksum have no secret. They won't stop someone who crafts labels to cause false alarms, or who edits a saved filter on purpose.

## Size and speed
Some blocks get more labels than others, so the textbook size would give too many false alarms. core/sizing.stet works out the rate from the chance of each load, and adds a margin for an unlucky set of labels.

bench/main.stet adds ten million labels of 13 bytes, and asks about fifty million others:

| Target | Bits a label | Probes | Measured rate |
|-|-|-|-|
| 1% | 9.9 | 6 | 0.997% |
| 0.01% | 22.1 | 12 | 0.0098% |
| 1 in a million | 38.9 | 16 | 62 alarms, where chance gives 50 ± 7 |

bench/day.stet times a depot's day, with labels of 13 to 34 bytes mixed together. It adds ten million, saves and loads the filter, and asks about fifty million, doing half of each singly and half in batches of 250. These times are from one core of a virtual server with AVX-512. They leave out making the labels, and vary by about a third from run to run. With only AVX2, adds take about a third longer.

| Target | The day | An add, singly | In a batch | A query, singly | In a batch | Saving and loading |
|-|-|-|-|-|-|-|
| 1% | 0.65 s | 10 ns | 10 ns | 13 ns | 7 ns | 6 ms |
| 0.01% | 0.85 s | 16 ns | 16 ns | 20 ns | 8 ns | 13 ms |

At 0.01% the filter takes 28 MB. The day peaks at 29 MB with `save` and `load`, and at 59 MB with `to_bytes` and `from_bytes`.

- Single queries in a loop overlap their waits for memory. One that can't, as when its label was only just written, took about 130 ns at 0.01%.
- A single add doesn't wait for memory. A filter of 256 KB or more keeps its last 16 labels in a *backlog* while their blocks are fetched, and queries and saves count those too. Asking about one of them takes about twice as long.
- A filter of over 8 MB reserves at least 33 MB of address space, which gets it huge pages on Linux. It may use up to 2 MB more memory than `bytes_needed` says.

Stet has no way to ask for aligned memory. In the lists that were measured, blocks started on a cache line whenever there were more than a few kilobytes of them. In a smaller filter a block may lie across two.

## What's proved
Adding and checking, with or without a backlog:
- A label that was added is reported as possibly present, singly or in a batch, whatever is added after it, and even past the capacity.
- A new filter has no bit set, and reports no label. An add sets its labels' own bits and no others, and each label's bits are in one block.
- A batch of adds leaves the same bits as single adds would, and a batch of queries gives the same answers as single ones.
- Adding and checking allocate nothing. They never panic, provided that `answers` is as long as the batch, which is checked on every call.
- No rate, and no capacity from 0 to 2^56, makes `Filter.new` or `bytes_needed` panic, unless memory runs out. A new filter has the size that `bytes_needed` gives.
- The fast code gives every label the hash that core/plain_hash.stet defines.

Saving and loading:
- `save` writes the bytes that `to_bytes` returns, in order and with none left out. It fails just if a write does, and then writes no more.
- Those bytes always load, with `from_bytes` or `Filter.load`, and give the same answer for every label.
- Two filters with one saved form, such as one that was saved and one that was loaded, have the same bits. They give the same answers and are saved as the same bytes, and still do after the same adds.
- `from_bytes` and `Filter.load` accept exactly the inputs that have a possible header, the size that it gives and a matching CRC-64. So they refuse a saved filter that has lost any of its end, has anything after it, or has any one byte changed. `Filter.load` also fails if a read comes up short.
- Unless memory runs out, none of the four calls has a panic of its own, whatever the input is, and whatever `write` and `read_at` return.

proved.stet has the rules that span several calls. The proofs stop here:
- **Your `write` and `read_at`.** The bytes are followed as far as `write`, and not to the disk. What `Filter.load` accepts is proved for bytes in memory, and for a file that can be read and doesn't change meanwhile. Another `read_at` has to give the bytes at the offset that it's asked for.
- **Which bits are a label's own.** The claims ask the code's `Table.index_of` and `block.position`, so they'd hold for a poor choice too.
- **Memory and time.** The proofs suppose that neither runs out. A plan or an input that's larger than memory stops the program, so check `bytes_needed` or the input's size if it comes from outside.
- **Stet itself.** The proofs rely on the claims of its library, such as its CRC. That nothing is allocated is checked in this package's own native build, and not again in your program.

## What's only tested
- **The false alarm rate.** A hash that spread labels badly, or a filter that was too small, would meet the proofs. The sizing is compared with a separate calculation, and the rate is measured at full size. It's a matter of chance, so about one small filter in a hundred may end up over its target. Among thousands of filters of up to 10,000 labels, the worst was 1.7 times over at 0.01%, 6 times at one in a million, and 26 times at one in a billion. `current_false_alarm_rate()`, which is also only tested, shows when one is.
- **Which plans are refused.** A `Filter.new` that refused every plan would meet the proofs.
- **Which reason a load gives for a refusal,** such as `:truncated` or `:damaged`. `Filter.load` is compared with `from_bytes` on cut and damaged input, which also checks that it asks for offsets in order.
- **That a load takes memory for the bytes that come,** and not for a size that was only promised.
- **That damage to several bytes changes the checksum.** The tests wipe and swap blocks. Random damage gets past a CRC-64 about once in 10^19 times.
- **That the hash, a label's bits and the format stay the same,** so that a later build can load today's files. They're compared with bytes that a separate program wrote.
- **The speed,** by test/full_size.sh, which runs bench/main.stet. test/day.sh runs the day, and checks how many labels it reports, both in memory and through a real file. The figures for memory were measured by hand.
