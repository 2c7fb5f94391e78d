// The terms that a filter's claims use, and lemmas about them. None of this is compiled.

part of bloom

// Whether the filter reports a label as possibly present.
pub spec fn Filter.reports(self, label: Fingerprint) -> Bool { @bits.holds(label.hashed) }

// Whether no bit is set.
pub spec fn Filter.is_empty(self) -> Bool { @bits.is_empty() }

// Whether the filter has the size and the bits that `before` has, and these labels' own bits, and
// no others. A bit counts as soon as its label is added, even if that's still in the backlog.
pub spec fn Filter.is_with(self, before: Filter, labels: [Fingerprint]) -> Bool {
  @bits.has_shape_of(before.bits) and every index in 0..@bits.block_count() {
    every at: u32 {
      @bits.is_set(index, at)
        == (before.bits.is_set(index, at)
          or any label in labels { before.bits.picks(label.hashed, index, at) })
    }
  }
}

// Whether the filters have the same size and the same bits, backlog or not. No call can tell two
// such filters apart: see `alike_if_same`, and `stay_the_same` in proved.stet.
pub spec fn Filter.is_same_as(self, other: Filter) -> Bool { @bits.is_same_as(other.bits) }

pub spec fn Filter.is_saved_as(self, input: [u8]) -> Bool { saved.stores(input, @bits) }

// Whether the filters have the same size and the same number of probes.
pub spec fn Filter.matches(self, other: Filter) -> Bool {
  @size_in_bytes() == other.size_in_bytes() and @probes == other.probes
}

// Whether the filter matches both of these, and has the bits that either has, and no others.
pub spec fn Filter.is_union_of(self, first: Filter, second: Filter) -> Bool {
  @bits.is_union_of(first.bits, second.bits)
}

// Whether the filter has every bit that the other has.
pub spec fn Filter.has_all_of(self, other: Filter) -> Bool { @bits.has_all_of(other.bits) }

// Whether the filter has the size and the bits that `before` has, and the update's bits, and no
// others.
pub spec fn Filter.is_updated(self, before: Filter, input: [u8]) -> Bool {
  update.turns(input, before.bits, @bits)
}

// Whether the filter has the other's probes and half of its blocks, rounded up. Its block n has the
// bits of the other's blocks 2n and 2n + 1, and of 2n - 1 if those are odd in number, and no
// others.
pub spec fn Filter.is_half_of(self, whole: Filter) -> Bool { @bits.is_half_of(whole.bits) }

// Two filters that have the same saved form are the same.
pub proof fn same_if_saved_alike(first: Filter, second: Filter, input: [u8]) {
  require first.is_saved_as(input), second.is_saved_as(input)
  claim first.is_same_as(second)
  claim every label: Fingerprint { first.reports(label) == second.reports(label) }

  saved.is_unambiguous(input, first.bits, second.bits)
}

// Two filters that are the same report the same labels, describe themselves alike, and are saved as
// the same bytes.
pub proof fn alike_if_same(first: Filter, second: Filter) {
  require first.is_same_as(second)
  claim every label: Fingerprint { first.reports(label) == second.reports(label) }
  claim first.probes == second.probes and first.size_in_bytes() == second.size_in_bytes()
  claim identical(first.current_false_alarm_rate(), second.current_false_alarm_rate())
  claim first.to_bytes() == second.to_bytes()
  claim first.stamp() == second.stamp()

  table.same_blocks(first.bits, second.bits)
  saved.is_unique(first.to_bytes(), second.to_bytes(), first.bits, second.bits)
}
