// An office, which keeps the filter of redirected labels. It also keeps the one that it last sent,
// and sends an update from that to the one it has now. Copy this file along with sorter.stet.

import bloom { Filter }

pub type Kind = sorter | scanner

// What the office sends to all of its sorters, or to all of its scanners.
pub data Feed {
  last_sent: Filter,
  max_update_size: Size? = none,
  updates: Map<u64, List<u8>> = Map(),  // These are kept for catching up, by their start stamps.
  outbox: List<List<u8>> = [],          // These have yet to go out to everyone.
}

fn Feed.publish(edit self, latest: Filter) {
  var update = bloom.make_update(@last_sent, latest)
  if @max_update_size is some(limit) and update.size > limit {
    // This has nothing new. Everyone refuses it, and loads the whole filter.
    update = bloom.make_update(latest, latest)
  }

  @updates[bloom.update_stamps(update).start] = update
  @outbox.push(update)
  @last_sent = latest
}

// Add labels to `filter`, or merge other offices' filters into it, and then publish.
pub data Office { filter: Filter, sorters: Feed, scanners: Feed }

pub fn Office.new(filter: Filter) -> Office {
  // An update has to fit in a scanner beside its copy.
  scanners = Feed { last_sent: filter.half_size_copy(), max_update_size: 1 << 20 }
  Office { filter, sorters: Feed { last_sent: filter }, scanners }
}

pub fn Office.feed(self, kind: Kind) -> edit Feed {
  if kind is :sorter { @sorters } else { @scanners }
}

pub fn Office.publish(edit self) {
  @sorters.publish(@filter)
  @scanners.publish(@filter.half_size_copy())
}

// No update can drop a label, so this sends one with nothing new from the rebuilt filter. Everyone
// refuses that, and catches up.
pub fn Office.rebuild(edit self, rebuilt: Filter) {
  self = Office.new(rebuilt)
  @publish()
}
