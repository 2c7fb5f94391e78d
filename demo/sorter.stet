// A sorter, which keeps in step with the office, and only rules out a parcel when it has caught up.
// A handheld scanner does the same with a half-size copy of the filter, so this serves for both.
// Copy this file along with office.stet.

import bloom { Filter }
import io
import json
import ./office { Feed, Kind, Office }

pub type Sorter {
  pub readonly kind: Kind,
  folder: Path,
  own_labels: Set<Text>,
  filter: Filter?,
  pub readonly is_behind: Bool,
}

// A sorter starts out as behind, since it can't know what it missed while it was off. It can do
// without its saved filter, but not without its own labels.
pub fn Sorter.start(kind: Kind, folder: Path) -> Sorter {
  saved = io.read_text("{folder}/labels") catch io.Error { reason: :missing, .. } { "[]" }
  filter: Filter? = load("{folder}/filter") catch _ { none }
  Sorter { kind, folder, own_labels: json.decode<Set<Text>>(saved), filter, is_behind: true }
}

fn load(path: Path) -> Filter {
  file = io.open(path)
  Filter.load(file.size(), (at, edit buffer) => file.read_at(at, edit buffer))
}

// Saving now and then leaves less to catch up on after a restart.
pub fn Sorter.save_filter(self) {
  if @filter is some(filter) {
    io.save_with("{@folder}/filter", write => filter.save(write))
  }
}

pub fn Sorter.must_ask_register(self, label: Str) -> Bool {
  filter = @filter else return true
  @is_behind or filter.might_contain(label) or @own_labels.has(label)
}

// Its own labels stay out of the filter, which a load replaces. It's behind until the office has
// them.
pub fn Sorter.add_own(edit self, label: Str) {
  @own_labels.add(label)
  @is_behind = true
  io.save("{@folder}/labels", json.encode(@own_labels))
}

// Call this only when the redirection has expired.
pub fn Sorter.expire_own(edit self, label: Str) {
  @own_labels.swap_remove(label)
  io.save("{@folder}/labels", json.encode(@own_labels))
}

pub fn Sorter.receive(edit self, update: [u8]) {
  edit filter = @filter else return
  _ = filter.apply(update) catch e {
    Log.line("an update was refused: {e}")
    @is_behind = true
  }
}

// Call this whenever the sorter is behind. If anything here fails, it still is.
pub fn Sorter.catch_up(edit self, edit office: Office) {
  @is_behind = true

  // It hands in all of its labels each time, since a rebuild may have left some out.
  for label in @own_labels { office.filter.add(label) }
  office.publish()
  @fetch_latest(office.feed(@kind))
  @is_behind = false
}

// Asks for the update that starts at its stamp, and so on. Old updates may lead in a circle, so it
// takes no more than the office has, and then settles for the whole filter.
fn Sorter.fetch_latest(edit self, feed: Feed) {
  latest = feed.last_sent.stamp()
  for _ in 0..=feed.updates.size {
    stamp = @filter?.stamp() else break
    if stamp == latest { return }
    @receive(feed.updates.get(stamp) else break)
  }

  // This stands for a download.
  io.save_with("{@folder}/filter", write => feed.last_sent.save(write))
  @filter = none  // A scanner has no room for two.
  @filter = load("{@folder}/filter")
}

// This stands for the network.
pub fn deliver(edit office: Office, edit sorter: Sorter) {
  for update in office.feed(sorter.kind).outbox.take() { sorter.receive(update) }
}
