// A day at the depot. The office builds a filter from the redirection register and saves it, and
// the sorter loads it, so that it only has to ask the register about a few of its parcels.

import bloom { Filter }

// This stands for the real register, which is slow to ask. It maps a label to its new address.
type Register = Map<Text, Text>

data Tally { parcels: Int = 0, asked: Int = 0, redirected: Int = 0 }

fn label(number: Int) -> Text { "RR{number.zero_pad(9)}GB" }

// Returns the bytes to send to the sorter, or to write with `io.save`.
fn publish(register: Register) -> List<u8> {
  var filter = Filter.new(capacity: register.size, false_alarm_rate: 0.01)
  for redirected, _ in register { filter.add(redirected) }
  filter.to_bytes()
}

fn sort_parcels(belt: [Text], filter: Filter, register: Register) -> Tally {
  var tally = Tally {}
  for parcel in belt {
    tally.parcels += 1
    if not filter.might_contain(parcel) { continue }

    // This may be a false alarm, so the register has the last word.
    tally.asked += 1
    if register.has(parcel) { tally.redirected += 1 }
  }

  tally
}

fn main() {
  var register = Register()
  for n in 0..2000 { register[label(n * 500)] = "{n + 1} New Street" }
  saved = publish(register)
  Console.print("{register.size} redirections were saved in {saved.size} bytes.")

  // If this fails, ask the register about every parcel. An empty filter would miss them all.
  filter = Filter.from_bytes(saved)
  tally = sort_parcels(List.filled_by(100_000, label), filter, register)
  Console.print("Of {tally.parcels} parcels, the register was asked about {tally.asked}.")
  Console.print("{tally.redirected} of those had been redirected.")

  _ = Filter.from_bytes(saved[..saved.size / 2]) catch e {
    Console.print("Half of the file was refused: {e}.")
  }
}
