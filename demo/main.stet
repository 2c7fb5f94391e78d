// Takes the office and a sorter through a lost update, a restart and a rebuild. Run it with
// `stet run demo/main.stet`.

import bloom { Filter }
import io
import ./office { Office }
import ./sorter { Sorter, deliver }

fn filter_of(labels: [Str]) -> Filter {
  var filter = Filter.new(capacity: 1_000_000, false_alarm_rate: 0.01)
  for label in labels { filter.add(label) }
  filter
}

fn main() {
  io.with_temp_folder(folder => {
    var office = Office.new(filter_of(["RR000000001GB"]))
    var sorter = Sorter.start(:sorter, folder)
    sorter.catch_up(edit office)

    office.filter.add("RR000000002GB")
    office.publish()
    office.sorters.outbox.clear()  // This update never arrives, so the next is out of step.
    office.filter.add("RR000000003GB")
    office.publish()
    deliver(edit office, edit sorter)
    Console.print("{sorter.must_ask_register("RR999999999GB")}")  // true

    // It adds a label of its own, and restarts before it has caught up.
    sorter.add_own("RR000000004GB")
    sorter.save_filter()
    sorter = Sorter.start(:sorter, folder)
    Console.print("{sorter.must_ask_register("RR999999999GB")}")  // true
    sorter.catch_up(edit office)
    Console.print("{sorter.must_ask_register("RR999999999GB")}")  // false
    Console.print("{sorter.must_ask_register("RR000000002GB")}")  // true

    // The first redirection expires.
    office.rebuild(filter_of(["RR000000002GB", "RR000000003GB"]))
    deliver(edit office, edit sorter)
    if sorter.is_behind { sorter.catch_up(edit office) }
    Console.print("{sorter.must_ask_register("RR000000001GB")}")     // false
    Console.print("{office.filter.might_contain("RR000000004GB")}")  // true
  })
}
