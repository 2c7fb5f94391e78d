// Runs the calls that have a promise about memory at full size, under limits that count what they
// reserve. It exits with 1 if one is stopped, or an answer is wrong.

import bloom { Filter }
import io
import tasks
import ./checks { add_singly, check }

const megabyte = 1 << 20

fn load(path: Path) -> Filter {
  file = io.open(path)
  Filter.load(file.size(), (at, edit buffer) => file.read_at(at, edit buffer))
}

fn check_scanner(folder: Path) {
  var office = Filter.new(10_000_000, 0.0001)
  add_singly(edit office, 1, 4_000_000)
  half = office.half_size_copy()
  io.save_with("{folder}/copy", durable: false, write => half.save(write))
  add_singly(edit office, 4_000_001, 4_001_000)
  io.save("{folder}/update", bloom.make_update(half, office.half_size_copy()), durable: false)

  tasks.isolated(limits: tasks.Limits { memory: 16 * megabyte }, () => {
    var scanner = load("{folder}/copy")
    check(scanner.stamp() == 17122050813612047386, "the loaded copy has another stamp")

    update = io.read("{folder}/update")
    check(update.size == 25_232, "the update has another size")
    _ = scanner.apply(update)
    check(scanner.stamp() == 16993704177288153475, "the updated copy has another stamp")
  })
}

fn main() { io.with_temp_folder(folder => check_scanner(folder)) }
