// Plays another program, which meddles with the builder's files.
import sim
import server/scenarios { main_host }

// Runs the test once for each file operation that the builder makes during `work`, and calls
// `meddle` just before that operation. Returns none if `work` has ended first.
pub fn at_each_file_operation<T>(
  fewer_than: Int,
  work: concurrent fn(),
  meddle: concurrent fn() -> T,
) -> T? {
  operation = each(1..=fewer_than)
  (_, result) = sim.pause_at_file_operation(operation, 1m, work, _ => meddle())

  // The last choice shows that no operation was left out.
  expect result is none or operation < fewer_than
  result
}

// Stands in for a full disk: no file can grow beyond this size.
pub fn limit_file_size(size: Size) { main_host().edit_disk(disk => disk.max_file_size = size) }
