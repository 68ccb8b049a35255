// Pauses the program at each of its file operations in turn, so that a test can act at that moment.
import sim
import server/scenarios { CommandResult, HostProcess, wait }
import ./commands { undo_with }

// A test runs once for each operation, so each limit is only a little above what its job takes. If
// a job outgrows its limit the test fails, and the limit has to be raised.
pub table Job | operation_limit: Int {
  look        | 110  // A running `watch` notices one new download.
  sort        | 260  // A running `watch` files one download, on any disk.
  command     | 400  // `watch` or `undo` starts, and moves one file to any disk.
}

// `run` has to last as long as the job. Returns its result, and that of `act`, which is none if the
// job was over before this run's pause.
pub fn at_each_operation<A, B>(
  job: Job,
  run: concurrent fn() -> A,
  act: concurrent fn() -> B,
) -> (A, B?) {
  operation = each(1..=job.operation_limit)
  (outcome, acted) = sim.pause_at_file_operation(operation, 1m, run, _ => act())
  if operation == job.operation_limit { expect acted is none }  // So none was left out.
  (outcome, acted)
}

pub fn during_sort<T>(act: concurrent fn() -> T) -> T? {
  at_each_operation(:sort, () => wait(10s), act).1
}

pub fn during_undo<T>(act: concurrent fn() -> T) -> (CommandResult, T?) {
  at_each_operation(:command, () => undo_with(), act)
}

// Returns false if the job was over first.
pub fn kill_during(job: Job, process: HostProcess) -> Bool {
  at_each_operation(job, () => wait(10s), () => process.signal(:kill)).1 is not none
}
