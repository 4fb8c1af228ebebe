// Stops every instance that may be running, for when no preview is awake.
import system
import tasks
import ./helpers { Helpers }
import ./host { InstanceId, Leftover }

// Tries each stop once, callers first, even in a canceled task. Returns what's left, which includes
// whatever is called by an instance that wouldn't stop.
pub fn stop_all(edit helpers: Helpers, leftovers: [Leftover], max_helpers: Int) -> List<Leftover> {
  tasks.uncanceled(forever, () => stop_in_order(edit helpers, leftovers, max_helpers))
}

fn stop_in_order(edit helpers: Helpers, leftovers: [Leftover], max_helpers: Int) -> List<Leftover> {
  var left = copy leftovers, tried = Set<InstanceId>(), busy = 0
  loop {
    called = Set.of(left.flat_map(leftover => leftover.calls))
    for leftover in left {
      if busy < max_helpers and not called.has(leftover.id) and tried.add(leftover.id) {
        helpers.begin(:stop(leftover.id))
        busy += 1
      }
    }

    if busy == 0 { return left }
    helpers.wait()
    while helpers.next() is some(outcome) {
      busy -= 1
      match outcome {
        :stopped(id) => left.retain(leftover => leftover.id != id)
        :stop_failed(id, reason) =>
          Log.line("previews: instance {id} didn't stop: {system.unquoted_line(reason)}")
        :started(_, _) | :start_failed(_, _) => panic("only stops are in progress")
      }
    }
  }
}
