// Stops every instance that may be running, for when no preview is awake.
import system
import tasks
import ./helpers { Helpers }
import ./host { InstanceId, Leftover }

spec fn has_stopped(id: InstanceId) -> Bool {
  any Helpers.next returned some(:stopped(stopped)) { stopped == id }
}

// Tries each stop once, callers first, even in a canceled task. Returns what's left, which includes
// whatever is called by an instance that wouldn't stop.
pub fn stop_all(edit helpers: Helpers, leftovers: [Leftover], max_helpers: Int) -> List<Leftover> {
  // Nothing is stopped until all that calls it has been, and only what has been is forgotten.
  claim before Helpers.begin(_, job) {
    job is :stop(id)
      and every caller in leftovers { not caller.calls.has(id) or has_stopped(caller.id) }
  }

  claim every leftover in leftovers { result.has(leftover) or has_stopped(leftover.id) }

  var left = copy leftovers, tried = Set<InstanceId>(), busy = 0
  loop {
    invariant every leftover in leftovers { left.has(leftover) or has_stopped(leftover.id) }

    called = Set.of(left.flat_map(leftover => leftover.calls))
    for leftover in left {
      if busy < max_helpers and not called.has(leftover.id) and tried.add(leftover.id) {
        // The terminal may be gone by now, and a helper that logged straight to it would fail.
        tasks.uncanceled(forever, () => helpers.begin(:stop(leftover.id), log: :pipe))
        busy += 1
      }
    }

    if busy == 0 { return left }
    tasks.uncanceled(forever, () => helpers.wait())

    // This isn't shielded from a signal, which limits how long it waits for the log's reader.
    while helpers.next() is some(outcome) {
      busy -= 1
      match outcome {
        :stopped(id) => left.retain(leftover => leftover.id != id)
        :stop_failed(id, reason) =>
          Log.line("previews: instance {id} didn't stop: {system.unquoted_line(reason)}")
        :started(_, _) | :start_failed(_, _) | :checked(_, _) => panic("only stops are in progress")
      }
    }
  }
}
