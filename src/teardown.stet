// Stops every instance that may be running, for when no preview is awake.
import error
import system
import tasks
import ./helpers { Helpers }
import ./host { InstanceId, Leftover }

// Tries each stop once, callers first, even in a canceled task. Fails if anything is left, which
// includes whatever is called by an instance that wouldn't stop.
pub fn stop_all(edit helpers: Helpers, leftovers: [Leftover], max_helpers: Int) {
  var calls = Map.of(leftovers, leftover => (leftover.id, leftover.calls))
  var tried = Set<InstanceId>(), busy = 0
  tasks.uncanceled(
    forever,
    () => loop {
      called = Set.of(calls.values().flat_map(callees => callees))
      for id, _ in calls {
        if busy < max_helpers and not called.has(id) and tried.add(id) {
          helpers.begin(:stop(id))
          busy += 1
        }
      }

      if busy == 0 { return }
      helpers.wait()
      while helpers.next() is some(outcome) {
        busy -= 1
        match outcome {
          :stopped(id) => { calls.swap_remove(id) }
          :stop_failed(id, reason) =>
            Log.line("previews: instance {id} didn't stop: {system.unquoted_line(reason)}")
          :started(_, _) | :start_failed(_, _) => panic("only stops are in progress")
        }
      }
    },
  )

  if not calls.is_empty() {
    fail error.other("{calls.size} of the services may still be running")
  }
}
