// What changes once the worker has had a signal.
import tasks

// How long a reader that has stalled may hold up each write, of announcements or of a helper's log.
pub const stalled_reader_limit = 5s

// How long a failure waits for a signal that may have caused it. The runtime passes a signal on
// from another thread, so a helper that got the same one can be seen to end first.
pub const signal_delay = 20ms

// A signal cancels the worker's task. The loop's claims ask about the calls of this function, since
// a claim can't name `tasks.is_canceled` itself.
pub fn has_had_signal() -> Bool { tasks.is_canceled() }
