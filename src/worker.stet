// One run of the worker, and how it begins and ends. What it does in between is in its parts.
part worker/event_loop, worker/output

import error
import io
import streams
import system
import tasks
import ./announcements { Announcement, Rejected }
import ./events
import ./helpers { Helpers, Outcome }
import ./scheduler { Scheduler, Settings }
import ./signals { has_had_signal, signal_delay, stalled_reader_limit }
import ./state { State, StateFolder }
import ./teardown

type Worker {
  scheduler: Scheduler,
  helpers: Helpers,
  folder: StateFolder,
  saved: State,  // What the next run would begin with.
  began: MonotonicTime,
  lines: streams.LineReader,
  has_input_ended: Bool = false,
  unsent: List<Announcement> = [],
  is_output_torn: Bool = false,  // Part of `unsent` was written, so it can't be sent again.
}

fn Worker.new(settings: Settings, take helpers: Helpers, take folder: StateFolder) -> Worker {
  saved = folder.load()
  Worker {
    scheduler: Scheduler(settings, saved),
    helpers,
    folder,
    saved,
    began: Clock.monotonic(),
    lines: streams.LineReader.new(system.no_limit),
  }
}

// Works until the input and the helpers have ended, a signal arrives or something fails. A run both
// begins and ends by taking back every address, and then stopping every service.
pub fn run(settings: Settings, take helpers: Helpers, take folder: StateFolder) {
  var worker = Worker(settings, helpers, folder)
  worker.begin_run()
  worker.work() catch e {
    // A signal also makes writes fail, which isn't worth reporting.
    if not has_had_signal() {
      worker.end_run() catch later {
        if "{later}" != "{e}" { Log.line("previews: {later}") }
      }

      fail e
    }
  }

  worker.end_run()
}

// If the last run was killed, its addresses were never taken back, and its services use memory.
fn Worker.begin_run(edit self) {
  @announce_saved_state()
  @send_and_stop_all()
}

// Puts every preview to sleep. If that can't be saved, the run ends by what was saved last.
fn Worker.end_run(edit self) {
  @announce(@scheduler.shut_down())
  tasks.uncanceled(forever, () => @save(@scheduler.state())) catch e {
    @announce_saved_state()
    @send_and_stop_all()
    fail e
  }

  @send_and_stop_all()
}

// Announces the saved closures, and every saved preview as asleep. That covers every address that
// was given out. Whatever is still unsent may not be true of the saved state, so it's dropped.
fn Worker.announce_saved_state(edit self) {
  @unsent.clear()
  @announce(@saved.closures.map(preview => Announcement.closed(preview)))
  @announce(@saved.previews.map(preview => Announcement.asleep(scheduler.subject(preview.id))))
}

// The addresses are taken back first, but the services are stopped even if nobody is listening.
fn Worker.send_and_stop_all(edit self) {
  @send_despite_signal() catch e {
    @stop_leftovers()
    fail e
  }

  @stop_leftovers()
}

// The saved leftovers include every service whose start has begun.
fn Worker.stop_leftovers(edit self) {
  @helpers.cancel_all()
  leftovers = teardown.stop_all(edit @helpers, @saved.leftovers, @scheduler.settings.max_helpers)
  tasks.uncanceled(forever, () => @save(State { ..@saved, leftovers }))
  if not leftovers.is_empty() {
    fail error.other("{leftovers.size} of the services may still be running")
  }
}
