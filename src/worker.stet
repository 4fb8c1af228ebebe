// One run of the worker, and how it begins and ends. What it does in between is in its parts.
part worker/event_loop, worker/output

import error
import io
import streams
import system
import tasks
import ./announcements { Announcement, Rejected }
import ./events
import ./helpers { Helpers, Outcome }
import ./scheduler { Scheduler, Settings }
import ./signals { has_had_signal, signal_delay, stalled_reader_limit }
import ./state { State, StateFolder }
import ./teardown

type Worker {
  scheduler: Scheduler,
  helpers: Helpers,
  folder: StateFolder,
  saved: State,  // What the next run would begin with.
  began: MonotonicTime,
  lines: streams.LineReader,
  has_input_ended: Bool = false,
  unsent: List<Announcement> = [],
  is_output_torn: Bool = false,  // Part of `unsent` was written, so it can't be sent again.
}

// Works until the input and the helpers have ended, the task is canceled or something fails. In
// each case, it then stops all the services.
pub fn run(settings: Settings, take helpers: Helpers, take folder: StateFolder) {
  saved = folder.load()
  var worker = Worker {
    scheduler: Scheduler(settings, saved),
    helpers,
    folder,
    saved,
    began: Clock.monotonic(),
    lines: streams.LineReader.new(system.no_limit),
  }

  // If the last run was killed, its addresses were never taken back, and its services use memory.
  worker.recover()

  worker.work() catch e {
    // A cancel also makes writes fail, which isn't worth reporting.
    if not has_had_signal() {
      worker.shut_down() catch later {
        if "{later}" != "{e}" { Log.line("previews: {later}") }
      }

      fail e
    }
  }

  worker.shut_down()
}

fn Worker.shut_down(edit self) {
  @announce(@scheduler.shut_down())
  tasks.uncanceled(forever, () => @save(@scheduler.state())) catch e {
    @recover()
    fail e
  }

  @clear_host()
}

// Ends a run by what it saved alone. That covers every address that it announced and every service
// that it began, while the announcements that are still unsent may not be true of it.
fn Worker.recover(edit self) {
  @unsent.clear()
  @announce(@saved.closures.map(preview => Announcement.closed(preview)))
  @announce(@saved.previews.map(preview => Announcement.asleep(scheduler.subject(preview.id))))
  @clear_host()
}

// Sends the last announcements and then stops the saved leftovers, even if nobody is listening.
fn Worker.clear_host(edit self) {
  @send_last() catch e {
    @stop_leftovers()
    fail e
  }

  @stop_leftovers()
}

fn Worker.stop_leftovers(edit self) {
  @helpers.cancel_all()
  leftovers = teardown.stop_all(edit @helpers, @saved.leftovers, @scheduler.settings.max_helpers)
  tasks.uncanceled(forever, () => @save(State { ..@saved, leftovers }))
  if not leftovers.is_empty() {
    fail error.other("{leftovers.size} of the services may still be running")
  }
}
