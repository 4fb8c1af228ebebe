// The event loop. It waits for input, for helpers and for the scheduler's deadline, all at once.
import error
import io
import streams
import system
import tasks
import ./announcements { Announcement, Rejected }
import ./events
import ./helpers { Helpers, Outcome }
import ./scheduler { Scheduler, Settings }
import ./signals { has_had_signal, signal_delay, stalled_reader_limit }
import ./state { State, StateFolder }
import ./teardown

type Worker {
  scheduler: Scheduler,
  helpers: Helpers,
  folder: StateFolder,
  saved: State,  // What the next run would begin with.
  began: MonotonicTime,
  lines: streams.LineReader,
  has_input_ended: Bool = false,
  unsent: List<Announcement> = [],
  is_output_torn: Bool = false,  // Part of `unsent` was written, so it can't be sent again.
}

// Works until the input and the helpers have ended, the task is canceled or something fails. In
// each case, it then stops all the services.
pub fn run(settings: Settings, take helpers: Helpers, take folder: StateFolder) {
  saved = folder.load()
  var worker = Worker {
    scheduler: Scheduler(settings, saved),
    helpers,
    folder,
    saved,
    began: Clock.monotonic(),
    lines: streams.LineReader.new(system.no_limit),
  }

  // If the last run was killed, its addresses were never taken back, and its services use memory.
  worker.recover()

  worker.work() catch e {
    // A cancel also makes writes fail, which isn't worth reporting.
    if not has_had_signal() {
      worker.shut_down() catch later {
        if "{later}" != "{e}" { Log.line("previews: {later}") }
      }

      fail e
    }
  }

  worker.shut_down()
}

fn Worker.shut_down(edit self) {
  @announce(@scheduler.shut_down())
  tasks.uncanceled(forever, () => @save(@scheduler.state())) catch e {
    @recover()
    fail e
  }

  @clear_host()
}

// Ends a run by what it saved alone. That covers every address that it announced and every service
// that it began, while the announcements that are still unsent may not be true of it.
fn Worker.recover(edit self) {
  @unsent.clear()
  @announce(@saved.closures.map(preview => Announcement.closed(preview)))
  @announce(@saved.previews.map(preview => Announcement.asleep(scheduler.subject(preview.id))))
  @clear_host()
}

// Sends the last announcements and then stops the saved leftovers, even if nobody is listening.
fn Worker.clear_host(edit self) {
  @send_last() catch e {
    @stop_leftovers()
    fail e
  }

  @stop_leftovers()
}

// Waits for the reader as the loop does, but still gives it a chance after a signal.
fn Worker.send_last(edit self) {
  @send(grace: stalled_reader_limit) catch e {
    if not has_had_signal() { fail e }
    tasks.uncanceled(stalled_reader_limit, () => @send(grace: 0s))
  }
}

fn Worker.stop_leftovers(edit self) {
  @helpers.cancel_all()
  leftovers = teardown.stop_all(edit @helpers, @saved.leftovers, @scheduler.settings.max_helpers)
  tasks.uncanceled(forever, () => @save(State { ..@saved, leftovers }))
  if not leftovers.is_empty() {
    fail error.other("{leftovers.size} of the services may still be running")
  }
}

fn Worker.now(self) -> Duration { Clock.monotonic() - @began }

spec fn came_before_any_signal() -> Bool {
  after Helpers.next returned _ { has_had_signal returned false }
}

fn Worker.work(edit self) {
  // No job begins until the state that goes with it is saved, and its announcements are written.
  claim before Helpers.begin {
    (after Scheduler.advance returned _ { Worker.announce called and Scheduler.state called })
      and (after Scheduler.state returned _ { StateFolder.save returned _ })
      and after Worker.announce returned _ { Worker.send returned _ }
  }

  // What's begun is what the scheduler has just decided.
  claim before Helpers.begin(_, job) {
    last Scheduler.advance returned actions and actions.jobs.has(job)
  }

  claim before Helpers.begin_check(_, id) {
    last Scheduler.advance returned actions and actions.checks.due.has(id)
  }

  // Only an event closes a preview, and nothing here puts them all to sleep.
  claim before Scheduler.close(_, preview) {
    last events.parse returned :close(target)
      and target.client == preview.client
      and target.preview == preview.name
  }

  claim never uses Scheduler.shut_down

  // A signal makes good helpers fail, so a result counts only if there was none when it came.
  claim before Scheduler.start_failed { came_before_any_signal() }
  claim before Scheduler.stop_failed { came_before_any_signal() }
  claim before Scheduler.check_ended { came_before_any_signal() }

  // A push is urgent just if its event says so.
  claim before Scheduler.push(is_urgent: is_marked) {
    last events.parse returned :push(push) and push.urgent == is_marked
  }

  // The scheduler's rules about time are only as good as the times that it's given.
  claim before Scheduler.advance(now: time) { last Worker.now returned latest and time == latest }
  claim before Scheduler.push(now: time) { last Worker.now returned latest and time == latest }
  claim before Scheduler.visit(now: time) { last Worker.now returned latest and time == latest }
  claim before Scheduler.start_succeeded(now: time) {
    last Worker.now returned latest and time == latest
  }

  claim before Scheduler.check_ended(now: time) {
    last Worker.now returned latest and time == latest
  }

  claim before Scheduler.stop_failed(now: time) {
    last Worker.now returned latest and time == latest
  }

  while not has_had_signal() {
    now = @now()
    actions = @scheduler.advance(now)
    @announce(actions.announcements)

    // A crash after the save loses track of no service, and of no preview that was announced.
    @save(@scheduler.state())
    @send(grace: stalled_reader_limit)

    // After a signal no helper can be run.
    if has_had_signal() { return }
    for id in actions.checks.unwanted { @helpers.cut_check_short(id) }
    for job in actions.jobs { @helpers.begin(job) }
    if @has_input_ended and @helpers.are_done() { return }
    for id in actions.checks.due { @helpers.begin_check(id) }

    @wait(@scheduler.next_deadline(now))
  }
}

// A closed preview isn't among the state's previews, so its closure is kept until it's been sent.
fn Worker.save(edit self, take state: State) {
  state.closures = @unsent.filter_map(it => if it is :closed(preview) { preview } else { none })
  @folder.save(state)
  @saved = state
}

fn Worker.announce(edit self, news: [Announcement]) { @unsent.extend(news) }

fn text_of(news: [Announcement]) -> Text { news.map(announcement => announcement.line()).join("") }

// If the task is canceled in the middle of the write, the rest of it has `grace` to finish.
fn Worker.send(edit self, grace: Duration) {
  claim if succeeds {
    (old @unsent).is_empty()
      or Stdout.write_unbuffered(text_of(old @unsent).bytes, _) returned :done
  }

  if @is_output_torn { fail output_error(:canceled) }
  if @unsent.is_empty() { return }
  match Stdout.write_unbuffered(text_of(@unsent), grace.ms()) {
    :done => @unsent.clear()
    :torn(_) | :malformed => {
      @is_output_torn = true
      fail output_error(:canceled)
    }
    :timed_out | :canceled => fail output_error(:canceled)
    :failed(reason) => fail output_error(reason)
  }
}

fn output_error(reason: system.FsError) -> io.Error { io.Error { path: "standard output", reason } }

// Waits until something has happened, and tells the scheduler.
fn Worker.wait(edit self, deadline: Duration?) {
  time_left = if deadline is some(time) { max(time - @now(), 0s) } else { forever }
  has_input_ended = @has_input_ended
  edit helpers = @helpers
  (_, input, _) = tasks.race(
    () => helpers.wait(),
    () => {
      if has_input_ended { _ = tasks.sleep(forever) }
      Stdin.read(1 << 16)
    },
    () => tasks.sleep(time_left),
  )

  @handle_outcomes()
  match take input {
    :ok(bytes) => @handle_input(bytes)
    :closed => {
      @has_input_ended = true
      @handle_input([])
    }
    :timed_out | :canceled => {}
    :failed(_) | :malformed => fail error.other("the input can't be read")
  }
}

// After a signal, the helpers count as cut short, however they ended. Their services are still on
// record, so the last stops cover them.
fn Worker.handle_outcomes(edit self) {
  var outcomes = List<Outcome>()
  while @helpers.next() is some(outcome) { outcomes.push(outcome) }
  if outcomes.any(it => it is :start_failed(_, _) | :stop_failed(_, _) | :checked(_, :dead)) {
    _ = tasks.sleep(signal_delay)
  }

  if has_had_signal() { return }

  // Checks go first, since a death may be why a start failed, and then the preview is repaired.
  outcomes.sort_by(outcome => outcome is not :checked(_, _))
  for outcome in outcomes { @handle_outcome(outcome) }
}

fn Worker.handle_outcome(edit self, outcome: Outcome) {
  match outcome {
    :started(id, address) => @scheduler.start_succeeded(id, address, @now())
    :start_failed(id, reason) => @scheduler.start_failed(id, reason)
    :stopped(id) => @scheduler.stop_succeeded(id)
    :stop_failed(id, reason) => @scheduler.stop_failed(id, reason, @now())
    :checked(id, verdict) => @scheduler.check_ended(id, verdict, @now())
  }
}

fn Worker.handle_input(edit self, take bytes: List<u8>) {
  while @lines.next_from_buffer(edit bytes, @has_input_ended) {
    if @lines.line().trim().is_empty() { continue }
    event = events.parse(@lines.line()) catch e {
      @announce([:rejected(Rejected { line: @lines.number, reason: e.reason })])
      continue
    }

    match event {
      :push(push) =>
        @scheduler.push(event.preview(), push.revision, push.services, @now(), push.urgent)
      :visit(_) => @scheduler.visit(event.preview(), @now())
      :close(_) => @scheduler.close(event.preview())
    }
  }
}
