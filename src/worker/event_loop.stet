// The event loop. It waits for input, for helpers and for the scheduler's deadline, all at once.
part of worker

fn Worker.now(self) -> Duration { Clock.monotonic() - @began }

spec fn came_before_any_signal() -> Bool {
  after Helpers.next returned _ { has_had_signal returned false }
}

fn Worker.work(edit self) {
  // No job begins until the state that goes with it is saved, and its announcements are written.
  claim before Helpers.begin {
    (after Scheduler.advance returned _ { Worker.announce called and Scheduler.state called })
      and (after Scheduler.state returned _ { StateFolder.save returned _ })
      and after Worker.announce returned _ { Worker.send returned _ }
  }

  // What's begun is what the scheduler has just decided.
  claim before Helpers.begin(_, job) {
    last Scheduler.advance returned actions and actions.jobs.has(job)
  }

  claim before Helpers.begin_check(_, id) {
    last Scheduler.advance returned actions and actions.checks.due.has(id)
  }

  // Only an event closes a preview, and nothing here puts them all to sleep.
  claim before Scheduler.close(_, preview) {
    last events.parse returned :close(target)
      and target.client == preview.client
      and target.preview == preview.name
  }

  claim never uses Scheduler.shut_down

  // A signal makes good helpers fail, so a result counts only if there was none when it came.
  claim before Scheduler.start_failed { came_before_any_signal() }
  claim before Scheduler.stop_failed { came_before_any_signal() }
  claim before Scheduler.check_ended { came_before_any_signal() }

  // A push is urgent just if its event says so.
  claim before Scheduler.push(is_urgent: is_marked) {
    last events.parse returned :push(push) and push.urgent == is_marked
  }

  // The scheduler's rules about time are only as good as the times that it's given.
  claim before Scheduler.advance(now: time) { last Worker.now returned latest and time == latest }
  claim before Scheduler.push(now: time) { last Worker.now returned latest and time == latest }
  claim before Scheduler.visit(now: time) { last Worker.now returned latest and time == latest }
  claim before Scheduler.start_succeeded(now: time) {
    last Worker.now returned latest and time == latest
  }

  claim before Scheduler.check_ended(now: time) {
    last Worker.now returned latest and time == latest
  }

  claim before Scheduler.stop_failed(now: time) {
    last Worker.now returned latest and time == latest
  }

  while not has_had_signal() {
    now = @now()
    actions = @scheduler.advance(now)
    @announce(actions.announcements)

    // A crash after the save loses track of no service, and of no preview that was announced.
    @save(@scheduler.state())
    @send(grace: stalled_reader_limit)

    // After a signal no helper can be run.
    if has_had_signal() { return }
    for id in actions.checks.unwanted { @helpers.cut_check_short(id) }
    for job in actions.jobs { @helpers.begin(job) }
    if @has_input_ended and @helpers.are_done() { return }
    for id in actions.checks.due { @helpers.begin_check(id) }

    @wait(@scheduler.next_deadline(now))
  }
}

// Waits until something has happened, and tells the scheduler.
fn Worker.wait(edit self, deadline: Duration?) {
  time_left = if deadline is some(time) { max(time - @now(), 0s) } else { forever }
  has_input_ended = @has_input_ended
  edit helpers = @helpers
  (_, input, _) = tasks.race(
    () => helpers.wait(),
    () => {
      if has_input_ended { _ = tasks.sleep(forever) }
      Stdin.read(1 << 16)
    },
    () => tasks.sleep(time_left),
  )

  @handle_outcomes()
  match take input {
    :ok(bytes) => @handle_input(bytes)
    :closed => {
      @has_input_ended = true
      @handle_input([])
    }
    :timed_out | :canceled => {}
    :failed(_) | :malformed => fail error.other("the input can't be read")
  }
}

// After a signal, the helpers count as cut short, however they ended. Their services are still on
// record, so the last stops cover them.
fn Worker.handle_outcomes(edit self) {
  var outcomes = List<Outcome>()
  while @helpers.next() is some(outcome) { outcomes.push(outcome) }
  if outcomes.any(it => it is :start_failed(_, _) | :stop_failed(_, _) | :checked(_, :dead)) {
    _ = tasks.sleep(signal_delay)
  }

  if has_had_signal() { return }

  // Checks go first, since a death may be why a start failed, and then the preview is repaired.
  outcomes.sort_by(outcome => outcome is not :checked(_, _))
  for outcome in outcomes { @handle_outcome(outcome) }
}

fn Worker.handle_outcome(edit self, outcome: Outcome) {
  match outcome {
    :started(id, address) => @scheduler.start_succeeded(id, address, @now())
    :start_failed(id, reason) => @scheduler.start_failed(id, reason)
    :stopped(id) => @scheduler.stop_succeeded(id)
    :stop_failed(id, reason) => @scheduler.stop_failed(id, reason, @now())
    :checked(id, verdict) => @scheduler.check_ended(id, verdict, @now())
  }
}

fn Worker.handle_input(edit self, take bytes: List<u8>) {
  while @lines.next_from_buffer(edit bytes, @has_input_ended) {
    if @lines.line().trim().is_empty() { continue }
    event = events.parse(@lines.line()) catch e {
      @announce([:rejected(Rejected { line: @lines.number, reason: e.reason })])
      continue
    }

    match event {
      :push(push) =>
        @scheduler.push(event.preview(), push.revision, push.services, @now(), push.urgent)
      :visit(_) => @scheduler.visit(event.preview(), @now())
      :close(_) => @scheduler.close(event.preview())
    }
  }
}
