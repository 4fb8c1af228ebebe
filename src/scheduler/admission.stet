// Gives memory to the previews in the line, takes it back after a failed stop, and serves those
// that have become healthy.
part of scheduler

// A promotion frees memory, and a plan that's wholly shared is healthy as soon as it's admitted, so
// this goes on until a sweep admits nobody.
fn Scheduler.give_out_memory(edit self, now: Duration) {
  claim only_idle_slept(old self, self, now)

  loop {
    invariant only_idle_slept(old self, self, now)

    @promote_healthy(now)
    prove only_idle_slept(old self, self, now)
    @make_up_for_failed_stops(now)
    prove only_idle_slept(old self, self, now)
    if not @sweep_line(now) { return }
  }
}

// Goes through the line in order, and admits each preview that has room and isn't held back. It
// stops early if the line has to be gone through again. Returns whether it admitted any.
fn Scheduler.sweep_line(edit self, now: Duration) -> Bool {
  claim only_idle_slept(old self, self, now)

  if @line.is_empty() { return false }

  var available = @room(now), protection = @protection(now)
  var held_back = List<PreviewId>(), has_admitted = false
  for wait in copy @line.waits {
    invariant only_idle_slept(old self, self, now)

    preview = wait.preview
    if not @demand(preview).fits_beside(@host, available.pinned) { continue }
    if protection is some(it) and @is_held_back(wait, it) {
      held_back.push(preview)
      continue
    }

    sleepers = @admit(preview, edit available, now)
    has_admitted = true
    previous = replace(edit protection, @protection(now))
    has_protection_moved = previous?.wait != protection?.wait
    if @must_start_over(preview, sleepers, held_back, has_protection_moved) { break }
  }

  has_admitted
}

// Gives a waiting preview its memory, brings `available` up to date, and returns those that were
// put to sleep for it. A plan is admitted whole, so two half-started previews never wait for each
// other's memory.
fn Scheduler.admit(
  edit self,
  preview: PreviewId,
  edit available: Room,
  now: Duration,
) -> List<PreviewId> {
  claim only_idle_slept(old self, self, now)

  @line.admit(preview, @settings.patience)
  @reserve(preview)
  available = @room(now)
  sleepers = @make_room(available, now)
  @outbox.push(:starting(@wanted_revision(preview)))
  sleepers
}

// Whether an admission may have helped a preview that the sweep has already gone by. If so, those
// behind it mustn't go first.
fn Scheduler.must_start_over(
  self,
  admitted: PreviewId,
  sleepers: [PreviewId],
  held_back: [PreviewId],
  has_protection_moved: Bool,
) -> Bool {
  // It frees memory by being ready at once, or a waiting preview needs less now that it's asleep.
  may_fit_now = @host.would_shed(admitted) or sleepers.any(sleeper => @line.has(sleeper))
  may_fit_now or held_back.any(earlier => has_protection_moved or @is_wholly_shared(earlier))
}

fn Scheduler.reserve(edit self, preview: PreviewId, kept_turn: Turn? = none) {
  claim every other: PreviewId {
    other == preview or @host.upcoming.get(other) == (old @host.upcoming).get(other)
  }

  @host.reserve(preview, @previews[preview].wanted, kept_turn)
  @previews[preview].is_told_to_wait = false
}

// Memory that the starting previews counted on may have got stuck since they were admitted.
fn Scheduler.make_up_for_failed_stops(edit self, now: Duration) {
  claim only_idle_slept(old self, self, now)

  if @stop_retries.is_empty() { return }
  @take_back_memory(now)
  _ = @make_room(@room(now), now)
}

// If a failed stop leaves more promised than any sleep could make up for, sends the latest starting
// previews back to the front of the line, until the rest can finish.
fn Scheduler.take_back_memory(edit self, now: Duration) {
  claim only_idle_slept(old self, self, now)

  while @room(now).pinned.total_mb > @host.limit_mb {
    invariant only_idle_slept(old self, self, now)

    preview = @host.upcoming.keys().max_by(it => @host.upcoming[it].turn)
      else panic("what's serving or stuck fits in the limit")
    _ = @host.abandon(preview)
    @line.return_to_front(preview, now)
    @previews[preview].is_told_to_wait = true
    @outbox.push(:waiting(@wanted_revision(preview)))
  }
}

fn Scheduler.promote_healthy(edit self, now: Duration) {
  claim only_idle_slept(old self, self, now) and new_deployments_are_used(old self, self, now)

  healthy = @host.starting_in_turn(deployment => @host.all_healthy(deployment.ids))
  for preview in healthy {
    invariant only_idle_slept(old self, self, now) and new_deployments_are_used(old self, self, now)

    @promote(preview, now)
  }
}

// Serves the preview's starting revision, if all of it is healthy.
fn Scheduler.promote(edit self, preview: PreviewId, now: Duration) {
  if not @host.promote(preview) { return }

  @previews[preview].last_ready = @host.serving[preview].plan
  @previews[preview].used_at = now
  @announce_ready(preview)
}
