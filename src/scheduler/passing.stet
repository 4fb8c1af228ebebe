// Limits who may pass a preview that has waited too long.
part of scheduler

// The protected preview, what it needs, and the memory that it has to fit beside.
data Protection { wait: Wait, demand: Demand, beside: Footprint }

fn Scheduler.overdue_from(self, wait: Wait) -> Duration { wait.since + @settings.patience }

// Whether the wait is overdue, and failed stops wouldn't keep it waiting all the same.
spec fn Scheduler.deserves_protection(self, wait: Wait, now: Duration) -> Bool {
  now >= wait.since + @settings.patience
    and @demand(wait.preview).fits_beside(@host, @stuck_footprint())
}

// The first wait that deserves protection, and isn't a newcomer to another that does.
fn Scheduler.protected_wait(self, now: Duration) -> Wait? {
  claim if result is some(wait) { @line.waits.has(wait) and @deserves_protection(wait, now) }

  // No urgent push takes the protection from a preview that was overdue before it joined the line.
  claim every wait in @line.waits {
    if @deserves_protection(wait, now) {
      result is some(first) and not first.is_newcomer_to(wait, @settings.patience)
    }
  }

  // Any other that deserves it is behind, or is such a newcomer.
  claim every wait in @line.waits {
    if @deserves_protection(wait, now) and result is some(first) and wait.is_ahead_of(first) {
      any older in @line.waits {
        @deserves_protection(older, now) and wait.is_newcomer_to(older, @settings.patience)
      }
    }
  }

  stuck = @stuck_footprint()
  first = try @line.waits.first_where(wait => @can_be_protected(wait, stuck, now))
  if first.urgent_place is none { return first }

  // A newcomer to any of them is a newcomer to the oldest.
  candidates = @line.waits.filter(wait => @can_be_protected(wait, stuck, now))
  oldest = try candidates.min_by(wait => wait.seniority())
  candidates.first_where(wait => not wait.is_newcomer_to(oldest, @settings.patience))
}

fn Scheduler.can_be_protected(self, wait: Wait, stuck: Footprint, now: Duration) -> Bool {
  now >= @overdue_from(wait) and @demand(wait.preview).fits_beside(@host, stuck)
}

// A passer counts for as long as its memory can't be had by putting it to sleep. So once those who
// came before have gone idle, the protected preview has room.
fn Scheduler.protection(self, now: Duration) -> Protection? {
  wait = try @protected_wait(now)
  var beside = @stuck_footprint()
  for preview, deployment in @host.upcoming {
    if @line.has_passed(preview, wait, @settings.patience) { beside.add(@host, deployment.ids) }
  }

  for preview, deployment in @host.serving {
    if @line.has_passed(preview, wait, @settings.patience) and not @may_sleep(preview, now) {
      beside.add(@host, deployment.ids)
    }
  }

  Protection { wait, demand: @demand(wait.preview), beside }
}

fn Scheduler.is_held_back(self, wait: Wait, protection: Protection) -> Bool {
  if not wait.would_pass(protection.wait, @settings.patience) { return false }
  if @is_wholly_shared(wait.preview) { return false }

  own = @demand(wait.preview)
  together = Demand {
    existing: protection.demand.existing + own.existing,
    new_mb: protection.demand.new_mb
      + own.new_mb
      - @new_mb_in_common(wait.preview, protection.wait.preview),
  }

  not together.fits_beside(@host, protection.beside)
}

// Whether serving or starting previews have every service of the preview's wanted plan.
fn Scheduler.is_wholly_shared(self, preview: PreviewId) -> Bool {
  plan = @previews[preview].wanted
  shared = @host.shareable(preview, plan)
  shared.size == plan.services.size and @host.needed().has_all(Set.of(shared))
}

// The memory of the services that both previews want, and that have no instance yet.
fn Scheduler.new_mb_in_common(self, preview: PreviewId, other: PreviewId) -> Int {
  if preview.client != other.client { return 0 }
  @plan_demand(preview, @previews[preview].wanted.common_with(@previews[other].wanted)).new_mb
}
