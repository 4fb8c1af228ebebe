// Picks the starts and stops that the helpers run next.
part of scheduler

pub type Job = start(InstanceId, Recipe, callees: List<Endpoint>) | stop(InstanceId)
pub data Endpoint { name: Text, address: Text }

// Whether the host's record allows the job. A stop is of something that no awake preview has, and
// isn't a retry that's early. A start is of the recorded recipe, which the host has found room for,
// and a starting preview has it, so neither it nor anything that it calls is lost.
spec fn Scheduler.is_safe(self, job: Job, now: Duration) -> Bool {
  match job {
    :stop(id) => @host.is_in_phase(id, :stopping)
      and not is_held(@host.serving, id)
      and not is_held(@host.upcoming, id)
      and now >= (@stop_retries.get(id) else now)
    :start(id, recipe, _) => @host.instances.get(id) is some(it)
      and it.phase is :starting
      and it.recipe == recipe
      and is_held(@host.upcoming, id)
  }
}

// Stops go first, since starts may be waiting for their memory. Retries go last and take turns, or
// a few stops that hang would keep every helper busy for good.
fn Scheduler.begin_jobs(edit self, now: Duration) -> List<Job> {
  proved require @host.are_reservations_needed()
  claim every job in result { @is_safe(job, now) }

  busy = @host.instances.count((_, instance) => instance.phase is :starting | :stopping)
  failed = Set.of(@stop_retries.keys())
  var jobs = List<Job>()
  while busy + jobs.size < @settings.max_helpers {
    id = @host.stop_next(postponed: failed) else break
    jobs.push(:stop(id))
  }

  while busy + jobs.size < @settings.max_helpers { jobs.push(@start_next() else break) }

  while busy + jobs.size < @settings.max_helpers {
    invariant every job in jobs { @is_safe(job, now) }

    id = @retry_next(now) else break
    jobs.push(:stop(id))
  }

  jobs
}

fn Scheduler.start_next(edit self) -> Job? {
  proved require @host.are_reservations_needed()
  claim @host.are_reservations_needed()
  claim every job: Job {
    every now: Duration {
      if result == job or (old self).is_safe(job, now) { @is_safe(job, now) }
    }
  }

  id = try @host.start_next(postponed: turns.postponed_starts(@host, @stuck()))
  recipe = @host.instances[id].recipe
  :start(id, recipe, @endpoints(recipe.calls))
}

// Marks the failed stop that has been due the longest as stopping, and returns it.
fn Scheduler.retry_next(edit self, now: Duration) -> InstanceId? {
  claim if result is some(id) { @is_safe(:stop(id), now) }
  claim every job: Job {
    if (old self).is_safe(job, now) { @is_safe(job, now) }
  }

  // No retry that's due is passed over for a later one, or for none.
  claim every id, time in @stop_retries {
    if time <= now and @host.is_in_phase(id, :broken) {
      result is some(first) and @stop_retries[first] <= time
    }
  }

  due = @stop_retries.keys()
    .filter(id => @stop_retries[id] <= now and @host.is_in_phase(id, :broken))
  id = try due.min_by(it => @stop_retries[it])
  @host.stop_again(id)
  id
}

fn Scheduler.endpoints(self, ids: [InstanceId]) -> List<Endpoint> {
  ids.map(id => Endpoint {
    name: @host.instances[id].recipe.name,
    address: @host.instances[id].address,
  })
}
