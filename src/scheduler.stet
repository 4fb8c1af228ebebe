// Decides what to start and what to stop. It uses no ports: it's told what has happened and what
// time it is, and hands back announcements and jobs for the helpers. A time is a Duration since the
// worker began.
import ./announcements { Announcement, Failed, Ready, Revision, StopFailed }
import ./host { Host, InstanceId, PreviewId, Recipe }
import ./plans { Declared, Megabytes, Plan }

pub const stop_retry_delay = 30s

pub data Settings { limit_mb: Megabytes, max_helpers: Int }

pub type Job = start(InstanceId, Recipe, callees: List<Endpoint>) | stop(InstanceId)
pub data Endpoint { name: Text, address: Text }

// The announcements have to go out before the jobs begin, so that nobody is still being sent to an
// address when it's stopped.
pub data Actions { announcements: List<Announcement>, jobs: List<Job> }

// `wanted` is the plan to start next.
data Preview { wanted: Plan }

pub type Scheduler {
  settings: Settings,
  host: Host,
  previews: Map<PreviewId, Preview> = Map(),
  queue: List<PreviewId> = [],  // The previews whose wanted plan hasn't been reserved yet.
  stop_retries: Map<InstanceId, Duration> = Map(),  // When to try each failed stop again.
  outbox: List<Announcement> = [],
}

pub fn Scheduler.new(settings: Settings) -> Scheduler {
  Scheduler { settings, host: Host(settings.limit_mb) }
}

// A push replaces any earlier one that isn't ready yet, unless it's refused.
pub fn Scheduler.push(edit self, preview: PreviewId, revision: Str, services: [Declared]) {
  plan = Plan(revision, services) catch e {
    return @announce_failure(preview, revision, e.reason())
  }

  if plan.memory_mb() > @host.limit_mb {
    reason = "it needs {plan.memory_mb()} MB, and the limit is {@host.limit_mb} MB"
    return @announce_failure(preview, revision, reason)
  }

  @previews[preview] = Preview { wanted: plan }

  // A preview that was already starting has had its wait, so it doesn't go to the back.
  if @host.abandon(preview) { @queue.insert(0, preview) } else { @queue.push_unique(preview) }
}

pub fn Scheduler.close(edit self, preview: PreviewId) {
  _ = @host.abandon(preview)
  @host.withdraw(preview)
  @queue.retain(queued => queued != preview)
  @previews.swap_remove(preview)
  @outbox.push(:closed(announcements.Preview { client: preview.client, preview: preview.name }))
}

pub fn Scheduler.start_succeeded(edit self, id: InstanceId, address: Str) {
  @host.mark_healthy(id, address)
}

pub fn Scheduler.start_failed(edit self, id: InstanceId, reason: Str) {
  service = @host.instances[id].recipe.name
  affected = @host.upcoming.keys().filter(preview => @host.upcoming[preview].ids.has(id))
  @host.mark_start_failed(id)
  for preview in affected {
    @announce_failure(
      preview,
      @previews[preview].wanted.revision,
      "{service} didn't start: {reason}",
    )
  }
}

pub fn Scheduler.stop_succeeded(edit self, id: InstanceId) {
  @host.mark_stopped(id)
  @stop_retries.swap_remove(id)
}

pub fn Scheduler.stop_failed(edit self, id: InstanceId, reason: Str, now: Duration) {
  @host.mark_stop_failed(id)
  @stop_retries[id] = now + stop_retry_delay
  Recipe { client, name, .. } = @host.instances[id].recipe
  @outbox.push(:stop_failed(StopFailed { client, service: name, instance: id, reason }))
}

// Acts on all that has happened since the last call.
pub fn Scheduler.advance(edit self, now: Duration) -> Actions {
  @admit_queued()
  @promote_healthy()
  @host.drop_unneeded_reservations()
  jobs = @begin_jobs(now)
  Actions { announcements: replace(edit @outbox, []), jobs }
}

// When `advance` may next have something to do, even if nothing happens until then.
pub fn Scheduler.next_deadline(self, now: Duration) -> Duration? {
  @stop_retries.values().filter(time => time > now).min()
}

fn Scheduler.admit_queued(edit self) {
  for preview in replace(edit @queue, []) {
    @host.reserve(preview, @previews[preview].wanted)
    @outbox.push(:starting(@wanted_revision(preview)))
  }
}

fn Scheduler.promote_healthy(edit self) {
  for preview in @host.upcoming.keys() {
    if not @host.promote(preview) { continue }

    deployment = @host.serving[preview]
    addresses = Map.of(@endpoints(deployment.ids), each => (each.name, each.address))
    revision = deployment.plan.revision
    @outbox.push(:ready(Ready {
      client: preview.client,
      preview: preview.name,
      revision,
      addresses,
    }))
  }
}

// Stops go first, since starts may be waiting for their memory.
fn Scheduler.begin_jobs(edit self, now: Duration) -> List<Job> {
  busy = @host.instances.count((_, instance) => instance.phase is :starting | :stopping)
  postponed = Set.of(@stop_retries.keys().filter(id => @stop_retries[id] > now))
  var jobs = List<Job>()
  while busy + jobs.size < @settings.max_helpers {
    id = @host.stop_next(postponed) else break
    jobs.push(:stop(id))
  }

  while busy + jobs.size < @settings.max_helpers {
    id = @host.start_next() else break
    recipe = @host.instances[id].recipe
    jobs.push(:start(id, recipe, @endpoints(recipe.calls)))
  }

  jobs
}

fn Scheduler.endpoints(self, ids: [InstanceId]) -> List<Endpoint> {
  ids.map(id => Endpoint {
    name: @host.instances[id].recipe.name,
    address: @host.instances[id].address,
  })
}

fn Scheduler.wanted_revision(self, preview: PreviewId) -> Revision {
  revision = @previews[preview].wanted.revision
  Revision { client: preview.client, preview: preview.name, revision }
}

fn Scheduler.announce_failure(edit self, preview: PreviewId, revision: Str, reason: Str) {
  @outbox.push(:failed(Failed { client: preview.client, preview: preview.name, revision, reason }))
}
