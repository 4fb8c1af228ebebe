// Decides what to start and what to stop. It uses no ports: it's told what has happened and what
// time it is, and hands back announcements and jobs for the helpers. A time is a Duration since the
// worker began. This file takes the events and the helpers' results, and its parts act on them.
part scheduler/admission, scheduler/jobs, scheduler/memory, scheduler/outbox, scheduler/passing
part scheduler/repairs, scheduler/sleep, scheduler/sleep_rules

import graph
import ./announcements { Announcement, Died, Failed, HelperFailed, Ready, Revision, Subject }
import ./checks { Checks, Round, Verdict }
import ./host { Host, InstanceId, PreviewId, Recipe, Turn, is_held }
import ./line { Line, Wait }
import ./plans { Declared, Megabytes, Plan }
import ./room { Demand, Footprint, Room, memory_of, more_take_more }
import ./state { SavedPreview, State }
import ./turns

pub const stop_retry_delay = 30s

pub data Settings {
  limit_mb: Megabytes,
  idle_after: Duration,
  patience: Duration,
  max_helpers: Int,
  check_interval: Duration? = none,
}

// The announcements have to go out before the jobs begin, so that nobody is still being sent to an
// address when it's stopped.
pub data Actions { announcements: List<Announcement>, jobs: List<Job>, checks: Round }

data Preview {
  wanted: Plan,              // The plan to start next.
  last_ready: Plan? = none,  // The plan to go back to if that one fails.
  used_at: Duration = 0s,    // When it was last visited or became ready.
  is_told_to_wait: Bool = false,
  repairs: Int = 0,  // How many it has had since it was last pushed or woken.
}

pub type Scheduler {
  pub readonly settings: Settings,
  host: Host,
  previews: Map<PreviewId, Preview> = Map(),
  line: Line = Line(),  // The previews whose wanted plan hasn't been reserved yet.
  stop_retries: Map<InstanceId, Duration> = Map(),  // When to try each failed stop again.
  checks: Checks,
  outbox: List<Announcement> = [],
}
  // What has failed to stop is still on record, and is shared with nobody.
  claim every id, _ in @stop_retries {
    @host.is_in_phase(id, :broken) or @host.is_in_phase(id, :stopping)
  }
  // The pause after a failed stop isn't forgotten or moved while the instance is there.
  claim every pub method except [stop_failed] {
    every id, time in old @stop_retries {
      @stop_retries.get(id) == time or not @host.instances.has(id)
    }
  }
  // No closure or helper result changes when a preview was last used.
  claim every pub method except [push, visit, advance] {
    every preview, known in old @previews {
      if @previews.get(preview) is some(it) { it.used_at == known.used_at }
    }
  }
  // No visit or helper result changes a wait that has begun, in its place or in its time.
  claim every pub method except [push, close, advance, shut_down] {
    every wait in old @line.waits { @line.waits.has(wait) }
  }
  // No visit, start or stop takes a preview out of service.
  claim every pub method except [push, close, check_ended, advance, shut_down] {
    identical(@host.serving, old @host.serving)
  }

// The saved previews begin asleep. The saved leftovers have to be stopped before `advance`.
pub fn Scheduler.new(settings: Settings, saved: State = State()) -> Scheduler {
  claim result.state().next_id == saved.next_id
  claim if saved.previews.all_distinct(it => it.id) { result.state().previews == saved.previews }

  previews =
    Map.of(saved.previews, it => (it.id, Preview { wanted: it.wanted, last_ready: it.last_ready }))
  Scheduler {
    settings,
    host: Host(settings.limit_mb, saved.next_id),
    previews,
    checks: Checks(settings.check_interval, settings.max_helpers),
  }
}

pub fn Scheduler.state(self) -> State {
  claim result.next_id == @host.next_id and result.leftovers == @host.leftovers()
  claim result.previews.all_distinct(it => it.id)
  claim every id, known in @previews {
    any it in result.previews {
      it.id == id and it.wanted == known.wanted and it.last_ready == known.last_ready
    }
  }

  previews =
    @previews.map((id, it) => SavedPreview { id, wanted: it.wanted, last_ready: it.last_ready })
  State { next_id: @host.next_id, previews, leftovers: @host.leftovers() }
}

// A push replaces any earlier one that isn't ready yet, unless it's refused.
pub fn Scheduler.push(
  edit self,
  preview: PreviewId,
  revision: Str,
  services: [Declared],
  now: Duration,
  is_urgent: Bool = false,
) {
  // Urgent or not, it takes no memory from another preview that's starting.
  claim every other: PreviewId {
    other == preview or @host.upcoming.get(other) == (old @host.upcoming).get(other)
  }

  // It takes no preview out of service. It can make its own ready, which alone counts as a use.
  claim every other: PreviewId {
    @host.serving.get(other) == (old @host.serving).get(other)
      or (other == preview and @host.serving.has(preview))
  }

  claim every other, known in old @previews {
    @previews.get(other) is some(it)
      and (it.used_at == known.used_at
        or (other == preview and it.used_at == now and Host.promote returned true))
  }

  // Only an urgent push makes a wait urgent, and only its own preview's.
  claim every wait in @line.waits {
    wait.urgent_place is none
      or (old @line.waits).has(wait)
      or (is_urgent and wait.preview == preview)
  }

  // It changes no wait but its own preview's, and that only by making it urgent.
  claim every wait in old @line.waits {
    @line.waits.has(wait) or (is_urgent and wait.preview == preview and @line.has_made_urgent(wait))
  }

  plan = Plan(revision, services) catch e {
    return @announce_failure(preview, revision, e.reason())
  }

  if @why_too_large(plan) is some(reason) { return @announce_failure(preview, revision, reason) }

  edit known = @previews.get_or_insert(preview, Preview { wanted: plan })
  known.wanted = plan
  known.is_told_to_wait = false
  known.repairs = 0

  if not @host.abandon(preview) {
    @line.join(preview, now)
    if is_urgent { @line.make_urgent(preview) }
    return
  }

  // It was already starting, so it has had its wait. It takes its memory back before another push
  // can, and if that isn't enough, it's first in line for more.
  if @demand(preview).fits_beside(@host, @promised()) {
    @reserve(preview)
    @outbox.push(:starting(@wanted_revision(preview)))

    // What it frees is free for the next push, which may come before `advance`.
    if @host.would_shed(preview) { @promote(preview, now) }
  } else {
    @line.return_to_front(preview, now)
  }
}

// A visit keeps a preview awake, or wakes it.
pub fn Scheduler.visit(edit self, preview: PreviewId, now: Duration) {
  claim if (old @previews).has(preview) { @previews.get(preview) is some(it) and it.used_at == now }
  claim uses_are_kept(old self, self, now)

  edit known = @previews.get(preview) else return @outbox.push(:unknown(subject(preview)))
  known.used_at = now
  if @host.serving.has(preview) or @host.upcoming.has(preview) { return }

  // The limit may have been lowered since the plan was saved.
  if @why_too_large(@previews[preview].wanted) is some(reason) { return @give_up(preview, reason) }
  if not @line.has(preview) { @previews[preview].repairs = 0 }
  @line.join(preview, now)
}

fn Scheduler.why_too_large(self, plan: Plan) -> Text? {
  if plan.memory_mb() <= @host.limit_mb { return none }
  "it needs {plan.memory_mb()} MB, and the limit is {@host.limit_mb} MB"
}

pub fn Scheduler.close(edit self, preview: PreviewId) {
  claim every other: PreviewId {
    @host.serving.get(other) == if other == preview { none } else { (old @host.serving).get(other) }
  }

  claim @outbox == old @outbox + [:closed(subject(preview))]

  _ = @host.abandon(preview)
  @host.withdraw(preview)
  @line.forget(preview)
  @previews.swap_remove(preview)
  @outbox.push(:closed(subject(preview)))
}

pub fn Scheduler.start_succeeded(edit self, id: InstanceId, address: Str, now: Duration) {
  @host.mark_healthy(id, address)
  @checks.schedule(id, now)
}

pub fn Scheduler.start_failed(edit self, id: InstanceId, reason: Str) {
  service = @host.instances[id].recipe.name
  affected = @host.starting_in_turn(deployment => deployment.ids.has(id))
  @host.mark_start_failed(id)
  for preview in affected { @give_up(preview, "{service} didn't start: {reason}") }
}

// The wanted plan has failed, so the next visit wakes the last one that worked, if any did.
fn Scheduler.give_up(edit self, preview: PreviewId, reason: Str) {
  @announce_failure(preview, @previews[preview].wanted.revision, reason)
  edit known = @previews[preview]
  if known.last_ready is some(plan) { known.wanted = plan }
}

pub fn Scheduler.stop_succeeded(edit self, id: InstanceId) {
  @host.mark_stopped(id)
  @stop_retries.swap_remove(id)
  @checks.forget(id)
}

pub fn Scheduler.stop_failed(edit self, id: InstanceId, reason: Str, now: Duration) {
  claim @stop_retries.get(id) == now + 30s
  claim every other, time in old @stop_retries { other == id or @stop_retries.get(other) == time }

  @host.mark_stop_failed(id)
  @stop_retries[id] = now + stop_retry_delay
  @outbox.push(:stop_failed(@helper_failure(id, reason)))
}

pub fn Scheduler.check_ended(edit self, id: InstanceId, verdict: Verdict, now: Duration) {
  // Only a death takes a preview out of service, and only one that has the dead service.
  claim every preview: PreviewId {
    @host.serving.get(preview) == (old @host.serving).get(preview)
      or (verdict is :dead and (old @host).serves(preview, id) and @has_told_down(preview))
  }

  claim verdict is :dead or identical(@host, old @host)

  // A repair neither joins the line nor counts as passing it.
  claim identical(@line, old @line)

  has_result = @checks.end(id)
  if @host.is_in_phase(id, :healthy) { @checks.schedule(id, now) }

  // The last preview may have given the service up too lately for `advance` to cut the check short.
  if not has_result or @host.holders(id).is_empty() { return }
  match verdict {
    :alive => @checks.mark_alive(id)
    :dead => @service_died(id, now)
    :failed(reason) => if @checks.mark_failed(id) {
      @outbox.push(:check_failed(@helper_failure(id, reason)))
    }
  }
}

// Acts on all that has happened since the last call.
pub fn Scheduler.advance(edit self, now: Duration) -> Actions {
  claim never uses Host.withdraw except [Scheduler.make_room]
  claim before Scheduler.make_room(now: time) { time == now }
  claim every preview, _ in old @host.serving {
    @host.serving.has(preview)
      or ((old self).can_be_idle(preview, now) and tells_asleep(result.announcements, preview))
  }

  claim uses_are_kept(old self, self, now)
  claim every job in result.jobs { @is_safe(job, now) }

  @give_out_memory(now)
  @announce_waiting()
  @host.drop_unneeded_reservations()
  jobs = @begin_jobs(now)
  round = if @checks.is_empty() { Round {} } else { @checks.advance(@host.needed(), now) }
  Actions { announcements: replace(edit @outbox, []), jobs, checks: round }
}

// When `advance` may next have something to do, even if nothing happens until then.
pub fn Scheduler.next_deadline(self, now: Duration) -> Duration? {
  var times = @stop_retries.values() + @checks.due_times()
  if not @line.is_empty() or not @stop_retries.is_empty() {
    for preview, _ in @host.serving { times.push(@idle_from(preview)) }
  }

  // One that's ahead of the protected preview takes over when it's overdue, and may let more pass.
  if @protected_wait(now) is some(protected) {
    for wait in @line.waits {
      if wait.is_ahead_of(protected) { times.push(@overdue_from(wait)) }
    }
  }

  times.filter(time => time > now).min()
}

// Puts every preview to sleep, including those that aren't ready yet. The state's leftovers then
// have to be stopped.
pub fn Scheduler.shut_down(edit self) -> List<Announcement> {
  starting = @host.starting_in_turn(_ => true)
  awake = Set.of(@host.serving.keys() + starting + @line.previews()).keys()
  for preview in awake { _ = @host.abandon(preview) }
  @line = Line()
  @put_to_sleep(awake)
  replace(edit @outbox, [])
}
