// When each healthy service is due for a check, and which checks are running.
import ./host { InstanceId }

pub type Verdict = alive | dead | failed(reason: Text)

// The checks to cut short, and those to begin.
pub data Round { unwanted: List<InstanceId> = [], due: List<InstanceId> = [] }

pub type Checks {
  interval: Duration?,  // With none, nothing is checked.
  max_running: Int,
  due_at: Map<InstanceId, Duration> = Map(),  // For the services that have no check running.
  running: Set<InstanceId> = Set(),
  cut_short: Set<InstanceId> = Set(),  // Those of the running checks that will have no result.
  failing: Set<InstanceId> = Set(),    // Those whose failure is announced, and hasn't cleared.
}
  claim @running.size <= max(@max_running, 0)

pub fn Checks.new(interval: Duration?, max_running: Int) -> Checks {
  Checks { interval, max_running }
}

pub fn Checks.is_empty(self) -> Bool { @due_at.is_empty() and @running.is_empty() }

// The service has just become healthy, or its check has just ended.
pub fn Checks.schedule(edit self, id: InstanceId, now: Duration) {
  if @interval is some(interval) { @due_at[id] = now + interval }
}

// The service has stopped. Its check, if it has one, still counts as running until it ends.
pub fn Checks.forget(edit self, id: InstanceId) {
  @due_at.swap_remove(id)
  @failing.swap_remove(id)
}

// `needed` is what the serving and starting previews have.
pub fn Checks.advance(edit self, needed: Set<InstanceId>, now: Duration) -> Round {
  unwanted = @running.keys().filter(id => not needed.has(id) and not @cut_short.has(id))
  @cut_short.extend(unwanted)

  var due = List<InstanceId>()
  while @running.size < @max_running {
    id = @longest_due(needed, now) else break
    @due_at.swap_remove(id)
    @running.add(id)
    due.push(id)
  }

  Round { unwanted, due }
}

fn Checks.longest_due(self, needed: Set<InstanceId>, now: Duration) -> InstanceId? {
  due = @due_at.keys().filter(id => @due_at[id] <= now and needed.has(id))
  due.min_by(id => (@due_at[id], id))
}

// Records that a check has ended, and returns whether its result counts.
pub fn Checks.end(edit self, id: InstanceId) -> Bool {
  require @running.has(id)

  @running.swap_remove(id)
  not @cut_short.swap_remove(id)
}

pub fn Checks.mark_alive(edit self, id: InstanceId) { @failing.swap_remove(id) }

// Returns whether it's the first failure since the service was last found alive.
pub fn Checks.mark_failed(edit self, id: InstanceId) -> Bool { @failing.add(id) }

pub fn Checks.due_times(self) -> List<Duration> { @due_at.values() }
