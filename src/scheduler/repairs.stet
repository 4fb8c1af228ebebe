// Deals with the previews that a death leaves without some of their services.
part of scheduler

const max_repairs = 2

// A preview has all that its services call, so those with a lost service are just those that have
// the dead one.
fn Scheduler.service_died(edit self, id: InstanceId, now: Duration) {
  // Just the previews that served it are taken out of service, and each is announced as down.
  claim every preview: PreviewId {
    if (old @host).serves(preview, id) {
      not @host.serving.has(preview) and @has_told_down(preview)
    } else {
      @host.serving.get(preview) == (old @host.serving).get(preview)
    }
  }

  // Every other instance stays as it is, at the same address.
  claim @host.is_in_phase(id, :dead)
  claim every other, instance in old @host.instances {
    other == id or @host.instances.get(other) == instance
  }

  Recipe { client, name, .. } = copy @host.instances[id].recipe
  @outbox.push(:died(Died { client, service: name, instance: id }))

  earlier = copy @host
  affected = @host.holders(id).keys().sorted_by(preview => preview.name)
  for at, preview in affected {
    invariant identical(@host.instances, earlier.instances)
    invariant every it: PreviewId {
      @host.serving.get(it)
        == if affected[..at].has(it) and earlier.serves(it, id) {
          none
        } else {
          earlier.serving.get(it)
        }
    }

    invariant every it: PreviewId {
      not @host.awaits(it, id) or (earlier.awaits(it, id) and not affected[..at].has(it))
    }

    if earlier.serves(preview, id) { @host.withdraw(preview) }
    if earlier.awaits(preview, id) { _ = @host.abandon(preview) }
  }

  @host.mark_dead(id)
  spec marked = @host
  for at, preview in affected {
    invariant only_reserves(marked, @host)
    invariant every it in affected[..at] { not earlier.serves(it, id) or @has_told_down(it) }

    if earlier.serves(preview, id) {
      revision = earlier.serving[preview].plan.revision
      @outbox.push(:down(Revision { client: preview.client, preview: preview.name, revision }))
    }

    if earlier.awaits(preview, id) {
      @repair_starting(preview, earlier.upcoming[preview].turn, name)
    } else {
      @carry_on_after_down(preview, name, now)
    }
  }
}

// A starting revision that has lost a service keeps its turn, and isn't announced again.
fn Scheduler.repair_starting(edit self, preview: PreviewId, turn: Turn, dead_service: Str) {
  claim only_reserves(old @host, @host) and downs_stay_told(old self, self)

  if @spend_repair(preview, dead_service) { @reserve(preview, kept_turn: turn) }
}

// Decides what's next for a preview that served the dead service, and has no starting revision that
// had it.
fn Scheduler.carry_on_after_down(edit self, preview: PreviewId, dead_service: Str, now: Duration) {
  claim only_reserves(old @host, @host) and downs_stay_told(old self, self)

  has_newer_revision = @host.upcoming.has(preview) or @line.has(preview)
  if has_newer_revision { return }
  if now >= @idle_from(preview) { return @outbox.push(:asleep(subject(preview))) }
  if not @spend_repair(preview, dead_service) { return }

  @reserve(preview)
  @outbox.push(:starting(@wanted_revision(preview)))
}

// Counts a repair, or fails the preview and returns false if it has had them all. A repair needs no
// room, since it shares all that survived, and the new copies get the lost ones' memory.
fn Scheduler.spend_repair(edit self, preview: PreviewId, dead_service: Str) -> Bool {
  if @previews[preview].repairs >= max_repairs {
    @give_up(preview, "{dead_service} died after {max_repairs} repairs")
    return false
  }

  @previews[preview].repairs += 1
  true
}

spec fn only_reserves(before: Host, after: Host) -> Bool {
  identical(after.serving, before.serving)
    and every id, instance in before.instances { after.instances.get(id) == instance }
}

spec fn downs_stay_told(before: Scheduler, after: Scheduler) -> Bool {
  every preview: PreviewId {
    if before.has_told_down(preview) { after.has_told_down(preview) }
  }
}

spec fn Scheduler.has_told_down(self, preview: PreviewId) -> Bool {
  any announcement in @outbox {
    announcement is :down(it) and it.client == preview.client and it.preview == preview.name
  }
}
