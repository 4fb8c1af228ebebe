// Deals with the previews that a death leaves without some of their services.
part of scheduler

const max_repairs = 2

// A preview has all that its services call, so those with a lost service are just those that have
// the dead one.
fn Scheduler.service_died(edit self, id: InstanceId, now: Duration) {
  // Just the previews that served it are taken out of service, and each is announced as down.
  claim every preview: PreviewId {
    if (old @host).serves(preview, id) {
      not @host.serving.has(preview) and @has_told_down(preview)
    } else {
      @host.serving.get(preview) == (old @host.serving).get(preview)
    }
  }

  // Every other instance stays as it is, at the same address.
  claim @host.is_in_phase(id, :dead)
  claim every other, instance in old @host.instances {
    other == id or @host.instances.get(other) == instance
  }

  Recipe { client, name, .. } = copy @host.instances[id].recipe
  @outbox.push(:died(Died { client, service: name, instance: id }))

  earlier = copy @host
  affected = @host.holders(id).keys().sorted_by(preview => preview.name)
  for at, preview in affected {
    invariant identical(@host.instances, earlier.instances)
    invariant every it: PreviewId {
      @host.serving.get(it)
        == if affected[..at].has(it) and earlier.serves(it, id) {
          none
        } else {
          earlier.serving.get(it)
        }
    }

    invariant every it: PreviewId {
      not @host.awaits(it, id) or (earlier.awaits(it, id) and not affected[..at].has(it))
    }

    if earlier.serves(preview, id) { @host.withdraw(preview) }
    if earlier.awaits(preview, id) { _ = @host.abandon(preview) }
  }

  @host.mark_dead(id)
  spec marked = @host
  for at, preview in affected {
    invariant only_reserves(marked, @host)
    invariant every it in affected[..at] { not earlier.serves(it, id) or @has_told_down(it) }

    if earlier.serves(preview, id) {
      revision = earlier.serving[preview].plan.revision
      @outbox.push(:down(Revision { client: preview.client, preview: preview.name, revision }))
    }

    turn = if earlier.awaits(preview, id) { earlier.upcoming[preview].turn } else { none }
    @carry_on(preview, name, turn, now)
  }

  // Those that were already starting keep their turn, in case a failed stop takes memory back.
  @host.put_first(earlier.upcoming.keys())
}

// Decides what's next for a preview that had the dead service. If its starting revision had it,
// `turn` is that revision's. Otherwise the preview has gone down.
fn Scheduler.carry_on(
  edit self,
  preview: PreviewId,
  dead_service: Str,
  turn: Turn?,
  now: Duration,
) {
  claim only_reserves(old @host, @host)
  claim every it: PreviewId {
    if (old self).has_told_down(it) { @has_told_down(it) }
  }

  if turn is none {
    has_newer_revision = @host.upcoming.has(preview) or @queue.has(preview)
    if has_newer_revision { return }
    if now >= @idle_from(preview) { return @outbox.push(:asleep(subject(preview))) }
  }

  if @previews[preview].repairs >= max_repairs {
    return @give_up(preview, "{dead_service} died after {max_repairs} repairs")
  }

  // This shares all that survived. The copies need no room, since they get the lost ones' memory.
  @previews[preview].repairs += 1
  @reserve(preview, turn)
  if turn is none { @outbox.push(:starting(@wanted_revision(preview))) }
}

spec fn only_reserves(before: Host, after: Host) -> Bool {
  identical(after.serving, before.serving)
    and every id, instance in before.instances { after.instances.get(id) == instance }
}

spec fn Scheduler.has_told_down(self, preview: PreviewId) -> Bool {
  any announcement in @outbox {
    announcement is :down(it) and it.client == preview.client and it.preview == preview.name
  }
}
