// The terms that the scheduler's claims use to say when a preview may be put to sleep.
part of scheduler

spec fn Scheduler.is_idle(self, preview: PreviewId, now: Duration) -> Bool {
  @previews.get(preview) is some(known) and now >= known.used_at + @settings.idle_after
}

// Whether the preview's replacement is starting, and the two fit in the limit together.
spec fn is_being_replaced(host: Host, preview: PreviewId) -> Bool {
  host.serving.get(preview) is some(current)
    and host.upcoming.get(preview) is some(next)
    and memory_of(host.instances, current.ids + next.ids) <= host.limit_mb
}

// Becoming ready counts as a use, which leaves a preview idle only if the idle time is zero.
spec fn Scheduler.can_be_idle(self, preview: PreviewId, now: Duration) -> Bool {
  @is_idle(preview, now) or @settings.idle_after <= 0s
}

// Whether each preview was last used when it was before, or else now.
spec fn uses_are_kept(before: Scheduler, after: Scheduler, now: Duration) -> Bool {
  every preview, known in after.previews {
    known.used_at == now
      or (before.previews.get(preview) is some(it) and it.used_at == known.used_at)
  }
}

// What holds between any two points in one call of `advance`.
spec fn only_idle_slept(before: Scheduler, after: Scheduler, now: Duration) -> Bool {
  after.settings == before.settings
    and (every preview: PreviewId {
      if before.has_told_asleep(preview) { after.has_told_asleep(preview) }
    })
    and uses_are_kept(before, after, now)
    and every preview, _ in before.host.serving {
      after.host.serving.has(preview)
        or (before.can_be_idle(preview, now) and after.has_told_asleep(preview))
    }
}

// Whether becoming ready has counted as a use.
spec fn new_deployments_are_used(before: Scheduler, after: Scheduler, now: Duration) -> Bool {
  every preview, deployment in after.host.serving {
    before.host.serving.get(preview) == deployment
      or (after.previews.get(preview) is some(it) and it.used_at == now)
  }
}

spec fn Scheduler.has_told_asleep(self, preview: PreviewId) -> Bool {
  tells_asleep(@outbox, preview)
}

spec fn tells_asleep(news: [Announcement], preview: PreviewId) -> Bool {
  any announcement in news {
    announcement is :asleep(it) and it.client == preview.client and it.preview == preview.name
  }
}

// The instances that memory is needed for: those of the awake previews, and those that are stuck.
spec fn in_demand(host: Host, stuck: Set<InstanceId>) -> [InstanceId] {
  host.instances.keys()
    .filter(id => is_held(host.serving, id) or is_held(host.upcoming, id) or stuck.has(id))
}

// Whether the room offers only previews that may sleep.
spec fn Scheduler.is_room(self, available: Room, now: Duration) -> Bool {
  @are_stuck(available.stuck)
    and available.pinned.is_counted(@host.instances)
    and available.idle.all_distinct(preview => preview)
    and pins_the_rest(@host, available)
    and every preview in available.idle {
      @is_idle(preview, now) and not is_being_replaced(@host, preview)
    }
}

// Whether the room pins just what's stuck, starting, or serving a preview that it doesn't offer.
spec fn pins_the_rest(host: Host, available: Room) -> Bool {
  every id: InstanceId {
    available.pinned.ids.has(id)
      == (available.stuck.has(id)
        or is_held(host.upcoming, id)
        or any preview, deployment in host.serving {
          not available.idle.has(preview) and deployment.ids.has(id)
        })
  }
}

// What a room expects to stay is what's in demand once its sleepers are withdrawn.
proof fn what_stays_is_in_demand(
  before: Host,
  after: Host,
  available: Room,
  sleepers: [PreviewId],
) {
  require pins_the_rest(before, available),
    every preview in sleepers { available.idle.has(preview) }
  require identical(after.instances, before.instances)
    and identical(after.upcoming, before.upcoming)
  require every preview: PreviewId {
    after.serving.get(preview)
      == if sleepers.has(preview) { none } else { before.serving.get(preview) }
  }

  spec planned = available.staying(before, sleepers)
  spec needed = in_demand(after, available.stuck)
  claim memory_of(after.instances, needed) <= memory_of(after.instances, planned)
  claim every extra: List<InstanceId> {
    memory_of(after.instances, planned + extra) <= memory_of(after.instances, needed + extra)
  }

  prove every preview, deployment in after.serving {
    before.serving.has(preview)
      and before.serving[preview].ids == deployment.ids
      and not sleepers.has(preview)
  }

  prove every preview, deployment in before.serving {
    sleepers.has(preview)
      or (after.serving.has(preview) and after.serving[preview].ids == deployment.ids)
  }

  prove every id: InstanceId {
    if room.is_served(before, available.idle, sleepers, id) { is_held(after.serving, id) }
  }

  prove every _, deployment in after.serving {
    every id in deployment.ids {
      available.pinned.ids.has(id) or room.is_served(before, available.idle, sleepers, id)
    }
  }

  more_take_more(after.instances, needed, planned)
  more_take_more(after.instances, planned, needed)
}
