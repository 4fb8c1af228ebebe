// Decides which previews may sleep, and puts them to sleep when their memory is needed.
part of scheduler

fn Scheduler.idle_from(self, preview: PreviewId) -> Duration {
  @previews[preview].used_at + @settings.idle_after
}

// An idle preview serves on while its replacement starts, unless the two could never fit together.
fn Scheduler.may_sleep(self, preview: PreviewId, now: Duration) -> Bool {
  claim if result {
    @is_idle(preview, now) and not is_being_replaced(@host, preview)
  }

  if now < @idle_from(preview) { return false }
  replacement = @host.upcoming.get(preview) else return true
  both = Demand { existing: @host.serving[preview].ids + replacement.ids }
  not both.fits_beside(@host, Footprint())
}

fn Scheduler.room(self, now: Duration) -> Room {
  claim @is_room(result, now)

  stuck = @stuck()
  var pinned = @unavailable(stuck), idle = List<PreviewId>()
  for preview, deployment in @host.serving {
    invariant pinned.is_counted(@host.instances) and idle.all_distinct(it => it)
    invariant every it in idle {
      not _rest.has(it) and @is_idle(it, now) and not is_being_replaced(@host, it)
    }

    invariant every id: InstanceId {
      pinned.ids.has(id)
        == (stuck.has(id) or is_held(@host.upcoming, id) or any it, deployment in @host.serving {
          not _rest.has(it) and not idle.has(it) and deployment.ids.has(id)
        })
    }

    if @may_sleep(preview, now) { idle.push(preview) } else { pinned.add(@host, deployment.ids) }
  }

  // Those that are waiting for a replacement are kept first, and then the most recently used.
  waiting = Set.of(@line.previews())
  spec unsorted = idle
  idle.sort_by(preview => (not waiting.has(preview), now - @previews[preview].used_at))
  proof permutation_distinct(unsorted, idle, it => it)
  prove every it: PreviewId { idle.has(it) == unsorted.has(it) }
  Room { stuck, pinned, idle }
}

// If more memory is promised than there is, puts idle previews to sleep, and returns them.
fn Scheduler.make_room(edit self, available: Room, now: Duration) -> List<PreviewId> {
  proved require @is_room(available, now)
  claim every preview: PreviewId {
    @host.serving.get(preview)
      == if result.has(preview) { none } else { (old @host.serving).get(preview) }
  }

  claim only_idle_slept(old self, self, now)

  // Each of them was idle, wasn't about to be replaced, and is announced.
  claim every preview in result {
    @is_idle(preview, now)
      and not is_being_replaced(old @host, preview)
      and @has_told_asleep(preview)
  }

  // None of them could have stayed, and all that does stay now fits.
  claim every preview in result {
    staying = in_demand(@host, available.stuck)
    (old @host.serving).get(preview) is some(deployment)
      and memory_of(@host.instances, staying) <= @host.limit_mb
      and memory_of(@host.instances, staying + deployment.ids) > @host.limit_mb
  }

  sleepers = available.sleepers(@host)
  spec before = @host
  @put_to_sleep(sleepers)
  proof what_stays_is_in_demand(before, @host, available, sleepers)
  sleepers
}

fn Scheduler.put_to_sleep(edit self, sleepers: [PreviewId]) {
  claim every preview: PreviewId {
    @host.serving.get(preview)
      == if sleepers.has(preview) { none } else { (old @host.serving).get(preview) }
  }

  claim identical(
    @outbox,
    old @outbox + sleepers.map(preview => Announcement.asleep(subject(preview))),
  )
  claim identical(@host.instances, old @host.instances)
    and identical(@host.upcoming, old @host.upcoming)
  claim @host.limit_mb == old @host.limit_mb

  for preview in sleepers {
    @host.withdraw(preview)
    @outbox.push(:asleep(subject(preview)))
  }
}
