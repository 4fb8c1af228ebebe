// Deals with the previews that a death leaves without some of their services.
part of scheduler

const max_repairs = 2

// A preview has all that its services call, so those with a lost service are just those that have
// the dead one.
fn Scheduler.service_died(edit self, id: InstanceId, now: Duration) {
  Recipe { client, name, .. } = copy @host.instances[id].recipe
  @outbox.push(:died(Died { client, service: name, instance: id }))

  earlier = copy @host
  affected = @host.holders(id).keys().sorted_by(preview => preview.name)
  for preview in affected {
    if serves(earlier, preview, id) { @host.withdraw(preview) }
    if awaits(earlier, preview, id) { _ = @host.abandon(preview) }
  }

  @host.mark_dead(id)
  for preview in affected {
    if serves(earlier, preview, id) {
      revision = earlier.serving[preview].plan.revision
      @outbox.push(:down(Revision { client, preview: preview.name, revision }))
    }

    if awaits(earlier, preview, id) {
      _ = @repair(preview, name)
    } else if @host.upcoming.has(preview) or @queue.has(preview) {
      continue  // It goes on with its newer revision.
    } else if now >= @idle_from(preview) {
      @outbox.push(:asleep(subject(preview)))
    } else if @repair(preview, name) {
      @outbox.push(:starting(@wanted_revision(preview)))
    }
  }

  // Those that were already starting keep their turn, in case a failed stop takes memory back.
  @host.put_first(earlier.upcoming.keys())
}

fn serves(host: Host, preview: PreviewId, id: InstanceId) -> Bool {
  host.serving.get(preview) is some(deployment) and deployment.ids.has(id)
}

fn awaits(host: Host, preview: PreviewId, id: InstanceId) -> Bool {
  host.upcoming.get(preview) is some(deployment) and deployment.ids.has(id)
}

// Reserves the preview's plan again, which shares all that survived, and returns false if it has
// had its repairs. The copies need no room of their own, since they wait for the lost ones' memory.
fn Scheduler.repair(edit self, preview: PreviewId, dead_service: Str) -> Bool {
  if @previews[preview].repairs >= max_repairs {
    @give_up(preview, "{dead_service} died after {max_repairs} repairs")
    return false
  }

  @previews[preview].repairs += 1
  @reserve(preview)
  true
}
