// Keeps later previews out of the memory that a starting preview was given. Part of that memory may
// still be in use by services that are about to stop, so it isn't enough that a service fits now.
import ./host { Host, Instance, InstanceId, Turn }

// An instance that's about to take memory or to free it, and the turn that this belongs to.
data Change { id: InstanceId, turn: Turn, memory_mb: Int, is_start: Bool }

// The reserved instances that mustn't start yet, since that would leave an earlier turn short even
// after all that was there before it has stopped. What's `stuck` isn't expected to stop.
pub fn postponed_starts(host: Host, stuck: Set<InstanceId>) -> Set<InstanceId> {
  // No more is promised than there is, so with nothing left to stop, every start has room.
  coming_stops = stops(host, stuck)
  if coming_stops.is_empty() { return Set() }
  changes = (coming_stops + starts(host)).sorted_by(change => change.turn)

  // What will be free after the turns so far, and the least that was after any of them.
  var free_mb = host.limit_mb - host.used_mb(), spare_mb = free_mb
  var postponed = Set<InstanceId>()
  for of_one_turn in changes.chunks_by(change => change.turn) {
    for change in of_one_turn {
      if change.is_start and change.memory_mb > spare_mb { postponed.add(change.id) }
      free_mb += if change.is_start { -change.memory_mb } else { change.memory_mb }
    }

    spare_mb = min(spare_mb, free_mb)
  }

  postponed
}

// A start has the earliest turn of any preview that was given its memory.
fn starts(host: Host) -> List<Change> {
  var starts = Map<InstanceId, Change>()
  for _, deployment in host.upcoming {
    for id in deployment.ids {
      Instance { recipe, phase, turn, .. } = host.instances[id]
      if phase is not :reserved { continue }
      edit start =
        starts.get_or_insert(id, Change { id, turn, memory_mb: recipe.memory_mb, is_start: true })
      start.turn = min(start.turn, deployment.turn)
    }
  }

  starts.values()
}

// A stop has to wait for those of its callers, so it has the latest turn among them.
fn stops(host: Host, stuck: Set<InstanceId>) -> List<Change> {
  needed = host.needed()
  var stops = Map<InstanceId, Change>()
  for id, instance in host.instances {
    if instance.phase is :reserved or needed.has(id) or stuck.has(id) { continue }
    memory_mb = instance.recipe.memory_mb
    stops[id] = Change { id, turn: instance.turn, memory_mb, is_start: false }
  }

  // A caller is newer than its callees, so its own turn is settled before theirs.
  for caller in reverse stops.keys() {
    turn = stops[caller].turn
    for callee in host.instances[caller].recipe.calls {
      if edit stops.get(callee) is some(stop) { stop.turn = max(stop.turn, turn) }
    }
  }

  stops.values()
}
