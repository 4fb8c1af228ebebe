// Chooses which idle previews to put to sleep, so that the rest fit in memory.
import ./host { Host, InstanceId, Instances, PreviewId }

// The memory of these instances, each counted once however often it's listed.
pub spec fn memory_of(instances: Instances, ids: [InstanceId]) -> Int {
  instances.keys().sum(id => if ids.has(id) { Int(instances[id].recipe.memory_mb) } else { 0 })
}

pub proof fn more_take_more(instances: Instances, fewer: [InstanceId], more: [InstanceId]) {
  require every id in fewer { more.has(id) or not instances.has(id) }
  claim memory_of(instances, fewer) <= memory_of(instances, more)
  claim every extra: List<InstanceId> {
    memory_of(instances, fewer + extra) <= memory_of(instances, more + extra)
  }
}

proof fn one_more(instances: Instances, ids: [InstanceId], id: InstanceId) {
  claim memory_of(instances, ids + [id]) - memory_of(instances, ids)
    == if instances.get(id) is some(it) and not ids.has(id) { Int(it.recipe.memory_mb) } else { 0 }
}

// Some instances and the memory that they need, started or not, with a shared one counted once.
pub type Footprint { pub readonly ids: Set<InstanceId>, pub readonly total_mb: Int }

pub spec fn Footprint.is_counted(self, instances: Instances) -> Bool {
  @total_mb == memory_of(instances, @ids.keys())
}

pub fn Footprint.new() -> Footprint { Footprint { ids: Set(), total_mb: 0 } }

pub fn Footprint.add(edit self, host: Host, ids: [InstanceId]) {
  proved require @is_counted(host.instances)
  claim @is_counted(host.instances)
  claim every id: InstanceId { @ids.has(id) == ((old @ids).has(id) or ids.has(id)) }

  for at, id in ids {
    invariant @is_counted(host.instances)
    invariant every other: InstanceId {
      @ids.has(other) == ((old @ids).has(other) or ids[..at].has(other))
    }

    proof one_more(host.instances, @ids.keys(), id)
    if @ids.add(id) { @total_mb += host.instances[id].recipe.memory_mb }
  }
}

// The memory that `add` would add.
fn Footprint.extra_mb(self, host: Host, ids: [InstanceId]) -> Int {
  claim result
    == memory_of(host.instances, @ids.keys() + ids) - memory_of(host.instances, @ids.keys())

  var counted = Set<InstanceId>(), extra_mb = 0
  for at, id in ids {
    invariant extra_mb
      == memory_of(host.instances, @ids.keys() + ids[..at]) - memory_of(host.instances, @ids.keys())
    invariant every other: InstanceId {
      counted.has(other) == (ids[..at].has(other) and not @ids.has(other))
    }

    proof one_more(host.instances, @ids.keys() + ids[..at], id)
    if not @ids.has(id) and counted.add(id) { extra_mb += host.instances[id].recipe.memory_mb }
  }

  extra_mb
}

// What a preview needs: some instances that exist, and memory for new ones.
pub data Demand { existing: List<InstanceId>, new_mb: Int = 0 }

pub fn Demand.fits_beside(self, host: Host, others: Footprint) -> Bool {
  others.total_mb + others.extra_mb(host, @existing) + @new_mb <= host.limit_mb
}

// `pinned` can't be freed, and includes what's `stuck` behind a failed stop. `idle` may be put to
// sleep, and the one most worth keeping is first.
pub data Room { stuck: Set<InstanceId>, pinned: Footprint, idle: List<PreviewId> }

// The instances that stay if these previews sleep.
pub spec fn Room.staying(self, host: Host, sleepers: [PreviewId]) -> [InstanceId] {
  host.instances.keys().filter(id => @pinned.ids.has(id) or is_served(host, @idle, sleepers, id))
}

pub spec fn is_served(
  host: Host,
  previews: [PreviewId],
  sleepers: [PreviewId],
  id: InstanceId,
) -> Bool {
  any preview in previews {
    not sleepers.has(preview) and host.serving.get(preview) is some(it) and it.ids.has(id)
  }
}

// Returns the previews that have to sleep for the rest to fit in the limit, which is nobody if even
// all wouldn't be enough. It keeps each preview that still fits, so it never picks one that frees
// nothing.
pub fn Room.sleepers(self, host: Host) -> List<PreviewId> {
  proved require @pinned.is_counted(host.instances) and @idle.all_distinct(preview => preview)

  // Only idle previews are chosen.
  claim every preview in result { @idle.has(preview) and host.serving.has(preview) }

  // Each of them wouldn't fit beside what stays, and what stays does fit.
  claim every preview in result {
    memory_of(host.instances, @staying(host, result) + host.serving[preview].ids) > host.limit_mb
  }

  claim result.is_empty() or memory_of(host.instances, @staying(host, result)) <= host.limit_mb

  if @pinned.total_mb > host.limit_mb { return [] }

  var kept = copy @pinned, sleepers = List<PreviewId>()
  for at, preview in @idle {
    invariant kept.is_counted(host.instances) and kept.total_mb <= host.limit_mb
    invariant every sleeper in sleepers { @idle[..at].has(sleeper) and host.serving.has(sleeper) }
    invariant every id: InstanceId {
      kept.ids.has(id) == (@pinned.ids.has(id) or is_served(host, @idle[..at], sleepers, id))
    }

    invariant every sleeper in sleepers {
      memory_of(host.instances, kept.ids.keys() + host.serving[sleeper].ids) > host.limit_mb
    }

    ids = host.serving[preview].ids
    if kept.total_mb + kept.extra_mb(host, ids) <= host.limit_mb {
      spec before = kept.ids.keys()
      kept.add(host, ids)
      proof more_take_more(host.instances, kept.ids.keys(), before + ids)
      proof more_take_more(host.instances, before, kept.ids.keys())
    } else {
      sleepers.push(preview)
    }
  }

  proof more_take_more(host.instances, @staying(host, sleepers), kept.ids.keys())
  proof more_take_more(host.instances, kept.ids.keys(), @staying(host, sleepers))
  sleepers
}
