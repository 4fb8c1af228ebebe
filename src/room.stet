// Chooses which idle previews to put to sleep, so that another one fits in memory.
import ./host { Host, InstanceId, PreviewId }

// Some instances and the memory that they take, with a shared one counted once.
pub type Footprint { ids: Set<InstanceId>, pub readonly total_mb: Int }

pub fn Footprint.new() -> Footprint { Footprint { ids: Set(), total_mb: 0 } }

pub fn Footprint.add(edit self, host: Host, ids: [InstanceId]) {
  for id in ids {
    if @ids.add(id) { @total_mb += host.instances[id].recipe.memory_mb }
  }
}

pub fn Footprint.has_all(self, ids: [InstanceId]) -> Bool { ids.all(id => @ids.has(id)) }

// The memory that `add` would add.
fn Footprint.extra_mb(self, host: Host, ids: [InstanceId]) -> Int {
  var counted = Set<InstanceId>(), extra_mb = 0
  for id in ids {
    if not @ids.has(id) and counted.add(id) { extra_mb += host.instances[id].recipe.memory_mb }
  }

  extra_mb
}

// What a preview needs: some instances that exist, and memory for new ones.
pub data Demand { existing: List<InstanceId>, new_mb: Int = 0 }

pub fn Demand.fits_beside(self, host: Host, others: Footprint) -> Bool {
  others.total_mb + others.extra_mb(host, @existing) + @new_mb <= host.limit_mb
}

// `pinned` can't be freed. `idle` may be put to sleep, and the one most worth keeping is first.
pub data Room { pinned: Footprint, idle: List<PreviewId> }

// Returns the previews that have to sleep for the rest to fit in the limit, which is nobody if even
// all wouldn't be enough. It keeps each preview that still fits, so it never picks one that frees
// nothing.
pub fn Room.sleepers(self, host: Host) -> List<PreviewId> {
  // Only idle previews are chosen.
  claim every preview in result { @idle.has(preview) }

  if @pinned.total_mb > host.limit_mb { return [] }

  var kept = copy @pinned, sleepers = List<PreviewId>()
  for preview in @idle {
    ids = host.serving[preview].ids
    if kept.total_mb + kept.extra_mb(host, ids) <= host.limit_mb {
      kept.add(host, ids)
    } else {
      sleepers.push(preview)
    }
  }

  sleepers
}
