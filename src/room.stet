// Chooses which idle previews to put to sleep, so that another one fits in memory.
import ./host { Host, InstanceId, PreviewId }

// Some instances and the memory that they take, with a shared one counted once.
pub type Footprint { ids: Set<InstanceId>, pub readonly total_mb: Int }

pub fn Footprint.new() -> Footprint { Footprint { ids: Set(), total_mb: 0 } }

pub fn Footprint.add(edit self, host: Host, ids: [InstanceId]) {
  for id in ids {
    if @ids.add(id) { @total_mb += host.instances[id].recipe.memory_mb }
  }
}

// The memory that `add` would add. No instance may be listed twice.
fn Footprint.extra_mb(self, host: Host, ids: [InstanceId]) -> Int {
  ids.sum(id => if @ids.has(id) { 0 } else { Int(host.instances[id].recipe.memory_mb) })
}

// What a preview needs: some instances that exist, each listed once, and memory for new ones.
pub data Demand { existing: List<InstanceId> = [], new_mb: Int = 0 }

pub fn Demand.fits_beside(self, host: Host, others: Footprint) -> Bool {
  others.total_mb + others.extra_mb(host, @existing) + @new_mb <= host.limit_mb
}

// `pinned` can't be freed. `idle` may be put to sleep, and the one most worth keeping is first.
pub data Room { pinned: Footprint, idle: List<PreviewId> }

fn Room.has_all_of(self, host: Host, demand: Demand) -> Bool {
  demand.new_mb == 0 and demand.existing.all(id => {
    @pinned.ids.has(id) or @idle.any(preview => host.serving[preview].ids.has(id))
  })
}

// Returns the previews that have to sleep, or none if the demand wouldn't fit even with all the
// idle ones asleep. It keeps each preview that still fits, so it never picks one that frees
// nothing.
pub fn Room.sleepers_for(self, host: Host, demand: Demand) -> List<PreviewId>? {
  // Only idle previews are chosen.
  claim if result is some(chosen) {
    every preview in chosen { @idle.has(preview) }
  }

  // A failed stop can leave more promised than there is, which needn't hold up what adds nothing.
  if not demand.fits_beside(host, @pinned) {
    return if @has_all_of(host, demand) { [] } else { none }
  }

  var kept = copy @pinned, sleepers = List<PreviewId>()
  kept.add(host, demand.existing)
  for preview in @idle {
    staying = Demand { existing: host.serving[preview].ids, new_mb: demand.new_mb }
    if staying.fits_beside(host, kept) {
      kept.add(host, staying.existing)
    } else {
      sleepers.push(preview)
    }
  }

  sleepers
}
