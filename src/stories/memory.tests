// Adds up the memory that previews and their processes need.
import /src/host { PreviewId }
import /src/plans { Declared }
import ./world { Site, World }

// The memory of some services, by their trees, so that a shared one is listed once.
pub type Trees = Map<Text, Int>

pub fn tree_of(client: Str, name: Str, all: [Declared]) -> Text {
  service = all.first_where(each => each.name == name) else panic("undeclared")
  callees = service.calls.map(callee => tree_of(client, callee, all)).sorted()
  "{client}/{name}:{service.version}:{service.memory_mb}({callees.join(" ")})"
}

pub fn total_mb(parts: [Trees]) -> Int {
  Map.of_pairs(parts.flat_map(part => part.map((tree, memory_mb) => (tree, memory_mb))))
    .values()
    .sum()
}

// Adds these processes and all that they call. One that's lost, or failed to stop, is shared with
// nobody.
pub fn add_processes(world: World, edit trees: Trees, addresses: [Text]) {
  for address in addresses {
    process = world.machine.processes[address]
    is_shared = process.retry_at is none and not process.is_lost
    trees[if is_shared { process.tree } else { address }] = process.memory_mb
    add_processes(world, edit trees, process.callees)
  }
}

pub fn add_revision(world: World, edit trees: Trees, preview: PreviewId, revision: Str) {
  for tree, memory_mb in world.trees(preview, revision) { trees[tree] = memory_mb }
}

// What failed stops hold.
pub fn stuck(world: World) -> Trees {
  failed = world.machine.processes.filter((_, process) => process.retry_at is not none)
  var trees: Trees = Map()
  add_processes(world, edit trees, failed.keys())
  trees
}

// The memory that it takes to keep these sites, the previews that are starting, whatever failed to
// stop, and some more services.
pub fn promised_mb(world: World, kept: [Site], more: Trees = Map()) -> Int {
  var trees = stuck(world)
  for site in kept { add_processes(world, edit trees, site.addresses) }
  for preview, revision in world.underway { add_revision(world, edit trees, preview, revision) }
  total_mb([trees, more])
}

pub fn is_overpromised(world: World) -> Bool {
  promised_mb(world, world.sites.values()) > world.limit_mb
}

// A revision counts with the site that it replaces, unless the two could never fit together.
pub fn needs(world: World, preview: PreviewId) -> Trees {
  alone = world.trees(preview, world.open[preview].wanted)
  var both = copy alone
  if world.sites.get(preview) is some(site) { add_processes(world, edit both, site.addresses) }
  if both.values().sum() <= world.limit_mb { both } else { alone }
}
