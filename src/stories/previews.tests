// What each event calls for, and when a preview is ready.
import /src/host { PreviewId }
import /src/plans { Declared }
import ./memory { tree_of }
import ./starting
import ./waiting
import ./world { Revisions, Site, World }

// Returns the revision's name.
pub fn push(edit world: World, preview: PreviewId, declared: [Declared], is_urgent: Bool) -> Text {
  revision = "r{world.pushed.size}"
  world.pushed[revision] = copy declared
  world.open.get_or_insert(preview, Revisions { wanted: revision }).wanted = revision
  world.open[preview].repairs = 0
  world.line.told_to_wait.swap_remove(preview)
  if starting.end(edit world, preview) is none {
    waiting.join(edit world, preview)
    if is_urgent { world.line.move_up(preview) }
  } else if memory.promised_mb(world, world.sites.values(), world.trees(preview, revision))
      <= world.limit_mb {
    // It keeps the memory that it was given, whatever arrives with it.
    starting.begin(edit world, preview, revision)
    world.due.add_answer(preview, "starting {revision}")
    if can_free_memory(world, preview) { replace_at_once(edit world, preview, revision) }
  } else {
    world.line.return_to_front(preview, world.now)
  }

  revision
}

// A push that's refused is answered at once, and changes nothing.
pub fn refuse(edit world: World, preview: PreviewId, revision: Str) {
  world.due.add_answer(preview, "failed {revision}")
}

pub fn visit(edit world: World, preview: PreviewId) {
  if edit world.sites.get(preview) is some(site) {
    site.used_at = world.now
  } else if not world.open.has(preview) {
    world.due.add_answer(preview, "unknown")
  } else if world.trees(preview, world.open[preview].wanted).values().sum() > world.limit_mb {
    give_up(edit world, preview)  // A restart has lowered the limit.
  } else if not world.underway.has(preview) and not world.line.has(preview) {
    world.open[preview].repairs = 0
    waiting.join(edit world, preview)
  }
}

pub fn close(edit world: World, preview: PreviewId) {
  world.open.swap_remove(preview)
  world.sites.swap_remove(preview)
  _ = starting.end(edit world, preview)
  world.line.forget(preview)
  world.due.add_answer(preview, "closed")
}

pub fn give_up(edit world: World, preview: PreviewId) {
  world.due.add_answer(preview, "failed {world.open[preview].wanted}")
  _ = starting.end(edit world, preview)
  edit revisions = world.open[preview]
  if revisions.last_ready is some(revision) { revisions.wanted = revision }
}

// Whether the preview's starting revision is all up, and leaves out a service that it's serving.
pub fn can_free_memory(world: World, preview: PreviewId) -> Bool {
  site = world.sites.get(preview) else return false
  trees = world.trees(preview, world.underway[preview])
  trees.all((tree, _) => world.machine.is_up(tree))
    and site.addresses.any(address => not trees.has(world.machine.processes[address].tree))
}

fn replace_at_once(edit world: World, preview: PreviewId, revision: Str) {
  processes = world.machine.processes
  trees = world.trees(preview, revision)
  addresses =
    processes.keys().filter(it => world.machine.is_healthy(it) and trees.has(processes[it].tree))
  _ = starting.end(edit world, preview)
  serve(edit world, preview, revision, addresses)
  world.due.add_answer(preview, "ready {revision} {addresses.sorted()}")
}

pub fn hear_ready(
  edit world: World,
  preview: PreviewId,
  revision: Str,
  addresses: Map<Text, Text>,
) {
  if world.due.has_answer_for(preview) {
    return world.due.hear_answer(preview, "ready {revision} {addresses.values().sorted()}")
  }

  if world.health.survivors.get(preview) is some(kept) {
    expect kept.all(it => addresses.values().has(it))
  }

  expect starting.end(edit world, preview) == revision
  declared = world.pushed[revision]
  expect addresses.size == declared.size
  for name, address in addresses {
    expect world.machine.is_healthy(address)
    expect world.machine.processes[address].tree == tree_of(preview.client, name, declared)
    expect world.machine.processes[address].callees.all(callee => addresses.values().has(callee))
  }

  serve(edit world, preview, revision, addresses.values())
}

fn serve(edit world: World, preview: PreviewId, revision: Str, addresses: [Text]) {
  world.sites[preview] = Site { addresses, used_at: world.now }
  world.open[preview].last_ready = revision
}
