// Who waits for memory, in what order, and who may pass whom.
import /src/host { PreviewId }
import ./memory { Trees, total_mb }
import ./previews
import ./sleep { idle_after }
import ./starting
import ./world { World }

// When a preview joined the line, who was overdue then and still waits, and who has passed it.
pub data Wait {
  since: Duration,
  kind: WaitKind,
  found_overdue: List<PreviewId> = [],
  passers: Set<PreviewId> = Set(),
}

pub type WaitKind = returned | urgent | ordinary

pub data Line {
  order: List<PreviewId> = [],  // The previews that were asked for, and have no memory yet.
  waits: Map<PreviewId, Wait> = Map(),
  told_to_wait: Set<PreviewId> = Set(),
}

pub fn Line.has(self, preview: PreviewId) -> Bool { @order.has(preview) }

pub fn Line.move_up(edit self, preview: PreviewId) {
  if @waits[preview].kind is not :ordinary { return }
  @order.retain(other => other != preview)
  @order.insert(@waits.count((_, wait) => wait.kind is :returned | :urgent), preview)
  @waits[preview].kind = :urgent
}

pub fn Line.return_to_front(edit self, preview: PreviewId, now: Duration) {
  @order.insert(0, preview)
  @waits[preview] = Wait { since: now, kind: :returned }
}

fn Line.leave(edit self, preview: PreviewId) {
  @waits.swap_remove(preview)
  for _, edit wait in @waits { wait.found_overdue.retain(other => other != preview) }
  @order.retain(other => other != preview)
  @told_to_wait.swap_remove(preview)
}

// A preview that's closed has passed nobody.
pub fn Line.forget(edit self, preview: PreviewId) {
  @leave(preview)
  for _, edit wait in @waits { wait.passers.swap_remove(preview) }
}

fn Line.ahead_of(self, preview: PreviewId) -> List<PreviewId> {
  copy @order[..@order.find(preview) else panic("it isn't in the line")]
}

// Those that the preview is a newcomer to.
fn Line.elders_of(self, preview: PreviewId) -> List<PreviewId> {
  if @waits[preview].kind is :urgent { copy @waits[preview].found_overdue } else { [] }
}

fn Line.passed_by(self, preview: PreviewId) -> List<PreviewId> {
  @ahead_of(preview) + @elders_of(preview)
}

pub fn join(edit world: World, preview: PreviewId) {
  if world.line.has(preview) { return }
  found_overdue = world.line.order.filter(other => is_overdue(world, other))
  world.line.order.push(preview)
  world.line.waits[preview] = Wait { since: world.now, kind: :ordinary, found_overdue }
}

fn is_overdue(world: World, preview: PreviewId) -> Bool {
  world.now - world.line.waits[preview].since >= world.patience
}

// Whether a preview in the line needs no more memory than there is, with every idle one asleep.
fn has_room_for(world: World, preview: PreviewId) -> Bool {
  memory.promised_mb(world, sleep.sites_in_use(world), memory.needs(world, preview))
    <= world.limit_mb
}

fn shares_everything(world: World, preview: PreviewId) -> Bool {
  var awake: Trees = Map()
  for _, site in world.sites { memory.add_processes(world, edit awake, site.addresses) }
  for other, revision in world.underway { memory.add_revision(world, edit awake, other, revision) }
  world.trees(preview, world.open[preview].wanted).all((tree, _) => awake.has(tree))
}

fn is_held_back(world: World, preview: PreviewId) -> Bool {
  deserving = world.line.order.filter(
    it => is_overdue(world, it)
      and total_mb([memory.needs(world, it), memory.stuck(world)]) <= world.limit_mb
  )
  protected = deserving.first_where(
    it => not world.line.elders_of(it).any(elder => deserving.has(elder))
  ) else return false
  if not world.line.passed_by(preview).has(protected) { return false }

  var together: List<Trees> = [
    memory.needs(world, protected),
    memory.needs(world, preview),
    memory.stuck(world),
  ]
  for passer in world.line.waits[protected].passers {
    if world.underway.has(passer) {
      together.push(memory.needs(world, passer))
    } else if world.sites.get(passer) is some(site) and world.now - site.used_at < idle_after {
      var trees: Trees = Map()
      memory.add_processes(world, edit trees, site.addresses)
      together.push(trees)
    }
  }

  total_mb(together) > world.limit_mb and not shares_everything(world, preview)
}

pub fn may_start(world: World, preview: PreviewId) -> Bool {
  has_room_for(world, preview) and not is_held_back(world, preview)
}

pub fn hear_waiting(edit world: World, preview: PreviewId, revision: Str) {
  if world.underway.has(preview) { starting.take_back_memory(edit world, preview) }
  expect world.line.has(preview) and world.open[preview].wanted == revision
  expect not world.due.has_answer_for(preview) and world.line.told_to_wait.add(preview)
}

pub fn hear_starting(edit world: World, preview: PreviewId, revision: Str) {
  if world.due.has_answer_for(preview) {
    return world.due.hear_answer(preview, "starting {revision}")
  }

  expect world.line.has(preview) and world.open[preview].wanted == revision

  // No memory is given out while some is held only for a revision that could be replaced already.
  expect not world.underway.any((other, _) => previews.can_free_memory(world, other))

  // It passes only those that couldn't start, before anyone was put to sleep for it.
  var earlier = copy world
  for id, site in world.sleepers { earlier.sites[id] = site }
  expect world.line.order.first_where(other => may_start(earlier, other)) == preview
  for other in world.line.passed_by(preview) { world.line.waits[other].passers.add(preview) }

  // It takes nobody's memory, and replaces its site with no gap if the two can fit together.
  starting.begin(edit world, preview, revision)
  expect not memory.is_overpromised(world)
  if world.sleepers.get(preview) is some(site) {
    var both = world.trees(preview, revision)
    memory.add_processes(world, edit both, site.addresses)
    expect both.values().sum() > world.limit_mb
  }

  sleep.account_for_sleepers(edit world)
  world.line.leave(preview)
}
