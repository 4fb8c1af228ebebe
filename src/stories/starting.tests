// Whose service may use the memory that's free, and who goes back after a failed stop.
import /src/host { PreviewId }
import ./helpers { number_of }
import ./memory { tree_of }
import ./sleep
import ./world { World }

pub type Turns {
  count: Int = 0,  // How many times a preview has been given memory.
  latest: Map<PreviewId, Int> = Map(),  // Which of those times was each preview's last.
  unbegun: Map<Text, Int> = Map(),  // The turns of the services that haven't begun, by their trees.
}

// Memory that a starting preview was given for a service that hasn't begun.
data Promise { tree: Text, memory_mb: Int, turn: Int }

pub fn Turns.new() -> Turns { Turns {} }

// Returns the service's turn.
pub fn Turns.begin_service(edit self, tree: Str) -> Int {
  @unbegun.swap_remove(tree) else panic("it was given no memory")
}

// What calls a new copy of a service that died or failed is a new service, with a turn of its own.
pub fn Turns.forget_callers_of(edit self, callee: Str) {
  @unbegun.retain((tree, _) => not tree.contains(callee))
}

pub fn begin(edit world: World, preview: PreviewId, revision: Str) {
  world.turns.count += 1
  world.turns.latest[preview] = world.turns.count
  world.underway[preview] = revision
  promise_services(edit world, preview)
}

// Returns the revision that the preview was starting, if any.
pub fn end(edit world: World, preview: PreviewId) -> Text? {
  revision = copy (try world.underway.get(preview))
  world.underway.retain((other, _) => other != preview)
  world.health.survivors.swap_remove(preview)
  revision
}

pub fn promise_services(edit world: World, preview: PreviewId) {
  for tree, _ in world.trees(preview, world.underway[preview]) {
    if not world.machine.is_begun(tree) and not world.turns.unbegun.has(tree) {
      world.turns.unbegun[tree] = world.turns.latest[preview]
    }
  }
}

// A service that no starting preview has any more loses its turn.
pub fn forget_unwanted(edit world: World) {
  awaited = Set.of(promises(world).map(it => it.tree))
  world.turns.unbegun.retain((tree, _) => awaited.has(tree))
}

// Whether a preview that's starting has this service.
pub fn is_awaited(world: World, tree: Str) -> Bool {
  world.underway.any((preview, revision) => world.trees(preview, revision).has(tree))
}

// A service that hasn't begun has the earliest turn of any preview that was given its memory.
fn promises(world: World) -> List<Promise> {
  world.underway.keys().flat_map(preview => {
    world.trees(preview, world.underway[preview]).filter_map((tree, memory_mb) => {
      turn = min(try world.turns.unbegun.get(tree), world.turns.latest[preview])
      Promise { tree, memory_mb, turn }
    })
  })
}

// The memory that the starts up to this turn take, once all that was there before has stopped if it
// can. It can't while it's in use or stuck, or while a later service calls it.
fn memory_at(world: World, turn: Int) -> Int {
  processes = world.machine.processes
  var staying = Set<Text>()
  for address in reverse processes.keys().sorted_by(it => number_of(it)) {
    process = processes[address]
    is_wanted =
      process.state is :starting | :up and not process.is_lost and is_awaited(world, process.tree)
    if is_wanted
        or helpers.is_in_use(world, address)
        or process.retry_at is not none
        or process.turn > turn {
      staying.add(address)
    }

    if staying.has(address) { staying.extend(process.callees) }
  }

  promised = Map.of(promises(world).filter(it => it.turn <= turn), it => (it.tree, it.memory_mb))
  staying.keys().sum(address => processes[address].memory_mb) + promised.values().sum()
}

// Whether the memory is free, and no earlier preview will need it.
pub fn can_spare_memory(world: World, tree: Str) -> Bool {
  promised = promises(world)
  own = promised.filter(it => it.tree == tree).min_by(it => it.turn) else panic("it's unwanted")
  most_mb = world.limit_mb - own.memory_mb
  world.machine.used_mb() <= most_mb
    and promised.all(it => it.turn >= own.turn or memory_at(world, it.turn) <= most_mb)
}

// The services of starting previews that haven't begun, though all that they call is healthy.
pub fn waiting_for_memory(world: World) -> List<Text> {
  world.underway.keys().flat_map(preview => {
    all = world.pushed[world.underway[preview]]
    all
      .filter(
        service => service.calls.all(
          name => world.machine.is_up(tree_of(preview.client, name, all))
        )
      )
      .map(service => tree_of(preview.client, service.name, all))
      .filter(tree => not world.machine.is_begun(tree))
  })
}

// A starting preview loses its memory only if no sleep would make enough, and only after every
// later one has.
pub fn take_back_memory(edit world: World, preview: PreviewId) {
  expect memory.promised_mb(world, sleep.sites_in_use(world)) > world.limit_mb
  expect world.underway.all((other, _) => world.turns.latest[other] <= world.turns.latest[preview])
  _ = end(edit world, preview)
  world.line.return_to_front(preview, world.now)
}
