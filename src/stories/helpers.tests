// What the helpers have started and stopped, and the rules for each start and stop.
import /src/host { InstanceId, Recipe }
import /src/scheduler { Endpoint, Job }
import ./deaths { check_interval }
import ./previews
import ./starting
import ./world { World }

pub type State = starting | up | broken | stopping

// `tree` spells out a service and all that it calls, as in "acme/web:1:100(acme/db:2:200())".
pub data Process {
  tree: Text,
  memory_mb: Int,
  callees: List<Text>,
  state: State,
  turn: Int,                   // That of the preview which was first given its memory.
  retry_at: Duration? = none,  // Set once a stop has failed.
  is_lost: Bool = false,
  check_at: Duration = 0s,
  is_failing_checks: Bool = false,
}

pub data Machine {
  processes: Map<Text, Process> = Map(),  // By address, which is the instance's number.
  used_ids: Set<InstanceId> = Set(),
}

pub fn number_of(address: Str) -> InstanceId {
  address.to_int() else panic("an address is a number")
}

pub fn Machine.is_starting(self, address: Str) -> Bool { @processes[address].state is :starting }

pub fn Machine.is_healthy(self, address: Str) -> Bool {
  @processes.get(address) is some(process) and process.state is :up and not process.is_lost
}

pub fn Machine.is_up(self, tree: Str) -> Bool {
  @processes.any((address, process) => process.tree == tree and @is_healthy(address))
}

// Whether this service is running or on its way, so that a preview can share it.
pub fn Machine.is_begun(self, tree: Str) -> Bool {
  @processes.any(
    (_, process) => process.tree == tree
      and process.state is :starting | :up
      and not process.is_lost
  )
}

pub fn Machine.used_mb(self) -> Int { @processes.values().sum(process => process.memory_mb) }

pub fn Machine.busy(self) -> List<Text> {
  @processes.keys().filter(address => @processes[address].state is :starting | :stopping)
}

// No helper is left idle while there's something that it could do.
pub fn run_jobs(edit world: World, jobs: [Job]) {
  for job in jobs {
    match job {
      :start(id, recipe, callees) => start(edit world, id, recipe, callees)
      :stop(id) => {
        expect may_stop(world, "{id}")
        world.machine.processes["{id}"].state = :stopping
      }
    }
  }

  busy_count = world.machine.busy().size
  expect busy_count <= world.max_helpers
  expect busy_count == world.max_helpers
    or not world.machine.processes.any((address, _) => may_stop(world, address))
  expect busy_count == world.max_helpers
    or not starting.waiting_for_memory(world).any(tree => starting.can_spare_memory(world, tree))
}

fn start(edit world: World, id: InstanceId, recipe: Recipe, endpoints: [Endpoint]) {
  callees = endpoints.map(callee => callee.address)
  expect world.machine.used_ids.add(id) and callees.all(callee => world.machine.is_healthy(callee))
  below = callees.map(callee => world.machine.processes[callee].tree).sorted().join(" ")
  tree = "{recipe.client}/{recipe.name}:{recipe.version}:{recipe.memory_mb}({below})"

  // What could be shared isn't started again.
  expect not world.machine.is_begun(tree) and starting.is_awaited(world, tree)
  expect starting.can_spare_memory(world, tree)
  turn = world.turns.begin_service(tree)
  world.machine.processes["{id}"] = Process {
    tree,
    memory_mb: recipe.memory_mb,
    callees,
    state: :starting,
    turn,
  }

  expect world.machine.used_mb() <= world.limit_mb
}

// Whether it's a healthy service of a serving or starting preview.
pub fn is_in_use(world: World, address: Str) -> Bool {
  world.sites.any((_, site) => site.addresses.has(address))
    or (world.machine.is_healthy(address)
      and starting.is_awaited(world, world.machine.processes[address].tree))
}

pub fn may_stop(world: World, address: Str) -> Bool {
  process = world.machine.processes[address]
  process.state is :broken | :up
    and not is_in_use(world, address)
    and not world.machine.processes.any((_, other) => other.callees.has(address))
    and world.now >= (process.retry_at else 0s)
}

pub fn end_start(edit world: World, address: Str, is_success: Bool) {
  edit process = world.machine.processes[address]
  if is_success {
    process.state = :up
    process.check_at = world.now + check_interval
    return
  }

  process.state = :broken
  if process.is_lost { return }
  tree = copy process.tree
  world.turns.forget_callers_of(tree)
  for preview, revision in copy world.underway {
    if world.trees(preview, revision).has(tree) { previews.give_up(edit world, preview) }
  }
}

pub fn end_stop(edit world: World, address: Str, is_success: Bool) {
  if is_success {
    world.machine.processes.swap_remove(address)
    return
  }

  edit process = world.machine.processes[address]
  process.state = :broken
  process.retry_at = world.now + 30s
  world.due.add_report("stop_failed {address}")
}
