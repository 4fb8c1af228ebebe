// Plays random stories against the scheduler, and checks the rules of NOTES.md from outside. The
// World knows only what was asked, announced and given to helpers, and uses none of the scheduler's
// state or code.
import random
import ./announcements { Announcement }
import ./host { InstanceId, PreviewId, Recipe }
import ./plans { Declared, Megabytes }
import ./samples { services }
import ./scheduler { Endpoint, Job, Scheduler, Settings }

const idle_after = 10m
const max_helpers = 3

type State = starting | up | broken | stopping

// `tree` spells out a service and all that it calls, as in "acme/web:1:100(acme/db:2:200())".
data Process { tree: Text, memory_mb: Int, callees: List<Text>, state: State }

data Site { addresses: List<Text>, used_at: Duration }

type World {
  limit_mb: Megabytes,
  now: Duration = 0s,
  processes: Map<Text, Process> = Map(),  // By address, which is the instance's number.
  sites: Map<PreviewId, Site> = Map(),  // What has been announced as ready, and still is.
  pushed: Map<Text, List<Declared>> = Map(),  // By revision.
  owed: Map<PreviewId, Text?> = Map(),  // The answers still due, with the revision if it's known.
  open: Set<PreviewId> = Set(),
  underway: Map<PreviewId, Text> = Map(),  // The revisions that were announced as starting.
}

fn tree_of(client: Str, name: Str, all: [Declared]) -> Text {
  service = all.first_where(each => each.name == name) else panic("undeclared")
  callees = service.calls.map(callee => tree_of(client, callee, all)).sorted()
  "{client}/{name}:{service.version}:{service.memory_mb}({callees.join(" ")})"
}

fn World.hear(edit self, announcement: Announcement) {
  match announcement {
    :waiting(_) | :stop_failed(_) | :rejected(_) => {}
    :starting(it) => @underway[PreviewId { client: it.client, name: it.preview }] = it.revision
    :ready(it) => {
      preview = PreviewId { client: it.client, name: it.preview }
      declared = @pushed[it.revision]
      expect it.addresses.size == declared.size
      for name, address in it.addresses {
        expect @processes[address].state is :up
        expect @processes[address].tree == tree_of(it.client, name, declared)
        expect @processes[address].callees.all(callee => it.addresses.values().has(callee))
      }

      @sites[preview] = Site { addresses: it.addresses.values(), used_at: @now }
      @settle(preview, it.revision)
    }
    :failed(it) => @settle(PreviewId { client: it.client, name: it.preview }, it.revision)
    :asleep(it) => {
      preview = PreviewId { client: it.client, name: it.preview }
      site = @sites.swap_remove(preview) else panic("it wasn't awake")
      expect @now - site.used_at >= idle_after and not @underway.has(preview)
    }
    :unknown(it) => expect not @open.has(PreviewId { client: it.client, name: it.preview })
    :closed(it) => {
      preview = PreviewId { client: it.client, name: it.preview }
      expect not @open.has(preview)
      @sites.swap_remove(preview)
      @underway.swap_remove(preview)
    }
  }
}

fn World.settle(edit self, preview: PreviewId, revision: Str) {
  due = @owed.swap_remove(preview) else panic("nobody asked for that")
  expect (due else revision) == revision
  @underway.swap_remove(preview)
}

fn World.start(edit self, id: InstanceId, recipe: Recipe, endpoints: [Endpoint]) {
  callees = endpoints.map(callee => callee.address)
  expect not @processes.has("{id}") and callees.all(callee => @processes[callee].state is :up)
  below = callees.map(callee => @processes[callee].tree).sorted().join(" ")
  tree = "{recipe.client}/{recipe.name}:{recipe.version}:{recipe.memory_mb}({below})"

  // What could be shared isn't started again.
  expect not @processes.any((_, other) => other.tree == tree and other.state is :starting | :up)
  expect @is_awaited(tree)
  @processes["{id}"] = Process { tree, memory_mb: recipe.memory_mb, callees, state: :starting }
  expect @processes.values().sum(process => process.memory_mb) <= @limit_mb
}

// Whether a preview that's starting has this service.
fn World.is_awaited(self, tree: Str) -> Bool {
  @underway.any((preview, revision) => {
    declared = @pushed[revision]
    declared.any(service => tree_of(preview.client, service.name, declared) == tree)
  })
}

fn World.stop(edit self, id: InstanceId) {
  process = @processes["{id}"]
  expect process.state is :broken or (process.state is :up and not @is_awaited(process.tree))
  expect not @sites.any((_, site) => site.addresses.has("{id}"))
  expect not @processes.any((_, other) => other.callees.has("{id}"))
  @processes["{id}"].state = :stopping
}

fn World.busy(self) -> List<Text> {
  @processes.keys().filter(address => @processes[address].state is :starting | :stopping)
}

fn World.advance(edit self, edit worker: Scheduler) {
  actions = worker.advance(@now)
  for announcement in actions.announcements { @hear(announcement) }
  for job in actions.jobs {
    match job {
      :start(id, recipe, callees) => @start(id, recipe, callees)
      :stop(id) => @stop(id)
    }
  }

  expect @busy().size <= max_helpers

  // The worker may now wait for a long time, so nothing can be left for another call.
  again = worker.advance(@now)
  expect again.announcements.is_empty() and again.jobs.is_empty()
}

fn World.end_helper(edit self, edit worker: Scheduler, address: Str, succeeds_now: Bool) {
  id = address.to_int() else panic("an address is a number")
  was_starting = @processes[address].state is :starting
  if not succeeds_now {
    @processes[address].state = :broken
    if was_starting { worker.start_failed(id, "no") } else { worker.stop_failed(id, "no", @now) }
  } else if was_starting {
    @processes[address].state = :up
    worker.start_succeeded(id, address)
  } else {
    @processes.swap_remove(address)
    worker.stop_succeeded(id)
  }
}

// Lets every helper succeed and time pass, until the scheduler has nothing more to do.
fn World.run_out(edit self, edit worker: Scheduler) {
  loop {
    @advance(edit worker)
    if @busy().first() is some(address) {
      @end_helper(edit worker, address, true)
    } else {
      @now = worker.next_deadline(@now) else return
    }
  }
}

// Up to 500 MB of services, with few enough versions that previews often have some in common.
fn random_services(edit rng: random.Rng) -> List<Declared> {
  db = "db:{rng.below(5) / 4}:200"
  api = "api:{rng.below(2)}"
  web = "web:{rng.below(3)}"
  services(match rng.below(5) {
    0 => web
    1 => "{web}>db {db}"
    2 => "{web}>api {api}>db {db}"
    3 => "{web}>api,db {api}>db {db}"
    else => "{db} cache:1 {api}>cache,db {web}>api"
  })
}

fn World.act(edit self, edit worker: Scheduler, edit rng: random.Rng) {
  client = if rng.below(4) == 0 { "zeta" } else { "acme" }
  preview = PreviewId { client, name: "pr-{rng.below(3)}" }
  match rng.below(20) {
    0..=2 => {
      revision = "r{@pushed.size}"
      @pushed[revision] = random_services(edit rng)
      @open.add(preview)
      @owed[preview] = revision
      @underway.swap_remove(preview)
      worker.push(preview, revision, @pushed[revision])
    }
    3..=4 => {
      if edit @sites.get(preview) is some(site) {
        site.used_at = @now
      } else if @open.has(preview) and not @owed.has(preview) {
        @owed[preview] = none
      }

      worker.visit(preview, @now)
    }
    5 => {
      @open.swap_remove(preview)
      @owed.swap_remove(preview)
      worker.close(preview)
    }
    6..=7 => @now += 5m * rng.below(3)
    else => if rng.choice(@busy()) is some(address) {
      @end_helper(edit worker, address, rng.below(8) > 0)
    }
  }
}

test "the rules hold in any story" (seed: u64, extra_hundreds: u8) {
  limit_mb: Megabytes = 500 + 100 * (Int(extra_hundreds) % 10)
  var worker = Scheduler(Settings { limit_mb, idle_after, max_helpers })
  var world = World { limit_mb }, rng = random.new(seed)
  for _ in 0..300 {
    world.act(edit worker, edit rng)
    world.advance(edit worker)
  }

  // Everyone gets an answer, and all that's left running is what the ready previews use.
  world.run_out(edit worker)
  expect world.owed.is_empty()
  in_use = world.sites.values().flat_map(site => site.addresses)
  expect Set.of(world.processes.keys()) == Set.of(in_use)

  for preview in replace(edit world.open, Set()) { worker.close(preview) }
  world.run_out(edit worker)
  expect world.processes.is_empty()
}
