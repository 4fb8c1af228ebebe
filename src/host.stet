// The record of what runs on the machine, and for which previews. The rules that keep previews safe
// are claims here, so they hold whatever the scheduler decides.
import ./plans { Megabytes, Name, Plan, Service, Version }

// Instances are numbered in the order they're reserved, and no number is used twice.
pub type InstanceId = Int

// Each time that a preview is given memory, it gets a higher turn than all before it.
pub type Turn = Int

pub data PreviewId { client: Name, name: Text }

// All that two services must have in common to be one instance. Since `calls` names instances, and
// not services, it also covers whatever those call in turn.
pub data Recipe {
  client: Name,
  name: Name,
  version: Version,
  memory_mb: Megabytes,
  calls: List<InstanceId>,
}

pub table Phase | is_usable: Bool {
  reserved      | true
  starting      | true
  healthy       | true
  dead          | false  // It was healthy, and keeps its memory until it has been stopped.
  broken        | false  // Its start or its stop failed, so part of it may be running.
  stopping      | false
}

// `turn` is that of the preview which reserved it.
pub data Instance { recipe: Recipe, turn: Turn, phase: Phase = :reserved, address: Text = "" }

// A plan, with an instance for each of its services. Only `turn` orders the starting previews.
pub data Deployment { plan: Plan, ids: List<InstanceId>, turn: Turn }

// What it takes to stop an instance in the right order, once the Host is gone.
pub data Leftover { id: InstanceId, calls: List<InstanceId> }

pub type Instances = Map<InstanceId, Instance>

pub type Host {
  pub readonly limit_mb: Megabytes,
  pub readonly next_id: InstanceId,
  pub readonly instances: Instances = Map(),  // Oldest first.
  pub readonly serving: Map<PreviewId, Deployment> = Map(),
  pub readonly upcoming: Map<PreviewId, Deployment> = Map(),  // Still starting.
  reusable: Map<Recipe, InstanceId> = Map(),
  last_turn: Turn = 0,
}
  // Whatever has begun to start, and hasn't been stopped, fits in the memory limit.
  claim @instances.values().sum(instance => counted_mb(instance)) <= @limit_mb
  // For all of that time, everything that it calls is healthy, unless that has died.
  claim every _, instance in @instances {
    instance.phase is :reserved or are_healthy_or_dead(@instances, instance.recipe.calls)
  }
  // All of a serving preview is healthy, so none of it has been told to stop.
  claim every _, deployment in @serving { are_healthy(@instances, deployment.ids) }
  // Each preview has exactly the services that it declared, all usable and all its own client's.
  claim every preview, deployment in @serving { is_built(@instances, preview, deployment) }
  claim every preview, deployment in @upcoming { is_built(@instances, preview, deployment) }
  // A preview goes on serving the same deployment until it's replaced or withdrawn.
  claim every method except [promote, withdraw] { identical(@serving, old @serving) }
  claim every id, _ in @instances { id < @next_id }
  claim every recipe, id in @reusable { offers(@instances, id, recipe) }
  // Whatever is usable is on offer, so no second copy of it is ever reserved.
  claim every id, instance in @instances {
    not instance.phase.is_usable or @reusable.get(instance.recipe) == id
  }
  // What has died, failed or been stopped never becomes usable again.
  claim every method {
    @next_id >= old @next_id and every id, instance in @instances {
      not instance.phase.is_usable
        or id >= old @next_id
        or ((old @instances).get(id) is some(it) and it.phase.is_usable)
    }
  }

spec fn counted_mb(instance: Instance) -> Int {
  match instance.phase {
    :reserved => 0
    :starting | :healthy | :dead | :broken | :stopping => instance.recipe.memory_mb
  }
}

spec fn offers(instances: Instances, id: InstanceId, recipe: Recipe) -> Bool {
  instances.get(id) is some(instance) and instance.phase.is_usable and instance.recipe == recipe
}

spec fn are_healthy(instances: Instances, ids: [InstanceId]) -> Bool {
  every id in ids {
    instances.get(id) is some(instance) and instance.phase is :healthy
  }
}

spec fn are_healthy_or_dead(instances: Instances, ids: [InstanceId]) -> Bool {
  every id in ids {
    instances.get(id) is some(instance) and instance.phase is :healthy | :dead
  }
}

spec fn is_built(instances: Instances, preview: PreviewId, deployment: Deployment) -> Bool {
  deployment.ids.size == deployment.plan.services.size and every at in 0..deployment.ids.size {
    instances.get(deployment.ids[at]) is some(instance)
      and instance.phase.is_usable
      and is_recipe_for(instance.recipe, preview, deployment.plan.services[at], deployment.ids)
  }
}

spec fn is_recipe_for(
  recipe: Recipe,
  preview: PreviewId,
  service: Service,
  ids: [InstanceId],
) -> Bool {
  recipe.client == preview.client
    and recipe.name == service.name
    and recipe.version == service.version
    and recipe.memory_mb == service.memory_mb
    and recipe.calls.size == service.calls.size
    and every at in 0..service.calls.size { ids.get(service.calls[at]) == recipe.calls[at] }
}

// If two served previews have an instance in common, they belong to one client, they declared the
// same service and version for it, and they have in common all that it calls. This then applies to
// those callees in turn.
pub proof fn shares_only_what_is_identical(
  host: Host,
  a: PreviewId,
  i: Size,
  b: PreviewId,
  j: Size,
) {
  require host.serving.has(a) and i < host.serving[a].ids.size
  require host.serving.has(b) and j < host.serving[b].ids.size
  require host.serving[a].ids[i] == host.serving[b].ids[j]
  claim a.client == b.client
  claim is_same_service(host.serving[a], i, host.serving[b], j)
}

spec fn is_same_service(a: Deployment, i: Size, b: Deployment, j: Size) -> Bool {
  ours = a.plan.services[i]
  theirs = b.plan.services[j]
  ours.name == theirs.name
    and ours.version == theirs.version
    and ours.calls.size == theirs.calls.size
    and every at in 0..ours.calls.size { a.ids[ours.calls[at]] == b.ids[theirs.calls[at]] }
}

// No serving or starting preview has a lost service: every chain of calls from one of its services
// stays among them, and meets nothing dead.
pub proof fn nothing_lost_is_held(host: Host, deployment: Deployment, chain: [InstanceId]) {
  require (any _, it in host.serving { it == deployment })
    or any _, it in host.upcoming { it == deployment }
  require chain.size > 0 and deployment.ids.has(chain[0])
  require every at in 1..chain.size { host.callees(chain[at - 1]).has(chain[at]) }
  claim deployment.ids.has(chain[chain.size - 1])
  claim host.instances.get(chain[chain.size - 1]) is some(it) and it.phase.is_usable

  if chain.size > 1 {
    nothing_lost_is_held(host, deployment, chain[..chain.size - 1])
  }
}

pub spec fn Host.callees(self, id: InstanceId) -> [InstanceId] {
  if @instances.get(id) is some(instance) { instance.recipe.calls } else { [] }
}

pub spec fn Host.has_begun(self, id: InstanceId) -> Bool {
  @instances.get(id) is some(instance) and instance.phase is not :reserved
}

// A search that follows calls from instances that have begun to start only meets others that have.
pub proof fn callees_have_begun(host: Host, ids: [InstanceId], count: Int) {
  require 0 <= count <= ids.size
  require every at, id in ids {
    host.has_begun(id) or any earlier in 0..at {
      not host.instances.has(ids[earlier]) or host.callees(ids[earlier]).has(id)
    }
  }

  claim every at in 0..count { host.has_begun(ids[at]) }

  if count > 0 { callees_have_begun(host, ids, count - 1) }
}

// A reservation uses none yet, though a `Footprint` counts it.
fn Instance.used_mb(self) -> Int {
  if @phase is :reserved { 0 } else { @recipe.memory_mb }
}

fn recipe_for(client: Name, service: Service, calls: List<InstanceId>) -> Recipe {
  Service { name, version, memory_mb, .. } = service
  Recipe { client, name, version, memory_mb, calls }
}

pub fn Host.new(limit_mb: Megabytes, next_id: InstanceId = 1) -> Host { Host { limit_mb, next_id } }

pub fn Host.used_mb(self) -> Int {
  claim result == @instances.values().sum(instance => counted_mb(instance))

  @instances.values().sum(instance => instance.used_mb())
}

// Makes the plan the preview's upcoming deployment, sharing every instance that it can. The others
// are only reserved, and take no memory until they start. It gets a new turn, unless it keeps one.
pub fn Host.reserve(edit self, preview: PreviewId, plan: Plan, kept_turn: Turn? = none) {
  claim every id, instance in old @instances { @instances.get(id) == instance }
  claim every other: PreviewId {
    other == preview or @upcoming.get(other) == (old @upcoming).get(other)
  }

  @last_turn += 1
  turn = kept_turn else @last_turn
  var ids = List<InstanceId>()
  for done, service in plan.services {
    invariant ids.size == done
    invariant every at in 0..done {
      @instances.get(ids[at]) is some(instance)
        and instance.phase.is_usable
        and is_recipe_for(instance.recipe, preview, plan.services[at], ids)
    }

    calls = service.calls.map(at => ids[at])
    ids.push(@share_or_add(recipe_for(preview.client, service, calls), turn))
  }

  @upcoming[preview] = Deployment { plan, ids, turn }
}

// The starting previews whose deployments pass the test, earliest turn first.
pub fn Host.starting_in_turn(self, is_wanted: fn(Deployment) -> Bool) -> List<PreviewId> {
  var found = @upcoming.filter_map((id, it) => if is_wanted(it) { (it.turn, id) } else { none })
  found.sort_by_int(((turn, _)) => turn)
  found.map(((_, preview)) => preview)
}

// The instances that `reserve` would share.
pub fn Host.shareable(self, preview: PreviewId, plan: Plan) -> List<InstanceId> {
  var found = List<InstanceId?>()
  for service in plan.services {
    calls = service.calls.filter_map(at => found[at])
    found.push(
      if calls.size == service.calls.size {
        @reusable.get(recipe_for(preview.client, service, calls))
      } else {
        none
      }
    )
  }

  found.filter_map(id => id)
}

fn Host.share_or_add(edit self, recipe: Recipe, turn: Turn) -> InstanceId {
  claim offers(@instances, result, recipe)
  claim every id, instance in old @instances { @instances.get(id) == instance }

  if @reusable.get(recipe) is some(shared) { return shared }

  id = @next_id
  @next_id += 1
  @instances[id] = Instance { recipe, turn }
  @reusable[recipe] = id
  id
}

pub fn Host.all_healthy(self, ids: [InstanceId]) -> Bool {
  ids.all(id => @is_in_phase(id, :healthy))
}

// Marks the oldest instance that can start now as starting, and returns it.
pub fn Host.start_next(edit self, postponed: Set<InstanceId> = Set()) -> InstanceId? {
  claim if result is some(id) {
    not postponed.has(id)
      and (old self).is_in_phase(id, :reserved)
      and @is_in_phase(id, :starting)
      and are_healthy(@instances, @callees(id))
  }

  claim every id, instance in old @instances { result == id or @instances.get(id) == instance }
  claim if (old self).are_reservations_needed() {
    @are_reservations_needed() and if result is some(id) { is_held(@upcoming, id) }
  }

  // It leaves an instance waiting only for memory, for something that it calls, or if it's
  // postponed.
  claim if result is none {
    every id, instance in @instances {
      instance.phase is not :reserved
        or postponed.has(id)
        or not are_healthy(@instances, instance.recipe.calls)
        or @instances.values().sum(it => counted_mb(it)) + instance.recipe.memory_mb > @limit_mb
    }
  }

  id = try @find_startable(postponed)
  @instances[id].phase = :starting
  id
}

fn Host.find_startable(self, postponed: Set<InstanceId>) -> InstanceId? {
  free_mb = @limit_mb - @used_mb()
  for id, instance in @instances {
    if instance.phase is not :reserved or instance.recipe.memory_mb > free_mb { continue }
    if not postponed.has(id) and @all_healthy(instance.recipe.calls) { return id }
  }

  none
}

pub fn Host.is_in_phase(self, id: InstanceId, phase: Phase) -> Bool {
  @instances.get(id) is some(instance) and instance.phase == phase
}

pub fn Host.mark_healthy(edit self, id: InstanceId, address: Str) {
  require @is_in_phase(id, :starting)

  @instances[id].phase = :healthy
  @instances[id].address = address
}

// Records that a start failed, and gives up the upcoming deployments that needed it.
pub fn Host.mark_start_failed(edit self, id: InstanceId) {
  require @is_in_phase(id, :starting)

  @upcoming.retain((_, deployment) => not deployment.ids.has(id))
  @reusable.retain((_, offered) => offered != id)
  @instances[id].phase = :broken
}

pub fn Host.serves(self, preview: PreviewId, id: InstanceId) -> Bool {
  @serving.get(preview) is some(deployment) and deployment.ids.has(id)
}

pub fn Host.awaits(self, preview: PreviewId, id: InstanceId) -> Bool {
  @upcoming.get(preview) is some(deployment) and deployment.ids.has(id)
}

// The serving and starting previews that have the instance.
pub fn Host.holders(self, id: InstanceId) -> Set<PreviewId> {
  claim every preview: PreviewId {
    result.has(preview) == (@serves(preview, id) or @awaits(preview, id))
  }

  var holders = Set<PreviewId>()
  for preview, deployment in @serving {
    invariant every it: PreviewId { holders.has(it) == (@serves(it, id) and not _rest.has(it)) }

    if deployment.ids.has(id) { holders.add(preview) }
  }

  for preview, deployment in @upcoming {
    invariant every it: PreviewId {
      holders.has(it) == (@serves(it, id) or (@awaits(it, id) and not _rest.has(it)))
    }

    if deployment.ids.has(id) { holders.add(preview) }
  }

  holders
}

// Records that a healthy instance has died, once the previews that had it have given it up. What
// calls it is lost too, and needs no mark: a preview can only share a service with all it calls.
pub fn Host.mark_dead(edit self, id: InstanceId) {
  require @is_in_phase(id, :healthy)
  proved require every preview: PreviewId { not @serves(preview, id) and not @awaits(preview, id) }

  @reusable.retain((_, offered) => offered != id)
  @instances[id].phase = :dead
}

// Whether `promote` would succeed, and give up some of what the preview serves.
pub fn Host.would_shed(self, preview: PreviewId) -> Bool {
  current = @serving.get(preview) else return false
  next = @upcoming.get(preview) else return false
  @all_healthy(next.ids) and not Set.of(next.ids).has_all(Set.of(current.ids))
}

// Serves the preview's upcoming deployment in place of its old one, if all of it is healthy.
pub fn Host.promote(edit self, preview: PreviewId) -> Bool {
  claim result == ((old @upcoming).get(preview) is some(next) and are_healthy(@instances, next.ids))
  claim @serving.get(preview)
    == if result { (old @upcoming).get(preview) } else { (old @serving).get(preview) }
  claim every other: PreviewId {
    other == preview or @serving.get(other) == (old @serving).get(other)
  }

  claim every other: PreviewId {
    other == preview or @upcoming.get(other) == (old @upcoming).get(other)
  }

  deployment = @upcoming.get(preview) else return false
  if not @all_healthy(deployment.ids) { return false }
  @serving[preview] = deployment
  @upcoming.swap_remove(preview)
  true
}

// Gives up the preview's upcoming deployment, and returns whether it had one.
pub fn Host.abandon(edit self, preview: PreviewId) -> Bool {
  @upcoming.swap_remove(preview) is not none
}

// Stops serving the preview, because it's asleep, closed or down.
pub fn Host.withdraw(edit self, preview: PreviewId) {
  claim every other: PreviewId {
    @serving.get(other) == if other == preview { none } else { (old @serving).get(other) }
  }

  @serving.swap_remove(preview)
}

pub spec fn is_held(deployments: Map<PreviewId, Deployment>, id: InstanceId) -> Bool {
  any _, deployment in deployments { deployment.ids.has(id) }
}

spec fn is_called(instances: Instances, id: InstanceId) -> Bool {
  any _, caller in instances {
    caller.phase is not :reserved and caller.recipe.calls.has(id)
  }
}

// The instances that awake previews need, whether they're serving or still starting.
pub fn Host.needed(self) -> Set<InstanceId> {
  claim every _, deployment in @serving {
    every id in deployment.ids { result.has(id) }
  }

  claim every _, deployment in @upcoming {
    every id in deployment.ids { result.has(id) }
  }

  claim every id in result { is_held(@serving, id) or is_held(@upcoming, id) }

  var needed = Set<InstanceId>()
  for _, deployment in @serving { needed.extend(deployment.ids) }
  for _, deployment in @upcoming { needed.extend(deployment.ids) }
  needed
}

// The instances that are called by something that may be running.
fn Host.called(self) -> Set<InstanceId> {
  claim every _, instance in @instances {
    instance.phase is :reserved or every id in instance.recipe.calls { result.has(id) }
  }

  claim every id in result { is_called(@instances, id) }

  var called = Set<InstanceId>()
  for _, instance in @instances {
    if instance.phase is not :reserved { called.extend(instance.recipe.calls) }
  }

  called
}

pub spec fn Host.are_reservations_needed(self) -> Bool {
  every id, instance in @instances { instance.phase is not :reserved or is_held(@upcoming, id) }
}

// Forgets the instances that nobody needs any more and that never began to start.
pub fn Host.drop_unneeded_reservations(edit self) {
  claim @are_reservations_needed()

  needed = @needed()
  @instances.retain((id, instance) => instance.phase is not :reserved or needed.has(id))
  @reusable.retain((_, id) => @instances.has(id))
}

// Marks the oldest instance that can stop now as stopping, and returns it.
pub fn Host.stop_next(edit self, postponed: Set<InstanceId>) -> InstanceId? {
  // Nothing is stopped while an awake preview needs it.
  claim if result is some(id) {
    not is_held(old @serving, id) and not is_held(old @upcoming, id)
  }

  claim if result is some(id) { not postponed.has(id) and @is_in_phase(id, :stopping) }
  claim every id, instance in old @instances { result == id or @instances.get(id) == instance }

  claim if (old self).are_reservations_needed() { @are_reservations_needed() }

  // Whatever nobody uses is picked, so nothing is left once this returns none.
  claim if result is none {
    every id, instance in @instances {
      instance.phase is :reserved | :starting | :stopping
        or is_held(@serving, id)
        or is_held(@upcoming, id)
        or is_called(@instances, id)
        or postponed.has(id)
    }
  }

  id = try @find_stoppable(postponed)
  @reusable.retain((_, offered) => offered != id)
  @instances[id].phase = :stopping
  id
}

fn Host.find_stoppable(self, postponed: Set<InstanceId>) -> InstanceId? {
  needed = @needed()
  called = @called()
  for id, instance in @instances {
    if needed.has(id) or called.has(id) or postponed.has(id) { continue }
    if instance.phase is :healthy | :dead | :broken { return id }
  }

  none
}

pub fn Host.mark_stopped(edit self, id: InstanceId) {
  require @is_in_phase(id, :stopping)

  @instances.retain((other, _) => other != id)
}

// The instance keeps its memory, and all that it calls, until a later stop succeeds.
pub fn Host.mark_stop_failed(edit self, id: InstanceId) {
  require @is_in_phase(id, :stopping)

  @instances[id].phase = :broken
}

// Marks an instance whose stop has failed as stopping once more.
pub fn Host.stop_again(edit self, id: InstanceId) {
  require @is_in_phase(id, :broken)
  claim @is_in_phase(id, :stopping) and not is_held(@serving, id) and not is_held(@upcoming, id)
  claim every other, instance in old @instances { other == id or @instances.get(other) == instance }

  @instances[id].phase = :stopping
}

// The instances that may be running.
pub fn Host.leftovers(self) -> List<Leftover> {
  claim every id, instance in @instances {
    instance.phase is :reserved
      or result.any(leftover => leftover.id == id and leftover.calls == instance.recipe.calls)
  }

  var leftovers = List<Leftover>()
  for id, instance in @instances {
    if instance.phase is not :reserved {
      leftovers.push(Leftover { id, calls: instance.recipe.calls })
    }
  }

  leftovers
}
