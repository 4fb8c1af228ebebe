// The record of what runs on the machine, and for which previews. The rules that keep previews safe
// are claims here, so they hold whatever the scheduler decides.
import ./plans { Megabytes, Name, Plan, Service, Version }

// Instances are numbered in the order they're reserved, and no number is used twice.
pub type InstanceId = Int

pub data PreviewId { client: Name, name: Text }

// All that two services must have in common to be one instance. Since `calls` names instances, and
// not services, it also covers whatever those call in turn.
pub data Recipe {
  client: Name,
  name: Name,
  version: Version,
  memory_mb: Megabytes,
  calls: List<InstanceId>,
}

pub type Phase = reserved | starting | healthy

pub data Instance { recipe: Recipe, phase: Phase = :reserved, address: Text = "" }

// A plan, with an instance for each of its services.
pub data Deployment { plan: Plan, ids: List<InstanceId> }

type Instances = Map<InstanceId, Instance>

pub type Host {
  pub readonly limit_mb: Megabytes,
  pub readonly next_id: InstanceId,
  pub readonly instances: Instances = Map(),  // Oldest first.
  pub readonly upcoming: Map<PreviewId, Deployment> = Map(),
  reusable: Map<Recipe, InstanceId> = Map(),
}
  // Whatever has begun to start, and hasn't been stopped, fits in the memory limit.
  claim @instances.values().sum(instance => instance.footprint_mb()) <= @limit_mb
  // For all of that time, everything that it calls is healthy.
  claim every _, instance in @instances {
    instance.phase is :reserved or are_healthy(@instances, instance.recipe.calls)
  }
  // Each preview gets exactly the services that it declared, and only its own client's.
  claim every preview, deployment in @upcoming { is_built(@instances, preview, deployment) }
  claim every id, _ in @instances { id < @next_id }
  claim every recipe, id in @reusable { has_recipe(@instances, id, recipe) }

spec fn has_recipe(instances: Instances, id: InstanceId, recipe: Recipe) -> Bool {
  instances.get(id) is some(instance) and instance.recipe == recipe
}

spec fn are_healthy(instances: Instances, ids: [InstanceId]) -> Bool {
  every id in ids {
    instances.get(id) is some(instance) and instance.phase is :healthy
  }
}

spec fn is_built(instances: Instances, preview: PreviewId, deployment: Deployment) -> Bool {
  deployment.ids.size == deployment.plan.services.size and every at in 0..deployment.ids.size {
    instances.get(deployment.ids[at]) is some(instance)
      and is_recipe_for(instance.recipe, preview, deployment.plan.services[at], deployment.ids)
  }
}

spec fn is_recipe_for(
  recipe: Recipe,
  preview: PreviewId,
  service: Service,
  ids: [InstanceId],
) -> Bool {
  recipe.client == preview.client
    and recipe.name == service.name
    and recipe.version == service.version
    and recipe.memory_mb == service.memory_mb
    and recipe.calls.size == service.calls.size
    and every at in 0..service.calls.size { ids.get(service.calls[at]) == recipe.calls[at] }
}

fn Instance.footprint_mb(self) -> Int {
  if @phase is :reserved { 0 } else { @recipe.memory_mb }
}

fn recipe_for(client: Name, service: Service, calls: List<InstanceId>) -> Recipe {
  Service { name, version, memory_mb, .. } = service
  Recipe { client, name, version, memory_mb, calls }
}

pub fn Host.new(limit_mb: Megabytes, next_id: InstanceId = 1) -> Host { Host { limit_mb, next_id } }

pub fn Host.used_mb(self) -> Int { @instances.values().sum(instance => instance.footprint_mb()) }

// Makes the plan the preview's upcoming deployment, sharing every instance that it can. The others
// are only reserved, and take no memory until they start.
pub fn Host.reserve(edit self, preview: PreviewId, plan: Plan) {
  var ids = List<InstanceId>()
  for done, service in plan.services {
    invariant ids.size == done
    invariant every at in 0..done {
      @instances.get(ids[at]) is some(instance)
        and is_recipe_for(instance.recipe, preview, plan.services[at], ids)
    }

    calls = service.calls.map(at => ids[at])
    ids.push(@share_or_add(recipe_for(preview.client, service, calls)))
  }

  @upcoming[preview] = Deployment { plan, ids }
}

fn Host.share_or_add(edit self, recipe: Recipe) -> InstanceId {
  claim has_recipe(@instances, result, recipe)
  claim every id, instance in old @instances { @instances.get(id) == instance }

  if @reusable.get(recipe) is some(shared) { return shared }

  id = @next_id
  @next_id += 1
  @instances[id] = Instance { recipe }
  @reusable[recipe] = id
  id
}

fn Host.all_healthy(self, ids: [InstanceId]) -> Bool {
  ids.all(id => @instances.get(id) is some(instance) and instance.phase is :healthy)
}

// Marks the oldest instance that can start now as starting, and returns it.
pub fn Host.start_next(edit self) -> InstanceId? {
  id = try @find_startable()
  @instances[id].phase = :starting
  id
}

fn Host.find_startable(self) -> InstanceId? {
  free_mb = @limit_mb - @used_mb()
  for id, instance in @instances {
    if instance.phase is not :reserved or instance.recipe.memory_mb > free_mb { continue }
    if @all_healthy(instance.recipe.calls) { return id }
  }

  none
}

pub fn Host.mark_healthy(edit self, id: InstanceId, address: Str) {
  require @instances.get(id) is some(instance) and instance.phase is :starting

  @instances[id].phase = :healthy
  @instances[id].address = address
}
