// Counts the memory that's spoken for, and the memory that a preview needs.
part of scheduler

// Whether these are just the instances that have failed to stop, and all that they call.
spec fn Scheduler.are_stuck(self, ids: Set<InstanceId>) -> Bool {
  (every id, _ in @stop_retries { ids.has(id) })
    and (every id in ids {
      every callee in @host.callees(id) { ids.has(callee) }
    })
    and every id in ids {
      @stop_retries.has(id) or any caller in ids.keys() { @host.callees(caller).has(id) }
    }
}

fn Scheduler.stuck(self) -> Set<InstanceId> {
  claim @are_stuck(result)

  stuck = graph.reachable(@stop_retries.keys(), id => @host.instances[id].recipe.calls)
  proof host.callees_have_begun(@host, stuck.keys(), stuck.size)
  stuck
}

fn Scheduler.stuck_footprint(self) -> Footprint {
  claim result.is_counted(@host.instances)

  var footprint = Footprint()
  footprint.add(@host, @stuck().keys())
  footprint
}

// What no sleep would free. Anything else that nobody needs counts as free, since it's about to be
// stopped.
fn Scheduler.unavailable(self, stuck: Set<InstanceId>) -> Footprint {
  claim result.is_counted(@host.instances)
  claim every id: InstanceId {
    result.ids.has(id) == (stuck.has(id) or is_held(@host.upcoming, id))
  }

  var footprint = Footprint()
  footprint.add(@host, stuck.keys())
  for _, deployment in @host.upcoming { footprint.add(@host, deployment.ids) }
  footprint
}

// All that's needed if nobody sleeps.
fn Scheduler.promised(self) -> Footprint {
  var footprint = @unavailable(@stuck())
  for _, deployment in @host.serving { footprint.add(@host, deployment.ids) }
  footprint
}

// The memory that the preview's wanted plan needs. That includes the deployment that it replaces,
// unless the two could never fit together.
fn Scheduler.demand(self, preview: PreviewId) -> Demand {
  alone = @plan_demand(preview, @previews[preview].wanted)
  if @host.serving.get(preview) is some(replaced) {
    both = Demand { existing: alone.existing + replaced.ids, new_mb: alone.new_mb }
    if both.fits_beside(@host, Footprint()) { return both }
  }

  alone
}

fn Scheduler.plan_demand(self, preview: PreviewId, plan: Plan) -> Demand {
  shared = @host.shareable(preview, plan)
  new_mb = plan.memory_mb() - shared.sum(id => Int(@host.instances[id].recipe.memory_mb))
  Demand { existing: shared, new_mb }
}
