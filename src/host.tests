import ./samples { plan }

const first = PreviewId { client: "acme", name: "pr-1" }
const second = PreviewId { client: "acme", name: "pr-2" }

// The names of the services that two previews share.
fn shared_by(services: Str, other: PreviewId, other_services: Str) -> Text {
  var host = Host(1000)
  host.reserve(first, plan(services))
  predicted = host.shareable(other, plan(other_services))
  host.reserve(other, plan(other_services))
  shared = host.upcoming[first].ids.filter(id => host.upcoming[other].ids.has(id))
  expect predicted.sorted() == shared.sorted()
  shared.map(id => host.instances[id].recipe.name).sorted().join(" ")
}

test "a service is shared when it and all that it calls are identical" {
  shop = "web:1>api api:1>db db:1"
  expect shared_by(shop, second, "db:1 api:1>db web:1>api") == "api db web"
  expect shared_by(shop, second, "web:2>api api:1>db db:1") == "api db"
  expect shared_by(shop, second, "web:1>api api:1>db db:2") == ""
  expect shared_by(shop, second, "web:1>api,db api:1>db db:1") == "api db"
  expect shared_by(shop, second, "web:1>api api:1:200>db db:1") == "db"
  expect shared_by("db:1", second, "cache:1") == ""
}

test "two plans have in common just what they would share" {
  samples = [
    "web:1>api api:1>db db:1",
    "cache:1 db:1 api:1>db web:1>api",
    "web:2>api api:1>db db:1",
    "web:1>api api:1>db db:2",
    "web:1>api,db api:1>db db:1",
    "web:1>db api:1>db db:1",
    "web:1>api api:1:200>db db:1",
    "web:1 api:1 db:1",
  ]

  ours = samples[each(0..samples.size)]
  theirs = samples[each(0..samples.size)]
  common = plan(ours).common_with(plan(theirs))
  expect common.services.map(it => it.name).sorted().join(" ") == shared_by(ours, second, theirs)

  // Its calls are still the same, so all of it is shared with the other plan.
  var host = Host(1000)
  host.reserve(first, plan(theirs))
  expect host.shareable(second, common).size == common.services.size
}

test "clients share nothing" {
  expect shared_by("db:1", PreviewId { client: "zeta", name: "pr-1" }, "db:1") == ""
}

test "a service starts once all that it calls is healthy" {
  var host = Host(1000)
  host.reserve(first, plan("db:1 cache:1 web:1>db,cache"))
  expect host.start_next() == 1 and host.start_next() == 2 and host.start_next() is none
  host.mark_healthy(1, "a")
  expect host.start_next() is none
  host.mark_healthy(2, "b")
  expect host.start_next() == 3
}

test "a service that's still starting counts against the limit" {
  var host = Host(500)
  host.reserve(first, plan("a:1:300 b:1:201 c:1:200"))
  expect host.start_next() == 1 and host.start_next() == 3 and host.start_next() is none
  expect host.used_mb() == 500
}

fn Host.start_all(edit self) {
  while @start_next() is some(id) { @mark_healthy(id, "at-{id}") }
}

fn Host.serve(edit self, preview: PreviewId, services: Str) {
  @reserve(preview, plan(services))
  @start_all()
  expect @promote(preview)
}

test "the old deployment is only stopped once all of its replacement is healthy" {
  var host = Host(1000)
  host.serve(first, "db:1 web:1>db")
  host.reserve(first, plan("db:1 web:2>db"))
  expect host.start_next() == 3 and not host.promote(first) and host.stop_next(Set()) is none
  host.mark_healthy(3, "new")
  expect host.promote(first) and host.stop_next(Set()) == 2
  host.mark_stopped(2)
  expect host.stop_next(Set()) is none and host.used_mb() == 200
}

test "a callee is stopped after its caller, and only when no other preview needs it" {
  var host = Host(1000)
  host.serve(first, "db:1 api:1>db web:1>api")
  host.serve(second, "db:1")
  host.withdraw(first)
  for id in [3, 2] {
    expect host.stop_next(Set()) == id and host.stop_next(Set()) is none
    host.mark_stopped(id)
  }

  expect host.stop_next(Set()) is none
}

test "a service that's stopping isn't shared, and keeps its memory until it has stopped" {
  var host = Host(100)
  host.serve(first, "db:1")
  host.withdraw(first)
  expect host.stop_next(Set()) == 1
  host.reserve(second, plan("db:1"))
  host.mark_stop_failed(1)
  expect host.start_next() is none and host.stop_next(Set.of([1])) is none
  expect host.stop_next(Set()) == 1
  host.mark_stopped(1)
  expect host.start_next() == 2
}

test "a failed start is cleaned up, and what waited for it never starts" {
  var host = Host(1000)
  host.reserve(first, plan("db:1 web:1>db"))
  host.reserve(second, plan("db:1 web:2>db"))
  expect host.start_next() == 1
  host.mark_start_failed(1)
  host.drop_unneeded_reservations()
  expect host.upcoming.is_empty() and host.instances.keys() == [1] and host.stop_next(Set()) == 1
}

test "a dead service and its callers are shared with nobody, and are stopped callers first" {
  shop = "db:1 api:1>db web:1>api"
  var host = Host(300)
  host.serve(first, shop)
  host.reserve(second, plan("db:1"))
  expect host.holders(1) == Set.of([first, second]) and host.holders(2) == Set.of([first])
  host.withdraw(first)
  host.mark_dead(2)
  expect host.shareable(first, plan(shop)) == [1]
  host.reserve(first, plan(shop))
  expect host.upcoming[first].ids == [1, 4, 5]

  // They keep their memory until they've stopped.
  expect host.start_next() is none
  expect host.stop_next(Set()) == 3 and host.stop_next(Set()) is none and host.used_mb() == 300
  host.mark_stopped(3)
  expect host.stop_next(Set()) == 2 and host.used_mb() == 200
  host.mark_stopped(2)
  expect host.stop_next(Set()) is none and host.start_next() == 4
}
