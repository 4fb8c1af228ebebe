import ./samples { plan }

const first = PreviewId { client: "acme", name: "pr-1" }
const second = PreviewId { client: "acme", name: "pr-2" }

// The names of the services that two previews share.
fn shared_by(services: Str, other: PreviewId, other_services: Str) -> Text {
  var host = Host(1000)
  host.reserve(first, plan(services))
  host.reserve(other, plan(other_services))
  shared = host.upcoming[first].ids.filter(id => host.upcoming[other].ids.has(id))
  shared.map(id => host.instances[id].recipe.name).sorted().join(" ")
}

test "a service is shared when it and all that it calls are identical" {
  shop = "web:1>api api:1>db db:1"
  expect shared_by(shop, second, "db:1 api:1>db web:1>api") == "api db web"
  expect shared_by(shop, second, "web:2>api api:1>db db:1") == "api db"
  expect shared_by(shop, second, "web:1>api api:1>db db:2") == ""
  expect shared_by(shop, second, "web:1>api,db api:1>db db:1") == "api db"
  expect shared_by(shop, second, "web:1>api api:1:200>db db:1") == "db"
  expect shared_by("db:1", second, "cache:1") == ""
}

test "clients share nothing" {
  expect shared_by("db:1", PreviewId { client: "zeta", name: "pr-1" }, "db:1") == ""
}

test "a service starts once all that it calls is healthy" {
  var host = Host(1000)
  host.reserve(first, plan("db:1 cache:1 web:1>db,cache"))
  expect host.start_next() == 1 and host.start_next() == 2 and host.start_next() is none
  host.mark_healthy(1, "a")
  expect host.start_next() is none
  host.mark_healthy(2, "b")
  expect host.start_next() == 3
}

test "a service that's still starting counts against the limit" {
  var host = Host(500)
  host.reserve(first, plan("a:1:300 b:1:201 c:1:200"))
  expect host.start_next() == 1 and host.start_next() == 3 and host.start_next() is none
  expect host.used_mb() == 500
}
