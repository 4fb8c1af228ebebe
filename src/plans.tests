import ./samples { plan, services }

test "each service comes after all that it calls" {
  ordered = plan("web:1>api api:1>db db:1").services
  expect ordered.map(service => "{service.name}{service.calls}") == ["db[]", "api[0]", "web[1]"]
}

test "the order of a service's calls, and repeats among them, make no difference" {
  ordered = plan("web:1>db,api,db db:1 api:1").services
  expect ordered[2].calls.map(at => ordered[at].name).join(" ") == "api db"
}

fn refusal(text: Str) -> Text {
  _ = Plan("r1", services(text)) catch e { return e.reason() }
  "accepted"
}

test "services that couldn't be started are refused" {
  expect refusal("") == "there are no services"
  expect refusal("web:1 web:2") == "web is declared twice"
  expect refusal("web:1>api") == "web calls api, which isn't declared"
  expect refusal("web:1>web") == "these services call each other in a circle: web"
  expect refusal("c:1>a a:1>b b:1>a") == "these services call each other in a circle: a, b"
}

test "a name can't be an option, a path or shell code" {
  expect Name.of(each("", "-rf", "..", "a/b", "a b", "a=b", "$(id)", "a\n")) is none
  expect Name.of("Api_2.v-1") is not none
  expect Version.of("shop/api@sha256:9f+1") is not none
}

type Letter = a | b | c | d

test "a plan has exactly the declared calls" (calls: List<(Letter, Letter)>) {
  var declared = services("a:1 b:1 c:1 d:1")
  for (caller, callee) in calls { declared[Int(caller)].calls.push(callee.name) }

  // With four services, only a circle allows a chain of four calls.
  var chain_ends = Set.of(Letter.all)
  for _ in 0..4 {
    chain_ends = Set.of(calls.filter(call => chain_ends.has(call.0)).map(call => call.1))
  }

  if not chain_ends.is_empty() {
    expect Plan("r1", declared) fails :circular(_)
    return
  }

  ordered = Plan("r1", declared).services
  var found = Set<(Text, Text)>()
  for service in ordered {
    for at in service.calls { found.add((service.name, ordered[at].name)) }
  }

  expect ordered.size == 4
  expect found == Set.of(calls.map(((caller, callee)) => ("{caller.name}", "{callee.name}")))
}
