import ./samples { services }

// Drives a scheduler by hand. Each step returns what the scheduler did next, as one line.
type Bench { scheduler: Scheduler, now: Duration = 0s }

fn Bench.new(
  limit_mb: Megabytes,
  max_helpers: Int = 8,
  patience: Duration = 15m,
  check_interval: Duration? = none,
) -> Bench {
  settings = Settings { limit_mb, idle_after: 10m, patience, max_helpers, check_interval }
  Bench { scheduler: Scheduler(settings) }
}

fn acme(name: Str) -> PreviewId { PreviewId { client: "acme", name } }

fn Bench.advance(edit self) -> Text {
  actions = @scheduler.advance(@now)
  announced = actions.announcements.map(announcement => match announcement {
    :waiting(it) => "waiting {it.preview} {it.revision}"
    :starting(it) => "starting {it.preview} {it.revision}"
    :ready(it) => "ready {it.preview} {it.revision} {it.addresses.values().join(" ")}"
    :failed(it) => "failed {it.preview} {it.revision}: {it.reason}"
    :down(it) => "down {it.preview} {it.revision}"
    :asleep(it) => "asleep {it.preview}"
    :unknown(it) => "unknown {it.preview}"
    :closed(it) => "closed {it.preview}"
    :rejected(it) => "rejected {it.line}"
    :died(it) => "died {it.service} {it.instance}"
    :check_failed(it) => "check_failed {it.instance}: {it.reason}"
    :stop_failed(it) => "stop_failed {it.instance}"
  })

  begun = actions.jobs.map(job => match job {
    :start(id, recipe, callees) =>
      "start {id} {recipe.name}{callees.map(callee => " {callee.address}").join("")}"
    :stop(id) => "stop {id}"
  })

  cut_short = actions.checks.unwanted.map(id => "cut {id}")
  (announced + cut_short + begun + actions.checks.due.map(id => "check {id}")).join("; ")
}

fn Bench.push(edit self, preview: Str, revision: Str, declared: Str) -> Text {
  @scheduler.push(acme(preview), revision, services(declared), @now)
  @advance()
}

fn Bench.push_urgent(edit self, preview: Str, revision: Str, declared: Str) -> Text {
  @scheduler.push(acme(preview), revision, services(declared), @now, is_urgent: true)
  @advance()
}

fn Bench.line(self) -> Text {
  @scheduler.line.waits.map(wait => wait.preview.name).join(" ")
}

fn Bench.visit(edit self, preview: Str) -> Text {
  @scheduler.visit(acme(preview), @now)
  @advance()
}

fn Bench.close(edit self, preview: Str) -> Text {
  @scheduler.close(acme(preview))
  @advance()
}

// The helper that's working on this instance succeeds.
fn Bench.finish(edit self, id: InstanceId) -> Text {
  if @scheduler.host.is_in_phase(id, :starting) {
    @scheduler.start_succeeded(id, "@{id}", @now)
  } else {
    @scheduler.stop_succeeded(id)
  }

  @advance()
}

fn Bench.spoil(edit self, id: InstanceId) -> Text {
  if @scheduler.host.is_in_phase(id, :starting) {
    @scheduler.start_failed(id, "it broke")
  } else {
    @scheduler.stop_failed(id, "it broke", @now)
  }

  @advance()
}

fn Bench.end_check(edit self, id: InstanceId, verdict: Verdict) -> Text {
  @scheduler.check_ended(id, verdict, @now)
  @advance()
}

fn Bench.kill(edit self, id: InstanceId) -> Text {
  @scheduler.service_died(id, @now)
  @advance()
}

fn Bench.finish_all(edit self) {
  loop {
    instances = @scheduler.host.instances
    busy = instances.keys().filter(id => instances[id].phase is :starting | :stopping)
    _ = @finish(busy.first() else break)
  }
}

// Pushes a revision, and lets every helper succeed.
fn Bench.deploy(edit self, preview: Str, revision: Str, declared: Str) {
  _ = @push(preview, revision, declared)
  @finish_all()
  expect @scheduler.host.serving[acme(preview)].plan.revision == revision
}

// Waits until the scheduler's deadline, which has to be this far off.
fn Bench.wait(edit self, time: Duration) -> Text {
  expect @scheduler.next_deadline(@now) == @now + time
  @now += time
  @advance()
}

test "services start in order, and are told where their callees are" {
  var bench = Bench(1000)
  expect bench.push("a", "r1", "db:1 cache:1 web:1>db,cache")
    == "starting a r1; start 1 db; start 2 cache"
  expect bench.finish(2) == ""
  expect bench.finish(1) == "start 3 web @2 @1"
  expect bench.finish(3) == "ready a r1 @1 @2 @3"
}

test "no more helpers run at once than are allowed" {
  var bench = Bench(1000, max_helpers: 2)
  expect bench.push("a", "r1", "x:1 y:1 z:1") == "starting a r1; start 1 x; start 2 y"
  expect bench.finish(1) == "start 3 z"
}

test "the old preview serves until its replacement is healthy" {
  var bench = Bench(1000)
  bench.deploy("a", "r1", "db:1 web:1>db")
  expect bench.push("a", "r2", "db:1 web:2>db") == "starting a r2; start 3 web @1"
  expect bench.finish(3) == "ready a r2 @1 @3; stop 2"
  expect bench.push("a", "r3", "db:1 web:2>db") == "starting a r3; ready a r3 @1 @3"
}

test "a replacement that fails is cleaned up, and the old preview is left alone" {
  var bench = Bench(1000)
  bench.deploy("a", "r1", "db:1 web:1>db")
  expect bench.push("a", "r2", "db:1 api:1>db web:2>api") == "starting a r2; start 3 api @1"
  expect bench.spoil(3) == "failed a r2: api didn't start: it broke; stop 3"
  expect bench.finish(3) == ""
}

test "a newer push takes over what an unfinished one has started" {
  var bench = Bench(1000)
  expect bench.push("a", "r1", "db:1 web:1>db") == "starting a r1; start 1 db"
  expect bench.push("a", "r2", "db:1 web:2>db") == "starting a r2"
  expect bench.finish(1) == "start 3 web @1"
  expect bench.push("a", "r3", "db:1 web:3>db") == "starting a r3; start 4 web @1"
  expect bench.finish(4) == "ready a r3 @1 @4"
  expect bench.finish(3) == "stop 3"
}

test "a newer push keeps the memory that an unfinished one was given" {
  var bench = Bench(200)
  expect bench.push("a", "r1", "db:1 web:1>db") == "starting a r1; start 1 db"
  expect bench.push("b", "r1", "web:2:200") == "waiting b r1"
  expect bench.push("a", "r2", "db:1 web:2>db") == "starting a r2"
  expect bench.finish(1) == "start 3 web @1"
}

test "it keeps that memory from a larger push that arrives together with it" {
  var bench = Bench(200)
  expect bench.push("a", "r1", "web:1") == "starting a r1; start 1 web"
  expect bench.push("b", "r1", "web:2") == "starting b r1; start 2 web"
  pushes: List<(Text, Text)> = [("a", "web:3"), ("b", "web:4:200")]
  for (preview, declared) in each(pushes, pushes.reversed()) {
    bench.scheduler.push(acme(preview), "r2", services(declared), bench.now)
  }

  expect bench.advance() == "starting a r2; waiting b r2"
}

test "a shared service that fails, fails every preview that waited for it" {
  var bench = Bench(1000)
  _ = bench.push("a", "r1", "db:1")
  _ = bench.push("b", "r1", "db:1")
  expect bench.spoil(1)
    == "failed a r1: db didn't start: it broke; failed b r1: db didn't start: it broke; stop 1"
}

test "a refused push disturbs nothing" {
  var bench = Bench(1000)
  _ = bench.push("a", "r1", "db:1:1000")
  expect bench.push("a", "r2", "db:2:1001")
    == "failed a r2: it needs 1001 MB, and the limit is 1000 MB"
  expect bench.push("a", "r3", "") == "failed a r3: there are no services"
  expect bench.finish(1) == "ready a r1 @1"
}

test "closing tears down only what no other preview uses" {
  var bench = Bench(1000)
  bench.deploy("a", "r1", "db:1 web:1>db")
  _ = bench.push("b", "r1", "db:1 web:2>db")
  expect bench.close("a") == "closed a; stop 2"
  expect bench.finish(2) == ""
  expect bench.close("b") == "closed b"
  expect bench.finish(3) == "stop 3"
  expect bench.finish(3) == "stop 1"
  expect bench.close("b") == "closed b"
}

test "a stop that fails is tried again later" {
  var bench = Bench(1000)
  bench.deploy("a", "r1", "db:1")
  _ = bench.close("a")
  expect bench.spoil(1) == "stop_failed 1"
  expect bench.wait(30s) == "stop 1"
  expect bench.finish(1) == "" and bench.scheduler.next_deadline(bench.now) is none
}

test "the preview that has been idle longest sleeps, and a visit wakes it" {
  var bench = Bench(200)
  bench.deploy("a", "r1", "web:1")
  bench.deploy("b", "r1", "web:2")
  bench.now += 1m
  expect bench.visit("a") == ""
  bench.now += 1h
  expect bench.push("c", "r1", "web:3") == "asleep b; starting c r1; stop 2"
  expect bench.finish(2) == "start 3 web"
  expect bench.visit("b") == "asleep a; starting b r1; stop 1"
  expect bench.visit("b") == "" and bench.visit("z") == "unknown z"
}

test "a preview waits while the others are in use, and a smaller one may pass it" {
  var bench = Bench(300)
  bench.deploy("a", "r1", "web:1:200")
  expect bench.push("b", "r1", "web:2:200") == "waiting b r1"
  bench.now += 9m
  expect bench.visit("a") == ""
  expect bench.push("c", "r1", "web:3") == "starting c r1; start 2 web"
  expect bench.wait(10m) == "asleep a; starting b r1; stop 1"
}

test "nobody sleeps unless that makes enough room" {
  var bench = Bench(300)
  bench.deploy("a", "r1", "web:1")
  bench.now += 1h
  bench.deploy("b", "r1", "web:2:200")
  expect bench.push("c", "r1", "web:3:200") == "waiting c r1"
  expect bench.close("c") == "closed c" and bench.scheduler.next_deadline(bench.now) is none
}

test "an idle preview stays awake if all of it is shared, and a sleeper leaves what's shared" {
  var bench = Bench(200)
  bench.deploy("a", "r1", "db:1")
  bench.now += 1m
  bench.deploy("b", "r1", "db:1 web:1>db")
  bench.now += 1h
  expect bench.push("c", "r1", "db:1 web:2>db") == "asleep b; starting c r1; stop 2"
}

test "an idle preview isn't put to sleep for its replacement if the two can fit together" {
  var bench = Bench(200)
  bench.deploy("a", "r1", "web:1")
  bench.now += 1h
  bench.deploy("b", "r1", "web:2")
  expect bench.push("a", "r2", "web:3") == "waiting a r2"
  expect bench.wait(10m) == "asleep b; starting a r2; stop 2"
  expect bench.push("c", "r1", "web:4") == "waiting c r1"
}

test "if they can't, it serves until it's idle, and comes back if the replacement fails" {
  var bench = Bench(100)
  bench.deploy("a", "r1", "web:1")
  expect bench.push("a", "r2", "web:2") == "waiting a r2"
  expect bench.wait(10m) == "asleep a; starting a r2; stop 1"
  expect bench.finish(1) == "start 2 web"
  expect bench.spoil(2) == "failed a r2: web didn't start: it broke; stop 2"
  expect bench.finish(2) == ""
  expect bench.visit("a") == "starting a r1; start 3 web"
}

test "two replacements that each need the other's memory both get through" {
  var bench = Bench(200)
  bench.deploy("a", "r1", "web:1")
  bench.deploy("b", "r1", "web:2")
  expect bench.push("a", "r2", "web:3") == "waiting a r2"
  expect bench.push("b", "r2", "web:4") == "waiting b r2"
  expect bench.wait(10m) == "asleep b; starting a r2; stop 2"
  expect bench.finish(2) == "start 3 web"
  expect bench.finish(3) == "ready a r2 @3; starting b r2; stop 1"
}

test "another idle preview makes up for one that won't stop" {
  var bench = Bench(200)
  bench.deploy("a", "r1", "web:1")
  bench.now += 1m
  bench.deploy("b", "r1", "web:2")
  bench.now += 1h
  expect bench.push("c", "r1", "web:3") == "asleep a; starting c r1; stop 1"
  expect bench.spoil(1) == "stop_failed 1; asleep b; stop 2"
  expect bench.finish(2) == "start 3 web"
}

test "a preview that needs no more memory doesn't wait for a service that won't stop" {
  var bench = Bench(400)
  bench.deploy("a", "r1", "db:1 web:1>db")
  bench.deploy("b", "r1", "web:2:200")
  expect bench.close("b") == "closed b; stop 3"
  expect bench.push("c", "r1", "web:3:200") == "starting c r1"
  expect bench.spoil(3) == "stop_failed 3; waiting c r1"
  expect bench.push("d", "r1", "db:1") == "starting d r1; ready d r1 @1"
  expect bench.push("a", "r2", "db:1") == "starting a r2; ready a r2 @1; stop 2"
  expect bench.push("e", "r1", "web:4:200") == "waiting e r1"
  expect bench.push("f", "r1", "web:5") == "starting f r1"
}

test "a waiting preview that's put to sleep keeps its turn for the memory that's left" {
  var bench = Bench(400)
  bench.deploy("a", "r1", "web:1:200")
  bench.now += 5m
  bench.deploy("b", "r1", "web:2:200")
  expect bench.push("a", "r2", "web:3") == "waiting a r2"
  expect bench.push("c", "r1", "web:4") == "waiting c r1"
  expect bench.push("d", "r1", "web:5") == "waiting d r1"
  expect bench.wait(5m) == "asleep a; starting c r1; starting a r2; stop 1"
}

test "a preview that can't finish beside a failed stop doesn't hold up one that can" {
  var bench = Bench(1000)
  bench.deploy("a", "r1", "web:1:200")
  _ = bench.close("a")
  expect bench.push("big", "r1", "web:2:900") == "starting big r1"
  expect bench.spoil(1) == "stop_failed 1; waiting big r1"
  expect bench.push("small", "r1", "web:3") == "starting small r1; start 3 web"
  expect bench.wait(30s) == "stop 1"
  expect bench.finish(1) == "starting big r1; start 4 web"
}

test "of two half-started previews with room left for one, the earlier finishes" {
  var bench = Bench(500)
  bench.deploy("x", "r1", "web:1:200")
  _ = bench.close("x")
  _ = bench.push("quick", "r1", "cache:1")
  expect bench.push("a", "r1", "db:1 web:1>db") == "starting a r1; start 3 db"
  expect bench.push("b", "r1", "db:2 web:1>db") == "starting b r1; start 5 db"
  expect bench.finish(2) == "ready quick r1 @2" and bench.finish(3) == "" and bench.finish(5) == ""
  expect bench.spoil(1) == "stop_failed 1; waiting b r1; stop 5"
  expect bench.finish(5) == "start 4 web @3"
}

test "a later preview that's ready isn't sent back for an earlier one" {
  var bench = Bench(1000)
  bench.deploy("old", "r1", "x:1:400")
  _ = bench.close("old")
  expect bench.push("first", "r1", "db:1 web:1:500>db") == "starting first r1; start 2 db"
  expect bench.push("late", "r1", "app:1:400") == "starting late r1; start 4 app"
  expect bench.finish(4) == "ready late r1 @4"
  expect bench.spoil(1) == "stop_failed 1; waiting first r1"
}

// "big" has been given 900 MB, and waits for instance 1 to stop. 500 MB is free.
fn big_is_waiting_for_a_stop() -> Bench {
  var bench = Bench(1000)
  bench.deploy("old", "r1", "web:1:500")
  _ = bench.close("old")
  expect bench.push("big", "r1", "db:1:800 web:2>db") == "starting big r1"
  bench
}

test "a later service that's stopping counts against what an earlier preview can spare" {
  var bench = big_is_waiting_for_a_stop()
  expect bench.push("a", "r1", "web:3") == "starting a r1; start 4 web"
  expect bench.push("a", "r2", "web:4") == "starting a r2"
  expect bench.finish(4) == "stop 4"
  expect bench.finish(1) == "start 2 db"
  expect bench.finish(4) == "start 5 web"
}

test "a newer push keeps the turn of the services that it leaves as they were" {
  var bench = big_is_waiting_for_a_stop()
  _ = bench.push("a", "r1", "web:3")
  expect bench.push("a", "r2", "web:4") == "starting a r2"
  expect bench.push("big", "r2", "db:1:800 web:2>db") == "starting big r2"
  expect bench.finish(1) == "start 2 db"
}

test "an earlier service isn't counted on to stop while a later one calls it" {
  var bench = Bench(1000)
  bench.deploy("old", "r1", "db:1:200 x:1:500")
  bench.deploy("a", "r1", "db:1:200")
  _ = bench.close("old")
  expect bench.push("big", "r1", "web:1:700") == "starting big r1"
  expect bench.push("a", "r2", "db:1:200 web:2>db") == "starting a r2; start 4 web @1"
  expect bench.close("a") == "closed a" and bench.push("b", "r1", "web:3") == "starting b r1"
  expect bench.finish(2) == "start 3 web"
}

test "sharing what was about to stop holds up an earlier preview only until the later stops end" {
  var bench = Bench(1000)
  _ = bench.push("old", "r1", "db:1:300 x:1:300")
  _ = bench.close("old")
  expect bench.push("big", "r1", "web:1:700") == "starting big r1"
  expect bench.push("a", "r1", "web:2:200") == "starting a r1; start 4 web"
  expect bench.push("a", "r2", "db:1:300") == "starting a r2"
  expect bench.finish(2) == "stop 2" and bench.finish(2) == "" and bench.finish(4) == "stop 4"
  expect bench.finish(4) == "start 3 web"
}

test "stops that keep hanging don't keep the helpers from other work" {
  var bench = Bench(1000, max_helpers: 1)
  bench.deploy("a", "r1", "web:1 db:1")
  bench.deploy("b", "r1", "web:2")
  expect bench.close("a") == "closed a; stop 1"
  bench.now += 5m
  expect bench.spoil(1) == "stop_failed 1; stop 2"
  expect bench.close("b") == "closed b" and bench.push("c", "r1", "web:3") == "starting c r1"
  bench.now += 5m
  expect bench.spoil(2) == "stop_failed 2; stop 3"
  expect bench.spoil(3) == "stop_failed 3; start 4 web"
  expect bench.finish(4) == "ready c r1 @4; stop 1"

  // The retries take turns.
  bench.now += 5m
  expect bench.spoil(1) == "stop_failed 1; stop 2"
  bench.now += 5m
  expect bench.spoil(2) == "stop_failed 2; stop 3"
}

test "a preview is overdue after just its patience, whatever is pushed or visited meanwhile" {
  var bench = Bench(1000)
  _ = bench.push("a", "r1", "web:1:200")
  expect bench.push("big", "r1", "web:2:900") == "waiting big r1"
  bench.now += 15m - 1ms
  expect bench.push("big", "r2", "web:3:900") == "waiting big r2" and bench.visit("big") == ""
  expect bench.push("b", "r1", "web:4:200") == "starting b r1; start 2 web"
  bench.now += 1ms

  // It would fit beside this one, but not also beside the one that passed before it was overdue.
  expect bench.push("c", "r1", "web:5:1") == "waiting c r1"
}

test "a passer counts only while it's starting or in use, and nobody sleeps to keep memory free" {
  var bench = Bench(1000, patience: 0s)
  _ = bench.push("a", "r1", "web:1:400")
  expect bench.push("big", "r1", "web:2:800") == "waiting big r1"
  expect bench.push("b", "r1", "web:3:200") == "starting b r1; start 2 web"
  expect bench.push("c", "r1", "web:4:100") == "waiting c r1"
  expect bench.finish(2) == "ready b r1 @2"
  expect bench.wait(10m) == "starting c r1; start 3 web"
  expect bench.visit("b") == "" and bench.push("d", "r1", "web:5:100") == "waiting d r1"
  expect bench.close("b") == "closed b; starting d r1; stop 2; start 4 web"
}

test "a replacement that's held back goes on serving, and one that passes counts with its old self" {
  var bench = Bench(1000, patience: 0s)
  bench.deploy("a", "r1", "web:1:200")
  _ = bench.push("slow", "r1", "web:2:400")
  expect bench.push("big", "r1", "web:3:700") == "waiting big r1"
  expect bench.push("a", "r2", "web:4:101") == "waiting a r2"
  expect bench.wait(10m) == ""
  expect bench.push("a", "r3", "web:4:100") == "starting a r3; start 3 web"
  expect bench.push("b", "r1", "web:5:200") == "waiting b r1"
  expect bench.finish(3) == "ready a r3 @3; starting b r1; stop 1; start 4 web"
}

test "a push to a starting preview isn't passing" {
  var bench = Bench(1000, patience: 0s)
  _ = bench.push("a", "r1", "web:1:200")
  expect bench.push("big", "r1", "web:2:900") == "waiting big r1"
  expect bench.push("a", "r2", "web:3:500") == "starting a r2; start 2 web"
  expect bench.push("b", "r1", "web:4:100") == "starting b r1; start 3 web"
}

test "a preview that goes back to the line takes over the protection once it's overdue again" {
  var bench = Bench(1000)
  _ = bench.push("slow", "r1", "web:1:500")
  _ = bench.push("a", "r1", "web:2:100")
  expect bench.push("big", "r1", "web:3:1000") == "waiting big r1"
  bench.now += 20m
  expect bench.push("b", "r1", "web:4:100") == "waiting b r1"
  expect bench.push("a", "r2", "web:5:600") == "waiting a r2"
  expect bench.wait(15m) == "starting b r1; start 3 web"
}

test "the next overdue preview is protected while a failed stop is in the first one's way" {
  var bench = Bench(1000, patience: 0s)
  bench.deploy("x", "r1", "web:1:200")
  _ = bench.push("slow", "r1", "web:2:400")
  _ = bench.close("x")
  expect bench.push("big", "r1", "web:3:1000") == "waiting big r1"
  expect bench.push("medium", "r1", "web:4:700") == "waiting medium r1"
  expect bench.push("a", "r1", "web:5:101") == "waiting a r1"
  expect bench.push("b", "r1", "web:6:100") == "waiting b r1"
  expect bench.spoil(1) == "stop_failed 1; starting b r1; start 3 web"
}

test "a preview that was held back keeps its turn once a later one starts all that it needs" {
  var bench = Bench(1000, patience: 0s)
  bench.deploy("a", "r1", "web:1:400")
  _ = bench.push("slow", "r1", "web:2:400")
  expect bench.push("big", "r1", "web:3:700") == "waiting big r1"
  expect bench.push("a", "r2", "web:4") == "waiting a r2"
  bench.now += 10m
  bench.scheduler.push(acme("twin"), "r1", services("web:4"), bench.now)
  bench.scheduler.push(acme("b"), "r1", services("web:5:200"), bench.now)
  expect bench.advance() == "starting twin r1; starting a r2; waiting b r1; start 3 web"
}

test "an urgent push waits for a preview that's starting or in use, and then goes first" {
  var bench = Bench(100)
  _ = bench.push("a", "r1", "web:1")
  expect bench.push("b", "r1", "web:2") == "waiting b r1"
  expect bench.push_urgent("fix", "r1", "web:3") == "waiting fix r1"
  expect bench.finish(1) == "ready a r1 @1"
  expect bench.wait(10m) == "asleep a; starting fix r1; stop 1"
}

test "an urgent push stays behind those that went back to the front, and leaves them in order" {
  var bench = Bench(400)
  for name in ["a", "b", "slow"] { _ = bench.push(name, "r1", "web:{name}") }
  _ = bench.push("c", "r1", "web:c:400")
  _ = bench.push("a", "r2", "web:a2:400")
  _ = bench.push_urgent("fix", "r1", "web:fix:400")
  _ = bench.push("b", "r2", "web:b2:400")
  expect bench.line() == "b a fix c"
  _ = bench.push_urgent(each("a", "b"), "r3", "web:3:400")
  expect bench.line() == "b a fix c"
}

test "an urgent push to a starting preview acts like an ordinary one" {
  var bench = Bench(300)
  for name in ["a", "slow"] { _ = bench.push(name, "r1", "web:{name}") }
  _ = bench.push_urgent("fix", "r1", "web:fix:300")
  expect bench.push_urgent("a", "r2", "web:2:200") == "starting a r2"
  expect bench.push_urgent("a", "r3", "web:3:300") == "waiting a r3" and bench.line() == "a fix"
}

test "a preview stops being urgent when it's given memory" {
  var bench = Bench(100)
  _ = bench.push_urgent("fix", "r1", "web:1")
  _ = bench.push("a", "r1", "web:2")
  bench.finish_all()
  expect bench.push("fix", "r2", "web:3") == "waiting fix r2" and bench.line() == "a fix"
}

test "a preview that moves up keeps its time waited, and those that passed it" {
  var bench = Bench(1000)
  _ = bench.push("slow", "r1", "web:1:200")
  _ = bench.push("a", "r1", "web:2:850")
  _ = bench.push("big", "r1", "web:3:900")
  expect bench.push("b", "r1", "web:4:100") == "starting b r1; start 2 web"
  bench.now += 15m
  expect bench.push_urgent("big", "r2", "web:5:900") == "waiting big r2" and bench.line() == "big a"
  expect bench.push("c", "r1", "web:6:1") == "waiting c r1"
}

test "an urgent push that comes before a preview is overdue isn't held back for it" {
  var bench = Bench(1000)
  _ = bench.push("slow", "r1", "web:1:600")
  _ = bench.push("big", "r1", "web:2:900")
  bench.now += 15m - 1ms
  _ = if each(true, false) {
    bench.push_urgent("fix", "r1", "web:3:500")
  } else {
    bench.push("fix", "r1", "web:3:500")
  }

  // It makes no difference how much later it's made urgent, or whether it's overdue by then.
  bench.now += each(1ms, 1h)
  expect bench.push_urgent("fix", "r2", "web:4:500") == "waiting fix r2"
  expect bench.close("slow") == "closed slow; starting fix r2"
}

test "a passer that's closed, and reopened by an urgent push in time, has passed nobody" {
  var bench = Bench(1000)
  _ = bench.push("slow", "r1", "web:1:500")
  _ = bench.push("big", "r1", "web:2:900")
  expect bench.push("a", "r1", "web:3") == "starting a r1; start 2 web"
  _ = bench.close("a")
  expect bench.push_urgent("a", "r2", "web:3") == "starting a r2"
  bench.now += 15m
  expect bench.push("b", "r1", "web:4") == "starting b r1; start 3 web"
}

test "a newcomer goes first only if the protected preview would fit beside it and the other passers" {
  var bench = Bench(1000)
  _ = bench.push("slow", "r1", "web:1:500")
  _ = bench.push("big", "r1", "web:2:700")
  bench.now += 15m
  expect bench.push_urgent("fix-1", "r1", "web:3:300") == "starting fix-1 r1; start 2 web"
  expect bench.push_urgent("fix-2", "r1", "web:4:1") == "waiting fix-2 r1"

  // It doesn't take the protection by becoming overdue itself.
  bench.now += each(0s, 1h)
  expect bench.line() == "fix-2 big"
  expect bench.close("slow") == "closed slow; starting big r1"
}

test "a preview that was held back keeps its turn once a later one's start moves the protection" {
  var bench = Bench(1000)
  _ = bench.push("slow", "r1", "web:1:600")
  _ = bench.push("brief", "r1", "web:2:400")
  _ = bench.push("old", "r1", "web:3")
  bench.now += 1m
  _ = bench.push("big", "r1", "web:4:800")
  bench.now += 14m
  _ = bench.push_urgent("fix", "r1", "web:5:500")
  _ = bench.push_urgent("big", "r2", "web:6:800")
  _ = bench.push_urgent("held", "r1", "web:7:300")
  _ = bench.push("last", "r1", "web:8")
  bench.now += 15m

  // While "old" waits, "fix" is a newcomer, and so "big" is protected.
  expect bench.line() == "fix big held old last"
  expect bench.close("brief") == "closed brief; starting old r1; starting held r1"
}

// Hands over these pushes together, and then lets the scheduler act.
fn Bench.push_together(edit self, pushes: [(Str, Str)]) -> Text {
  for (preview, declared) in pushes {
    @scheduler.push(acme(preview), "r2", services(declared), @now)
  }

  @advance()
}

test "what a replacement frees by being ready at once goes to the first in line" {
  var bench = Bench(1000)
  bench.deploy("shop", "r1", "db:1 big:1:600")
  expect bench.push_urgent("fix", "r1", "web:1:800") == "waiting fix r1"
  expect bench.push_together([("shop", "db:1"), ("routine", "web:2:300")])
    == "starting shop r2; ready shop r2 @1; starting fix r1; waiting routine r2; stop 2"
}

test "nobody sleeps for memory that a replacement has just freed" {
  var bench = Bench(1000)
  bench.deploy("idle", "r1", "web:1:200")
  bench.now += 1h
  bench.deploy("shop", "r1", "db:1 big:1:600")
  expect bench.push_together([("shop", "db:1"), ("routine", "web:2:300")])
    == "starting shop r2; ready shop r2 @2; starting routine r2; stop 3"
}

test "a push to a starting preview can use what a replacement has just freed" {
  var bench = Bench(1000)
  bench.deploy("shop", "r1", "db:1 big:1:600")
  for name in ["shop", "a", "b"] { _ = bench.push(name, "r1", "web:{name}") }
  expect bench.push_together([("shop", "db:1"), ("a", "web:1:800"), ("b", "web:2:200")])
    == "starting shop r2; ready shop r2 @1; starting a r2; waiting b r2; stop 2"
}

test "a repair replaces just the lost services, in the memory that the preview had" {
  var bench = Bench(300, patience: 0s)
  bench.deploy("a", "r1", "db:1 api:1>db web:1>api")
  expect bench.push("b", "r1", "web:2") == "waiting b r1"
  expect bench.kill(2) == "died api 2; down a r1; starting a r1; stop 3"
  expect bench.finish(3) == "stop 2; start 4 api @1"
  expect bench.finish(4) == "" and bench.finish(2) == "start 5 web @4"
  expect bench.finish(5) == "ready a r1 @1 @4 @5"
}

test "previews are dealt with in the byte order of their names, and share the new copy" {
  var bench = Bench(100)
  for name in ["pr-9", "é", "pr-10", "Z"] { bench.deploy(name, "r1", "db:1") }
  turns = ["Z", "pr-10", "pr-9", "é"].map(name => "down {name} r1; starting {name} r1")
  expect bench.kill(1) == "died db 1; {turns.join("; ")}; stop 1"
  expect bench.finish(1) == "start 2 db"
}

test "an idle preview that goes down sleeps until it's visited" {
  var bench = Bench(1000)
  bench.deploy("a", "r1", "db:1")
  bench.now += 1ms
  bench.deploy("b", "r1", "db:1")
  bench.now = 10m
  expect bench.kill(1)
    == "died db 1; down a r1; asleep a; down b r1; starting b r1; stop 1; start 2 db"
  expect bench.visit("a") == "starting a r1"
}

test "a preview that goes down goes on with its newer revision, even if it's idle" {
  var bench = Bench(300)
  bench.deploy("a", "r1", "db:1 web:1>db")
  expect bench.push("a", "r2", "db:1 web:2>db") == "starting a r2; start 3 web @1"
  bench.now += each(0s, 1h)
  expect bench.kill(2) == "died web 2; down a r1; stop 2"
  expect bench.finish(3) == "ready a r2 @1 @3"
}

test "a newer revision that was waiting takes over what survived, if it now has room" {
  var bench = Bench(200)
  bench.deploy("a", "r1", "db:1 web:1>db")
  expect bench.push("a", "r2", "db:1 web:2>db") == "waiting a r2"
  expect bench.kill(2) == "died web 2; down a r1; starting a r2; stop 2"
  expect bench.finish(2) == "start 3 web @1"
}

test "a starting revision is repaired quietly, and its lost start affects nobody" {
  var bench = Bench(1000)
  bench.deploy("a", "r1", "db:1")
  expect bench.push("a", "r2", "db:1 api:1>db web:1>api") == "starting a r2; start 2 api @1"
  expect bench.kill(1) == "died db 1; down a r1; start 4 db"
  expect (if each(true, false) { bench.finish(2) } else { bench.spoil(2) }) == "stop 2"
  expect bench.finish(4) == "start 5 api @4"
}

test "a lost service that's still healthy isn't given to a start that was waiting for a helper" {
  var bench = Bench(1000, max_helpers: 1)
  _ = bench.push("a", "r1", "db:1 api:1>db web:1>api")
  _ = bench.finish(1)
  bench.scheduler.start_succeeded(2, "@2", bench.now)
  expect bench.kill(1) == "died db 1; stop 2"
  expect bench.finish(2) == "stop 1" and bench.finish(1) == "start 4 db"
}

// Preview a serves db 1 and web 4, after its web service has died twice.
fn twice_repaired() -> Bench {
  var bench = Bench(1000)
  bench.deploy("a", "r1", "db:1 web:1>db")
  for id in [2, 3] {
    expect bench.kill(id).contains("starting a r1")
    bench.finish_all()
  }

  bench
}

test "a third death fails a preview, and the visit that wakes it begins the count again" {
  var bench = twice_repaired()
  expect bench.visit("a") == "" and bench.push("a", "r2", "").starts_with("failed a r2")
  expect bench.kill(1) == "died db 1; down a r1; failed a r1: db died after 2 repairs; stop 4"
  bench.finish_all()
  expect bench.visit("a") == "starting a r1; start 5 db"
  bench.finish_all()
  expect bench.kill(6) == "died web 6; down a r1; starting a r1; stop 6; start 7 web @5"
}

test "a push begins the count again, and an idle preview sleeps whatever the count" {
  var pushed = twice_repaired(), idle = twice_repaired()
  pushed.deploy("a", "r2", "db:1 web:1>db")
  expect pushed.kill(4) == "died web 4; down a r2; starting a r2; stop 4; start 5 web @1"
  idle.now += 10m
  expect idle.kill(4) == "died web 4; down a r1; asleep a; stop 4"
}

test "a replacement that runs out of repairs leaves the old revision serving" {
  var bench = Bench(1000)
  bench.deploy("a", "r1", "web:1")
  _ = bench.push("a", "r2", "db:1 web:2>db")
  for id in [2, 4] {
    _ = bench.finish(id)
    expect bench.kill(id) == "died db {id}; start {id + 2} db"
  }

  _ = bench.finish(6)
  expect bench.kill(6) == "died db 6; failed a r2: db died after 2 repairs"
  expect bench.kill(1) == "died web 1; down a r1; failed a r1: web died after 2 repairs; stop 1"
}

test "a repair whose memory is held by a failed stop waits, and a visit then wakes nothing" {
  var bench = Bench(100)
  bench.deploy("a", "r1", "db:1")
  _ = bench.kill(1)
  expect bench.spoil(1) == "stop_failed 1; waiting a r1" and bench.visit("a") == ""
  expect bench.wait(30s) == "stop 1" and bench.finish(1) == "starting a r1; start 3 db"
  _ = bench.finish(3)
  _ = bench.kill(3)
  bench.finish_all()
  expect bench.kill(4).contains("failed a r1: db died after 2 repairs")
}

test "a starting revision that's repaired keeps its turn" {
  var bench = Bench(400)
  _ = bench.push("a", "r1", "db:1 web:1>db")
  _ = bench.finish(1)
  expect bench.push("b", "r1", "db:2 web:1>db") == "starting b r1; start 3 db"
  expect bench.kill(1) == "died db 1; start 5 db" and bench.finish(2) == "stop 2"
  expect bench.spoil(2) == "stop_failed 2; waiting b r1"
}

test "starting previews are announced in turn, and a repair doesn't change that" {
  var bench = Bench(1000)
  _ = bench.push("a", "r1", "db:1 web:1")
  for name in ["b", "c"] { _ = bench.push(name, "r1", "web:1") }
  _ = bench.finish(1)
  expect bench.kill(1) == "died db 1; stop 1; start 3 db" and bench.finish(3) == ""

  var spoiled = copy bench, stopped = copy bench
  expect bench.finish(2) == "ready a r1 @3 @2; ready b r1 @2; ready c r1 @2"
  failures = ["a", "b", "c"].map(name => "failed {name} r1: web didn't start: it broke")
  expect spoiled.spoil(2) == "{failures.join("; ")}; stop 2; stop 3"
  expect stopped.scheduler.shut_down()
    == ["a", "b", "c"].map(name => Announcement.asleep(subject(acme(name))))
}

test "a service is checked that long after it became healthy, or after its last check ended" {
  var bench = Bench(1000, check_interval: 1m)
  _ = bench.push("a", "r1", "db:1 web:1>db")
  bench.now += 5m
  expect bench.finish(1) == "start 2 web @1" and bench.wait(1m) == "check 1"
  bench.now += 5m
  expect bench.end_check(1, :alive) == "" and bench.wait(1m) == "check 1"
  expect bench.end_check(1, :dead) == "died db 1; start 3 db"
}

test "checks take turns, longest due first, and are counted apart from starts" {
  var bench = Bench(1000, max_helpers: 1, check_interval: 1m)
  bench.deploy("a", "r1", "x:1 y:1 z:1")
  expect bench.wait(1m) == "check 1"
  expect bench.push("b", "r1", "web:1") == "starting b r1; start 4 web"
  expect bench.end_check(1, :alive) == "check 2"
  bench.now += 5m
  expect bench.end_check(2, :alive) == "check 3" and bench.end_check(3, :alive) == "check 1"
}

test "a failed check is announced once, until a check finds the service alive" {
  var bench = Bench(1000, check_interval: 1m)
  bench.deploy("a", "r1", "db:1")
  verdicts: List<Verdict> = [:failed("a"), :failed("b"), :alive, :failed("c")]
  heard = verdicts.map(verdict => {
    expect bench.wait(1m) == "check 1"
    bench.end_check(1, verdict)
  })

  expect heard == ["check_failed 1: a", "", "", "check_failed 1: c"]
}

test "a check that's cut short holds up no stop, and keeps its place until it has ended" {
  var bench = Bench(1000, max_helpers: 1, check_interval: 1m)
  bench.deploy("a", "r1", "web:1")
  bench.deploy("b", "r1", "web:2")
  expect bench.wait(1m) == "check 1"
  expect bench.close("a") == "closed a; cut 1; stop 1" and bench.finish(1) == ""
  expect bench.end_check(1, each(Verdict.dead, Verdict.failed("killed"))) == "check 2"
}

test "a check that's cut short has no result, even if its service is taken up again" {
  var bench = Bench(1000, max_helpers: 1, check_interval: 1m)
  bench.deploy("a", "r1", "db:1")
  _ = bench.push("slow", "r1", "web:1")
  expect bench.wait(1m) == "check 1" and bench.close("a") == "closed a; cut 1"
  expect bench.push("b", "r1", "db:1") == "starting b r1; ready b r1 @1"
  expect bench.end_check(1, :dead) == "" and bench.wait(1m) == "check 1"
}

test "a check of a lost service has no result, even if it ends together with the death" {
  var bench = Bench(200, check_interval: 1m)
  bench.deploy("a", "r1", "db:1 web:1>db")
  expect bench.wait(1m) == "check 1; check 2"
  bench.scheduler.check_ended(1, :dead, bench.now)
  expect bench.end_check(2, :dead) == "died db 1; down a r1; starting a r1; stop 2"
}
