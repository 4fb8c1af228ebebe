// Tells the scheduler and the World the same events, and has the World judge what the scheduler
// does.
import json
import random
import /src/checks { Round, Verdict }
import /src/host { PreviewId }
import /src/plans { Declared, Megabytes }
import /src/samples { services }
import /src/scheduler { Scheduler, Settings }
import /src/state
import ./deaths { check_interval }
import ./helpers { number_of }
import ./previews
import ./sleep { idle_after }
import ./world { World, id_of }

// What's generated for every story.
pub data Premise { seed: u64, extra_hundreds: u8, has_urgent_pushes: Bool }

pub data Story { world: World, scheduler: Scheduler, rng: random.Rng, has_urgent_pushes: Bool }

// The memory limit is 500 MB, and some hundreds more.
pub fn Story.new(
  premise: Premise,
  patience: Duration,
  max_helpers: Int = 3,
  is_checked: Bool = false,
  max_extra_hundreds: Int = 9,
) -> Story {
  limit_mb: Megabytes = 500 + 100 * (Int(premise.extra_hundreds) % (max_extra_hundreds + 1))
  world = World { limit_mb, patience, max_helpers, is_checked }
  Story {
    world,
    scheduler: Scheduler(settings_for(world)),
    rng: random.new(premise.seed),
    has_urgent_pushes: premise.has_urgent_pushes,
  }
}

fn settings_for(world: World) -> Settings {
  Settings {
    limit_mb: world.limit_mb,
    idle_after,
    patience: world.patience,
    max_helpers: world.max_helpers,
    check_interval: if world.is_checked { check_interval } else { none },
  }
}

pub fn Story.push(edit self, preview: PreviewId, declared: [Declared], is_urgent: Bool = false) {
  if declared.sum(service => Int(service.memory_mb)) > @world.limit_mb {
    return @push_refused(preview, declared, is_urgent)
  }

  revision = previews.push(edit @world, preview, declared, is_urgent)
  @scheduler.push(preview, revision, declared, @world.now, is_urgent)
}

fn Story.push_refused(edit self, preview: PreviewId, declared: [Declared], is_urgent: Bool) {
  previews.refuse(edit @world, preview, "refused")
  @scheduler.push(preview, "refused", declared, @world.now, is_urgent)
}

pub fn Story.push_random(edit self, preview: PreviewId, is_urgent: Bool = false) {
  declared = random_services(edit @rng)
  @push(preview, declared, is_urgent)
}

pub fn Story.visit(edit self, preview: PreviewId) {
  previews.visit(edit @world, preview)
  @scheduler.visit(preview, @world.now)
}

pub fn Story.close(edit self, preview: PreviewId) {
  previews.close(edit @world, preview)
  @scheduler.close(preview)
}

pub fn Story.end_helper(edit self, address: Str, is_success: Bool) {
  id = number_of(address)
  now = @world.now
  if @world.machine.is_starting(address) {
    helpers.end_start(edit @world, address, is_success)
    if is_success {
      @scheduler.start_succeeded(id, address, now)
    } else {
      @scheduler.start_failed(id, "no")
    }
  } else {
    helpers.end_stop(edit @world, address, is_success)
    if is_success { @scheduler.stop_succeeded(id) } else { @scheduler.stop_failed(id, "no", now) }
  }
}

pub fn Story.end_check(edit self, address: Str, verdict: Verdict) {
  deaths.end_check(edit @world, address, verdict)
  @scheduler.check_ended(number_of(address), verdict, @world.now)
}

pub fn Story.advance(edit self) {
  now = @world.now
  @world.judge(@scheduler.advance(now))

  // The worker may now wait until the deadline, so nothing can be left for an earlier call.
  deadline = @scheduler.next_deadline(now) else (now + 24h)
  var later = copy @scheduler
  for time in [now, deadline - 1ms] {
    again = later.advance(time)
    expect again.announcements.is_empty() and again.jobs.is_empty() and again.checks == Round {}
  }
}

// The worker hands over all that has arrived before it calls `advance`. This is how many events and
// helper results that is, on average.
pub type BatchSize = Int where 1 <= it <= 6

pub fn Story.maybe_advance(edit self, batch_size: BatchSize) {
  if @rng.below(batch_size) == 0 { @advance() }
}

// Begins another run, which has only the saved state to go by.
pub fn Story.restart(edit self, is_crash: Bool, limit_mb: Megabytes) {
  // A crash loses the events since the last save, and the worker saves after each `advance`.
  if is_crash { @advance() } else { @world.shut_down(@scheduler.shut_down()) }
  saved = json.decode<state.State>(json.encode(@scheduler.state()))
  @world.restart(saved, limit_mb)
  @scheduler = Scheduler(settings_for(@world), saved)
}

// Lets every helper succeed and time pass, until the scheduler has nothing more to do by then.
pub fn Story.run_out(edit self, until: Duration = forever) {
  loop {
    @advance()
    if @world.machine.busy().first() is some(address) {
      @end_helper(address, true)
    } else {
      @world.now = min(@scheduler.next_deadline(@world.now) else return, until)
      if @world.now == until { return }
    }
  }
}

// Everyone gets an answer, and all that's left running is what the ready previews use.
pub fn Story.expect_good_end(edit self) {
  @run_out()
  expect @world.line.order.is_empty() and @world.underway.is_empty()
  in_use = @world.sites.values().flat_map(site => site.addresses)
  expect Set.of(@world.machine.processes.keys()) == Set.of(in_use)

  for preview in @world.open.keys() { @close(preview) }
  @run_out()
  expect @world.machine.processes.is_empty()
}

// Up to 500 MB of services, with few enough versions that previews often have some in common.
fn random_services(edit rng: random.Rng) -> List<Declared> {
  db = "db:{rng.below(5) / 4}:200"
  api = "api:{rng.below(2)}"
  web = "web:{rng.below(3)}"
  services(match rng.below(5) {
    0 => web
    1 => "{web}>db {db}"
    2 => "{web}>api {api}>db {db}"
    3 => "{web}>api,db {api}>db {db}"
    else => "{db} cache:1 {api}>cache,db {web}>api"
  })
}

fn refused_services(edit rng: random.Rng, limit_mb: Megabytes) -> List<Declared> {
  services(match rng.below(5) {
    0 => ""
    1 => "web:1 web:2"
    2 => "web:1>db"
    3 => "web:1>api api:1>web"
    else => "web:1:1 db:1:{limit_mb}"
  })
}

// Has one random thing happen.
pub fn Story.act(edit self) {
  if @rng.choice(@world.health.checks.keys()) is some(address) and @rng.below(4) == 0 {
    verdict: Verdict = match @rng.below(4) {
      0 => :alive
      1 => :failed("no")
      else => :dead
    }

    return @end_check(address, verdict)
  }

  client = if @rng.below(4) == 0 { "zeta" } else { "acme" }
  preview = id_of(client, "pr-{@rng.below(3)}")
  is_urgent = @has_urgent_pushes and @rng.below(2) == 0
  match @rng.below(22) {
    0..=2 => @push_random(preview, is_urgent)
    3 => @push_refused(preview, refused_services(edit @rng, @world.limit_mb), is_urgent)
    4..=5 => @visit(preview)
    6 => @close(preview)
    7..=8 => @world.now += 5m * @rng.below(3)
    9 => @world.now += 15s
    else => if @rng.choice(@world.machine.busy()) is some(address) {
      @end_helper(address, @rng.below(8) > 0)
    }
  }
}

// Has this many random things happen, and lets the scheduler act after each.
pub fn Story.play(edit self, count: Int) {
  for _ in 0..count {
    @act()
    @advance()
  }
}
