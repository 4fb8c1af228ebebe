// Plays random stories against the scheduler. The model in stories/ checks the rules at every step,
// and a story adds only what has to be true at its end.
import ./host { PreviewId }
import ./samples { services }
import ./stories/deaths { check_interval }
import ./stories/helpers
import ./stories/sleep { idle_after }
import ./stories/story { BatchSize, Premise, Story }
import ./stories/world { id_of }

table Patience | time: Duration {
  zero         | 0s
  short        | 5m
  usual        | 15m
  long         | 1h
}

test "the rules hold in any story" (
  premise: Premise,
  batch_size: BatchSize,
  patience: Patience,
  is_checked: Bool,
) {
  var story = Story(premise, patience.time, is_checked: is_checked)
  for _ in 0..500 {
    story.act()
    if story.rng.below(100) == 0 {
      story.restart(is_crash: story.rng.below(2) == 0, limit_mb: 300 + 100 * story.rng.below(12))
    }

    story.maybe_advance(batch_size)
  }

  story.expect_good_end()
}

// Lets five minutes pass, in which every helper succeeds at once, except for the stops of these
// processes. Those time out at the end.
fn wait_for_hung_stops(edit story: Story, hung: [Text]) {
  loop {
    story.advance()
    quick = story.world.machine.busy()
      .filter(it => not hung.has(it) or story.world.machine.is_starting(it))
    story.end_helper(quick.first() else break, true)
  }

  story.world.now += 5m
  for address in story.world.machine.busy() { story.end_helper(address, false) }
}

type HelperCount = Int where 1 <= it <= 3

test "stops that hang forever hold up only what needs their memory" (
  premise: Premise,
  max_helpers: HelperCount,
  patience: Patience,
  is_checked: Bool,
) {
  var story = Story(premise, patience.time, max_helpers, is_checked, max_extra_hundreds: 29)
  story.play(100)

  // Most of what's running will never stop, and then every preview is pushed again.
  hung = story.world.machine.processes.keys().filter(_ => story.rng.below(4) > 0)
  previews = story.world.open.keys()
  for preview in previews { story.push_random(preview) }

  // A stop that has just failed can't be tried again in the first five minutes, which pass at once.
  processes = story.world.machine.processes
  if processes.any((at, it) => not hung.has(at) and (it.retry_at else 0s) > story.world.now) {
    wait_for_hung_stops(edit story, hung)
  }

  // That's long enough for each stop to have its turn, and for each preview to go idle.
  for _ in 0..hung.size + 3 * previews.size + 1 { wait_for_hung_stops(edit story, hung) }
  world = story.world
  expect world.underway.is_empty()
  expect world.machine.processes.all(
    (address, _) => hung.has(address) or not helpers.may_stop(world, address)
  )
}

test "if nobody visits, no stream of new previews keeps an earlier one waiting" (
  premise: Premise,
  patience: Patience,
  is_checked: Bool,
) {
  var story = Story(premise, patience.time, is_checked: is_checked)
  story.play(60)
  large = services("web:large:{story.world.limit_mb - story.rng.below(300)}")
  story.push(id_of("zeta", "large"), large)

  // Once patience has run out and any failed stop has been retried, each of them waits only for the
  // one before it to go idle.
  earlier = copy story.world.line.order
  all_overdue_at = story.world.now + patience.time
  var time_limit = story.world.now + max(patience.time, 30s) + idle_after * earlier.size
  while story.world.now <= time_limit and story.world.line.order.any(it => earlier.has(it)) {
    name = "new-{story.world.pushed.size}"
    declared = services("web:{name}:{1 + story.rng.below(300)}")
    is_urgent = premise.has_urgent_pushes and story.rng.below(4) > 0
    story.push(id_of("acme", name), declared, is_urgent)

    // An urgent one that comes in time is one more to wait for.
    if is_urgent and story.world.now < all_overdue_at { time_limit += idle_after }
    next_push = story.world.now + 1m * (1 + story.rng.below(9))
    story.run_out(until: next_push)
    story.world.now = next_push
  }

  expect not story.world.line.order.any(it => earlier.has(it))
}

// Plays a short story, and then pushes a large preview, for which others may have to stop. Returns
// the previews that are starting by then.
fn begin_large_preview(edit story: Story) -> List<PreviewId> {
  story.play(60)
  story.world.now += idle_after
  large = services("db:large:50 web:large:{story.world.limit_mb - 50 - story.rng.below(400)}>db")
  story.push(id_of("zeta", "large"), large)
  story.advance()
  story.world.underway.keys()
}

test "however many pushes follow, a starting preview waits only for what was there before it" (
  premise: Premise,
) {
  var story = Story(premise, patience: 1h, max_helpers: 99)
  earlier = begin_large_preview(edit story)
  for round in 0..100 {
    if round < 20 {
      declared = services("web:{round}:{1 + story.rng.below(300)}")
      later = id_of("beta", "later-{story.rng.below(4)}")
      story.push(later, declared, premise.has_urgent_pushes)
      story.world.now += 5m * story.rng.below(3)
      story.advance()
    }

    // No stop of a later service ever ends.
    ending = story.world.machine.busy().filter(address => {
      story.world.machine.is_starting(address)
        or not story.world.machine.processes[address].tree.starts_with("beta/")
    })

    if story.rng.choice(ending) is some(address) { story.end_helper(address, true) }
    story.advance()
  }

  expect not earlier.any(preview => story.world.underway.has(preview))
}

test "pushes that share old services can't keep a starting preview from finishing either" (
  premise: Premise,
  max_helpers: HelperCount,
) {
  var story = Story(premise, patience: 1h, max_helpers: max_helpers)
  earlier = begin_large_preview(edit story)
  var running = List<Text>()
  for _ in 0..100 {
    later = id_of("acme", "later-{story.rng.below(3)}")
    if story.rng.below(3) == 0 {
      story.close(later)
    } else {
      story.push_random(later, premise.has_urgent_pushes)
    }

    // The helpers end one at a time, in the order they began.
    story.advance()
    for address in story.world.machine.busy() { running.push_unique(address) }
    if not running.is_empty() { story.end_helper(running.remove(0), true) }
  }

  expect not earlier.any(preview => story.world.underway.has(preview))
}

// Ordinary stories have so many pushes that a preview seldom runs out of repairs.
test "the rules hold while services keep dying" (premise: Premise, batch_size: BatchSize) {
  var story = Story(premise, patience: 0s, is_checked: true)
  for _ in 0..400 {
    match story.rng.below(8) {
      0..=1 => story.act()
      2 => story.world.now += check_interval
      3 => if story.rng.choice(story.world.health.checks.keys()) is some(address) {
        story.end_check(address, :dead)
      }
      else => if story.rng.choice(story.world.machine.busy()) is some(address) {
        story.end_helper(address, story.rng.below(16) > 0)
      }
    }

    story.maybe_advance(batch_size)
  }

  story.expect_good_end()
}

// Ordinary stories seldom have a stop fail while several previews are starting.
test "the rules hold while stops keep failing" (premise: Premise, batch_size: BatchSize) {
  var story = Story(premise, patience: 1h, max_helpers: 8)
  for _ in 0..300 {
    preview = id_of("acme", "pr-{story.rng.below(6)}")
    match story.rng.below(8) {
      0..=1 => story.push_random(preview, premise.has_urgent_pushes)
      2 => story.close(preview)
      3 => story.world.now += 5m
      else => if story.rng.choice(story.world.machine.busy()) is some(address) {
        story.end_helper(
          address,
          story.world.machine.is_starting(address) or story.rng.below(2) == 0,
        )
      }
    }

    story.maybe_advance(batch_size)
  }

  story.expect_good_end()
}

// Ordinary stories seldom have a replacement that needs no start.
test "the rules hold while replacements keep dropping services" (
  premise: Premise,
  batch_size: BatchSize,
  patience: Patience,
  is_checked: Bool,
) {
  var story = Story(premise, patience.time, is_checked: is_checked)
  for _ in 0..300 {
    preview = id_of("acme", "pr-{story.rng.below(3)}")
    if story.rng.below(6) == 0 and story.world.open.get(preview)?.last_ready is some(revision) {
      callees = story.world.pushed[revision].filter(service => service.calls.is_empty())
      story.push(preview, callees)
    } else {
      story.act()
    }

    story.maybe_advance(batch_size)
  }

  story.expect_good_end()
}
