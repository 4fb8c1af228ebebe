// Which services are checked, and what a death does to each preview.
import /src/checks { Round, Verdict }
import /src/host { PreviewId }
import ./helpers { number_of }
import ./previews
import ./sleep { idle_after }
import ./starting
import ./world { World }

pub const check_interval = 20s

pub type CheckState = wanted | cut_short

pub data Health {
  checks: Map<Text, CheckState> = Map(),          // Those that are running, by address.
  survivors: Map<PreviewId, List<Text>> = Map(),  // The addresses that each repair has to keep.
}

pub fn run_checks(edit world: World, round: Round) {
  if not world.is_checked {
    expect round == Round {}
    return
  }

  unwanted = world.health.checks.keys()
    .filter(it => world.health.checks[it] is :wanted and not helpers.is_in_use(world, it))
  expect round.unwanted.map(id => "{id}").sorted() == unwanted.sorted()
  for address in unwanted { world.health.checks[address] = :cut_short }

  processes = world.machine.processes
  due = processes.keys()
    .filter(
      it => world.now >= processes[it].check_at
        and not world.health.checks.has(it)
        and helpers.is_in_use(world, it)
    )
    .sorted_by(it => (processes[it].check_at, number_of(it)))
  expect round.due.map(id => "{id}")
    == due.first_items(world.max_helpers - world.health.checks.size)
  for id in round.due { world.health.checks["{id}"] = :wanted }
}

pub fn end_check(edit world: World, address: Str, verdict: Verdict) {
  has_result =
    world.health.checks.swap_remove(address) == :wanted and helpers.is_in_use(world, address)
  edit process = world.machine.processes.get(address) else return
  process.check_at = world.now + check_interval
  if not has_result { return }
  match verdict {
    :alive => process.is_failing_checks = false
    :failed(_) => if not replace(edit process.is_failing_checks, true) {
      world.due.add_report("check_failed {address}")
    }
    :dead => die(edit world, address)
  }
}

fn depends_on(world: World, address: Str, dead: Str) -> Bool {
  address == dead
    or world.machine.processes[address].callees.any(callee => depends_on(world, callee, dead))
}

fn die(edit world: World, dead: Str) {
  world.due.add_report("died {dead}")
  lost = world.machine.processes.keys().filter(address => depends_on(world, address, dead))
  for address in lost { world.machine.processes[address].is_lost = true }
  for _, edit kept in world.health.survivors { kept.retain(address => not lost.has(address)) }
  dead_tree = copy world.machine.processes[dead].tree
  world.turns.forget_callers_of(dead_tree)

  for preview in world.open.keys().sorted_by(it => it.name) {
    suffer(edit world, preview, lost, dead_tree)
  }
}

fn suffer(edit world: World, preview: PreviewId, lost: [Text], dead_tree: Text) {
  var survivors: List<Text>? = none
  if copy world.sites.get(preview) is some(site)
      and site.addresses.any(address => lost.has(address)) {
    world.due.add_answer(preview, "down {world.open[preview].last_ready else panic("it's ready")}")
    world.sites.swap_remove(preview)
    if not world.underway.has(preview) and not world.line.has(preview) {
      if world.now - site.used_at >= idle_after { return world.due.add_answer(preview, "asleep") }
      survivors = site.addresses.filter(address => not lost.has(address))
    }
  }

  is_hit =
    world.underway.get(preview) is some(revision) and world.trees(preview, revision).has(dead_tree)
  if survivors is none and not is_hit { return }
  if world.open[preview].repairs == 2 { return previews.give_up(edit world, preview) }
  world.open[preview].repairs += 1
  if survivors is some(kept) {
    revision = world.open[preview].last_ready else panic("it was ready")
    world.due.add_answer(preview, "starting {revision}")
    starting.begin(edit world, preview, revision)
    world.health.survivors[preview] = kept
  } else {
    starting.promise_services(edit world, preview)
  }
}
