// Plays random stories against the scheduler, and checks the rules of NOTES.md from outside. The
// World knows only what was asked, announced and given to helpers, and uses none of the scheduler's
// state or code.
import json
import random
import ./announcements { Announcement }
import ./checks { Round, Verdict }
import ./host { InstanceId, PreviewId, Recipe }
import ./plans { Declared, Megabytes }
import ./samples { services }
import ./scheduler { Endpoint, Job, Scheduler, Settings }
import ./state

const idle_after = 10m
const check_interval = 20s

table Patience | time: Duration {
  zero         | 0s
  short        | 5m
  usual        | 15m
  long         | 1h
}

type State = starting | up | broken | stopping
type CheckState = wanted | cut_short

// `tree` spells out a service and all that it calls, as in "acme/web:1:100(acme/db:2:200())".
data Process {
  tree: Text,
  memory_mb: Int,
  callees: List<Text>,
  state: State,
  turn: Int,                   // That of the preview which was first given its memory.
  retry_at: Duration? = none,  // Set once a stop has failed.
  is_lost: Bool = false,
  check_at: Duration = 0s,
  is_failing_checks: Bool = false,
}

data Site { addresses: List<Text>, used_at: Duration }
type Sites = Map<PreviewId, Site>

// The memory of some services, by their trees, so that a shared one is listed once.
type Trees = Map<Text, Int>

// Memory that a starting preview was given for a service that hasn't begun.
data Promise { tree: Text, memory_mb: Int, turn: Int }

// The revision that a preview would start, and the one that it would go back to.
data Revisions { wanted: Text, last_ready: Text? = none, repairs: Int = 0 }

// An announcement that an event calls for by itself, such as "failed r3".
data Answer { preview: PreviewId, text: Text }

// When a preview joined the line, who was overdue then and still waits, and who has passed it.
data Wait {
  since: Duration,
  kind: WaitKind,
  found_overdue: List<PreviewId> = [],
  passers: Set<PreviewId> = Set(),
}

type WaitKind = returned | urgent | ordinary

type World {
  limit_mb: Megabytes,
  patience: Duration,
  max_helpers: Int,
  is_checked: Bool,
  has_urgent_pushes: Bool,
  now: Duration = 0s,
  processes: Map<Text, Process> = Map(),  // By address, which is the instance's number.
  used_ids: Set<InstanceId> = Set(),
  sites: Sites = Map(),                       // What has been announced as ready, and still is.
  pushed: Map<Text, List<Declared>> = Map(),  // By revision.
  open: Map<PreviewId, Revisions> = Map(),
  line: List<PreviewId> = [],  // The previews that were asked for, and have no memory yet.
  waits: Map<PreviewId, Wait> = Map(),
  told_to_wait: Set<PreviewId> = Set(),
  underway: Map<PreviewId, Text> = Map(),  // The revisions announced as starting, oldest first.
  sleepers: Sites = Map(),  // Those that were just put to sleep, until it's known what for.
  due: List<Answer> = [],
  reports: List<Text> = [],  // What's still to be announced of services, such as "died 3".
  checks: Map<Text, CheckState> = Map(),  // Those that are running, by address.
  survivors: Map<PreviewId, List<Text>> = Map(),  // The addresses that each repair has to keep.
  turn_count: Int = 0,  // How many times a preview has been given memory.
  turns: Map<PreviewId, Int> = Map(),  // Which of those times was each preview's last.
  unbegun: Map<Text, Int> = Map(),  // The turns of the services that haven't begun, by their trees.
}

fn World.settings(self) -> Settings {
  Settings {
    limit_mb: @limit_mb,
    idle_after,
    patience: @patience,
    max_helpers: @max_helpers,
    check_interval: if @is_checked { check_interval } else { none },
  }
}

fn tree_of(client: Str, name: Str, all: [Declared]) -> Text {
  service = all.first_where(each => each.name == name) else panic("undeclared")
  callees = service.calls.map(callee => tree_of(client, callee, all)).sorted()
  "{client}/{name}:{service.version}:{service.memory_mb}({callees.join(" ")})"
}

fn total_mb(parts: [Trees]) -> Int {
  Map.of_pairs(parts.flat_map(part => part.map((tree, memory_mb) => (tree, memory_mb))))
    .values()
    .sum()
}

fn World.trees(self, preview: PreviewId, revision: Str) -> Trees {
  all = @pushed[revision]
  Map.of(all, service => (tree_of(preview.client, service.name, all), Int(service.memory_mb)))
}

// Adds these processes and all that they call. One that's lost, or failed to stop, is shared with
// nobody.
fn World.add_processes(self, edit trees: Trees, addresses: [Text]) {
  for address in addresses {
    process = @processes[address]
    is_shared = process.retry_at is none and not process.is_lost
    trees[if is_shared { process.tree } else { address }] = process.memory_mb
    @add_processes(edit trees, process.callees)
  }
}

fn World.add_revision(self, edit trees: Trees, preview: PreviewId, revision: Str) {
  for tree, memory_mb in @trees(preview, revision) { trees[tree] = memory_mb }
}

// What failed stops hold.
fn World.stuck(self) -> Trees {
  var trees: Trees = Map()
  @add_processes(edit trees, @processes.keys().filter(at => @processes[at].retry_at is not none))
  trees
}

// The memory that it takes to keep these sites, the previews that are starting, whatever failed to
// stop, and some more services.
fn World.promised_mb(self, kept: [Site], more: Trees = Map()) -> Int {
  var trees = @stuck()
  for site in kept { @add_processes(edit trees, site.addresses) }
  for preview, revision in @underway { @add_revision(edit trees, preview, revision) }
  total_mb([trees, more])
}

fn World.is_overpromised(self) -> Bool { @promised_mb(@sites.values()) > @limit_mb }

fn World.may_sleep(self, preview: PreviewId, site: Site) -> Bool {
  @now - site.used_at >= idle_after and not @underway.has(preview)
}

fn World.sites_in_use(self) -> List<Site> {
  @sites.filter_map((id, site) => if @may_sleep(id, site) { none } else { site })
}

// A revision counts with the site that it replaces, unless the two could never fit together.
fn World.needs(self, preview: PreviewId) -> Trees {
  alone = @trees(preview, @open[preview].wanted)
  var both = copy alone
  if @sites.get(preview) is some(site) { @add_processes(edit both, site.addresses) }
  if both.values().sum() <= @limit_mb { both } else { alone }
}

// Whether a preview in the line needs no more memory than there is, with every idle one asleep.
fn World.has_room_for(self, preview: PreviewId) -> Bool {
  @promised_mb(@sites_in_use(), @needs(preview)) <= @limit_mb
}

fn World.shares_everything(self, preview: PreviewId) -> Bool {
  var awake: Trees = Map()
  for _, site in @sites { @add_processes(edit awake, site.addresses) }
  for other, revision in @underway { @add_revision(edit awake, other, revision) }
  @trees(preview, @open[preview].wanted).all((tree, _) => awake.has(tree))
}

fn World.ahead_of(self, preview: PreviewId) -> List<PreviewId> {
  copy @line[..@line.find(preview) else panic("it isn't in the line")]
}

fn World.is_overdue(self, preview: PreviewId) -> Bool { @now - @waits[preview].since >= @patience }

// Those that the preview is a newcomer to.
fn World.elders_of(self, preview: PreviewId) -> List<PreviewId> {
  if @waits[preview].kind is :urgent { copy @waits[preview].found_overdue } else { [] }
}

fn World.passed_by(self, preview: PreviewId) -> List<PreviewId> {
  @ahead_of(preview) + @elders_of(preview)
}

fn World.is_held_back(self, preview: PreviewId) -> Bool {
  deserving = @line.filter(it => @is_overdue(it) and total_mb([@needs(it), @stuck()]) <= @limit_mb)
  protected = deserving.first_where(it => not @elders_of(it).any(elder => deserving.has(elder)))
    else return false
  if not @passed_by(preview).has(protected) { return false }

  var together: List<Trees> = [@needs(protected), @needs(preview), @stuck()]
  for passer in @waits[protected].passers {
    if @underway.has(passer) {
      together.push(@needs(passer))
    } else if @sites.get(passer) is some(site) and @now - site.used_at < idle_after {
      var trees: Trees = Map()
      @add_processes(edit trees, site.addresses)
      together.push(trees)
    }
  }

  total_mb(together) > @limit_mb and not @shares_everything(preview)
}

fn World.may_start(self, preview: PreviewId) -> Bool {
  @has_room_for(preview) and not @is_held_back(preview)
}

// Whether this service is running or on its way, so that a preview can share it.
fn World.is_begun(self, tree: Str) -> Bool {
  @processes.any(
    (_, process) => process.tree == tree
      and process.state is :starting | :up
      and not process.is_lost
  )
}

fn World.begin_start(edit self, preview: PreviewId, revision: Str) {
  @turn_count += 1
  @turns[preview] = @turn_count
  @underway[preview] = revision
  @promise_services(preview)
}

fn World.promise_services(edit self, preview: PreviewId) {
  for tree, _ in @trees(preview, @underway[preview]) {
    if not @is_begun(tree) and not @unbegun.has(tree) { @unbegun[tree] = @turns[preview] }
  }
}

// What calls a new copy of a service that died or failed is a new service, with a turn of its own.
fn World.forget_turns_of_callers(edit self, callee: Str) {
  @unbegun.retain((tree, _) => not tree.contains(callee))
}

// A service that hasn't begun has the earliest turn of any preview that was given its memory.
fn World.promises(self) -> List<Promise> {
  @underway.keys().flat_map(preview => {
    @trees(preview, @underway[preview]).filter_map((tree, memory_mb) => {
      Promise { tree, memory_mb, turn: min(try @unbegun.get(tree), @turns[preview]) }
    })
  })
}

// The memory that the starts up to this turn take, once all that was there before has stopped if it
// can. It can't while it's in use or stuck, or while a later service calls it.
fn World.memory_at(self, turn: Int) -> Int {
  var staying = Set<Text>()
  for address in reverse @processes.keys().sorted_by(it => number_of(it)) {
    process = @processes[address]
    is_wanted =
      process.state is :starting | :up and not process.is_lost and @is_awaited(process.tree)
    if is_wanted or @is_in_use(address) or process.retry_at is not none or process.turn > turn {
      staying.add(address)
    }

    if staying.has(address) { staying.extend(process.callees) }
  }

  promised = Map.of(@promises().filter(it => it.turn <= turn), it => (it.tree, it.memory_mb))
  staying.keys().sum(address => @processes[address].memory_mb) + promised.values().sum()
}

// Whether the memory is free, and no earlier preview will need it.
fn World.can_spare_memory(self, tree: Str) -> Bool {
  promises = @promises()
  own = promises.filter(it => it.tree == tree).min_by(it => it.turn) else panic("it's unwanted")
  @processes.values().sum(process => process.memory_mb) + own.memory_mb <= @limit_mb
    and promises.all(it => it.turn >= own.turn or @memory_at(it.turn) + own.memory_mb <= @limit_mb)
}

// The services of starting previews that haven't begun, though all that they call is healthy.
fn World.waiting_for_memory(self) -> List<Text> {
  @underway.keys().flat_map(preview => {
    all = @pushed[@underway[preview]]
    all
      .filter(service => service.calls.all(name => @is_up(tree_of(preview.client, name, all))))
      .map(service => tree_of(preview.client, service.name, all))
      .filter(tree => not @is_begun(tree))
  })
}

fn World.is_up(self, tree: Str) -> Bool {
  @processes.any((address, process) => process.tree == tree and @is_healthy(address))
}

// Whether the preview's starting revision is all up, and leaves out a service that it's serving.
fn World.can_free_memory(self, preview: PreviewId) -> Bool {
  site = @sites.get(preview) else return false
  trees = @trees(preview, @underway[preview])
  trees.all((tree, _) => @is_up(tree))
    and site.addresses.any(address => not trees.has(@processes[address].tree))
}

fn World.replace_at_once(edit self, preview: PreviewId, revision: Str) {
  trees = @trees(preview, revision)
  addresses = @processes.keys().filter(it => @is_healthy(it) and trees.has(@processes[it].tree))
  _ = @end_start(preview)
  @serve(preview, revision, addresses)
  @due.push(Answer { preview, text: "ready {revision} {addresses.sorted()}" })
}

fn World.serve(edit self, preview: PreviewId, revision: Str, addresses: [Text]) {
  @sites[preview] = Site { addresses, used_at: @now }
  @open[preview].last_ready = revision
}

// Returns the revision that the preview was starting, if any.
fn World.end_start(edit self, preview: PreviewId) -> Text? {
  revision = copy (try @underway.get(preview))
  @underway.retain((other, _) => other != preview)
  @survivors.swap_remove(preview)
  revision
}

// Checks that the sleepers made enough room, and that none of them could have stayed, even if
// every site with less right to its memory had gone instead.
fn World.account_for_sleepers(edit self) {
  for preview, site in @sleepers {
    expect not @is_overpromised()
    kept = @sites.filter_map((id, other) => {
      is_ahead = (@line.has(id), other.used_at) >= (@line.has(preview), site.used_at)
      if is_ahead or not @may_sleep(id, other) { other } else { none }
    })

    expect @promised_mb(kept + [site]) > @limit_mb
  }

  @sleepers.clear()
}

fn id_of(client: Str, name: Str) -> PreviewId { PreviewId { client, name } }

fn World.hear(edit self, announcement: Announcement) {
  match announcement {
    :waiting(it) => @hear_waiting(id_of(it.client, it.preview), it.revision)
    :starting(it) => @hear_starting(id_of(it.client, it.preview), it.revision)
    :ready(it) => @hear_ready(id_of(it.client, it.preview), it.revision, it.addresses)
    :asleep(it) => @hear_asleep(id_of(it.client, it.preview))
    :failed(it) => @hear_answer(id_of(it.client, it.preview), "failed {it.revision}")
    :unknown(it) => @hear_answer(id_of(it.client, it.preview), "unknown")
    :closed(it) => @hear_answer(id_of(it.client, it.preview), "closed")
    :stop_failed(it) => expect @reports.remove(0) == "stop_failed {it.instance}"
    :check_failed(it) => expect @reports.remove(0) == "check_failed {it.instance}"
    :died(it) => expect @reports.remove(0) == "died {it.instance}"
    :down(it) => @hear_answer(id_of(it.client, it.preview), "down {it.revision}")
    :rejected(_) => panic("the scheduler reads no lines")
  }
}

fn World.is_due_an_answer(self, preview: PreviewId) -> Bool {
  @due.any(answer => answer.preview == preview)
}

// A preview's answers come in the order of their events.
fn World.hear_answer(edit self, preview: PreviewId, text: Str) {
  at = @due.find_where(answer => answer.preview == preview) else panic("nobody asked for that")
  expect @due.remove(at).text == text
}

// A starting preview loses its memory only if no sleep would make enough, and only after every
// later one has.
fn World.take_back_memory(edit self, preview: PreviewId) {
  expect @promised_mb(@sites_in_use()) > @limit_mb
  expect @underway.all((other, _) => @turns[other] <= @turns[preview])
  _ = @end_start(preview)
  @return_to_line(preview)
}

fn World.hear_waiting(edit self, preview: PreviewId, revision: Str) {
  if @underway.has(preview) { @take_back_memory(preview) }
  expect @line.has(preview) and @open[preview].wanted == revision
  expect not @is_due_an_answer(preview) and @told_to_wait.add(preview)
}

fn World.hear_starting(edit self, preview: PreviewId, revision: Str) {
  if @is_due_an_answer(preview) { return @hear_answer(preview, "starting {revision}") }
  expect @line.has(preview) and @open[preview].wanted == revision

  // No memory is given out while some is held only for a revision that could be replaced already.
  expect not @underway.any((other, _) => @can_free_memory(other))

  // It passes only those that couldn't start, before anyone was put to sleep for it.
  var earlier = copy self
  for id, site in @sleepers { earlier.sites[id] = site }
  expect @line.first_where(other => earlier.may_start(other)) == preview
  for other in @passed_by(preview) { @waits[other].passers.add(preview) }

  // It takes nobody's memory, and replaces its site with no gap if the two can fit together.
  @begin_start(preview, revision)
  expect not @is_overpromised()
  if @sleepers.get(preview) is some(site) {
    var both = @trees(preview, revision)
    @add_processes(edit both, site.addresses)
    expect both.values().sum() > @limit_mb
  }

  @account_for_sleepers()
  @leave_line(preview)
}

fn World.hear_ready(edit self, preview: PreviewId, revision: Str, addresses: Map<Text, Text>) {
  if @is_due_an_answer(preview) {
    return @hear_answer(preview, "ready {revision} {addresses.values().sorted()}")
  }

  if @survivors.get(preview) is some(kept) { expect kept.all(it => addresses.values().has(it)) }
  expect @end_start(preview) == revision
  declared = @pushed[revision]
  expect addresses.size == declared.size
  for name, address in addresses {
    expect @is_healthy(address)
    expect @processes[address].tree == tree_of(preview.client, name, declared)
    expect @processes[address].callees.all(callee => addresses.values().has(callee))
  }

  @serve(preview, revision, addresses.values())
}

fn World.hear_asleep(edit self, preview: PreviewId) {
  if @is_due_an_answer(preview) { return @hear_answer(preview, "asleep") }

  // This is only so if memory that was counted on has got stuck.
  is_making_up = @is_overpromised()
  site = @sites.swap_remove(preview) else panic("it wasn't awake")
  expect @may_sleep(preview, site)
  @sleepers[preview] = site
  if is_making_up and not @is_overpromised() { @account_for_sleepers() }
}

fn World.join_line(edit self, preview: PreviewId) {
  if @line.has(preview) { return }
  found_overdue = @line.filter(other => @is_overdue(other))
  @line.push(preview)
  @waits[preview] = Wait { since: @now, kind: :ordinary, found_overdue }
}

fn World.move_up(edit self, preview: PreviewId) {
  if @waits[preview].kind is not :ordinary { return }
  @line.retain(other => other != preview)
  @line.insert(@waits.count((_, wait) => wait.kind is :returned | :urgent), preview)
  @waits[preview].kind = :urgent
}

fn World.return_to_line(edit self, preview: PreviewId) {
  @line.insert(0, preview)
  @waits[preview] = Wait { since: @now, kind: :returned }
}

fn World.leave_line(edit self, preview: PreviewId) {
  @waits.swap_remove(preview)
  for _, edit wait in @waits { wait.found_overdue.retain(other => other != preview) }
  @line.retain(other => other != preview)
  @told_to_wait.swap_remove(preview)
}

fn World.start(edit self, id: InstanceId, recipe: Recipe, endpoints: [Endpoint]) {
  callees = endpoints.map(callee => callee.address)
  expect @used_ids.add(id) and callees.all(callee => @is_healthy(callee))
  below = callees.map(callee => @processes[callee].tree).sorted().join(" ")
  tree = "{recipe.client}/{recipe.name}:{recipe.version}:{recipe.memory_mb}({below})"

  // What could be shared isn't started again.
  expect not @is_begun(tree) and @is_awaited(tree)
  expect @can_spare_memory(tree)
  turn = @unbegun.swap_remove(tree) else panic("it was given no memory")
  @processes["{id}"] = Process {
    tree,
    memory_mb: recipe.memory_mb,
    callees,
    state: :starting,
    turn,
  }

  expect @processes.values().sum(process => process.memory_mb) <= @limit_mb
}

// Whether a preview that's starting has this service.
fn World.is_awaited(self, tree: Str) -> Bool {
  @underway.any((preview, revision) => @trees(preview, revision).has(tree))
}

fn World.is_healthy(self, address: Str) -> Bool {
  @processes.get(address) is some(process) and process.state is :up and not process.is_lost
}

// Whether it's a healthy service of a serving or starting preview.
fn World.is_in_use(self, address: Str) -> Bool {
  @sites.any((_, site) => site.addresses.has(address))
    or (@is_healthy(address) and @is_awaited(@processes[address].tree))
}

fn World.may_stop(self, address: Str) -> Bool {
  process = @processes[address]
  process.state is :broken | :up
    and not @is_in_use(address)
    and not @processes.any((_, other) => other.callees.has(address))
    and @now >= (process.retry_at else 0s)
}

fn World.busy(self) -> List<Text> {
  @processes.keys().filter(address => @processes[address].state is :starting | :stopping)
}

fn World.advance(edit self, edit worker: Scheduler) {
  actions = worker.advance(@now)
  for announcement in actions.announcements { @hear(announcement) }
  expect @due.is_empty() and @reports.is_empty() and @told_to_wait == Set.of(@line)
  expect @sleepers.is_empty() and not @line.any(preview => @may_start(preview))

  // Every starting preview can finish, even if no failed stop ever succeeds.
  expect not @is_overpromised()

  awaited = Set.of(@promises().map(it => it.tree))
  @unbegun.retain((tree, _) => awaited.has(tree))
  for job in actions.jobs {
    match job {
      :start(id, recipe, callees) => @start(id, recipe, callees)
      :stop(id) => {
        expect @may_stop("{id}")
        @processes["{id}"].state = :stopping
      }
    }
  }

  expect @busy().size <= @max_helpers
  expect @busy().size == @max_helpers or not @processes.any((address, _) => @may_stop(address))
  expect @busy().size == @max_helpers
    or not @waiting_for_memory().any(tree => @can_spare_memory(tree))

  @run_checks(actions.checks)

  // The worker may now wait until the deadline, so nothing can be left for an earlier call.
  deadline = worker.next_deadline(@now) else (@now + 24h)
  var later = copy worker
  for time in [@now, deadline - 1ms] {
    again = later.advance(time)
    expect again.announcements.is_empty() and again.jobs.is_empty() and again.checks == Round {}
  }
}

fn World.run_checks(edit self, round: Round) {
  if not @is_checked {
    expect round == Round {}
    return
  }

  unwanted = @checks.keys().filter(it => @checks[it] is :wanted and not @is_in_use(it))
  expect round.unwanted.map(id => "{id}").sorted() == unwanted.sorted()
  for address in unwanted { @checks[address] = :cut_short }

  due = @processes.keys()
    .filter(it => @now >= @processes[it].check_at and not @checks.has(it) and @is_in_use(it))
    .sorted_by(it => (@processes[it].check_at, number_of(it)))
  expect round.due.map(id => "{id}") == due.first_items(@max_helpers - @checks.size)
  for id in round.due { @checks["{id}"] = :wanted }
}

fn number_of(address: Str) -> InstanceId { address.to_int() else panic("an address is a number") }

fn World.end_check(edit self, edit worker: Scheduler, address: Str, verdict: Verdict) {
  worker.check_ended(number_of(address), verdict, @now)
  has_result = @checks.swap_remove(address) == :wanted and @is_in_use(address)
  edit process = @processes.get(address) else return
  process.check_at = @now + check_interval
  if not has_result { return }
  match verdict {
    :alive => process.is_failing_checks = false
    :failed(_) => if not replace(edit process.is_failing_checks, true) {
      @reports.push("check_failed {address}")
    }
    :dead => @die(address)
  }
}

fn World.depends_on(self, address: Str, dead: Str) -> Bool {
  address == dead or @processes[address].callees.any(callee => @depends_on(callee, dead))
}

fn World.die(edit self, dead: Str) {
  @reports.push("died {dead}")
  lost = @processes.keys().filter(address => @depends_on(address, dead))
  for address in lost { @processes[address].is_lost = true }
  for _, edit kept in @survivors { kept.retain(address => not lost.has(address)) }
  dead_tree = copy @processes[dead].tree
  @forget_turns_of_callers(dead_tree)

  for preview in @open.keys().sorted_by(it => it.name) { @suffer(preview, lost, dead_tree) }
}

fn World.suffer(edit self, preview: PreviewId, lost: [Text], dead_tree: Text) {
  var survivors: List<Text>? = none
  if copy @sites.get(preview) is some(site) and site.addresses.any(address => lost.has(address)) {
    @due.push(Answer { preview, text: "down {@open[preview].last_ready else panic("it's ready")}" })
    @sites.swap_remove(preview)
    if not @underway.has(preview) and not @line.has(preview) {
      if @now - site.used_at >= idle_after { return @due.push(Answer { preview, text: "asleep" }) }
      survivors = site.addresses.filter(address => not lost.has(address))
    }
  }

  is_hit = @underway.get(preview) is some(revision) and @trees(preview, revision).has(dead_tree)
  if survivors is none and not is_hit { return }
  if @open[preview].repairs == 2 { return @give_up(preview) }
  @open[preview].repairs += 1
  if survivors is some(kept) {
    revision = @open[preview].last_ready else panic("it was ready")
    @due.push(Answer { preview, text: "starting {revision}" })
    @begin_start(preview, revision)
    @survivors[preview] = kept
  } else {
    @promise_services(preview)
  }
}

fn World.push(
  edit self,
  edit worker: Scheduler,
  preview: PreviewId,
  declared: [Declared],
  is_urgent: Bool = false,
) {
  revision = "r{@pushed.size}"
  if declared.sum(service => Int(service.memory_mb)) > @limit_mb {
    return @push_refused(edit worker, preview, declared, is_urgent)
  }

  @pushed[revision] = copy declared
  @open.get_or_insert(preview, Revisions { wanted: revision }).wanted = revision
  @open[preview].repairs = 0
  @told_to_wait.swap_remove(preview)
  if @end_start(preview) is none {
    @join_line(preview)
    if is_urgent { @move_up(preview) }
  } else if @promised_mb(@sites.values(), @trees(preview, revision)) <= @limit_mb {
    // It keeps the memory that it was given, whatever arrives with it.
    @begin_start(preview, revision)
    @due.push(Answer { preview, text: "starting {revision}" })
    if @can_free_memory(preview) { @replace_at_once(preview, revision) }
  } else {
    @return_to_line(preview)
  }

  worker.push(preview, revision, declared, @now, is_urgent)
}

// It's answered at once, and changes nothing.
fn World.push_refused(
  edit self,
  edit worker: Scheduler,
  preview: PreviewId,
  declared: [Declared],
  is_urgent: Bool,
) {
  @due.push(Answer { preview, text: "failed refused" })
  worker.push(preview, "refused", declared, @now, is_urgent)
}

fn World.visit(edit self, edit worker: Scheduler, preview: PreviewId) {
  if edit @sites.get(preview) is some(site) {
    site.used_at = @now
  } else if not @open.has(preview) {
    @due.push(Answer { preview, text: "unknown" })
  } else if @trees(preview, @open[preview].wanted).values().sum() > @limit_mb {
    @give_up(preview)  // A restart has lowered the limit.
  } else if not @underway.has(preview) and not @line.has(preview) {
    @open[preview].repairs = 0
    @join_line(preview)
  }

  worker.visit(preview, @now)
}

fn World.close(edit self, edit worker: Scheduler, preview: PreviewId) {
  @open.swap_remove(preview)
  @sites.swap_remove(preview)
  _ = @end_start(preview)
  @leave_line(preview)
  for _, edit wait in @waits { wait.passers.swap_remove(preview) }
  @due.push(Answer { preview, text: "closed" })
  worker.close(preview)
}

fn World.give_up(edit self, preview: PreviewId) {
  @due.push(Answer { preview, text: "failed {@open[preview].wanted}" })
  _ = @end_start(preview)
  edit revisions = @open[preview]
  if revisions.last_ready is some(revision) { revisions.wanted = revision }
}

fn World.end_helper(edit self, edit worker: Scheduler, address: Str, succeeds_now: Bool) {
  id = number_of(address)
  was_starting = @processes[address].state is :starting
  if was_starting and succeeds_now {
    @processes[address].state = :up
    @processes[address].check_at = @now + check_interval
    worker.start_succeeded(id, address, @now)
  } else if was_starting {
    @processes[address].state = :broken
    Process { tree, is_lost, .. } = copy @processes[address]
    if not is_lost { @forget_turns_of_callers(tree) }
    for preview, revision in copy @underway {
      if not is_lost and @trees(preview, revision).has(tree) { @give_up(preview) }
    }

    worker.start_failed(id, "no")
  } else if succeeds_now {
    @processes.swap_remove(address)
    worker.stop_succeeded(id)
  } else {
    @processes[address].state = :broken
    @processes[address].retry_at = @now + 30s
    @reports.push("stop_failed {address}")
    worker.stop_failed(id, "no", @now)
  }
}

// Every preview that's serving, starting or waiting is announced as asleep, once.
fn World.shut_down(edit self, edit worker: Scheduler) {
  var awake = Set.of(@sites.keys() + @underway.keys() + @line)
  for announcement in worker.shut_down() {
    if announcement is :asleep(it) and not @is_due_an_answer(id_of(it.client, it.preview)) {
      preview = id_of(it.client, it.preview)
      expect awake.has(preview)
      awake.swap_remove(preview)
    } else {
      @hear(announcement)
    }
  }

  expect awake.is_empty() and @due.is_empty() and @reports.is_empty()
}

// Begins another run, which has only the saved state to go by.
fn World.restart(edit self, edit worker: Scheduler, is_crash: Bool, limit_mb: Megabytes) {
  // A crash loses the events since the last save, and the worker saves after each `advance`.
  if is_crash { @advance(edit worker) } else { @shut_down(edit worker) }
  saved = json.decode<state.State>(json.encode(worker.state()))

  // That's enough to stop everything in order, and to announce every preview as asleep.
  calls = Map.of(saved.leftovers, it => ("{it.id}", it.calls.map(callee => "{callee}")))
  expect calls == Map.of_pairs(@processes.map((address, process) => (address, process.callees)))
  expect Set.of(saved.previews.map(it => it.id)) == Set.of(@open.keys())

  self = World {
    limit_mb,
    patience: @patience,
    max_helpers: @max_helpers,
    is_checked: @is_checked,
    has_urgent_pushes: @has_urgent_pushes,
    pushed: @pushed,
    open: @open,
    used_ids: @used_ids,
  }

  worker = Scheduler(@settings(), saved)
}

// Lets every helper succeed and time pass, until the scheduler has nothing more to do by then.
fn World.run_out(edit self, edit worker: Scheduler, until: Duration = forever) {
  loop {
    @advance(edit worker)
    if @busy().first() is some(address) {
      @end_helper(edit worker, address, true)
    } else {
      @now = min(worker.next_deadline(@now) else return, until)
      if @now == until { return }
    }
  }
}

// Lets five minutes pass, in which every helper succeeds at once, except for the stops of these
// processes. Those time out at the end.
fn World.wait_for_hung_stops(edit self, edit worker: Scheduler, hung: [Text]) {
  loop {
    @advance(edit worker)
    quick =
      @busy().filter(address => not hung.has(address) or @processes[address].state is :starting)
    @end_helper(edit worker, quick.first() else break, true)
  }

  @now += 5m
  for address in @busy() { @end_helper(edit worker, address, false) }
}

// Up to 500 MB of services, with few enough versions that previews often have some in common.
fn random_services(edit rng: random.Rng) -> List<Declared> {
  db = "db:{rng.below(5) / 4}:200"
  api = "api:{rng.below(2)}"
  web = "web:{rng.below(3)}"
  services(match rng.below(5) {
    0 => web
    1 => "{web}>db {db}"
    2 => "{web}>api {api}>db {db}"
    3 => "{web}>api,db {api}>db {db}"
    else => "{db} cache:1 {api}>cache,db {web}>api"
  })
}

fn World.refused_services(self, edit rng: random.Rng) -> List<Declared> {
  services(match rng.below(5) {
    0 => ""
    1 => "web:1 web:2"
    2 => "web:1>db"
    3 => "web:1>api api:1>web"
    else => "web:1:1 db:1:{@limit_mb}"
  })
}

fn World.act(edit self, edit worker: Scheduler, edit rng: random.Rng) {
  if rng.choice(@checks.keys()) is some(address) and rng.below(4) == 0 {
    verdict: Verdict = match rng.below(4) {
      0 => :alive
      1 => :failed("no")
      else => :dead
    }

    return @end_check(edit worker, address, verdict)
  }

  client = if rng.below(4) == 0 { "zeta" } else { "acme" }
  preview = PreviewId { client, name: "pr-{rng.below(3)}" }
  is_urgent = @has_urgent_pushes and rng.below(2) == 0
  match rng.below(22) {
    0..=2 => @push(edit worker, preview, random_services(edit rng), is_urgent)
    3 => @push_refused(edit worker, preview, @refused_services(edit rng), is_urgent)
    4..=5 => @visit(edit worker, preview)
    6 => @close(edit worker, preview)
    7..=8 => @now += 5m * rng.below(3)
    9 => @now += 15s
    else => if rng.choice(@busy()) is some(address) {
      @end_helper(edit worker, address, rng.below(8) > 0)
    }
  }
}

// Everyone gets an answer, and all that's left running is what the ready previews use.
fn World.expect_good_end(edit self, edit worker: Scheduler) {
  @run_out(edit worker)
  expect @line.is_empty() and @underway.is_empty()
  in_use = @sites.values().flat_map(site => site.addresses)
  expect Set.of(@processes.keys()) == Set.of(in_use)

  for preview in @open.keys() { @close(edit worker, preview) }
  @run_out(edit worker)
  expect @processes.is_empty()
}

// The worker hands over all that has arrived before it calls `advance`. This is how many events and
// helper results that is, on average.
type BatchSize = Int where 1 <= it <= 6

test "the rules hold in any story" (
  seed: u64,
  extra_hundreds: u8,
  batch_size: BatchSize,
  patience: Patience,
  is_checked: Bool,
  has_urgent_pushes: Bool,
) {
  limit_mb: Megabytes = 500 + 100 * (Int(extra_hundreds) % 10)
  var world = World {
    limit_mb,
    patience: patience.time,
    max_helpers: 3,
    is_checked,
    has_urgent_pushes,
  }

  var worker = Scheduler(world.settings()), rng = random.new(seed)
  for _ in 0..500 {
    world.act(edit worker, edit rng)
    if rng.below(100) == 0 {
      world.restart(edit worker, is_crash: rng.below(2) == 0, limit_mb: 300 + 100 * rng.below(12))
    }

    if rng.below(batch_size) == 0 { world.advance(edit worker) }
  }

  world.expect_good_end(edit worker)
}

type HelperCount = Int where 1 <= it <= 3

test "stops that hang forever hold up only what needs their memory" (
  seed: u64,
  extra_hundreds: u8,
  max_helpers: HelperCount,
  patience: Patience,
  is_checked: Bool,
  has_urgent_pushes: Bool,
) {
  limit_mb: Megabytes = 500 + 100 * (Int(extra_hundreds) % 30)
  var world = World {
    limit_mb,
    patience: patience.time,
    max_helpers,
    is_checked,
    has_urgent_pushes,
  }

  var worker = Scheduler(world.settings()), rng = random.new(seed)
  for _ in 0..100 {
    world.act(edit worker, edit rng)
    world.advance(edit worker)
  }

  // Most of what's running will never stop, and then every preview is pushed again.
  hung = world.processes.keys().filter(_ => rng.below(4) > 0)
  for preview in world.open.keys() { world.push(edit worker, preview, random_services(edit rng)) }

  // A stop that has just failed can't be tried again in the first five minutes, which pass at once.
  if world.processes.any((at, it) => not hung.has(at) and (it.retry_at else 0s) > world.now) {
    world.wait_for_hung_stops(edit worker, hung)
  }

  // That's long enough for each stop to have its turn, and for each preview to go idle.
  for _ in 0..hung.size + 3 * world.open.size + 1 { world.wait_for_hung_stops(edit worker, hung) }
  expect world.underway.is_empty()
  expect world.processes.all((address, _) => hung.has(address) or not world.may_stop(address))
}

test "if nobody visits, no stream of new previews keeps an earlier one waiting" (
  seed: u64,
  extra_hundreds: u8,
  patience: Patience,
  is_checked: Bool,
  has_urgent_pushes: Bool,
) {
  limit_mb: Megabytes = 500 + 100 * (Int(extra_hundreds) % 10)
  var world = World {
    limit_mb,
    patience: patience.time,
    max_helpers: 3,
    is_checked,
    has_urgent_pushes,
  }

  var worker = Scheduler(world.settings()), rng = random.new(seed)
  for _ in 0..60 {
    world.act(edit worker, edit rng)
    world.advance(edit worker)
  }

  world.push(edit worker, id_of("zeta", "large"), services("web:large:{limit_mb - rng.below(300)}"))

  // Once patience has run out and any failed stop has been retried, each of them waits only for the
  // one before it to go idle.
  earlier = copy world.line
  all_overdue_at = world.now + patience.time
  var time_limit = world.now + max(patience.time, 30s) + idle_after * earlier.size
  while world.now <= time_limit and world.line.any(preview => earlier.has(preview)) {
    name = "new-{world.pushed.size}"
    declared = services("web:{name}:{1 + rng.below(300)}")
    is_urgent = has_urgent_pushes and rng.below(4) > 0
    world.push(edit worker, id_of("acme", name), declared, is_urgent)

    // An urgent one that comes in time is one more to wait for.
    if is_urgent and world.now < all_overdue_at { time_limit += idle_after }
    next_push = world.now + 1m * (1 + rng.below(9))
    world.run_out(edit worker, until: next_push)
    world.now = next_push
  }

  expect not world.line.any(preview => earlier.has(preview))
}

// Plays a short story, and then pushes a large preview, for which others may have to stop.
fn World.begin_large_preview(edit self, edit worker: Scheduler, edit rng: random.Rng) {
  for _ in 0..60 {
    @act(edit worker, edit rng)
    @advance(edit worker)
  }

  @now += idle_after
  large = services("db:large:50 web:large:{@limit_mb - 50 - rng.below(400)}>db")
  @push(edit worker, id_of("zeta", "large"), large)
  @advance(edit worker)
}

test "however many pushes follow, a starting preview waits only for what was there before it" (
  seed: u64,
  extra_hundreds: u8,
  has_urgent_pushes: Bool,
) {
  limit_mb: Megabytes = 500 + 100 * (Int(extra_hundreds) % 10)
  var world = World {
    limit_mb,
    patience: 1h,
    max_helpers: 99,
    is_checked: false,
    has_urgent_pushes,
  }

  var worker = Scheduler(world.settings()), rng = random.new(seed)
  world.begin_large_preview(edit worker, edit rng)
  earlier = world.underway.keys()
  later = List.filled_by(4, number => id_of("beta", "later-{number}"))
  for round in 0..100 {
    if round < 20 {
      declared = services("web:{round}:{1 + rng.below(300)}")
      world.push(edit worker, later[rng.below(4)], declared, has_urgent_pushes)
      world.now += 5m * rng.below(3)
      world.advance(edit worker)
    }

    // No stop of a later service ever ends.
    ending = world.busy().filter(address => {
      world.processes[address].state is :starting
        or not world.processes[address].tree.starts_with("beta/")
    })

    if rng.choice(ending) is some(address) { world.end_helper(edit worker, address, true) }
    world.advance(edit worker)
  }

  expect not earlier.any(preview => world.underway.has(preview))
}

test "pushes that share old services can't keep a starting preview from finishing either" (
  seed: u64,
  extra_hundreds: u8,
  max_helpers: HelperCount,
  has_urgent_pushes: Bool,
) {
  limit_mb: Megabytes = 500 + 100 * (Int(extra_hundreds) % 10)
  var world = World { limit_mb, patience: 1h, max_helpers, is_checked: false, has_urgent_pushes }
  var worker = Scheduler(world.settings()), rng = random.new(seed)
  world.begin_large_preview(edit worker, edit rng)
  earlier = world.underway.keys()
  var running = List<Text>()
  for _ in 0..100 {
    later = id_of("acme", "later-{rng.below(3)}")
    if rng.below(3) == 0 {
      world.close(edit worker, later)
    } else {
      world.push(edit worker, later, random_services(edit rng), has_urgent_pushes)
    }

    // The helpers end one at a time, in the order they began.
    world.advance(edit worker)
    for address in world.busy() { running.push_unique(address) }
    if not running.is_empty() { world.end_helper(edit worker, running.remove(0), true) }
  }

  expect not earlier.any(preview => world.underway.has(preview))
}

// Ordinary stories have so many pushes that a preview seldom runs out of repairs.
test "the rules hold while services keep dying" (
  seed: u64,
  extra_hundreds: u8,
  batch_size: BatchSize,
  has_urgent_pushes: Bool,
) {
  limit_mb: Megabytes = 500 + 100 * (Int(extra_hundreds) % 10)
  var world = World { limit_mb, patience: 0s, max_helpers: 3, is_checked: true, has_urgent_pushes }
  var worker = Scheduler(world.settings()), rng = random.new(seed)
  for _ in 0..400 {
    match rng.below(8) {
      0..=1 => world.act(edit worker, edit rng)
      2 => world.now += check_interval
      3 => if rng.choice(world.checks.keys()) is some(address) {
        world.end_check(edit worker, address, :dead)
      }
      else => if rng.choice(world.busy()) is some(address) {
        world.end_helper(edit worker, address, rng.below(16) > 0)
      }
    }

    if rng.below(batch_size) == 0 { world.advance(edit worker) }
  }

  world.expect_good_end(edit worker)
}

// Ordinary stories seldom have a stop fail while several previews are starting.
test "the rules hold while stops keep failing" (
  seed: u64,
  extra_hundreds: u8,
  batch_size: BatchSize,
  has_urgent_pushes: Bool,
) {
  limit_mb: Megabytes = 500 + 100 * (Int(extra_hundreds) % 10)
  var world = World { limit_mb, patience: 1h, max_helpers: 8, is_checked: false, has_urgent_pushes }
  var worker = Scheduler(world.settings()), rng = random.new(seed)
  for _ in 0..300 {
    preview = id_of("acme", "pr-{rng.below(6)}")
    match rng.below(8) {
      0..=1 => world.push(edit worker, preview, random_services(edit rng), has_urgent_pushes)
      2 => world.close(edit worker, preview)
      3 => world.now += 5m
      else => if rng.choice(world.busy()) is some(address) {
        is_start = world.processes[address].state is :starting
        world.end_helper(edit worker, address, is_start or rng.below(2) == 0)
      }
    }

    if rng.below(batch_size) == 0 { world.advance(edit worker) }
  }

  world.expect_good_end(edit worker)
}

// Ordinary stories seldom have a replacement that needs no start.
test "the rules hold while replacements keep dropping services" (
  seed: u64,
  extra_hundreds: u8,
  batch_size: BatchSize,
  patience: Patience,
  is_checked: Bool,
  has_urgent_pushes: Bool,
) {
  limit_mb: Megabytes = 500 + 100 * (Int(extra_hundreds) % 10)
  var world = World {
    limit_mb,
    patience: patience.time,
    max_helpers: 3,
    is_checked,
    has_urgent_pushes,
  }

  var worker = Scheduler(world.settings()), rng = random.new(seed)
  for _ in 0..300 {
    preview = id_of("acme", "pr-{rng.below(3)}")
    if rng.below(6) == 0 and world.open.get(preview)?.last_ready is some(revision) {
      callees = world.pushed[revision].filter(service => service.calls.is_empty())
      world.push(edit worker, preview, callees)
    } else {
      world.act(edit worker, edit rng)
    }

    if rng.below(batch_size) == 0 { world.advance(edit worker) }
  }

  world.expect_good_end(edit worker)
}
