// Plays random stories against the scheduler, and checks the rules of NOTES.md from outside. The
// World knows only what was asked, announced and given to helpers, and uses none of the scheduler's
// state or code.
import json
import random
import ./announcements { Announcement }
import ./checks { Round, Verdict }
import ./host { InstanceId, PreviewId, Recipe }
import ./plans { Declared, Megabytes }
import ./samples { services }
import ./scheduler { Actions, Endpoint, Scheduler, Settings }
import ./state

const idle_after = 10m
const check_interval = 20s

table Patience | time: Duration {
  zero         | 0s
  short        | 5m
  usual        | 15m
  long         | 1h
}

type State = starting | up | broken | stopping
type CheckState = wanted | cut_short

// `tree` spells out a service and all that it calls, as in "acme/web:1:100(acme/db:2:200())".
data Process {
  tree: Text,
  memory_mb: Int,
  callees: List<Text>,
  state: State,
  turn: Int,                   // That of the preview which was first given its memory.
  retry_at: Duration? = none,  // Set once a stop has failed.
  is_lost: Bool = false,
  check_at: Duration = 0s,
  is_failing_checks: Bool = false,
}

data Site { addresses: List<Text>, used_at: Duration }
type Sites = Map<PreviewId, Site>

// The memory of some services, by their trees, so that a shared one is listed once.
type Trees = Map<Text, Int>

// Memory that a starting preview was given for a service that hasn't begun.
data Promise { tree: Text, memory_mb: Int, turn: Int }

// The revision that a preview would start, and the one that it would go back to.
data Revisions { wanted: Text, last_ready: Text? = none, repairs: Int = 0 }

// An announcement that an event calls for by itself, such as "failed r3".
data Answer { preview: PreviewId, text: Text }

// When a preview joined the line, who was overdue then and still waits, and who has passed it.
data Wait {
  since: Duration,
  kind: WaitKind,
  found_overdue: List<PreviewId> = [],
  passers: Set<PreviewId> = Set(),
}

type WaitKind = returned | urgent | ordinary

type World {
  limit_mb: Megabytes,
  patience: Duration,
  max_helpers: Int,
  is_checked: Bool,
  now: Duration = 0s,
  processes: Map<Text, Process> = Map(),  // By address, which is the instance's number.
  used_ids: Set<InstanceId> = Set(),
  sites: Sites = Map(),                       // What has been announced as ready, and still is.
  pushed: Map<Text, List<Declared>> = Map(),  // By revision.
  open: Map<PreviewId, Revisions> = Map(),
  line: List<PreviewId> = [],  // The previews that were asked for, and have no memory yet.
  waits: Map<PreviewId, Wait> = Map(),
  told_to_wait: Set<PreviewId> = Set(),
  underway: Map<PreviewId, Text> = Map(),  // The revisions announced as starting, oldest first.
  sleepers: Sites = Map(),  // Those that were just put to sleep, until it's known what for.
  due: List<Answer> = [],
  reports: List<Text> = [],  // What's still to be announced of services, such as "died 3".
  checks: Map<Text, CheckState> = Map(),  // Those that are running, by address.
  survivors: Map<PreviewId, List<Text>> = Map(),  // The addresses that each repair has to keep.
  turn_count: Int = 0,  // How many times a preview has been given memory.
  turns: Map<PreviewId, Int> = Map(),  // Which of those times was each preview's last.
  unbegun: Map<Text, Int> = Map(),  // The turns of the services that haven't begun, by their trees.
}

fn tree_of(client: Str, name: Str, all: [Declared]) -> Text {
  service = all.first_where(each => each.name == name) else panic("undeclared")
  callees = service.calls.map(callee => tree_of(client, callee, all)).sorted()
  "{client}/{name}:{service.version}:{service.memory_mb}({callees.join(" ")})"
}

fn total_mb(parts: [Trees]) -> Int {
  Map.of_pairs(parts.flat_map(part => part.map((tree, memory_mb) => (tree, memory_mb))))
    .values()
    .sum()
}

fn World.trees(self, preview: PreviewId, revision: Str) -> Trees {
  all = @pushed[revision]
  Map.of(all, service => (tree_of(preview.client, service.name, all), Int(service.memory_mb)))
}

// Adds these processes and all that they call. One that's lost, or failed to stop, is shared with
// nobody.
fn World.add_processes(self, edit trees: Trees, addresses: [Text]) {
  for address in addresses {
    process = @processes[address]
    is_shared = process.retry_at is none and not process.is_lost
    trees[if is_shared { process.tree } else { address }] = process.memory_mb
    @add_processes(edit trees, process.callees)
  }
}

fn World.add_revision(self, edit trees: Trees, preview: PreviewId, revision: Str) {
  for tree, memory_mb in @trees(preview, revision) { trees[tree] = memory_mb }
}

// What failed stops hold.
fn World.stuck(self) -> Trees {
  var trees: Trees = Map()
  @add_processes(edit trees, @processes.keys().filter(at => @processes[at].retry_at is not none))
  trees
}

// The memory that it takes to keep these sites, the previews that are starting, whatever failed to
// stop, and some more services.
fn World.promised_mb(self, kept: [Site], more: Trees = Map()) -> Int {
  var trees = @stuck()
  for site in kept { @add_processes(edit trees, site.addresses) }
  for preview, revision in @underway { @add_revision(edit trees, preview, revision) }
  total_mb([trees, more])
}

fn World.is_overpromised(self) -> Bool { @promised_mb(@sites.values()) > @limit_mb }

fn World.may_sleep(self, preview: PreviewId, site: Site) -> Bool {
  @now - site.used_at >= idle_after and not @underway.has(preview)
}

fn World.sites_in_use(self) -> List<Site> {
  @sites.filter_map((id, site) => if @may_sleep(id, site) { none } else { site })
}

// A revision counts with the site that it replaces, unless the two could never fit together.
fn World.needs(self, preview: PreviewId) -> Trees {
  alone = @trees(preview, @open[preview].wanted)
  var both = copy alone
  if @sites.get(preview) is some(site) { @add_processes(edit both, site.addresses) }
  if both.values().sum() <= @limit_mb { both } else { alone }
}

// Whether a preview in the line needs no more memory than there is, with every idle one asleep.
fn World.has_room_for(self, preview: PreviewId) -> Bool {
  @promised_mb(@sites_in_use(), @needs(preview)) <= @limit_mb
}

fn World.shares_everything(self, preview: PreviewId) -> Bool {
  var awake: Trees = Map()
  for _, site in @sites { @add_processes(edit awake, site.addresses) }
  for other, revision in @underway { @add_revision(edit awake, other, revision) }
  @trees(preview, @open[preview].wanted).all((tree, _) => awake.has(tree))
}

fn World.ahead_of(self, preview: PreviewId) -> List<PreviewId> {
  copy @line[..@line.find(preview) else panic("it isn't in the line")]
}

fn World.is_overdue(self, preview: PreviewId) -> Bool { @now - @waits[preview].since >= @patience }

// Those that the preview is a newcomer to.
fn World.elders_of(self, preview: PreviewId) -> List<PreviewId> {
  if @waits[preview].kind is :urgent { copy @waits[preview].found_overdue } else { [] }
}

fn World.passed_by(self, preview: PreviewId) -> List<PreviewId> {
  @ahead_of(preview) + @elders_of(preview)
}

fn World.is_held_back(self, preview: PreviewId) -> Bool {
  deserving = @line.filter(it => @is_overdue(it) and total_mb([@needs(it), @stuck()]) <= @limit_mb)
  protected = deserving.first_where(it => not @elders_of(it).any(elder => deserving.has(elder)))
    else return false
  if not @passed_by(preview).has(protected) { return false }

  var together: List<Trees> = [@needs(protected), @needs(preview), @stuck()]
  for passer in @waits[protected].passers {
    if @underway.has(passer) {
      together.push(@needs(passer))
    } else if @sites.get(passer) is some(site) and @now - site.used_at < idle_after {
      var trees: Trees = Map()
      @add_processes(edit trees, site.addresses)
      together.push(trees)
    }
  }

  total_mb(together) > @limit_mb and not @shares_everything(preview)
}

fn World.may_start(self, preview: PreviewId) -> Bool {
  @has_room_for(preview) and not @is_held_back(preview)
}

// Whether this service is running or on its way, so that a preview can share it.
fn World.is_begun(self, tree: Str) -> Bool {
  @processes.any(
    (_, process) => process.tree == tree
      and process.state is :starting | :up
      and not process.is_lost
  )
}

fn World.begin_start(edit self, preview: PreviewId, revision: Str) {
  @turn_count += 1
  @turns[preview] = @turn_count
  @underway[preview] = revision
  @promise_services(preview)
}

fn World.promise_services(edit self, preview: PreviewId) {
  for tree, _ in @trees(preview, @underway[preview]) {
    if not @is_begun(tree) and not @unbegun.has(tree) { @unbegun[tree] = @turns[preview] }
  }
}

// What calls a new copy of a service that died or failed is a new service, with a turn of its own.
fn World.forget_turns_of_callers(edit self, callee: Str) {
  @unbegun.retain((tree, _) => not tree.contains(callee))
}

// A service that hasn't begun has the earliest turn of any preview that was given its memory.
fn World.promises(self) -> List<Promise> {
  @underway.keys().flat_map(preview => {
    @trees(preview, @underway[preview]).filter_map((tree, memory_mb) => {
      Promise { tree, memory_mb, turn: min(try @unbegun.get(tree), @turns[preview]) }
    })
  })
}

// The memory that the starts up to this turn take, once all that was there before has stopped if it
// can. It can't while it's in use or stuck, or while a later service calls it.
fn World.memory_at(self, turn: Int) -> Int {
  var staying = Set<Text>()
  for address in reverse @processes.keys().sorted_by(it => number_of(it)) {
    process = @processes[address]
    is_wanted =
      process.state is :starting | :up and not process.is_lost and @is_awaited(process.tree)
    if is_wanted or @is_in_use(address) or process.retry_at is not none or process.turn > turn {
      staying.add(address)
    }

    if staying.has(address) { staying.extend(process.callees) }
  }

  promised = Map.of(@promises().filter(it => it.turn <= turn), it => (it.tree, it.memory_mb))
  staying.keys().sum(address => @processes[address].memory_mb) + promised.values().sum()
}

// Whether the memory is free, and no earlier preview will need it.
fn World.can_spare_memory(self, tree: Str) -> Bool {
  promises = @promises()
  own = promises.filter(it => it.tree == tree).min_by(it => it.turn) else panic("it's unwanted")
  @processes.values().sum(process => process.memory_mb) + own.memory_mb <= @limit_mb
    and promises.all(it => it.turn >= own.turn or @memory_at(it.turn) + own.memory_mb <= @limit_mb)
}

// The services of starting previews that haven't begun, though all that they call is healthy.
fn World.waiting_for_memory(self) -> List<Text> {
  @underway.keys().flat_map(preview => {
    all = @pushed[@underway[preview]]
    all
      .filter(service => service.calls.all(name => @is_up(tree_of(preview.client, name, all))))
      .map(service => tree_of(preview.client, service.name, all))
      .filter(tree => not @is_begun(tree))
  })
}

fn World.is_up(self, tree: Str) -> Bool {
  @processes.any((address, process) => process.tree == tree and @is_healthy(address))
}

// Whether the preview's starting revision is all up, and leaves out a service that it's serving.
fn World.can_free_memory(self, preview: PreviewId) -> Bool {
  site = @sites.get(preview) else return false
  trees = @trees(preview, @underway[preview])
  trees.all((tree, _) => @is_up(tree))
    and site.addresses.any(address => not trees.has(@processes[address].tree))
}

fn World.replace_at_once(edit self, preview: PreviewId, revision: Str) {
  trees = @trees(preview, revision)
  addresses = @processes.keys().filter(it => @is_healthy(it) and trees.has(@processes[it].tree))
  _ = @end_start(preview)
  @serve(preview, revision, addresses)
  @due.push(Answer { preview, text: "ready {revision} {addresses.sorted()}" })
}

fn World.serve(edit self, preview: PreviewId, revision: Str, addresses: [Text]) {
  @sites[preview] = Site { addresses, used_at: @now }
  @open[preview].last_ready = revision
}

// Returns the revision that the preview was starting, if any.
fn World.end_start(edit self, preview: PreviewId) -> Text? {
  revision = copy (try @underway.get(preview))
  @underway.retain((other, _) => other != preview)
  @survivors.swap_remove(preview)
  revision
}

// Checks that the sleepers made enough room, and that none of them could have stayed, even if
// every site with less right to its memory had gone instead.
fn World.account_for_sleepers(edit self) {
  for preview, site in @sleepers {
    expect not @is_overpromised()
    kept = @sites.filter_map((id, other) => {
      is_ahead = (@line.has(id), other.used_at) >= (@line.has(preview), site.used_at)
      if is_ahead or not @may_sleep(id, other) { other } else { none }
    })

    expect @promised_mb(kept + [site]) > @limit_mb
  }

  @sleepers.clear()
}

fn id_of(client: Str, name: Str) -> PreviewId { PreviewId { client, name } }

fn World.hear(edit self, announcement: Announcement) {
  match announcement {
    :waiting(it) => @hear_waiting(id_of(it.client, it.preview), it.revision)
    :starting(it) => @hear_starting(id_of(it.client, it.preview), it.revision)
    :ready(it) => @hear_ready(id_of(it.client, it.preview), it.revision, it.addresses)
    :asleep(it) => @hear_asleep(id_of(it.client, it.preview))
    :failed(it) => @hear_answer(id_of(it.client, it.preview), "failed {it.revision}")
    :unknown(it) => @hear_answer(id_of(it.client, it.preview), "unknown")
    :closed(it) => @hear_answer(id_of(it.client, it.preview), "closed")
    :stop_failed(it) => expect @reports.remove(0) == "stop_failed {it.instance}"
    :check_failed(it) => expect @reports.remove(0) == "check_failed {it.instance}"
    :died(it) => expect @reports.remove(0) == "died {it.instance}"
    :down(it) => @hear_answer(id_of(it.client, it.preview), "down {it.revision}")
    :rejected(_) => panic("the scheduler reads no lines")
  }
}

fn World.is_due_an_answer(self, preview: PreviewId) -> Bool {
  @due.any(answer => answer.preview == preview)
}

// A preview's answers come in the order of their events.
fn World.hear_answer(edit self, preview: PreviewId, text: Str) {
  at = @due.find_where(answer => answer.preview == preview) else panic("nobody asked for that")
  expect @due.remove(at).text == text
}

// A starting preview loses its memory only if no sleep would make enough, and only after every
// later one has.
fn World.take_back_memory(edit self, preview: PreviewId) {
  expect @promised_mb(@sites_in_use()) > @limit_mb
  expect @underway.all((other, _) => @turns[other] <= @turns[preview])
  _ = @end_start(preview)
  @return_to_line(preview)
}

fn World.hear_waiting(edit self, preview: PreviewId, revision: Str) {
  if @underway.has(preview) { @take_back_memory(preview) }
  expect @line.has(preview) and @open[preview].wanted == revision
  expect not @is_due_an_answer(preview) and @told_to_wait.add(preview)
}

fn World.hear_starting(edit self, preview: PreviewId, revision: Str) {
  if @is_due_an_answer(preview) { return @hear_answer(preview, "starting {revision}") }
  expect @line.has(preview) and @open[preview].wanted == revision

  // No memory is given out while some is held only for a revision that could be replaced already.
  expect not @underway.any((other, _) => @can_free_memory(other))

  // It passes only those that couldn't start, before anyone was put to sleep for it.
  var earlier = copy self
  for id, site in @sleepers { earlier.sites[id] = site }
  expect @line.first_where(other => earlier.may_start(other)) == preview
  for other in @passed_by(preview) { @waits[other].passers.add(preview) }

  // It takes nobody's memory, and replaces its site with no gap if the two can fit together.
  @begin_start(preview, revision)
  expect not @is_overpromised()
  if @sleepers.get(preview) is some(site) {
    var both = @trees(preview, revision)
    @add_processes(edit both, site.addresses)
    expect both.values().sum() > @limit_mb
  }

  @account_for_sleepers()
  @leave_line(preview)
}

fn World.hear_ready(edit self, preview: PreviewId, revision: Str, addresses: Map<Text, Text>) {
  if @is_due_an_answer(preview) {
    return @hear_answer(preview, "ready {revision} {addresses.values().sorted()}")
  }

  if @survivors.get(preview) is some(kept) { expect kept.all(it => addresses.values().has(it)) }
  expect @end_start(preview) == revision
  declared = @pushed[revision]
  expect addresses.size == declared.size
  for name, address in addresses {
    expect @is_healthy(address)
    expect @processes[address].tree == tree_of(preview.client, name, declared)
    expect @processes[address].callees.all(callee => addresses.values().has(callee))
  }

  @serve(preview, revision, addresses.values())
}

fn World.hear_asleep(edit self, preview: PreviewId) {
  if @is_due_an_answer(preview) { return @hear_answer(preview, "asleep") }

  // This is only so if memory that was counted on has got stuck.
  is_making_up = @is_overpromised()
  site = @sites.swap_remove(preview) else panic("it wasn't awake")
  expect @may_sleep(preview, site)
  @sleepers[preview] = site
  if is_making_up and not @is_overpromised() { @account_for_sleepers() }
}

fn World.join_line(edit self, preview: PreviewId) {
  if @line.has(preview) { return }
  found_overdue = @line.filter(other => @is_overdue(other))
  @line.push(preview)
  @waits[preview] = Wait { since: @now, kind: :ordinary, found_overdue }
}

fn World.move_up(edit self, preview: PreviewId) {
  if @waits[preview].kind is not :ordinary { return }
  @line.retain(other => other != preview)
  @line.insert(@waits.count((_, wait) => wait.kind is :returned | :urgent), preview)
  @waits[preview].kind = :urgent
}

fn World.return_to_line(edit self, preview: PreviewId) {
  @line.insert(0, preview)
  @waits[preview] = Wait { since: @now, kind: :returned }
}

fn World.leave_line(edit self, preview: PreviewId) {
  @waits.swap_remove(preview)
  for _, edit wait in @waits { wait.found_overdue.retain(other => other != preview) }
  @line.retain(other => other != preview)
  @told_to_wait.swap_remove(preview)
}

fn World.start(edit self, id: InstanceId, recipe: Recipe, endpoints: [Endpoint]) {
  callees = endpoints.map(callee => callee.address)
  expect @used_ids.add(id) and callees.all(callee => @is_healthy(callee))
  below = callees.map(callee => @processes[callee].tree).sorted().join(" ")
  tree = "{recipe.client}/{recipe.name}:{recipe.version}:{recipe.memory_mb}({below})"

  // What could be shared isn't started again.
  expect not @is_begun(tree) and @is_awaited(tree)
  expect @can_spare_memory(tree)
  turn = @unbegun.swap_remove(tree) else panic("it was given no memory")
  @processes["{id}"] = Process {
    tree,
    memory_mb: recipe.memory_mb,
    callees,
    state: :starting,
    turn,
  }

  expect @processes.values().sum(process => process.memory_mb) <= @limit_mb
}

// Whether a preview that's starting has this service.
fn World.is_awaited(self, tree: Str) -> Bool {
  @underway.any((preview, revision) => @trees(preview, revision).has(tree))
}

fn World.is_healthy(self, address: Str) -> Bool {
  @processes.get(address) is some(process) and process.state is :up and not process.is_lost
}

// Whether it's a healthy service of a serving or starting preview.
fn World.is_in_use(self, address: Str) -> Bool {
  @sites.any((_, site) => site.addresses.has(address))
    or (@is_healthy(address) and @is_awaited(@processes[address].tree))
}

fn World.may_stop(self, address: Str) -> Bool {
  process = @processes[address]
  process.state is :broken | :up
    and not @is_in_use(address)
    and not @processes.any((_, other) => other.callees.has(address))
    and @now >= (process.retry_at else 0s)
}

fn World.busy(self) -> List<Text> {
  @processes.keys().filter(address => @processes[address].state is :starting | :stopping)
}

fn World.is_starting(self, address: Str) -> Bool { @processes[address].state is :starting }

// Checks all that the scheduler does in one call of `advance`.
fn World.judge(edit self, actions: Actions) {
  for announcement in actions.announcements { @hear(announcement) }
  expect @due.is_empty() and @reports.is_empty() and @told_to_wait == Set.of(@line)
  expect @sleepers.is_empty() and not @line.any(preview => @may_start(preview))

  // Every starting preview can finish, even if no failed stop ever succeeds.
  expect not @is_overpromised()

  awaited = Set.of(@promises().map(it => it.tree))
  @unbegun.retain((tree, _) => awaited.has(tree))
  for job in actions.jobs {
    match job {
      :start(id, recipe, callees) => @start(id, recipe, callees)
      :stop(id) => {
        expect @may_stop("{id}")
        @processes["{id}"].state = :stopping
      }
    }
  }

  expect @busy().size <= @max_helpers
  expect @busy().size == @max_helpers or not @processes.any((address, _) => @may_stop(address))
  expect @busy().size == @max_helpers
    or not @waiting_for_memory().any(tree => @can_spare_memory(tree))

  @run_checks(actions.checks)
}

fn World.run_checks(edit self, round: Round) {
  if not @is_checked {
    expect round == Round {}
    return
  }

  unwanted = @checks.keys().filter(it => @checks[it] is :wanted and not @is_in_use(it))
  expect round.unwanted.map(id => "{id}").sorted() == unwanted.sorted()
  for address in unwanted { @checks[address] = :cut_short }

  due = @processes.keys()
    .filter(it => @now >= @processes[it].check_at and not @checks.has(it) and @is_in_use(it))
    .sorted_by(it => (@processes[it].check_at, number_of(it)))
  expect round.due.map(id => "{id}") == due.first_items(@max_helpers - @checks.size)
  for id in round.due { @checks["{id}"] = :wanted }
}

fn number_of(address: Str) -> InstanceId { address.to_int() else panic("an address is a number") }

fn World.end_check(edit self, address: Str, verdict: Verdict) {
  has_result = @checks.swap_remove(address) == :wanted and @is_in_use(address)
  edit process = @processes.get(address) else return
  process.check_at = @now + check_interval
  if not has_result { return }
  match verdict {
    :alive => process.is_failing_checks = false
    :failed(_) => if not replace(edit process.is_failing_checks, true) {
      @reports.push("check_failed {address}")
    }
    :dead => @die(address)
  }
}

fn World.depends_on(self, address: Str, dead: Str) -> Bool {
  address == dead or @processes[address].callees.any(callee => @depends_on(callee, dead))
}

fn World.die(edit self, dead: Str) {
  @reports.push("died {dead}")
  lost = @processes.keys().filter(address => @depends_on(address, dead))
  for address in lost { @processes[address].is_lost = true }
  for _, edit kept in @survivors { kept.retain(address => not lost.has(address)) }
  dead_tree = copy @processes[dead].tree
  @forget_turns_of_callers(dead_tree)

  for preview in @open.keys().sorted_by(it => it.name) { @suffer(preview, lost, dead_tree) }
}

fn World.suffer(edit self, preview: PreviewId, lost: [Text], dead_tree: Text) {
  var survivors: List<Text>? = none
  if copy @sites.get(preview) is some(site) and site.addresses.any(address => lost.has(address)) {
    @due.push(Answer { preview, text: "down {@open[preview].last_ready else panic("it's ready")}" })
    @sites.swap_remove(preview)
    if not @underway.has(preview) and not @line.has(preview) {
      if @now - site.used_at >= idle_after { return @due.push(Answer { preview, text: "asleep" }) }
      survivors = site.addresses.filter(address => not lost.has(address))
    }
  }

  is_hit = @underway.get(preview) is some(revision) and @trees(preview, revision).has(dead_tree)
  if survivors is none and not is_hit { return }
  if @open[preview].repairs == 2 { return @give_up(preview) }
  @open[preview].repairs += 1
  if survivors is some(kept) {
    revision = @open[preview].last_ready else panic("it was ready")
    @due.push(Answer { preview, text: "starting {revision}" })
    @begin_start(preview, revision)
    @survivors[preview] = kept
  } else {
    @promise_services(preview)
  }
}

// Returns the revision's name.
fn World.push(edit self, preview: PreviewId, declared: [Declared], is_urgent: Bool) -> Text {
  revision = "r{@pushed.size}"
  @pushed[revision] = copy declared
  @open.get_or_insert(preview, Revisions { wanted: revision }).wanted = revision
  @open[preview].repairs = 0
  @told_to_wait.swap_remove(preview)
  if @end_start(preview) is none {
    @join_line(preview)
    if is_urgent { @move_up(preview) }
  } else if @promised_mb(@sites.values(), @trees(preview, revision)) <= @limit_mb {
    // It keeps the memory that it was given, whatever arrives with it.
    @begin_start(preview, revision)
    @due.push(Answer { preview, text: "starting {revision}" })
    if @can_free_memory(preview) { @replace_at_once(preview, revision) }
  } else {
    @return_to_line(preview)
  }

  revision
}

// A push that's refused is answered at once, and changes nothing.
fn World.refuse(edit self, preview: PreviewId, revision: Str) {
  @due.push(Answer { preview, text: "failed {revision}" })
}

fn World.visit(edit self, preview: PreviewId) {
  if edit @sites.get(preview) is some(site) {
    site.used_at = @now
  } else if not @open.has(preview) {
    @due.push(Answer { preview, text: "unknown" })
  } else if @trees(preview, @open[preview].wanted).values().sum() > @limit_mb {
    @give_up(preview)  // A restart has lowered the limit.
  } else if not @underway.has(preview) and not @line.has(preview) {
    @open[preview].repairs = 0
    @join_line(preview)
  }
}

fn World.close(edit self, preview: PreviewId) {
  @open.swap_remove(preview)
  @sites.swap_remove(preview)
  _ = @end_start(preview)
  @leave_line(preview)
  for _, edit wait in @waits { wait.passers.swap_remove(preview) }
  @due.push(Answer { preview, text: "closed" })
}

fn World.give_up(edit self, preview: PreviewId) {
  @due.push(Answer { preview, text: "failed {@open[preview].wanted}" })
  _ = @end_start(preview)
  edit revisions = @open[preview]
  if revisions.last_ready is some(revision) { revisions.wanted = revision }
}

fn World.end_helper(edit self, address: Str, is_success: Bool) {
  was_starting = @is_starting(address)
  if was_starting and is_success {
    @processes[address].state = :up
    @processes[address].check_at = @now + check_interval
  } else if was_starting {
    @processes[address].state = :broken
    Process { tree, is_lost, .. } = copy @processes[address]
    if not is_lost { @forget_turns_of_callers(tree) }
    for preview, revision in copy @underway {
      if not is_lost and @trees(preview, revision).has(tree) { @give_up(preview) }
    }
  } else if is_success {
    @processes.swap_remove(address)
  } else {
    @processes[address].state = :broken
    @processes[address].retry_at = @now + 30s
    @reports.push("stop_failed {address}")
  }
}

// Every preview that's serving, starting or waiting is announced as asleep, once.
fn World.shut_down(edit self, announcements: [Announcement]) {
  var awake = Set.of(@sites.keys() + @underway.keys() + @line)
  for announcement in announcements {
    if announcement is :asleep(it) and not @is_due_an_answer(id_of(it.client, it.preview)) {
      preview = id_of(it.client, it.preview)
      expect awake.has(preview)
      awake.swap_remove(preview)
    } else {
      @hear(announcement)
    }
  }

  expect awake.is_empty() and @due.is_empty() and @reports.is_empty()
}

// What's saved is enough to stop everything in order, and to announce every preview as asleep.
fn World.restart(edit self, saved: state.State, limit_mb: Megabytes) {
  calls = Map.of(saved.leftovers, it => ("{it.id}", it.calls.map(callee => "{callee}")))
  expect calls == Map.of_pairs(@processes.map((address, process) => (address, process.callees)))
  expect Set.of(saved.previews.map(it => it.id)) == Set.of(@open.keys())

  self = World {
    limit_mb,
    patience: @patience,
    max_helpers: @max_helpers,
    is_checked: @is_checked,
    pushed: @pushed,
    open: @open,
    used_ids: @used_ids,
  }
}

// What's generated for every story.
data Premise { seed: u64, extra_hundreds: u8, has_urgent_pushes: Bool }

// Tells the scheduler and the World the same events, and has the World judge what the scheduler
// does.
data Story { world: World, scheduler: Scheduler, rng: random.Rng, has_urgent_pushes: Bool }

fn Story.new(
  premise: Premise,
  patience: Duration,
  max_helpers: Int = 3,
  is_checked: Bool = false,
  max_extra_hundreds: Int = 9,
) -> Story {
  limit_mb: Megabytes = 500 + 100 * (Int(premise.extra_hundreds) % (max_extra_hundreds + 1))
  world = World { limit_mb, patience, max_helpers, is_checked }
  Story {
    world,
    scheduler: Scheduler(settings_for(world)),
    rng: random.new(premise.seed),
    has_urgent_pushes: premise.has_urgent_pushes,
  }
}

fn settings_for(world: World) -> Settings {
  Settings {
    limit_mb: world.limit_mb,
    idle_after,
    patience: world.patience,
    max_helpers: world.max_helpers,
    check_interval: if world.is_checked { check_interval } else { none },
  }
}

fn Story.push(edit self, preview: PreviewId, declared: [Declared], is_urgent: Bool = false) {
  if declared.sum(service => Int(service.memory_mb)) > @world.limit_mb {
    return @push_refused(preview, declared, is_urgent)
  }

  revision = @world.push(preview, declared, is_urgent)
  @scheduler.push(preview, revision, declared, @world.now, is_urgent)
}

fn Story.push_refused(edit self, preview: PreviewId, declared: [Declared], is_urgent: Bool) {
  @world.refuse(preview, "refused")
  @scheduler.push(preview, "refused", declared, @world.now, is_urgent)
}

fn Story.push_random(edit self, preview: PreviewId, is_urgent: Bool = false) {
  declared = random_services(edit @rng)
  @push(preview, declared, is_urgent)
}

fn Story.visit(edit self, preview: PreviewId) {
  @world.visit(preview)
  @scheduler.visit(preview, @world.now)
}

fn Story.close(edit self, preview: PreviewId) {
  @world.close(preview)
  @scheduler.close(preview)
}

fn Story.end_helper(edit self, address: Str, is_success: Bool) {
  id = number_of(address)
  match (@world.is_starting(address), is_success) {
    (true, true) => @scheduler.start_succeeded(id, address, @world.now)
    (true, false) => @scheduler.start_failed(id, "no")
    (false, true) => @scheduler.stop_succeeded(id)
    (false, false) => @scheduler.stop_failed(id, "no", @world.now)
  }

  @world.end_helper(address, is_success)
}

fn Story.end_check(edit self, address: Str, verdict: Verdict) {
  @world.end_check(address, verdict)
  @scheduler.check_ended(number_of(address), verdict, @world.now)
}

fn Story.advance(edit self) {
  now = @world.now
  @world.judge(@scheduler.advance(now))

  // The worker may now wait until the deadline, so nothing can be left for an earlier call.
  deadline = @scheduler.next_deadline(now) else (now + 24h)
  var later = copy @scheduler
  for time in [now, deadline - 1ms] {
    again = later.advance(time)
    expect again.announcements.is_empty() and again.jobs.is_empty() and again.checks == Round {}
  }
}

// The worker hands over all that has arrived before it calls `advance`. This is how many events and
// helper results that is, on average.
type BatchSize = Int where 1 <= it <= 6

fn Story.maybe_advance(edit self, batch_size: BatchSize) {
  if @rng.below(batch_size) == 0 { @advance() }
}

// Begins another run, which has only the saved state to go by.
fn Story.restart(edit self, is_crash: Bool, limit_mb: Megabytes) {
  // A crash loses the events since the last save, and the worker saves after each `advance`.
  if is_crash { @advance() } else { @world.shut_down(@scheduler.shut_down()) }
  saved = json.decode<state.State>(json.encode(@scheduler.state()))
  @world.restart(saved, limit_mb)
  @scheduler = Scheduler(settings_for(@world), saved)
}

// Lets every helper succeed and time pass, until the scheduler has nothing more to do by then.
fn Story.run_out(edit self, until: Duration = forever) {
  loop {
    @advance()
    if @world.busy().first() is some(address) {
      @end_helper(address, true)
    } else {
      @world.now = min(@scheduler.next_deadline(@world.now) else return, until)
      if @world.now == until { return }
    }
  }
}

// Everyone gets an answer, and all that's left running is what the ready previews use.
fn Story.expect_good_end(edit self) {
  @run_out()
  expect @world.line.is_empty() and @world.underway.is_empty()
  in_use = @world.sites.values().flat_map(site => site.addresses)
  expect Set.of(@world.processes.keys()) == Set.of(in_use)

  for preview in @world.open.keys() { @close(preview) }
  @run_out()
  expect @world.processes.is_empty()
}

// Up to 500 MB of services, with few enough versions that previews often have some in common.
fn random_services(edit rng: random.Rng) -> List<Declared> {
  db = "db:{rng.below(5) / 4}:200"
  api = "api:{rng.below(2)}"
  web = "web:{rng.below(3)}"
  services(match rng.below(5) {
    0 => web
    1 => "{web}>db {db}"
    2 => "{web}>api {api}>db {db}"
    3 => "{web}>api,db {api}>db {db}"
    else => "{db} cache:1 {api}>cache,db {web}>api"
  })
}

fn refused_services(edit rng: random.Rng, limit_mb: Megabytes) -> List<Declared> {
  services(match rng.below(5) {
    0 => ""
    1 => "web:1 web:2"
    2 => "web:1>db"
    3 => "web:1>api api:1>web"
    else => "web:1:1 db:1:{limit_mb}"
  })
}

// Has one random thing happen.
fn Story.act(edit self) {
  if @rng.choice(@world.checks.keys()) is some(address) and @rng.below(4) == 0 {
    verdict: Verdict = match @rng.below(4) {
      0 => :alive
      1 => :failed("no")
      else => :dead
    }

    return @end_check(address, verdict)
  }

  client = if @rng.below(4) == 0 { "zeta" } else { "acme" }
  preview = id_of(client, "pr-{@rng.below(3)}")
  is_urgent = @has_urgent_pushes and @rng.below(2) == 0
  match @rng.below(22) {
    0..=2 => @push_random(preview, is_urgent)
    3 => @push_refused(preview, refused_services(edit @rng, @world.limit_mb), is_urgent)
    4..=5 => @visit(preview)
    6 => @close(preview)
    7..=8 => @world.now += 5m * @rng.below(3)
    9 => @world.now += 15s
    else => if @rng.choice(@world.busy()) is some(address) {
      @end_helper(address, @rng.below(8) > 0)
    }
  }
}

// Has this many random things happen, and lets the scheduler act after each.
fn Story.play(edit self, count: Int) {
  for _ in 0..count {
    @act()
    @advance()
  }
}

test "the rules hold in any story" (
  premise: Premise,
  batch_size: BatchSize,
  patience: Patience,
  is_checked: Bool,
) {
  var story = Story(premise, patience.time, is_checked: is_checked)
  for _ in 0..500 {
    story.act()
    if story.rng.below(100) == 0 {
      story.restart(is_crash: story.rng.below(2) == 0, limit_mb: 300 + 100 * story.rng.below(12))
    }

    story.maybe_advance(batch_size)
  }

  story.expect_good_end()
}

// Lets five minutes pass, in which every helper succeeds at once, except for the stops of these
// processes. Those time out at the end.
fn wait_for_hung_stops(edit story: Story, hung: [Text]) {
  loop {
    story.advance()
    quick = story.world.busy().filter(it => not hung.has(it) or story.world.is_starting(it))
    story.end_helper(quick.first() else break, true)
  }

  story.world.now += 5m
  for address in story.world.busy() { story.end_helper(address, false) }
}

type HelperCount = Int where 1 <= it <= 3

test "stops that hang forever hold up only what needs their memory" (
  premise: Premise,
  max_helpers: HelperCount,
  patience: Patience,
  is_checked: Bool,
) {
  var story = Story(premise, patience.time, max_helpers, is_checked, max_extra_hundreds: 29)
  story.play(100)

  // Most of what's running will never stop, and then every preview is pushed again.
  hung = story.world.processes.keys().filter(_ => story.rng.below(4) > 0)
  previews = story.world.open.keys()
  for preview in previews { story.push_random(preview) }

  // A stop that has just failed can't be tried again in the first five minutes, which pass at once.
  now = story.world.now
  if story.world.processes.any((at, it) => not hung.has(at) and (it.retry_at else 0s) > now) {
    wait_for_hung_stops(edit story, hung)
  }

  // That's long enough for each stop to have its turn, and for each preview to go idle.
  for _ in 0..hung.size + 3 * previews.size + 1 { wait_for_hung_stops(edit story, hung) }
  world = story.world
  expect world.underway.is_empty()
  expect world.processes.all((address, _) => hung.has(address) or not world.may_stop(address))
}

test "if nobody visits, no stream of new previews keeps an earlier one waiting" (
  premise: Premise,
  patience: Patience,
  is_checked: Bool,
) {
  var story = Story(premise, patience.time, is_checked: is_checked)
  story.play(60)
  large = services("web:large:{story.world.limit_mb - story.rng.below(300)}")
  story.push(id_of("zeta", "large"), large)

  // Once patience has run out and any failed stop has been retried, each of them waits only for the
  // one before it to go idle.
  earlier = copy story.world.line
  all_overdue_at = story.world.now + patience.time
  var time_limit = story.world.now + max(patience.time, 30s) + idle_after * earlier.size
  while story.world.now <= time_limit and story.world.line.any(it => earlier.has(it)) {
    name = "new-{story.world.pushed.size}"
    declared = services("web:{name}:{1 + story.rng.below(300)}")
    is_urgent = premise.has_urgent_pushes and story.rng.below(4) > 0
    story.push(id_of("acme", name), declared, is_urgent)

    // An urgent one that comes in time is one more to wait for.
    if is_urgent and story.world.now < all_overdue_at { time_limit += idle_after }
    next_push = story.world.now + 1m * (1 + story.rng.below(9))
    story.run_out(until: next_push)
    story.world.now = next_push
  }

  expect not story.world.line.any(it => earlier.has(it))
}

// Plays a short story, and then pushes a large preview, for which others may have to stop. Returns
// the previews that are starting by then.
fn begin_large_preview(edit story: Story) -> List<PreviewId> {
  story.play(60)
  story.world.now += idle_after
  large = services("db:large:50 web:large:{story.world.limit_mb - 50 - story.rng.below(400)}>db")
  story.push(id_of("zeta", "large"), large)
  story.advance()
  story.world.underway.keys()
}

test "however many pushes follow, a starting preview waits only for what was there before it" (
  premise: Premise,
) {
  var story = Story(premise, patience: 1h, max_helpers: 99)
  earlier = begin_large_preview(edit story)
  for round in 0..100 {
    if round < 20 {
      declared = services("web:{round}:{1 + story.rng.below(300)}")
      later = id_of("beta", "later-{story.rng.below(4)}")
      story.push(later, declared, premise.has_urgent_pushes)
      story.world.now += 5m * story.rng.below(3)
      story.advance()
    }

    // No stop of a later service ever ends.
    ending = story.world.busy().filter(address => {
      story.world.is_starting(address)
        or not story.world.processes[address].tree.starts_with("beta/")
    })

    if story.rng.choice(ending) is some(address) { story.end_helper(address, true) }
    story.advance()
  }

  expect not earlier.any(preview => story.world.underway.has(preview))
}

test "pushes that share old services can't keep a starting preview from finishing either" (
  premise: Premise,
  max_helpers: HelperCount,
) {
  var story = Story(premise, patience: 1h, max_helpers: max_helpers)
  earlier = begin_large_preview(edit story)
  var running = List<Text>()
  for _ in 0..100 {
    later = id_of("acme", "later-{story.rng.below(3)}")
    if story.rng.below(3) == 0 {
      story.close(later)
    } else {
      story.push_random(later, premise.has_urgent_pushes)
    }

    // The helpers end one at a time, in the order they began.
    story.advance()
    for address in story.world.busy() { running.push_unique(address) }
    if not running.is_empty() { story.end_helper(running.remove(0), true) }
  }

  expect not earlier.any(preview => story.world.underway.has(preview))
}

// Ordinary stories have so many pushes that a preview seldom runs out of repairs.
test "the rules hold while services keep dying" (premise: Premise, batch_size: BatchSize) {
  var story = Story(premise, patience: 0s, is_checked: true)
  for _ in 0..400 {
    match story.rng.below(8) {
      0..=1 => story.act()
      2 => story.world.now += check_interval
      3 => if story.rng.choice(story.world.checks.keys()) is some(address) {
        story.end_check(address, :dead)
      }
      else => if story.rng.choice(story.world.busy()) is some(address) {
        story.end_helper(address, story.rng.below(16) > 0)
      }
    }

    story.maybe_advance(batch_size)
  }

  story.expect_good_end()
}

// Ordinary stories seldom have a stop fail while several previews are starting.
test "the rules hold while stops keep failing" (premise: Premise, batch_size: BatchSize) {
  var story = Story(premise, patience: 1h, max_helpers: 8)
  for _ in 0..300 {
    preview = id_of("acme", "pr-{story.rng.below(6)}")
    match story.rng.below(8) {
      0..=1 => story.push_random(preview, premise.has_urgent_pushes)
      2 => story.close(preview)
      3 => story.world.now += 5m
      else => if story.rng.choice(story.world.busy()) is some(address) {
        story.end_helper(address, story.world.is_starting(address) or story.rng.below(2) == 0)
      }
    }

    story.maybe_advance(batch_size)
  }

  story.expect_good_end()
}

// Ordinary stories seldom have a replacement that needs no start.
test "the rules hold while replacements keep dropping services" (
  premise: Premise,
  batch_size: BatchSize,
  patience: Patience,
  is_checked: Bool,
) {
  var story = Story(premise, patience.time, is_checked: is_checked)
  for _ in 0..300 {
    preview = id_of("acme", "pr-{story.rng.below(3)}")
    if story.rng.below(6) == 0 and story.world.open.get(preview)?.last_ready is some(revision) {
      callees = story.world.pushed[revision].filter(service => service.calls.is_empty())
      story.push(preview, callees)
    } else {
      story.act()
    }

    story.maybe_advance(batch_size)
  }

  story.expect_good_end()
}
