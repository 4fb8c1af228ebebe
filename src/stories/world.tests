// A model that checks the rules of NOTES.md from outside. It knows only what was asked, announced
// and given to helpers, and uses none of the scheduler's state or code. Each subject's rules are in
// one of the files beside this one, and `judge` and `hear` lead to them.
import /src/announcements { Announcement }
import /src/host { PreviewId }
import /src/plans { Declared, Megabytes }
import /src/scheduler { Actions }
import /src/state
import ./deaths { Health }
import ./due { Due }
import ./helpers { Machine }
import ./memory { Trees, tree_of }
import ./previews
import ./sleep
import ./starting { Turns }
import ./waiting { Line }

// What has been announced as ready, and still is.
pub data Site { addresses: List<Text>, used_at: Duration }
pub type Sites = Map<PreviewId, Site>

// The revision that a preview would start, and the one that it would go back to.
pub data Revisions { wanted: Text, last_ready: Text? = none, repairs: Int = 0 }

pub data World {
  limit_mb: Megabytes,
  patience: Duration,
  max_helpers: Int,
  is_checked: Bool,
  now: Duration = 0s,
  pushed: Map<Text, List<Declared>> = Map(),  // By revision.
  open: Map<PreviewId, Revisions> = Map(),
  underway: Map<PreviewId, Text> = Map(),  // The revisions announced as starting, oldest first.
  sites: Sites = Map(),
  sleepers: Sites = Map(),  // Those that were just put to sleep, until it's known what for.
  line: Line = Line {},
  turns: Turns = Turns(),
  machine: Machine = Machine {},
  health: Health = Health {},
  due: Due = Due(),
}

pub fn World.trees(self, preview: PreviewId, revision: Str) -> Trees {
  all = @pushed[revision]
  Map.of(all, service => (tree_of(preview.client, service.name, all), Int(service.memory_mb)))
}

pub fn id_of(client: Str, name: Str) -> PreviewId { PreviewId { client, name } }

fn World.hear(edit self, announcement: Announcement) {
  match announcement {
    :waiting(it) => waiting.hear_waiting(edit self, id_of(it.client, it.preview), it.revision)
    :starting(it) => waiting.hear_starting(edit self, id_of(it.client, it.preview), it.revision)
    :ready(it) =>
      previews.hear_ready(edit self, id_of(it.client, it.preview), it.revision, it.addresses)
    :asleep(it) => sleep.hear_asleep(edit self, id_of(it.client, it.preview))
    :failed(it) => @due.hear_answer(id_of(it.client, it.preview), "failed {it.revision}")
    :unknown(it) => @due.hear_answer(id_of(it.client, it.preview), "unknown")
    :closed(it) => @due.hear_answer(id_of(it.client, it.preview), "closed")
    :stop_failed(it) => @due.hear_report("stop_failed {it.instance}")
    :check_failed(it) => @due.hear_report("check_failed {it.instance}")
    :died(it) => @due.hear_report("died {it.instance}")
    :down(it) => @due.hear_answer(id_of(it.client, it.preview), "down {it.revision}")
    :rejected(_) => panic("the scheduler reads no lines")
  }
}

// Checks all that the scheduler does in one call of `advance`.
pub fn World.judge(edit self, actions: Actions) {
  for announcement in actions.announcements { @hear(announcement) }
  expect @due.is_empty() and @line.told_to_wait == Set.of(@line.order)
  expect @sleepers.is_empty() and not @line.order.any(preview => waiting.may_start(self, preview))

  // Every starting preview can finish, even if no failed stop ever succeeds.
  expect not memory.is_overpromised(self)

  starting.forget_unwanted(edit self)
  helpers.run_jobs(edit self, actions.jobs)
  deaths.run_checks(edit self, actions.checks)
}

// Every preview that's serving, starting or waiting is announced as asleep, once.
pub fn World.shut_down(edit self, announcements: [Announcement]) {
  var awake = Set.of(@sites.keys() + @underway.keys() + @line.order)
  for announcement in announcements {
    if announcement is :asleep(it) and not @due.has_answer_for(id_of(it.client, it.preview)) {
      preview = id_of(it.client, it.preview)
      expect awake.has(preview)
      awake.swap_remove(preview)
    } else {
      @hear(announcement)
    }
  }

  expect awake.is_empty() and @due.is_empty()
}

// What's saved is enough to stop everything in order, and to announce every preview as asleep.
pub fn World.restart(edit self, saved: state.State, limit_mb: Megabytes) {
  calls = Map.of(saved.leftovers, it => ("{it.id}", it.calls.map(callee => "{callee}")))
  expect calls
    == Map.of_pairs(@machine.processes.map((address, process) => (address, process.callees)))
  expect Set.of(saved.previews.map(it => it.id)) == Set.of(@open.keys())

  self = World {
    limit_mb,
    patience: @patience,
    max_helpers: @max_helpers,
    is_checked: @is_checked,
    pushed: @pushed,
    open: @open,
    machine: Machine { used_ids: @machine.used_ids },
  }
}
