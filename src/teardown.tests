import exec { FakeExec, FakeStreams, Script, Scripts }
import system { FakeLog }

with Exec, Scripts = FakeExec.new(), Net = FakeStreams.new(), Log = FakeLog.new()

type Number = Int where 1 <= it <= 6

fn stops() -> List<Text> { Exec.calls.map(call => call[2]) }

test "all is stopped once, except what's called by one that won't stop" (
  calls: List<(Number, Number)>,
  stubborn: Number?,
  max_helpers: Number,
) {
  Exec.register("helper", Script { steps: [:sleep(1s)] })
  if stubborn is some(id) { Exec.register("helper", Script { code: 9 }, ["{id}"]) }

  // An instance only calls older ones.
  var leftovers = List.filled_by(6, at => Leftover { id: at + 1, calls: [] })
  for (a, b) in calls {
    if a != b { leftovers[max(a, b) - 1].calls.push_unique(min(a, b)) }
  }

  var kept = Set<Int>()
  for leftover in reverse leftovers {
    if stubborn == leftover.id { kept.add(leftover.id) }
    if kept.has(leftover.id) { kept.extend(leftover.calls) }
  }

  var helpers = Helpers("helper", 1m)
  expect stop_all(edit helpers, leftovers, max_helpers) == leftovers.filter(it => kept.has(it.id))
  tried = leftovers.filter(it => stubborn == it.id or not kept.has(it.id))
  expect stops().sorted() == tried.map(it => "{it.id}")
}

test "as many stops run at once as are allowed" {
  Exec.register("helper", Script { steps: [:sleep(10s)] })
  leftovers = List.filled_by(6, id => Leftover { id, calls: [] })
  (max_helpers, seconds) = each((1, 60), (4, 20), (6, 10))
  began = Clock.monotonic()
  var helpers = Helpers("helper", 1m)
  expect stop_all(edit helpers, leftovers, max_helpers).is_empty()
  expect (Clock.monotonic() - began).seconds() == seconds
}
