import exec { FakeExec, FakeStreams, Script, ScriptStep, Scripts }
import ./host { Recipe }
import ./scheduler { Endpoint }

with Exec, Scripts = FakeExec.new(), Net = FakeStreams.new()

fn start_web() -> Job {
  recipe = Recipe { client: "acme", name: "web", version: "v2", memory_mb: 64, calls: [3] }
  :start(7, recipe, [Endpoint { name: "db", address: "db:5432" }])
}

fn outcome_of(job: Job, script: Script) -> Outcome {
  Exec.register("helper", script)
  var helpers = Helpers("helper", 1m)
  helpers.begin(job)
  helpers.wait_for_outcome()
}

fn Helpers.wait_for_outcome(edit self) -> Outcome {
  loop {
    @wait()
    if @next() is some(outcome) { return outcome }
  }
}

test "the address is the last line that a start prints" {
  steps: List<ScriptStep> = [:stdout("pulling\nhttp://"), :sleep(1s), :stdout("web:80\r\n\n")]
  expect outcome_of(start_web(), Script { steps }) == :started(7, "http://web:80")
  expect Exec.calls == [["helper", "start", "7", "acme", "web", "v2", "64", "db=db:5432"]]
}

test "a start has to print an address" {
  script = Script { steps: [:stdout(each("\n", "web:80\nall done\n", "web\u{1b}"))] }
  expect outcome_of(start_web(), script) == :start_failed(7, "the helper printed no address")
}

test "a start that fails after printing an address has still failed" {
  expect outcome_of(start_web(), Script { steps: [:stdout("web:80\n")], code: 3 })
    == :start_failed(7, "the helper exited with 3")
}

test "a helper that hangs is killed" {
  expect outcome_of(:stop(7), Script { steps: [:sleep(1h)], ignores_signals: true })
    == :stop_failed(7, "the helper took over 60s")
  expect Exec.signals.has(:kill)
}

test "a stop is given just the instance" {
  expect outcome_of(:stop(7), Script {}) == :stopped(7) and Exec.calls == [["helper", "stop", "7"]]
}

test "a check finds a service dead only by exiting with 3" {
  (script, verdict) = each(
    (Script { steps: [:stdout("fine\n")] }, Verdict.alive),
    (Script { code: 3 }, Verdict.dead),
    (Script { code: 1 }, Verdict.failed("the helper exited with 1")),
    (
      Script { steps: [:sleep(62s)], code: 3, ignores_signals: true },
      Verdict.failed("the helper took over 60s"),
    ),
    (Script { runnable: false }, Verdict.failed("the helper isn't a program")),
  )

  Exec.register("helper", script)
  var helpers = Helpers("helper", 1m)
  helpers.begin_check(7)
  expect helpers.are_done() and helpers.wait_for_outcome() == :checked(7, verdict)
  expect Exec.calls == [["helper", "check", "7"]]
}
