// Runs the operator's helper program, several copies at once:
//
//     HELPER start ID CLIENT SERVICE VERSION MEMORY_MB [CALLEE=ADDRESS]...
//     HELPER stop ID
//     HELPER check ID
import children
import exec { any_argument }
import ./checks { Verdict }
import ./helper_log { HelperLog }
import ./host { InstanceId }
import ./scheduler { Job }

// How long a helper that's cut short has to clean up, between SIGTERM and SIGKILL.
const grace = 5s

// How long to keep reading after a helper exits, if the service that it left holds its output open.
const output_delay = 200ms

// What a check exits with if the service is dead.
const dead_code = 3

pub type Outcome =
  | started(InstanceId, address: Text)
  | start_failed(InstanceId, reason: Text)
  | stopped(InstanceId)
  | stop_failed(InstanceId, reason: Text)
  | checked(InstanceId, Verdict)

// A service's stop doesn't wait for its check to end, so it can have one helper of each kind.
type Run = job(InstanceId) | check(InstanceId)

// A job that has no outcome yet. A start keeps its output from the last line that isn't blank.
type Progress = starting(output: List<u8>) | stopping

pub type Helpers {
  program: Setting,
  timeout: Duration,
  running: children.Children<Run>,
  jobs: Map<InstanceId, Progress> = Map(),
  log: HelperLog = :unopened,
}

pub fn Helpers.new(program: Setting, timeout: Duration) -> Helpers {
  Helpers { program, timeout, running: children.Children<Run>.new(max_queued_bytes: 0) }
}

// If the job's `log` is a pipe, `next` passes it on, so the helper can log even if nobody reads it.
pub fn Helpers.begin(edit self, job: Job, log: exec.Stdio = :inherit) {
  match job {
    :start(id, recipe, callees) => {
      var arguments: List<Text> = [recipe.client, recipe.name, recipe.version, "{recipe.memory_mb}"]
      for callee in callees { arguments.push("{callee.name}={callee.address}") }
      @jobs[id] = :starting([])
      @launch(:job(id), "{@program} start {id} {any_argument(arguments)}", :pipe, log)
    }
    :stop(id) => {
      @jobs[id] = :stopping
      @launch(:job(id), "{@program} stop {id}", :discard, log)
    }
  }
}

pub fn Helpers.begin_check(edit self, id: InstanceId) {
  @launch(:check(id), "{@program} check {id}", :discard, :inherit)
}

// The check still has an outcome, once it has exited.
pub fn Helpers.cut_check_short(edit self, id: InstanceId) { @running.stop(:check(id)) }

fn Helpers.launch(edit self, run: Run, command: Command, output: exec.Stdio, error: exec.Stdio) {
  // What a helper leaves running outlives it, unless the helper is cut short.
  started = exec.start(command, exec.Start { output, error, group: :tree_until_exit })
  if not @running.add(run, started, @timeout, exec.StopOptions {
    grace,
    read_after: output_delay,
  }) {
    panic("an instance has one job and one check at a time")
  }
}

// Whether every start and stop has ended, and `next` has returned its outcome.
pub fn Helpers.are_done(self) -> Bool { @jobs.is_empty() }

// Waits until `next` may have an outcome. Canceling the wait loses nothing.
pub fn Helpers.wait(edit self) { @running.wait() }

pub fn Helpers.next(edit self) -> Outcome? {
  while @running.next() is some(event) {
    match event {
      :output(:job(id), bytes) => {
        :starting(output) = edit @jobs[id] else panic("only a start's output is read")
        output = copy from_last_line(concat([output, bytes]))
      }
      :exited(:job(id), result) => return @end_job(id, result.status)
      :exited(:check(id), result) => return :checked(id, verdict_of(result.status, @timeout))
      :error(_, bytes) => @log.write(bytes)
      :output(:check(_), _) | :writable(_) => {}
    }
  }

  none
}

// Cuts short the jobs and checks in progress. They have no outcome.
pub fn Helpers.cancel_all(edit self) {
  @running.stop_all()
  @jobs.clear()
}

fn Helpers.end_job(edit self, id: InstanceId, status: exec.ExitStatus) -> Outcome {
  progress = @jobs.swap_remove(id) else panic("a job ends once")
  match (progress, problem_with(status, @timeout)) {
    (:stopping, none) => :stopped(id)
    (:stopping, some(reason)) => :stop_failed(id, reason)
    (:starting(_), some(reason)) => :start_failed(id, reason)
    (:starting(output), none) => {
      address = address_in(output) else return :start_failed(id, "the helper printed no address")
      :started(id, address)
    }
  }
}

fn verdict_of(status: exec.ExitStatus, timeout: Duration) -> Verdict {
  if status is :exited(code) and code == dead_code { return :dead }
  if problem_with(status, timeout) is some(reason) { :failed(reason) } else { :alive }
}

fn problem_with(status: exec.ExitStatus, timeout: Duration) -> Text? {
  match status {
    :exited(0) => none
    :exited(code) => "the helper exited with {code}"
    :killed(signal) => "the helper was killed by signal {signal}"
    :timed_out => "the helper took over {timeout}"
    :needs_terminal => "the helper needed the terminal"
    :too_large | :canceled => "the helper was cut short"
    :not_runnable => "the helper isn't a program"
    :failed(cause) => "the helper couldn't be run: {cause}"
  }
}

// Drops all that comes before the last line that isn't blank.
fn from_last_line(output: [u8]) -> [u8] {
  line_break = output.trim_end().find_last('\n') else return output
  output[line_break + 1..]
}

// An address is one word of visible ASCII, so that a line of progress isn't taken for one.
fn address_in(line: [u8]) -> Text? {
  word = line.trim()
  if word.is_empty() or not word.all(byte => byte is '!'..='~') { return none }
  try word.utf8()
}
