import exec { FakeExec, FakeStreams, Script, Scripts }
import json
import system { FakeDisk, FakeStdin }

type Minutes = Int where 0 <= it <= 600

// Reads the announcements, and is away for the next of its pauses before each write.
type SlowReader { pauses: List<Minutes> = [], heard: List<u8> = [] }

SlowReader is Stdout {
  fn write(self, _data: [u8]) { panic("announcements aren't buffered") }
  fn flush(self) -> Stdout.flush { :done }

  fn write_unbuffered(edit self, data: [u8], _more_ms: Int) -> Stdout.write_unbuffered {
    if tasks.sleep(1m * (@pauses.pop() else 0)) is not :woke { return :timed_out }
    @heard.extend(data)
    :done
  }
}

with Exec, Scripts = FakeExec.new(), Net = FakeStreams.new()
with Fs, Disk, FileInfo, FileControl = FakeDisk.new()
with Stdin = FakeStdin.new([]), Stdout = SlowReader {}

const push = `{"type":"push","client":"acme","preview":"a","revision":"r1","services":[{"name":"db","version":"16","memory_mb":100}]}`
const visit = `{"type":"visit","client":"acme","preview":"a"}`

test "without a signal, a reader misses nothing, however slow it is" (pauses: List<Minutes>) {
  Exec.register("helper", Script { steps: [:sleep(10s), :stdout("host:80\n")] })
  Stdout.pauses = copy pauses
  settings = Settings { limit_mb: 300, idle_after: 10m, patience: 15m, max_helpers: 4 }
  for event in [push, visit] {
    Stdin.input = concat([event, "\n"])
    run(settings, Helpers("helper", 1m), StateFolder.open("state"))
  }

  heard = Stdout.heard.utf8_lossy().lines().map(line => copy json.parse(line).at("type").text())
  expect heard.join(" ") == "starting ready asleep asleep starting ready asleep"
}
