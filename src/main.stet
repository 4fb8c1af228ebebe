// previews --helper PROGRAM --memory MB --state FOLDER
//     [--idle DURATION] [--patience DURATION] [--jobs N] [--timeout DURATION] [--check DURATION]
//
// Reads pushes, visits and closures from standard input, keeps the previews running through the
// helper, and writes announcements to standard output.
import cli
import io
import sockets
import ./helpers { Helpers }
import ./plans { Megabytes }
import ./scheduler { Settings }
import ./state { StateFolder }
import ./worker

// Turns pushes into running previews.
data Options {
  helper: cli.Setting,    // the program that starts, stops and checks a service
  memory: Megabytes,      // how much memory all the services may take together
  state: cli.File,        // where to remember the previews and their services
  idle: Delay = 10m,      // how long after its last visit a preview may be put to sleep
  patience: Delay = 15m,  // how long a preview waits before passing it is limited
  jobs: Jobs = 4,         // how many starts and stops to run at once, and how many checks
  timeout: Period = 5m,   // the time limit for each helper
  check: Period?,         // how often to check that each service is alive
}

Options is cli.Cli {
  helper as "--helper PROGRAM"
  memory as "--memory MB"
  state as "--state FOLDER"
  idle as "--idle DURATION"
  patience as "--patience DURATION"
  timeout as "--timeout DURATION"
  check as "--check DURATION"
}

type Delay = Duration where it >= 0s, "can't be negative"
type Jobs = Int where it >= 1
type Period = Duration where it > 0s, "must be more than 0s"

fn serve(options: Options) {
  settings = Settings {
    limit_mb: options.memory,
    idle_after: options.idle,
    patience: options.patience,
    max_helpers: options.jobs,
    check_interval: options.check,
  }

  folder = StateFolder.open(options.state.path())
  worker.run(settings, Helpers(options.helper.setting(), options.timeout), folder)
}

fn main() -> u8 {
  options = cli.read<Options>("previews") catch e { return cli.report(e) }

  // Each stop has its own time limit, so the teardown needs none. A second Ctrl-C cuts it short.
  (exit_code, _) = sockets.until_signal([:int, :term, :hup], forever, () => {
    serve(options) catch e { return io.report(1, "previews: {e}") }
    0
  })

  exit_code
}
