// What the tests of the whole program share: its options, its input, a fake helper, and ways to
// read its output.
import exec { Script, ScriptStep }
import json
import server/scenarios { CommandResult, run_command }
import ./samples { services }

const required = "--helper helper --state state"
pub const tight = "{required} --memory 300"
pub const roomy = "{required} --memory 1000"
pub const one_job = "{roomy} --jobs 1"
pub const checking = "{one_job} --check 100ms"

with scenarios

// JSON is easier to interpolate with single quotes.
fn json_line(fields: Str) -> Text { "\{{fields}}\n".replace("'", `"`) }

// A visit or a closure.
pub fn event(kind: Str, preview: Str) -> Text {
  json_line("'type':'{kind}','client':'acme','preview':'{preview}'")
}

// Pushes services that are written as samples.tests says. Unless it's given, the revision is the
// first service's version. The line is spelled out here, and not by the program's own types.
pub fn push(
  preview: Str,
  declared: Str,
  revision: Str? = none,
  client: Str = "acme",
  is_urgent: Bool? = none,
) -> Text {
  all = services(declared)
  listed = all.map(it => {
    calls = if it.calls.is_empty() { "" } else { `,"calls":` + json.encode(it.calls) }
    "\{'name':'{it.name}','version':'{it.version}','memory_mb':{it.memory_mb}{calls}}"
  })

  target = "'client':'{client}','preview':'{preview}','revision':'{revision else all[0].version}'"
  urgency = if is_urgent is some(it) { ",'urgent':{it}" } else { "" }
  json_line("'type':'push',{target},'services':[{listed.join(",")}]{urgency}")
}

// Runs the program to its end, on events that arrive together.
pub fn run_events(options: Str, events: [Text]) -> CommandResult {
  run_command(options, input: events.join(""))
}

// How long the fake helper takes.
pub table Pace | start: Duration | stop: Duration {
  usual        | 10s             | 2s
  quick        | 0s              | 0s
}

// At any pace, the version "slow" takes two seconds to start, and "bad" never becomes healthy.
pub fn fake_helper(pace: Pace) {
  fake_starts("start", pace.start)
  fake_starts("start slow", 2s)
  on("start bad", takes: 24h)
  on("stop", takes: pace.stop)
  on("check")
}

// A script can't see its arguments, so each of the first instances needs one for its own address.
fn fake_starts(words: Str, time: Duration) {
  on(words, takes: time, prints: "elsewhere\n")
  for id in 1..=12 { on("{words} {id}", takes: time, prints: "at-{id}\n") }
}

// Says what the helper does when its arguments include these words. The match with the most words
// wins, and then the latest, so a test can't override every start just by "start".
pub fn on(words: Str, takes: Duration = 0s, code: Int = 0, prints: Str = "") {
  var steps = List<ScriptStep>()
  if takes > 0s { steps.push(:sleep(takes)) }
  if not prints.is_empty() { steps.push(:stdout(prints)) }
  Exec.register("helper", Script { steps, code }, words.words().map(word => copy word))
}

pub fn helper_calls() -> List<Text> {
  Exec.calls.filter(call => call[0] == "helper").map(call => call[1..].join(" "))
}

// Shortens each announcement to its type and its preview, if it has one.
pub fn summary(output: Str) -> Text {
  output.lines()
    .map(line => {
      announcement = json.parse(line)
      kind = announcement.at("type").text()
      if kind is "stop_failed" | "check_failed" | "died" { return "{kind}" }
      "{kind} {announcement.at("preview").text()}"
    })
    .join(", ")
}

// The types of a preview's announcements.
pub fn news_of(preview: Str, output: Str) -> List<Text> {
  output.lines()
    .map(line => json.parse(line))
    .filter(announcement => announcement.at("preview").text() == preview)
    .map(announcement => copy announcement.at("type").text())
}

// Expects that the run made the announcements that these parts list between them.
pub fn expect_news(ended: CommandResult, parts: [Str], exit_code: Int = 0) {
  expect ended.exit_code == exit_code
  expect summary(ended.stdout) == parts.join(", ")
}
