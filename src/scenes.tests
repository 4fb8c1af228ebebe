// What the tests of the whole program share, for writing its input and reading its output.
import json
import ./samples { services }

pub fn event(kind: Str, preview: Str, rest: Str = "", client: Str = "acme") -> Text {
  `{"type":"` + kind + `","client":"` + client + `","preview":"` + preview + `"` + rest + "}\n"
}

// Pushes services that are written as samples.tests says. Unless it's given, the revision is the
// first service's version. The line is spelled out here, and not by the program's own types.
pub fn push(
  preview: Str,
  declared: Str,
  revision: Str? = none,
  client: Str = "acme",
  is_urgent: Bool? = none,
) -> Text {
  all = services(declared)
  listed = all.map(it => {
    calls = if it.calls.is_empty() { "" } else { `,"calls":` + json.encode(it.calls) }
    `{"name":"`
      + it.name
      + `","version":"`
      + it.version
      + `","memory_mb":`
      + "{it.memory_mb}{calls}}"
  })

  var rest =
    `,"revision":"` + (revision else all[0].version) + `","services":[` + listed.join(",") + "]"
  if is_urgent is some(it) { rest += `,"urgent":` + "{it}" }
  event("push", preview, rest, client)
}

// Shortens each announcement to its type and its preview, if it has one.
pub fn summary(output: Str) -> Text {
  output.lines()
    .map(line => {
      announcement = json.parse(line)
      kind = announcement.at("type").text()
      if kind is "stop_failed" | "check_failed" | "died" { return "{kind}" }
      "{kind} {announcement.at("preview").text()}"
    })
    .join(", ")
}

// The types of a preview's announcements.
pub fn news_of(preview: Str, output: Str) -> List<Text> {
  output.lines()
    .map(line => json.parse(line))
    .filter(announcement => announcement.at("preview").text() == preview)
    .map(announcement => copy announcement.at("type").text())
}
