// What the worker reads: one JSON object on each line.
import json { Json }
import ./host { PreviewId }
import ./plans { Declared, Name }

pub type Event = push(Push) | visit(Target) | close(Target)

pub data Push {
  client: Name,
  preview: Label,
  revision: Label,
  services: List<Declared>,
  urgent: Bool = false,
}

pub data Target { client: Name, preview: Label }
pub type Label = Text where not it.is_empty(), "can't be empty"

pub data NotAnEvent { reason: Text }

Event is Json { tag = :member("type") }

// An unknown field is refused, since a misspelled "calls" would start a service too early.
pub fn parse(line: [u8]) -> Event {
  json.decode_strict<Event>(line) catch e { fail NotAnEvent { reason: without_line_number(e) } }
}

// The decoder sees one line at a time, so any line number that it gives is 1.
fn without_line_number(problem: json.Error) -> Text {
  reason = "{problem.reason}"
  place = copy "{problem}".trim_suffix(reason)
  place + reason.trim_prefix("line 1: ")
}

pub fn Event.preview(self) -> PreviewId {
  match self {
    :push(push) => PreviewId { client: push.client, name: push.preview }
    :visit(target) | :close(target) => PreviewId { client: target.client, name: target.preview }
  }
}
