// What the worker tells the outside world: one JSON object on each line.
import json { Json }
import ./host { InstanceId }

pub type Announcement =
  | waiting(Revision)
  | starting(Revision)
  | ready(Ready)
  | failed(Failed)
  | down(Revision)
  | asleep(Subject)
  | unknown(Subject)
  | closed(Subject)
  | died(Died)
  | check_failed(HelperFailed)
  | stop_failed(HelperFailed)
  | rejected(Rejected)

pub data Subject { client: Text, preview: Text }
pub data Revision { client: Text, preview: Text, revision: Text }

// `addresses` has the address of each service, by its name.
pub data Ready { client: Text, preview: Text, revision: Text, addresses: Map<Text, Text> }

pub data Failed { client: Text, preview: Text, revision: Text, reason: Text }
pub data Died { client: Text, service: Text, instance: InstanceId }
pub data HelperFailed { client: Text, service: Text, instance: InstanceId, reason: Text }
pub data Rejected { line: Int, reason: Text }

Announcement is Json { tag = :member("type") }

pub fn Announcement.line(self) -> Text { "{json.encode(self)}\n" }

expect Announcement.asleep(Subject { client: "acme", preview: "a\nb" }).line()
  == `{"type":"asleep","client":"acme","preview":"a\nb"}` + "\n"
