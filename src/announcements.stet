// What the worker tells the outside world.
import ./host { InstanceId }

pub type Announcement =
  | waiting(Revision)
  | starting(Revision)
  | ready(Ready)
  | failed(Failed)
  | asleep(Preview)
  | unknown(Preview)
  | closed(Preview)
  | stop_failed(StopFailed)

pub data Preview { client: Text, preview: Text }
pub data Revision { client: Text, preview: Text, revision: Text }

// `addresses` has the address of each service, by its name.
pub data Ready { client: Text, preview: Text, revision: Text, addresses: Map<Text, Text> }

pub data Failed { client: Text, preview: Text, revision: Text, reason: Text }
pub data StopFailed { client: Text, service: Text, instance: InstanceId, reason: Text }
