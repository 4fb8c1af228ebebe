// Passes what helpers log on to the worker's standard error, for as long as somebody reads that.
import exec
import net
import tasks
import unix { Stderr }
import ./signals { has_had_signal, stalled_reader_limit }

// A pipe takes this much whole or not at all. No write may follow one that a signal left half done.
const piece_size = 512

pub type HelperLog =
  | unopened
  | open(net.ConnId)
  | blocking  // Standard error couldn't be opened as a stream, so a write can't be given up.
  | unread    // A write has failed, so the rest is dropped.

pub fn HelperLog.write(edit self, bytes: [u8]) {
  if self is :unopened {
    self = if Exec.standard_stream(:error) is :ok(stream) { :open(stream) } else { :blocking }
  }

  is_written = match self {
    :open(stream) => bytes.chunks(piece_size).all(piece => send(stream, piece))
    :blocking => Stderr.write(bytes) is :done
    :unopened | :unread => false
  }

  if not is_written { self = :unread }
}

fn send(stream: net.ConnId, piece: [u8]) -> Bool {
  if Net.write(stream, piece) is :sent { return true }
  has_had_signal()
    and tasks.uncanceled(stalled_reader_limit, () => Net.write(stream, piece)) is :sent
}
