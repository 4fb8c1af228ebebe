// What one run of the worker leaves for the next.
import error
import io
import json { Json }
import ./announcements { Subject }
import ./host { InstanceId, Leftover, PreviewId }
import ./plans { Plan }

pub data State {
  next_id: InstanceId,
  previews: List<SavedPreview>,
  leftovers: List<Leftover>,     // An instance is listed here before its start begins.
  closures: List<Subject> = [],  // Those that may not have been announced.
}

pub data SavedPreview { id: PreviewId, wanted: Plan, last_ready: Plan? }

State is Json { is_saved = true }

pub fn State.new() -> State { State { next_id: 1, previews: [], leftovers: [] } }

pub type StateFolder { file: Path, _lock: io.Lock, last_saved: Text = "" }

// Only one worker may have the folder, since a second would stop the first one's services.
pub fn StateFolder.open(folder: Path) -> StateFolder {
  io.make_folders(folder)
  lock = io.lock("{folder}/", 0s) catch io.Error { reason: :busy, .. } {
    fail error.other("another worker is using {folder.display()}")
  }

  StateFolder { file: "{folder}/state.json", _lock: lock }
}

pub fn StateFolder.load(self) -> State {
  saved = io.read(@file) catch io.Error { reason: :missing, .. } { return State() }
  state = json.decode<State>(saved) catch e {
    fail error.other("{@file.display()} is damaged: {e}")
  }

  // No run counts that far, and from there none can overflow.
  if not (1 <= state.next_id <= 1 << 62) {
    fail error.other("{@file.display()} is damaged: next_id is out of range")
  }

  state
}

pub fn StateFolder.save(edit self, state: State) {
  encoded = json.encode(state)
  if encoded == @last_saved { return }
  io.save(@file, encoded)
  @last_saved = encoded
}
