// The announcements that an event or a helper's result calls for by itself.
import /src/host { PreviewId }

// Such as "failed r3".
data Answer { preview: PreviewId, text: Text }

pub type Due {
  answers: List<Answer> = [],
  reports: List<Text> = [],  // What's still to be announced of services, such as "died 3".
}

pub fn Due.new() -> Due { Due {} }

pub fn Due.is_empty(self) -> Bool { @answers.is_empty() and @reports.is_empty() }

pub fn Due.add_answer(edit self, preview: PreviewId, text: Str) {
  @answers.push(Answer { preview, text })
}

pub fn Due.has_answer_for(self, preview: PreviewId) -> Bool {
  @answers.any(answer => answer.preview == preview)
}

// A preview's answers come in the order of their events.
pub fn Due.hear_answer(edit self, preview: PreviewId, text: Str) {
  at = @answers.find_where(answer => answer.preview == preview) else panic("nobody asked for that")
  expect @answers.remove(at).text == text
}

pub fn Due.add_report(edit self, text: Str) { @reports.push(text) }

pub fn Due.hear_report(edit self, text: Str) { expect @reports.remove(0) == text }
