// The previews that are waiting for memory: their order, how long each has waited, and who has
// passed it meanwhile.
import ./host { PreviewId }

// Each wait has a `place` of its own, which is negative if it went back to the front. It keeps that
// when it becomes urgent, but is then ordered by its `urgent_place`.
pub data Wait { preview: PreviewId, place: Int, since: Duration, urgent_place: Int? = none }

// Whether it's neither urgent nor back from starting.
pub fn Wait.is_ordinary(self) -> Bool { @urgent_place is none and @place > 0 }

// First come those that went back to the front, then the urgent ones, and then the rest.
fn Wait.rank(self) -> (Bool, Int) { (@is_ordinary(), @urgent_place else @place) }

pub fn Wait.is_ahead_of(self, other: Wait) -> Bool { @rank() < other.rank() }

// Orders waits by when they began, and by their places if that was at the same time.
pub fn Wait.seniority(self) -> (Duration, Int) { (@since, @place) }

// Whether it's urgent, and began when the other was already overdue. Any number of such waits can
// come, so they mustn't all go ahead freely.
pub fn Wait.is_newcomer_to(self, other: Wait, patience: Duration) -> Bool {
  @urgent_place is not none
    and other.seniority() < @seniority()
    and @since >= other.since + patience
}

// Whether getting memory before the other counts as passing it.
pub fn Wait.would_pass(self, other: Wait, patience: Duration) -> Bool {
  other.is_ahead_of(self) or @is_newcomer_to(other, patience)
}

// A wait that ended in getting memory, and the line's `place_count` at the time. That tells whom it
// passed, in the same space however long the line is.
data Admission { wait: Wait, place_count: Size }

fn Admission.has_passed(self, other: Wait, patience: Duration) -> Bool {
  if other.place.abs() > @place_count { return false }
  if other.urgent_place is some(place) and place > @place_count {
    return @wait.would_pass(Wait { ..other, urgent_place: none }, patience)
  }

  @wait.would_pass(other, patience)
}

pub type Line {
  pub readonly waits: List<Wait> = [],
  place_count: Size = 0,  // A place is given out each time that a wait begins or becomes urgent.
  admissions: Map<PreviewId, List<Admission>> = Map(),
}
  claim every i in 0..@waits.size {
    every j in 0..i { @waits[j].is_ahead_of(@waits[i]) }
  }
  claim every wait in @waits { -@place_count <= wait.place <= @place_count }
  claim every wait in @waits {
    if wait.urgent_place is some(urgent) { 0 < wait.place < urgent <= @place_count }
  }

pub fn Line.new() -> Line { Line {} }

pub fn Line.is_empty(self) -> Bool { @waits.is_empty() }

pub fn Line.has(self, preview: PreviewId) -> Bool { @waits.any(wait => wait.preview == preview) }

pub fn Line.previews(self) -> List<PreviewId> { @waits.map(wait => wait.preview) }

// A preview that's already in the line keeps its place and its time.
pub fn Line.join(edit self, preview: PreviewId, now: Duration) {
  claim if (old self).has(preview) { @waits == old @waits }
  claim (old self).has(preview)
    or (@waits.last() is some(it)
      and it.preview == preview
      and it.since == now
      and @waits == old @waits + [it])

  if @has(preview) { return }
  @place_count += 1
  @waits.push(Wait { preview, place: @place_count, since: now })
}

// Moves a waiting preview ahead of the ordinary ones, unless it's there already.
pub fn Line.make_urgent(edit self, preview: PreviewId) {
  claim any wait in @waits { wait.preview == preview and not wait.is_ordinary() }
  claim every wait in old @waits {
    @waits.has(wait) or (wait.preview == preview and @has_made_urgent(wait))
  }

  // It stays behind all that were urgent before it, or went back to the front.
  claim every wait in @waits {
    (old @waits).has(wait)
      or (wait.preview == preview
        and every other in old @waits { other.is_ordinary() or other.is_ahead_of(wait) })
  }

  at = @waits.find_where(wait => wait.preview == preview) else panic("it's in the line")
  first_ordinary = @waits[..=at].find_where(wait => wait.is_ordinary()) else return
  @place_count += 1
  wait = @waits.remove(at)
  @waits.insert(first_ordinary, Wait { ..wait, urgent_place: @place_count })
}

// Whether an ordinary wait has become urgent, and is otherwise as it was.
pub spec fn Line.has_made_urgent(self, wait: Wait) -> Bool {
  wait.is_ordinary() and any it in @waits {
    it.urgent_place is not none and Wait { ..it, urgent_place: none } == wait
  }
}

// Begins a new wait for a preview that was starting.
pub fn Line.return_to_front(edit self, preview: PreviewId, now: Duration) {
  @place_count += 1
  @waits.insert(0, Wait { preview, place: -@place_count, since: now })
}

// The preview has been given memory, so it has passed all that it `would_pass`.
pub fn Line.admit(edit self, preview: PreviewId, patience: Duration) {
  at = @waits.find_where(wait => wait.preview == preview) else panic("it's in the line")
  latest = Admission { wait: @waits.remove(at), place_count: @place_count }

  // An earlier admission is kept only if it passed a wait that this one doesn't.
  edit kept = @admissions.get_or_insert(preview, [])
  kept.retain(
    earlier => @waits.any(
      wait => earlier.has_passed(wait, patience) and not latest.has_passed(wait, patience)
    )
  )
  if @waits.any(wait => latest.has_passed(wait, patience)) { kept.push(latest) }
}

// Whether the preview has passed this wait, which is still going on.
pub fn Line.has_passed(self, preview: PreviewId, wait: Wait, patience: Duration) -> Bool {
  admissions = @admissions.get(preview) else return false
  admissions.any(admission => admission.has_passed(wait, patience))
}

pub fn Line.forget(edit self, preview: PreviewId) {
  @waits.retain(wait => wait.preview != preview)
  @admissions.swap_remove(preview)
}
