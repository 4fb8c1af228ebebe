// The previews that are waiting for memory: their order, how long each has waited, and who has
// passed it meanwhile.
import ./host { PreviewId }

// Places rise from the front of the line to the back, and no two waits ever have the same one.
pub data Wait { preview: PreviewId, place: Int, since: Duration }

// The places from `front` up to, but not including, `own`. A range takes the same space however
// long the line is, and no wait that begins later falls inside it.
data Passed { front: Int, own: Int }

pub type Line {
  pub readonly waits: List<Wait> = [],
  wait_count: Size = 0,  // How many have ever begun.
  passed: Map<PreviewId, List<Passed>> = Map(),
}
  claim every i in 0..@waits.size {
    every j in 0..i { @waits[j].place < @waits[i].place }
  }
  claim every wait in @waits { -@wait_count <= wait.place <= @wait_count }

pub fn Line.new() -> Line { Line {} }

pub fn Line.is_empty(self) -> Bool { @waits.is_empty() }

pub fn Line.has(self, preview: PreviewId) -> Bool { @waits.any(wait => wait.preview == preview) }

pub fn Line.previews(self) -> List<PreviewId> { @waits.map(wait => wait.preview) }

// A preview that's already in the line keeps its place and its time.
pub fn Line.join(edit self, preview: PreviewId, now: Duration) {
  claim if (old self).has(preview) { @waits == old @waits }
  claim (old self).has(preview)
    or (@waits.last() is some(it)
      and it.preview == preview
      and it.since == now
      and @waits == old @waits + [it])

  if @has(preview) { return }
  @wait_count += 1
  @waits.push(Wait { preview, place: @wait_count, since: now })
}

// Begins a new wait for a preview that was starting.
pub fn Line.return_to_front(edit self, preview: PreviewId, now: Duration) {
  @wait_count += 1
  @waits.insert(0, Wait { preview, place: -@wait_count, since: now })
}

// The preview has been given memory, so it has passed all that were ahead of it.
pub fn Line.admit(edit self, preview: PreviewId) {
  at = @waits.find_where(wait => wait.preview == preview) else panic("it's in the line")
  latest = Passed { front: @waits[0].place, own: @waits[at].place }
  @waits.remove(at)

  // An earlier range adds something only if the preview has since gone back to the front.
  edit ranges = @passed.get_or_insert(preview, [])
  ranges.retain(range => range.own > latest.own)
  if at > 0 { ranges.push(latest) }
}

// Whether the preview has been admitted from behind this wait, which is still going on.
pub fn Line.has_passed(self, preview: PreviewId, wait: Wait) -> Bool {
  ranges = @passed.get(preview) else return false
  ranges.any(range => range.front <= wait.place < range.own)
}

pub fn Line.forget(edit self, preview: PreviewId) {
  @waits.retain(wait => wait.preview != preview)
  @passed.swap_remove(preview)
}
