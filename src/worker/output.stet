// Saves the state, and writes the announcements that go with it.
part of worker

// A closed preview isn't among the state's previews, so its closure is kept until it's been sent.
fn Worker.save(edit self, take state: State) {
  state.closures = @unsent.filter_map(it => if it is :closed(preview) { preview } else { none })
  @folder.save(state)
  @saved = state
}

fn Worker.announce(edit self, news: [Announcement]) { @unsent.extend(news) }

fn text_of(news: [Announcement]) -> Text { news.map(announcement => announcement.line()).join("") }

// If the task is canceled in the middle of the write, the rest of it has `grace` to finish.
fn Worker.send(edit self, grace: Duration) {
  claim if succeeds {
    (old @unsent).is_empty()
      or Stdout.write_unbuffered(text_of(old @unsent).bytes, _) returned :done
  }

  if @is_output_torn { fail output_error(:canceled) }
  if @unsent.is_empty() { return }
  match Stdout.write_unbuffered(text_of(@unsent), grace.ms()) {
    :done => @unsent.clear()
    :torn(_) | :malformed => {
      @is_output_torn = true
      fail output_error(:canceled)
    }
    :timed_out | :canceled => fail output_error(:canceled)
    :failed(reason) => fail output_error(reason)
  }
}

// Waits for the reader as the loop does, but still gives it a chance after a signal.
fn Worker.send_despite_signal(edit self) {
  @send(grace: stalled_reader_limit) catch e {
    if not has_had_signal() { fail e }
    tasks.uncanceled(stalled_reader_limit, () => @send(grace: 0s))
  }
}

fn output_error(reason: system.FsError) -> io.Error { io.Error { path: "standard output", reason } }
