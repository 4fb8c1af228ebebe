// Builds the announcements, which wait in the outbox until `advance` hands them over.
part of scheduler

pub fn subject(preview: PreviewId) -> Subject {
  Subject { client: preview.client, preview: preview.name }
}

fn Scheduler.wanted_revision(self, preview: PreviewId) -> Revision {
  revision = @previews[preview].wanted.revision
  Revision { client: preview.client, preview: preview.name, revision }
}

fn Scheduler.helper_failure(self, id: InstanceId, reason: Str) -> HelperFailed {
  Recipe { client, name, .. } = @host.instances[id].recipe
  HelperFailed { client, service: name, instance: id, reason }
}

fn Scheduler.announce_failure(edit self, preview: PreviewId, revision: Str, reason: Str) {
  @outbox.push(:failed(Failed { client: preview.client, preview: preview.name, revision, reason }))
}

fn Scheduler.announce_ready(edit self, preview: PreviewId) {
  deployment = @host.serving[preview]
  addresses = Map.of(@endpoints(deployment.ids), each => (each.name, each.address))
  revision = deployment.plan.revision
  @outbox.push(:ready(Ready { client: preview.client, preview: preview.name, revision, addresses }))
}

fn Scheduler.announce_waiting(edit self) {
  claim every preview: PreviewId {
    if (old self).has_told_asleep(preview) { @has_told_asleep(preview) }
  }

  for wait in @line.waits {
    if not replace(edit @previews[wait.preview].is_told_to_wait, true) {
      @outbox.push(:waiting(@wanted_revision(wait.preview)))
    }
  }
}
