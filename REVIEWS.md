# Reviews

## 2027-01-09, at 5ecee78
Three bugs. None loses data, exceeds the memory limit or leaves a service running.

**Tried,** all through the built program: the 16 examples and 7 ticket cases; odd JSON, names and options; piping it into itself; a state folder that's linked, cut short, removed or in use; helpers that are slow, noisy, missing or failing; a stalled reader; steady streams of pushes; and 200 random stories with urgent pushes, deaths, a kill and a SIGTERM, checked against the helper's record for memory, order and leftovers. 1,000 previews of 5 services took 13 s, or 25 s with most of them waiting.

The inputs below use this, in an empty folder for each, with the built program as `$PROGRAM`. A service's version is the seconds that its start takes.

```sh
cat > helper <<'END'
#!/bin/sh
echo "$(date +%T) $*" >&2
case $1 in
  start) sleep "$5"; echo "$4-$2" ;;
  stop) sleep "${STOP:-0}"; [ "$2" != "$STUCK" ] ;;
esac
END
chmod +x helper
service() { printf '{"name":"%s","version":"%s","memory_mb":%s,"calls":[%s]}' "$@"; }
push() { printf '{"type":"push","client":"acme","preview":"%s","revision":"r","services":[%s],"urgent":%s}\n' "$1" "$2" "${3:-false}"; }
worker() { "$PROGRAM" --helper ./helper --memory 1000 --state state "$@"; }
```

### Bug 1. Later pushes keep a `starting` preview from ever starting
```sh
for i in $(seq 60); do
  push busy "$(service web$i 2 300)" true
  if [ $i = 3 ]; then push fix "$(service app 0 600)"; fi
  sleep 0.7
done | worker
```
**Right:** `fix` starts within a few seconds, once the starts that came before it have finished and been stopped. It's announced as `starting`, so it "has been given memory", and 600 MB fits beside the 300 that `busy` needs. Rule 7 says that it ends up ready. Rule 11, and the ticket's "Must hold", say that an urgent push takes no memory from it.

**Seen:** `fix` is announced as `starting` at once, but its helper isn't run until the pushes end, 41 s later. Meanwhile 57 later revisions of `busy` are started. It's the same if no push is urgent, or if only `fix` is. No helper fails, and nothing is announced to say that it's stuck.

A stream of new previews does it to the protected preview, with no visits, which rule 8 forbids:
```sh
for i in $(seq 100); do
  push p$i "$(service web$i 0 100)"
  if [ $i = 13 ]; then push big "$(service app 0 900)"; fi
  sleep 0.4
done | STOP=1 worker --idle 0s --patience 0s
```
`big` gets `waiting` and then `starting`. All 87 later previews become ready before its helper is run, 35 s after its push, when the stream has ended. Urgent ones do the same.

### Bug 2. After a failed stop, an earlier starting preview loses its memory to a later urgent one
```sh
{
  push old "$(service x 0 400)"; sleep 0.3
  push first "$(service db 3 100),$(service web 0 500 '"db"')"; sleep 0.3
  echo '{"type":"close","client":"acme","preview":"old"}'; sleep 0.3
  push late "$(service u 3 400)" true; sleep 5
} | STOP=1 STUCK=1 worker
```
**Right:** `first` becomes ready, as it does without the last push, since its 600 MB fits beside the 400 that won't stop. `late` waits. That's rule 11, and NOTES.md says that "the latest starting previews go back".

**Seen:** at `stop_failed` both are still starting, and it's `first` that's announced as `waiting`. Its database is stopped, `late` becomes ready, and `first` never does.

### Bug 3. Memory that a replacement frees at once is overlooked for a push that arrives with it
```sh
{
  push shop "$(service db 0 100),$(service big 0 600)"; sleep 0.3
  push fix "$(service u 0 800)" true; sleep 0.3
  { push shop "$(service db 0 100)"; push routine "$(service n 0 300)"; } > both
  cat both; sleep 1
} | worker
```
**Right:** `shop` is ready at once with 100 MB, so `fix` fits and goes first. An urgent preview may be passed only if it doesn't fit. That's what happens if the last two pushes come a moment apart.

**Seen:** `routine` gets the memory, and `fix` goes on waiting, which would be for at least `--idle`.

It also puts a preview to sleep for nothing, against rule 6. In place of `fix`, serve an idle preview of 200 MB, and visit `shop` so that it's in use. The same two pushes put the idle one to sleep, though only 600 of the 1,000 MB are then needed.

### For the owner to decide
README.md or NOTES.md gives each of these, and the program does as they say. The limit was 1,000 MB.
- **On a busy day, urgency may do nothing.** Three 600 MB previews were overdue, and an urgent one of 600 MB started after them all. The ticket puts it first. This is the open question in NOTES.md, and it arises whenever waits exceed `--patience`.
- **An urgent fix can wait without end beside free memory.** A 300 MB preview was being visited, and a 900 MB one was overdue. An urgent one of 200 MB waited for as long as the visits went on, with 700 MB free.
- **One outage can fail a preview.** Three services that don't call each other died together. That used both repairs, and the preview was `failed` until its next visit.
