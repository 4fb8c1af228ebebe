# Reviews

Bugs 1 to 4 below have since been fixed, and so has closing the terminal. The owner kept the other points as they are, and README.md gives them under "Limits".

## 2027-01-09, at 5ecee78
Three bugs. None loses data, exceeds the memory limit or leaves a service running.

**Tried,** all through the built program: the 16 examples and 7 ticket cases; odd JSON, names and options; piping it into itself; a state folder that's linked, cut short, removed or in use; helpers that are slow, noisy, missing or failing; a stalled reader; steady streams of pushes; and 200 random stories with urgent pushes, deaths, a kill and a SIGTERM, checked against the helper's record for memory, order and leftovers. 1,000 previews of 5 services took 13 s, or 25 s with most of them waiting.

The inputs below use this, in an empty folder for each, with the built program as `$PROGRAM`. A service's version is the seconds that its start takes.

```sh
cat > helper <<'END'
#!/bin/sh
echo "$(date +%T) $*" >&2
case $1 in
  start) sleep "$5"; echo "$4-$2" ;;
  stop) sleep "${STOP:-0}"; [ "$2" != "$STUCK" ] ;;
esac
END
chmod +x helper
service() { printf '{"name":"%s","version":"%s","memory_mb":%s,"calls":[%s]}' "$@"; }
push() { printf '{"type":"push","client":"acme","preview":"%s","revision":"r","services":[%s],"urgent":%s}\n' "$1" "$2" "${3:-false}"; }
worker() { "$PROGRAM" --helper ./helper --memory 1000 --state state "$@"; }
```

### Bug 1. Later pushes keep a `starting` preview from ever starting
```sh
for i in $(seq 60); do
  push busy "$(service web$i 2 300)" true
  if [ $i = 3 ]; then push fix "$(service app 0 600)"; fi
  sleep 0.7
done | worker
```
**Right:** `fix` starts within a few seconds, once the starts that came before it have finished and been stopped. It's announced as `starting`, so it "has been given memory", and 600 MB fits beside the 300 that `busy` needs. Rule 7 says that it ends up ready. Rule 11, and the ticket's "Must hold", say that an urgent push takes no memory from it.

**Seen:** `fix` is announced as `starting` at once, but its helper isn't run until the pushes end, 41 s later. Meanwhile 57 later revisions of `busy` are started. It's the same if no push is urgent, or if only `fix` is. No helper fails, and nothing is announced to say that it's stuck.

A stream of new previews does it to the protected preview, with no visits, which rule 8 forbids:
```sh
for i in $(seq 100); do
  push p$i "$(service web$i 0 100)"
  if [ $i = 13 ]; then push big "$(service app 0 900)"; fi
  sleep 0.4
done | STOP=1 worker --idle 0s --patience 0s
```
`big` gets `waiting` and then `starting`. All 87 later previews become ready before its helper is run, 35 s after its push, when the stream has ended. Urgent ones do the same.

### Bug 2. After a failed stop, an earlier starting preview loses its memory to a later urgent one
```sh
{
  push old "$(service x 0 400)"; sleep 0.3
  push first "$(service db 3 100),$(service web 0 500 '"db"')"; sleep 0.3
  echo '{"type":"close","client":"acme","preview":"old"}'; sleep 0.3
  push late "$(service u 3 400)" true; sleep 5
} | STOP=1 STUCK=1 worker
```
**Right:** `first` becomes ready, as it does without the last push, since its 600 MB fits beside the 400 that won't stop. `late` waits. That's rule 11, and NOTES.md says that "the latest starting previews go back".

**Seen:** at `stop_failed` both are still starting, and it's `first` that's announced as `waiting`. Its database is stopped, `late` becomes ready, and `first` never does.

### Bug 3. Memory that a replacement frees at once is overlooked for a push that arrives with it
```sh
{
  push shop "$(service db 0 100),$(service big 0 600)"; sleep 0.3
  push fix "$(service u 0 800)" true; sleep 0.3
  { push shop "$(service db 0 100)"; push routine "$(service n 0 300)"; } > both
  cat both; sleep 1
} | worker
```
**Right:** `shop` is ready at once with 100 MB, so `fix` fits and goes first. An urgent preview may be passed only if it doesn't fit. That's what happens if the last two pushes come a moment apart.

**Seen:** `routine` gets the memory, and `fix` goes on waiting, which would be for at least `--idle`.

It also puts a preview to sleep for nothing, against rule 6. In place of `fix`, serve an idle preview of 200 MB, and visit `shop` so that it's in use. The same two pushes put the idle one to sleep, though only 600 of the 1,000 MB are then needed.

### For the owner to decide
README.md or NOTES.md gives each of these, and the program does as they say. The limit was 1,000 MB.
- **On a busy day, urgency may do nothing.** Three 600 MB previews were overdue, and an urgent one of 600 MB started after them all. The ticket puts it first. This is the open question in NOTES.md, and it arises whenever waits exceed `--patience`.
- **An urgent fix can wait without end beside free memory.** A 300 MB preview was being visited, and a 900 MB one was overdue. An urgent one of 200 MB waited for as long as the visits went on, with 700 MB free.
- **One outage can fail a preview.** Three services that don't call each other died together. That used both repairs, and the preview was `failed` until its next visit.

## 2027-01-09, at da6efbe
One more bug, which loses a push. The code hasn't changed since the review above, so its three bugs are still open.

**Tried,** all through the built program, where that review didn't look:
- signals at random moments of a busy run, and sent to the helpers too; a closed terminal; `nohup`; and a worker that's suspended past `--timeout`
- real background processes as services, which were checked, killed and left over from a crash
- a flood of visits during starts, timeouts and checks; input cut at random bytes; and the longest durations that the options allow
- 1,500 random inputs with no urgent push, against the build from before the ticket (7984f4a). The announcements, helper calls and exit codes were all the same.
- 1,000 previews with half of them urgent and no patience, a death that 1,000 share, 1,000 failed stops, 5,000 previews that share everything, and one of 1,000 services. None took over 25 s, apart from the pause before a retry. 3,840 pushes and closures left no open file or child behind.

### Bug 4. A signal that comes as helpers are being launched loses the newest push
This uses the helper and the functions above. It sends SIGTERM once `fix` is announced as `starting`, and then visits the preview in a new run.
```sh
mkfifo in out
"$PROGRAM" --helper ./helper --memory 1000 --state state < in > out & pid=$!
{
  push shop "$(service old 0 100)"; sleep 0.3
  push shop "$(service a 1 100),$(service b 1 100),$(service c 1 100)" | sed 's/"r"/"fix"/'; sleep 2
} > in &
while read -r line; do
  echo "$line"
  case $line in *starting*fix*) sleep "${DELAY:-0}"; kill $pid ;; esac
done < out
wait
echo '{"type":"visit","client":"acme","preview":"shop"}' | worker
```
**Right:** `shop` is put to sleep, and the visit starts `fix`. README.md says that a signal cuts the starts short, and that previews are remembered. Nothing is wrong with `fix`, and no helper fails. That's what happens with `DELAY=0.3`.

**Seen,** in 29 of 30 runs: `fix` is announced as `failed`, because "the helper couldn't be run: it was stopped", and the worker exits with 0. The state no longer has `fix`, so the visit starts the old revision `r`, and so will every visit until somebody pushes again. One signal did this to 23 previews at once, with `--jobs 32`.

The signal has to come within a few milliseconds of a launch. Of 200 signals at random moments, in runs whose starts took 0.1 s, 4 failed a preview in this way, and 4 gave a `stop_failed` for a stop that was never run. Sending SIGTERM to the worker and then to its helpers, as a service manager may, failed the revision in 1 of 30 runs, well after its launch.

### For the owner to decide
The program does as README.md or NOTES.md says in each of these. The limit was 1,000 MB.
- **A client who's waiting for a fix can keep it from starting.** A 600 MB preview got an urgent 600 MB replacement, with nothing else running. It waited for as long as the old one was visited, and for `--idle` after that. This holds for any replacement that can't fit beside the old revision.
- **One developer can hold up every client for `--timeout`.** Four pushes to one preview each had a start that hung, and so took all of `--jobs`. Closing that preview freed none of them. Another client's urgent push was announced as `starting`, and then waited for the first to time out, which is 5 minutes by default.
- **While stops are failing, one small push can put every idle preview to sleep.** Ten idle previews of 100 MB filled the limit. One more push put all ten to sleep in turn, within a second, as each stop failed. It still had no room, and a visit couldn't wake them. After a restart, the worker exits with 1 for as long as a leftover won't stop.
- **Closing the terminal can leave every service running.** The last stops get the worker's standard error, which is gone by then, so a helper that logs there can fail. With demo/helper, no service was stopped, and the worker exited with 1. Ctrl-C on `previews … 2>&1 | tee log` left them too. They stay until the next run.
- **A preview can fail with a repair to spare.** A database and its caller died together, and the caller's check came first. Its new copy was given the dead database's address, and didn't start. The preview was `failed` until its next visit, and the database's death was never announced.
