# Notes

## Open questions
- **May a later preview share an unwanted service that a starting one is waiting to see stopped?** Today it may, if both previews fit, since whatever can be shared is. The starting one may then have to wait for later services that are already on their way out, though the ticket has it wait only for earlier ones. No more of those begin meanwhile, so pushes can't keep it waiting. The alternative is for the later preview to wait in the line, and then start its own copy.

## Rules that must always hold
1. A service is shared only within one client, and only when its version and everything it calls are identical.
2. Nothing is stopped while an awake preview needs it. A service that has died is *lost*, and so is all that calls it, directly or not. No preview needs those.
3. The services that are starting, running or not yet stopped never take more memory than the limit. That includes lost ones.
4. A service starts only after all that it calls is healthy, and is stopped before any of that is, even during a repair.
5. The old preview serves until all of its replacement is healthy, unless it's closed, it loses a service or rule 6 puts it to sleep.
6. A preview is put to sleep only if it's idle and either its memory is needed or it has just gone down, or if the worker stops. None is put to sleep just to keep memory free for one that can't start yet.
7. Whatever nobody uses is torn down, and every preview that's asked for ends up ready, failed or closed once there's memory for it and it isn't held back. The line never jams: with no more events and no failed stop, every waiting preview ends up ready or failed.
8. If nobody visits, no stream of new previews with services of their own can keep the protected preview waiting, even if they're urgent.
9. Once a death is announced, no lost service is shared again, and its address is in no later `ready` or start.
10. A death costs only what depends on it. Every other service of a preview that's serving or being repaired keeps running at the same address.
11. An urgent push takes no memory from another preview that's starting or in use.
12. However many pushes follow, they can't keep a starting preview from using the memory that it was given.
13. Stopping the worker by a signal never fails a good revision, or brings back an older one.

## Other rules
- A service that's declared with another `memory_mb` isn't identical, so it isn't shared. The order of services and of calls makes no difference.
- The newest push wins. An earlier one that isn't ready yet gets no further announcement, and what it has started is reused where it can be. A start that's no longer wanted is left to finish, and is then stopped.
- A push fails at once if it has no services, repeats a name, calls a service that it doesn't declare, has calls that form a circle, or needs more than the whole limit. It then changes nothing.
- A line with an unknown field is rejected, and a blank line is skipped.
- A push wakes a sleeping preview, and reopens a closed one. Closing an unknown preview is announced as `closed`.
- A visit to a preview that's serving, starting or waiting gets no announcement.
- A failed start isn't retried by itself, and fails every preview that waited for that service. Once such a preview isn't serving, a visit starts its last revision that was ready, or the failed one if none ever was.
- Those that went back to the front from starting get memory first, then the urgent previews in the order they became so, and then the rest in the order they asked. One that fits may pass one that doesn't, within the limit that README.md gives under "Waiting".
- A newer push or a visit while a preview waits never changes its time waited, or who has passed it, and only the push that makes it urgent changes its place. One that goes back to the line from starting begins a new wait, at the front. So it isn't passing those that were already there, and once it's overdue it takes the protection from them.
- An urgent push leaves a preview that went back to the front where it is. An urgent preview isn't passing those that it went ahead of, unless it's a newcomer to them, and once it's overdue it takes the protection from them on the same terms.
- For the limit on passing, a shared service counts once, whether or not it has started, and a replacement counts with the revision that it replaces, unless the two could never fit together. A preview that passes because it shares all of its services counts like any other that has passed. One that's closed and reopened starts again as having passed nobody.
- A push to a preview that's starting isn't passing, and keeps the memory that it was given. If it needs more than that and what's free, it gives that memory up and goes to the front of the line.
- A service was there before a preview if it was given its memory first, whether or not it had begun. A service isn't counted on to stop while a later one calls it. A push to a starting preview makes it the latest, but the services that the push leaves as they were keep their turn for free memory.
- A replacement whose services are all healthy already, and that drops some of the old ones, is `ready` before anyone else is given memory. What it frees is then free for them, beginning with the first in line. It still takes its own turn in the line, so those ahead of it that fit are given memory without it.
- Previews are put to sleep only if that makes enough room. The most recently used are kept, and a preview whose replacement is starting is always kept.
- A preview whose replacement can never fit beside it serves until it's idle, and then sleeps so that the replacement can start. An idle preview whose replacement is waiting may also be put to sleep for another preview, after the other idle ones.
- Old services get no time to finish their requests. They're stopped right after `ready` or `down` is written, and a helper's `stop` can wait.
- A failed stop is tried again after 30 seconds, once no start or first stop needs the helper, and such retries take turns. Until it succeeds, the service keeps its memory and all that it calls. If starting previews counted on that memory, idle ones sleep to make up for all of it. If they can't, the latest starting previews go back to the front of the line, and are announced as `waiting`, until the rest can finish. That includes those whose services have all begun, but none that's ready. What those had started is stopped. When the worker starts or ends, each stop is tried once, and it exits with 1 if any fails.
- Nothing is started, stopped or checked while announcements wait for their reader. A helper's output isn't read meanwhile, so one that prints more than a pipe holds can run out of time. After a signal, the reader gets 5 seconds for each write, and then the services are stopped anyway. If that leaves half a line, nothing follows it.
- The stops at the start and end of a run log to a pipe, which the worker copies to its standard error. They wait for a slow reader, which after a signal gets 5 seconds for each write. Once a write has failed, the rest of their log is dropped, and that doesn't change the exit code. Other helpers get the worker's standard error itself, so a service that inherits it can go on using it.
- Once the worker has had a signal, it ignores the result of every start, stop and check that it hadn't yet acted on, so none causes a `failed`, `stop_failed` or `died`. A helper can die of a signal just before the worker notices its own, so a failed start or stop, or a death, counts only if no signal comes within 20 ms.
- A check that's being cut short counts towards `--jobs` until it has exited, and no stop waits for it, except that the worker's last stops wait up to 5 seconds for one that ignores SIGTERM. If a preview takes up its service again, the next check is due `--check` after that exit. Of checks that are due together, the oldest service's goes first.
- A death that's found together with a failed start is dealt with first, since it may be the cause.
- A starting revision that's repaired keeps its turn among the starting previews, and that repair counts as one of the two. A preview that went down is the latest to start. Becoming ready after a repair counts as a use.
- A preview that went down and is idle sleeps even if it has had both repairs. If its newer revision fails, the old one still isn't repaired. A visit to a preview that's waiting doesn't wake it, so it leaves the count of repairs alone.
- An address is one word of visible ASCII. A start that prints none has failed. It has no marker, and output is read until 200 ms after the helper exits, so a helper has to keep its service's output out of its own.
- Nothing is announced until it's saved. If the state can't be saved, the worker drops the events since its last save, announces every remembered preview as `asleep`, and ends.
- Each run begins by announcing every remembered preview as `asleep`. Before that, it repeats any `closed` that the last run may not have written. Events that a run hadn't saved are lost with it, so a sender that gets no answer should send again. Only one worker may use a state folder at a time.
