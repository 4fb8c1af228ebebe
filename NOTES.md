# Notes
These are the rules that must always hold, and the finer ones that SPEC.md and README.md leave out. README.md explains the terms.

## Rules that must always hold
1. A service is shared only within one client, and only when its version and everything it calls are identical.
2. Nothing is stopped while an awake preview needs it. No preview needs a lost service.
3. The services that are starting, running or not yet stopped never take more memory than the limit. That includes lost ones.
4. A service starts only after all that it calls is healthy, and is stopped before any of that is, even during a repair.
5. The old preview serves until all of its replacement is healthy, unless it's closed, it loses a service or rule 6 puts it to sleep.
6. A preview is put to sleep only if it's idle and either its memory is needed or it has just gone down, or if the worker stops. None is put to sleep just to keep memory free for one that can't start yet.
7. Whatever nobody uses is torn down, and every preview that's asked for ends up ready, failed or closed once there's memory for it and it isn't held back. The line never jams: with no more events and no failed stop, every waiting preview ends up ready or failed.
8. If nobody visits, no stream of new previews with services of their own can keep the protected preview waiting, even if they're urgent.
9. Once a death is announced, no lost service is shared again, and its address is in no later `ready` or start.
10. A death costs only what depends on it. Every other service of a preview that's serving or being repaired keeps running at the same address.
11. Pushes take no memory from another preview that's starting or in use, even if they're urgent. However many follow, they can't keep a starting preview from using the memory that it was given.
12. Stopping the worker by a signal never fails a good revision, or brings back an older one.

## Other rules

### Events
- A line with an unknown field is rejected, and a blank line is skipped. A rejection's reason gives no line number of its own.
- A push fails at once if it has no services, repeats a name, calls a service that it doesn't declare, has calls that form a circle, or needs more than the whole limit. It then changes nothing.
- The newest push wins. An earlier one that isn't ready yet gets no further announcement, and what it has started is reused where it can be. A start that's no longer wanted is left to finish, and is then stopped.
- A service that's declared with another `memory_mb` isn't identical, so it isn't shared. The order of services and of calls makes no difference.
- A push reopens a closed preview. Closing an unknown preview is announced as `closed`.
- A visit to a preview that's serving, starting or waiting gets no announcement.

### The line
- The line has three groups. First come the previews that went back to the front from starting, beginning with the last to do so. Then come the urgent ones in the order they became so, and then the rest in the order they asked. While a preview waits, no push or visit changes its time waited or who has passed it, and only an urgent push that moves it out of the last group changes its place. Going back to the front begins a new wait.
- A preview isn't passing those that are behind it, and once it's overdue it takes the protection from them. Neither is so of those that it's a newcomer to.
- For the limit on passing, a shared service counts once, whether or not it has started, and a replacement counts with the revision that it replaces, unless the two could never fit together. A preview that passes because it shares all of its services counts like any other that has passed. One that's closed and reopened starts again as having passed nobody.

### Starting
- A preview takes its *turn* when it's given memory. That memory may still be in use by services that are about to stop, and it waits only for those of earlier turns, whether or not they had begun by then. A service isn't counted on to stop while a later one calls it. A later preview uses at once any free memory that the earlier ones won't need once those have stopped.
- A later preview may share a service that was about to stop, if both previews fit, even though an earlier one was waiting for that memory. The earlier one may then wait for later services that are already on their way out, but no more of those begin meanwhile.
- A push to a starting preview isn't passing, and it makes no difference whether it's urgent. The preview keeps the memory that it was given and takes the latest turn, but the services that the push leaves as they were keep their turn for free memory. If it needs more than it had and what's free, it gives its memory up and goes back to the front of the line.
- A replacement whose services are all healthy already, and that drops some of the old ones, is `ready` before anyone else is given memory. What it frees is then free for them, beginning with the first in line. It still waits for its own place in the line, so those ahead of it that fit are given memory without it.
- A failed start isn't retried by itself, and fails every preview that waited for that service. Once such a preview isn't serving, a visit starts its last revision that was ready, or the failed one if none ever was.

### Sleeping and stopping
- Previews are put to sleep only if that makes enough room, and the most recently used are kept. An idle preview whose replacement is waiting is the last to be chosen. One whose replacement is starting is always kept, unless the two can never fit together, and then it sleeps so that the replacement can start.
- Old services get no time to finish their requests. They're stopped right after `ready` or `down` is written, and a helper's `stop` can wait.
- A failed stop is tried again after 30 seconds, once no start or first stop needs the helper, and the retry that has been due the longest goes first. Until it succeeds, the service keeps its memory and all that it calls.
- If starting previews counted on memory that a failed stop holds, idle ones sleep to make up for all of it. If they can't, starting previews go back to the front of the line, the latest turn first, until the rest can finish. That includes repairs, and previews whose services have all begun, but none that's ready. What they had is stopped, unless another preview has it.

### Checks and repairs
- The check that has been due the longest goes first, and of those that are due together, the oldest service's.
- A check that's being cut short counts towards `--jobs` until it has exited, and no stop waits for it, except that the worker's last stops wait up to 5 seconds for one that ignores SIGTERM. If a preview takes up its service again, the next check is due `--check` after that exit.
- A death that's found together with a failed start is dealt with first, since it may be the cause.
- A starting revision that's repaired keeps its turn, and that repair counts as one of the two. A preview that went down takes the latest turn. Becoming ready after a repair counts as a use.
- The count of repairs begins again at each push that isn't refused, and when a visit wakes the preview. A visit to a preview that's waiting doesn't wake it.
- A preview that went down and is idle sleeps even if it has had both repairs. If its newer revision fails, the old one still isn't repaired. While it waits for memory it holds nothing, so its surviving services are stopped, unless another preview has them.

### Slow readers and signals
- Nothing is started, stopped or checked while announcements wait for their reader. A helper's output isn't read meanwhile, so one that prints more than a pipe holds can run out of time.
- The stops at the start and end of a run log to a pipe, which the worker copies to its standard error, so they can log even if the terminal has been closed. They wait for a slow reader. Once a write has failed, the rest of their log is dropped, and that doesn't change the exit code. Other helpers get the worker's standard error itself, so a service that inherits it can go on using it.
- After a signal, the reader of the announcements or of that log gets 5 seconds for each write, and then the services are stopped anyway. If that leaves half an announcement, nothing follows it.
- Once the worker has had a signal, it ignores the result of every start, stop and check that it hadn't yet acted on, so none causes a `failed`, `stop_failed` or `died`. A helper can die of a signal just before the worker notices its own, so a failed start or stop, or a death, counts only if no signal comes within 20 ms.

### The state folder
- Nothing is announced until it's saved. If the state can't be saved, the worker drops the events since its last save, announces every remembered preview as `asleep`, and ends.
- Each run begins by repeating any `closed` that the last run may not have written, and then announces every remembered preview as `asleep`. Events that a run hadn't saved are lost with it, so a sender that gets no answer should send again.
- When the worker starts or ends, each stop is tried just once.
