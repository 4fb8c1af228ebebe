# Notes

## Open questions
- **What if a preview and its replacement can never fit in memory together?** The brief wants the old one to keep serving, and also wants idle ones to sleep. Here the old one serves for as long as it's visited. Once it's idle it's put to sleep and the replacement starts, since otherwise the change could never be shown.
- **What if a service dies after it became healthy?** The brief has no event for that, so the worker doesn't find out. Restarting it is left to whatever the helper runs it under.

## Rules that must always hold
1. A service is shared only within one client, and only when its version and everything it calls are identical.
2. Nothing is stopped while an awake preview needs it.
3. The services that are starting, running or not yet stopped never take more memory than the limit.
4. A service starts only after all that it calls is healthy, and is stopped before any of that is.
5. A push never takes a working preview away: the old one serves until all of its replacement is healthy.
6. A preview is put to sleep only if it's idle and its memory is needed, or if the worker stops.
7. Whatever nobody uses is torn down, and every preview that's asked for ends up ready, failed or closed.
