#!/bin/sh
# Kills the database that 200 previews share, and checks with a real helper that all are repaired.
# It runs in an empty folder.
set -eu
. "$(dirname "$0")/common.sh"
previews=${PREVIEWS:-200}
wait_seconds=120

# A service is alive while its file exists. The check of the first web service hangs.
cat > helper <<'END'
#!/bin/sh
case $1 in
  start) : > "up.$2"; echo "$4-$2" ;;
  stop) rm -f "up.$2" ;;
  check)
    if [ "$2" = 2 ]; then trap ': > cut_short; exit 3' TERM; : > hanging; sleep 600 & wait; fi
    [ -e "up.$2" ] || exit 3 ;;
esac
END
chmod +x helper

has() { test "$(grep -c "$2" out)" -eq "$1"; }

# There's no memory to spare, so the repairs have to make do with what the previews had.
mkfifo events
: > out
"$PROGRAM" --helper ./helper --state state --memory $((previews + 1)) --jobs 8 --check 500ms \
  < events > out &
worker=$!
trap 'kill $worker 2> /dev/null || true' EXIT
exec 3> events

db=$(service db 16 1)
for n in $(seq "$previews"); do
  push "pr-$n" r "$db,$(service web "$n" 1 db)"
done >&3

wait_for has "$previews" '"db":"db-1"'
wait_for test -e hanging
rm up.1
wait_for has "$previews" "\"db\":\"db-$((previews + 2))\""
wait_for test -e cut_short
exec 3>&-
wait $worker

has 1 '"type":"died"'
has "$previews" '"type":"down"'
has "$previews" '"db":"db-1"'
if grep -E '"type":"(waiting|failed|check_failed|stop_failed)"' out; then exit 1; fi
if ls up.* 2> /dev/null; then exit 1; fi
