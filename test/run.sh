#!/bin/sh
# Tests the built program, $PROGRAM, with a real helper. It runs in an empty folder.
set -eu
. "$(dirname "$0")/common.sh"

# Each service is a background process that outlives the helper, and holds its output open.
cat > helper <<'END'
#!/bin/sh
set -e
echo "$*" >> calls
case $1 in
  start)
    sleep 60 & echo $! > "pid.$2"
    echo "starting $4"
    if [ "$5" = slow ]; then sh -c 'sleep 2; touch late'; fi
    echo "$4-$2.test" ;;
  stop) if [ -e "pid.$2" ]; then kill "$(cat "pid.$2")" 2> /dev/null || true; rm "pid.$2"; fi ;;
esac
END
chmod +x helper

start_worker() {
  rm -f events
  mkfifo events
  "$PROGRAM" --helper ./helper --memory 300 --state state < events > out &
  worker=$!
  exec 3> events
}

db=$(service db 16 100)

trap 'kill $worker $(cat pid.* 2> /dev/null) 2> /dev/null || true' EXIT

# A second push replaces only the web service, and closing the preview stops the rest.
start_worker
push pr-1 v1 "$(service web v1 100 db),$db" >&3
wait_for grep -q '"db":"db-1.test","web":"web-2.test"' out
push pr-1 v2 "$(service web v2 100 db),$db" >&3
wait_for grep -q '"db":"db-1.test","web":"web-3.test"' out
wait_for test ! -e pid.2
kill -0 "$(cat pid.1)" "$(cat pid.3)"
tell close pr-1 >&3
exec 3>&-
wait $worker
diff - calls <<'END'
start 1 acme db 16 100
start 2 acme web v1 100 db=db-1.test
start 3 acme web v2 100 db=db-1.test
stop 2
stop 3
stop 1
END

# A worker that's killed takes its helpers with it. The next one stops the services that were left,
# wakes the preview on a visit, and stops that too at SIGTERM.
: > calls
start_worker
push pr-1 slow "$(service web slow 100 db),$db" >&3
wait_for test -e pid.5
kill -KILL $worker
wait $worker || true
sleep 2.5
test ! -e late
kill -0 "$(cat pid.4)"

start_worker
tell visit pr-1 >&3
wait_for grep -q '"db":"db-6.test","web":"web-7.test"' out
kill -TERM $worker
wait $worker
diff - calls <<'END'
start 4 acme db 16 100
start 5 acme web slow 100 db=db-4.test
stop 5
stop 4
start 6 acme db 16 100
start 7 acme web slow 100 db=db-6.test
stop 7
stop 6
END
