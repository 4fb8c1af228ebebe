#!/bin/sh
# Tests the built program, $PROGRAM, while nobody reads its announcements. It runs in an empty folder.
set -eu
. "$(dirname "$0")/common.sh"

cat > helper <<'END'
#!/bin/sh
echo "$1 $2" >> calls
echo "at-$2"
END
chmod +x helper

db=$(service db 16 100)
web=$(service web 1 100 db)

# The announcements repeat the revision, so this one fills any pipe.
long=$(head -c 2000000 /dev/zero | tr '\0' x)

# Serves a preview, and replaces it with one that has no web service. Returns once the worker has
# begun to announce that, with the rest of the announcement unread.
stall() {
  rm -rf events announcements calls state
  mkfifo events announcements
  "$PROGRAM" --helper ./helper --memory 300 --state state < events > announcements &
  worker=$!
  exec 3> events 4< announcements
  push pr-1 r1 "$db,$web" >&3
  read -r _ <&4
  read -r _ <&4
  push pr-1 "$long" "$db" >&3
  dd bs=1 count=1 <&4 > out 2> /dev/null
}

trap 'kill $worker 2> /dev/null || true' EXIT

# Visitors are sent to the old web service until the reader hears otherwise, so it has to stay up.
stall
sleep 1
test "$(echo $(cat calls))" = "start 1 start 2"
exec 3>&-
cat <&4 >> out
wait $worker
test "$(echo $(cut -d'"' -f4 out))" = "starting ready asleep"
test "$(echo $(cat calls))" = "start 1 start 2 stop 2 stop 1"

# A signal in the middle of a write neither breaks a line nor repeats one.
stall
kill -TERM $worker
sleep 2.5
cat <&4 >> out
wait $worker
tr -s x < out > shortened
diff - shortened <<'END'
{"type":"starting","client":"acme","preview":"pr-1","revision":"x"}
{"type":"ready","client":"acme","preview":"pr-1","revision":"x","addresses":{"db":"at-1"}}
{"type":"asleep","client":"acme","preview":"pr-1"}
END

# If the reader stays away, the services are stopped all the same. Nothing follows the broken line.
stall
kill -TERM $worker
wait_for grep -q "stop 1" calls
cat <&4 >> out
status=0
wait $worker || status=$?
test $status -eq 1
test "$(tr -s x < out)" = '{"type":"starting","client":"acme","preview":"pr-1","revision":"x'
test "$(echo $(cat calls))" = "start 1 start 2 stop 2 stop 1"

# Without a signal the reader may take its time, both when the input ends and when a run begins.
# slow_run EVENTS LINES: runs a worker, and stays away after that many lines of its announcements.
slow_run() {
  : > calls
  "$PROGRAM" --helper ./helper --memory 300 --state state < "$1" > announcements &
  worker=$!
  exec 4< announcements
  for _ in $(seq "$2"); do read -r _ <&4; done
  sleep 6
  mv calls calls_while_away
  cat <&4 > out
  wait $worker
  test "$(tr -s x < out)" = '{"type":"asleep","client":"acme","preview":"x"}'
}

rm -r state
push "$long" r1 "$db" > one_push
slow_run one_push 2
test "$(cat calls_while_away)" = "start 1"
test "$(cat calls)" = "stop 1"
slow_run /dev/null 0
