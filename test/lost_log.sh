#!/bin/sh
# Ends the built program, $PROGRAM, in each way, and with each kind of standard error. It runs in an
# empty folder.
set -eu
. "$(dirname "$0")/common.sh"

# Like the demo's, this helper fails if it can't log. Its stops log more than a pipe holds.
cat > helper <<'END'
#!/bin/sh
set -e
case $1 in
  start) : > "up.$2"; echo "at-$2" ;;
  stop) seq 40000 >&2; echo "farewell $2" >&2; rm -f "up.$2" ;;
esac
END
chmod +x helper

services="$(service db 16 100),$(service web 1 100 db)"

{ seq 40000; echo "farewell 2"; seq 40000; echo "farewell 1"; } > whole_log

trap 'kill $worker 2> /dev/null || true' EXIT

# Both outputs go to a reader that ends with the signal, as tee does.
mkfifo events outputs
"$PROGRAM" --helper ./helper --memory 300 --state state < events > outputs 2>&1 &
worker=$!
exec 3> events 4< outputs
push pr-1 r1 "$services" >&3
read -r _ <&4
read -r _ <&4
exec 4<&-
kill -HUP $worker
status=0
wait $worker || status=$?
if ls up.* 2> /dev/null; then exit 1; fi

# The last announcement was lost.
test $status -eq 1

work() { exec "$PROGRAM" --helper ./helper --memory 300 --state state --timeout 20s; }

# begin LOG INPUT: starts a worker whose standard error is of that kind.
begin() {
  exec 3>&- 4<&- 5<&-
  rm -f pipe log
  mkfifo pipe
  case $1 in
    file) work < "$2" > outputs 2> log & ;;
    broken) work < "$2" > outputs 2> /dev/full & ;;
    missing) work < "$2" > outputs 2>&- & ;;
    *) work 2> pipe < "$2" > outputs & exec 5< pipe ;;
  esac
  worker=$!
  if [ "$1" = closed ]; then exec 5<&-; fi
}

# try LOG ENDING: whatever becomes of the log, every service is stopped, and a reader gets all of it.
try() {
  echo "trying $*"
  rm -rf state
  begin "$1" events
  exec 3> events 4< outputs
  push pr-1 r1 "$services" >&3
  read -r _ <&4
  read -r _ <&4
  case $2 in
    end_of_input) exec 3>&- ;;
    KILL) kill -KILL $worker; wait $worker || true; begin "$1" /dev/null; exec 4< outputs ;;
    late_TERM) exec 3>&-; sleep 1; kill -TERM $worker ;;
    *) kill -"$2" $worker ;;
  esac

  case $1 in
    read) cat <&5 > log ;;
    read_after_*) sleep "${1#read_after_}"; cat <&5 > log ;;
  esac

  wait $worker
  if ls up.* 2> /dev/null; then exit 1; fi
  if [ -e log ]; then cmp whole_log log; fi
}

for log in file read closed broken missing; do
  for ending in end_of_input TERM HUP KILL; do try $log $ending; done
done

# A reader may take its time, but after a signal it gets only 5 seconds.
try read_after_6 end_of_input
try read_after_1 late_TERM
try stalled TERM
try stalled late_TERM
