#!/bin/sh
# Signals the built program, $PROGRAM, while helpers are being launched or are running. It runs in an
# empty folder. The moments that matter are brief, so each is tried many times.
set -eu
. "$(dirname "$0")/common.sh"

# While the file `slow` exists, a start hangs, and leaves its process number.
cat > helper <<'END'
#!/bin/sh
if [ "$1" = start ] && [ -e slow ]; then echo $$ > "pid.$2"; exec sleep 20; fi
echo "at-$2"
END
chmod +x helper

# Serves a preview, and returns as soon as its replacement is announced as starting.
replace() {
  rm -rf events announcements state slow pid.*
  mkfifo events announcements
  "$PROGRAM" --helper ./helper --memory 1000 --state state < events > announcements &
  worker=$!
  exec 3> events 4< announcements
  push shop old "$(service old 1 100)" >&3
  read -r _ <&4
  read -r _ <&4
  : > slow
  push shop new "$(service a 1 100),$(service b 1 100),$(service c 1 100)" >&3
  read -r _ <&4
}

# The preview goes to sleep, and a visit to the next run starts its newest revision.
expect_nothing_lost() {
  cat <&4 > out
  wait $worker
  echo '{"type":"asleep","client":"acme","preview":"shop"}' | diff - out
  rm slow
  tell visit shop | "$PROGRAM" --helper ./helper --memory 1000 --state state > out
  grep -q '"type":"ready".*"revision":"new"' out
}

trap 'kill $worker 2> /dev/null || true' EXIT

for signal in TERM HUP; do
  for _ in $(seq 15); do
    replace
    kill -$signal $worker
    expect_nothing_lost

    # A service manager signals the helpers too.
    replace
    timeout 20 sh -c 'until [ -s pid.2 ] && [ -s pid.3 ] && [ -s pid.4 ]; do sleep 0.01; done'
    kill -$signal $worker $(cat pid.*) 2> /dev/null || true
    expect_nothing_lost
  done
done
