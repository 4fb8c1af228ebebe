#!/bin/sh
# Ends the built program, $PROGRAM, when nobody reads its standard error. It runs in an empty folder.
set -eu

# Like the demo's, this helper fails if it can't log.
cat > helper <<'END'
#!/bin/sh
set -e
case $1 in
  start) : > "up.$2"; echo "at-$2" ;;
  stop) echo "farewell $2" >&2; rm -f "up.$2" ;;
esac
END
chmod +x helper

db='{"name":"db","version":"16","memory_mb":100}'
web='{"name":"web","version":"1","memory_mb":100,"calls":["db"]}'
push='{"type":"push","client":"acme","preview":"pr-1","revision":"r1","services":['$db,$web']}'

trap 'kill $worker 2> /dev/null || true' EXIT

# Both outputs go to a reader that ends with the signal, as tee does.
mkfifo events outputs
"$PROGRAM" --helper ./helper --memory 300 --state state < events > outputs 2>&1 &
worker=$!
exec 3> events 4< outputs
echo "$push" >&3
read -r _ <&4
read -r _ <&4
exec 4<&-
kill -HUP $worker
status=0
wait $worker || status=$?
if ls up.* 2> /dev/null; then exit 1; fi

# The last announcement was lost.
test $status -eq 1
