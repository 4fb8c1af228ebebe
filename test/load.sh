#!/bin/sh
# Pushes 500 previews of 20 clients through room for about a tenth of them, and checks the helper's
# own record of what ran. It runs in an empty folder.
set -eu
previews=${PREVIEWS:-500}
limit=$((previews * 20))

cat > helper <<'END'
#!/bin/sh
echo "$*" >> calls
echo "$2"
END
chmod +x helper

awk -v previews="$previews" '
  function service(name, version, calls) {
    return sprintf("{\"name\":\"%s\",\"version\":\"%d\",\"memory_mb\":100,\"calls\":[%s]}", name, version, calls)
  }
  BEGIN {
    for (n = 0; n < previews; n++) {
      target = sprintf("\"client\":\"c%d\",\"preview\":\"pr-%d\"", n % 20, n)
      printf "{\"type\":\"push\",%s,\"revision\":\"r\",\"services\":[%s,%s,%s,%s]}\n", target,
        service("web", n, "\"api\""), service("api", n % 60, "\"db\",\"cache\""),
        service("db", 1, ""), service("cache", 1, "")
      for (visit = 0; visit < 100; visit++) printf "{\"type\":\"visit\",%s}\n", target
    }
  }' > events

"$PROGRAM" --helper ./helper --state state --memory $limit --idle 0s --jobs 16 < events > out

test "$(grep '"type":"ready"' out | cut -d, -f3 | sort -u | wc -l)" -eq "$previews"
if grep -E '"type":"(failed|rejected|unknown|stop_failed)"' out; then exit 1; fi

awk -v limit=$limit '
  function fail(why) { print "call " NR ": " why; failed = 1; exit 1 }
  $1 == "start" {
    client[$2] = $3; memory[$2] = $6; used += $6
    if (used > limit) fail("over the memory limit")
    for (i = 7; i <= NF; i++) {
      split($i, callee, "=")
      if (client[callee[2]] != $3) fail("a callee is stopped, or belongs to another client")
      callers[callee[2]]++; callees[$2] = callees[$2] " " callee[2]
    }
  }
  $1 == "stop" {
    if (callers[$2] > 0) fail("stopped before its caller")
    count = split(callees[$2], ids, " ")
    for (i = 1; i <= count; i++) callers[ids[i]]--
    used -= memory[$2]; delete client[$2]
  }
  END { if (!failed && used != 0) fail("a service was left running") }' calls
