# What the scripts beside this one share. It has no #! line, so it isn't run as a test.

# service NAME VERSION MEMORY_MB [CALLEE]: prints a service of a push.
service() {
  printf '{"name":"%s","version":"%s","memory_mb":%s,"calls":[%s]}' "$1" "$2" "$3" "${4:+\"$4\"}"
}

# push PREVIEW REVISION SERVICES: prints a push. Commas separate the services.
push() {
  printf '{"type":"push","client":"acme","preview":"%s","revision":"%s","services":[%s]}\n' "$@"
}

# tell TYPE PREVIEW: prints a visit or a closure.
tell() { printf '{"type":"%s","client":"acme","preview":"%s"}\n' "$@"; }

# wait_for TEST...: waits up to $wait_seconds for the test to pass.
wait_seconds=20
wait_for() {
  for _ in $(seq $((wait_seconds * 10))); do
    if "$@"; then return; fi
    sleep 0.1
  done
  echo "still not true: $*"
  tail -c 2000 out calls 2> /dev/null
  exit 1
}
