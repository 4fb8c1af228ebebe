#!/bin/sh
# A helper that only pretends. A real one would run a container named after $2, the instance.
set -e
echo "helper $*" >&2
case $1 in
  start) sleep 1; echo "$4-$2.$3.test" ;;
  stop) sleep 0.3 ;;
  check) exit 0 ;;  # A real one exits with 3 if the service is dead.
esac
