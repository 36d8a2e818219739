#!/bin/sh
# Runs the scripts that take too long for the gate. They time an optimized build.
set -e
cd "$(dirname "$0")/.."
stet build
stet build slow/national_cases.stet -o tmp/national_cases
export PROGRAM="$PWD/tmp/main" PORT="${PORT:-8090}"
export URL="http://127.0.0.1:$PORT" DATA="$(mktemp -d)"
trap 'rm -rf "$DATA"' EXIT

# The server logs every request, so only the timings are shown, unless something fails.
log=tmp/national_cases.log
if ! tmp/national_cases 2>"$log"; then
  tail "$log" >&2
  echo "The whole log is in $log." >&2
  exit 1
fi
