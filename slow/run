#!/bin/sh
# Runs the scripts that take too long for the gate. They time an optimized build.
set -e
cd "$(dirname "$0")/.."
stet build
stet build slow/national_cases.stet -o tmp/national_cases
export PROGRAM="$PWD/tmp/main" PORT="${PORT:-8090}"
export URL="http://127.0.0.1:$PORT" DATA="$(mktemp -d)"
trap 'rm -rf "$DATA"' EXIT
tmp/national_cases
