#!/bin/sh
# Runs the scripts in this folder, or those that are named, as `stet test --scripts` runs the ones
# in test/. Run it from the project's top. They take minutes, and about 4 GB of memory.
set -e
stet build
export PROGRAM="${PROGRAM:-$PWD/tmp/main}" PORT="${PORT:-8090}"
export URL="http://127.0.0.1:$PORT"
work=$(mktemp -d)
trap 'rm -rf "$work"' EXIT
[ $# -gt 0 ] || set -- slow/*.stet
for script in "$@"; do
  stet build "$script" -o "$work/script"
  (cd "$(mktemp -d "$work/run.XXXXXX")" && "$work/script")
  echo "$script: passed"
done
