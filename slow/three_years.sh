#!/bin/sh
# Runs test/busy_office.py with three years of history, on a new database. Run `stet build` first.
set -eu
project=$(cd "$(dirname "$0")/.." && pwd)
scratch=$(mktemp -d)
trap 'rm -rf "$scratch"' EXIT
cd "$scratch"
unset DATABASE_URL
PROGRAM=$project/tmp/main PORT=${PORT:-8090} DATA=$scratch/data \
  "$project/kit/bin/with-database" python3 "$project/test/busy_office.py" 156
