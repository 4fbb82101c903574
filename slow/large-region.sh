#!/bin/sh
# Runs test/run.py up to 3,000 fridges and 150,000 batches. That asks for a plan at each size on the
# way, since a request gets 500 only if it reaches its CPU limit just after `database.read` ends.
# This takes over a minute, so the gate leaves it out.
set -e
cd "$(dirname "$0")/.."
project=$PWD
[ -n "$PROGRAM" ] || stet build

folder=$(mktemp -d)
trap 'rm -r "$folder"' EXIT
cd "$folder"
FRIDGES=3000 PORT=${PORT:-18080} PROGRAM=${PROGRAM:-$project/tmp/main} python3 "$project/test/run.py"
