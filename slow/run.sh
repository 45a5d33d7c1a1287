#!/bin/sh
# Runs the script that's too slow for the gate, on a database of its own.
set -eu
cd "$(dirname "$0")/.."
project=$PWD
stet build

scratch=$(mktemp -d)
trap 'rm -rf "$scratch"' EXIT
cd "$scratch"
unset DATABASE_URL
export PORT="${PORT:-8081}"
export URL="http://127.0.0.1:$PORT" PROGRAM="$project/tmp/main" PYTHONPATH="$project/test" DATA="$scratch/data"
sh "$project/kit/bin/with-database" python3 "$project/slow/hard_pages.py"
