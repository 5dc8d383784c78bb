#!/bin/sh
# Runs test/long_mission.py on ten years of readings and 20,000 searches.
# Usage: slow/ten_years.sh PROGRAM
set -e
export PROGRAM="$(realpath "$1")" PORT="${PORT:-18080}" DAYS=3650
export URL="http://127.0.0.1:$PORT" DATA="$(mktemp -d)"
trap 'rm -r "$DATA"' EXIT
"$(dirname "$0")/../test/long_mission.py"
echo passed
