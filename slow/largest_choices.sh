#!/bin/sh
# Builds the server, and runs test/largest_family.py with its choices, which take too long for the gate.
set -e
cd "$(dirname "$0")/.."
stet build
export PORT="${PORT:-8090}"
PROGRAM="$PWD/tmp/main" URL="http://127.0.0.1:$PORT" exec python3 test/largest_family.py --choices
