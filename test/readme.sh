#!/bin/sh
# Checks that README.md shows its first scenario as it is, and the report that $PROGRAM prints for it.
set -eu
project="$(dirname "$0")/.."

block() {
  awk -v fence='```'"$1" '/^```/ { inside = ($0 == fence); next } inside' "$project/README.md"
}

block scenario | diff - "$project/examples/shuttle.txt"
"$PROGRAM" "$project/examples/shuttle.txt" > report
block report | diff - report
