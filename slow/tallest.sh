#!/bin/sh
set -e
# Runs test/tall.sh on 500,000 rows. Set PROGRAM to the full path of an optimized build.
project=$(cd "$(dirname "$0")/.." && pwd)
scratch=$(mktemp -d)
trap 'rm -r "$scratch"' EXIT
cd "$scratch"
sh "$project/test/tall.sh" 500
