#!/bin/sh
# Releases a clean copy of the last commit, with nothing cached, and runs the command. It takes about
# two minutes.
set -eu

project=$(cd "$(dirname "$0")/.." && pwd)
scratch=$(mktemp -d)
trap 'rm -rf "$scratch"' EXIT
git clone --quiet "$project" "$scratch/copy"
cd "$scratch/copy"

STET_CACHE="$scratch/cache" stet release
out/main examples/plant.json examples/week.json > printed
diff examples/statement.txt printed
grep -qxF 'Total              833.21' printed
