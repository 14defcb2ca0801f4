#!/bin/sh
# Adds the library to a new project, as the README says to, and runs the example there.
set -eu

library=$(cd "$(dirname "$0")/.." && pwd)
scratch=$(mktemp -d)
trap 'rm -rf "$scratch"' EXIT

stet new "$scratch/caller" tool empty
cd "$scratch/caller"
stet add "$library" foundry/crucible
sed 's|^import crucible|import foundry/crucible|' "$library/examples/solder.stet" > src/main.stet
stet run src/main.stet > printed
printf 'tin: 3.000000\npipe: 2.080000\n' | diff - printed
