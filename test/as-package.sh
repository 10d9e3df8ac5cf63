#!/bin/sh
# Another project has to be able to add the library, and use it.
set -eu

library=$(cd "$(dirname "$0")/.." && pwd)
scratch=$(mktemp -d)
trap 'rm -rf "$scratch"' EXIT

stet new "$scratch/scheduler" tool empty > /dev/null
cd "$scratch/scheduler"
stet add "$library" studio/render_usage

# The command is built here too, so whatever it can do is open to any user of the package.
for module in "$library"/src/render-usage/*.stet; do
  sed 's|^import render_usage|import studio/render_usage|' "$module" > "src/${module##*/}"
done

stet needs --fix > /dev/null
stet build src/main.stet --dev -o scheduler
./scheduler "$library/example/studio.json" "$library/example/events.csv" | cmp - "$library/example/report.txt"
