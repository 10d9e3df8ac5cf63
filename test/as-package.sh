#!/bin/sh
# Another project has to be able to add the library, and use it.
set -eu

library=$(cd "$(dirname "$0")/.." && pwd)
scratch=$(mktemp -d)
trap 'rm -rf "$scratch"' EXIT

stet new "$scratch/scheduler" tool empty > /dev/null
cd "$scratch/scheduler"
stet add "$library" studio/render_usage
