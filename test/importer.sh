#!/bin/sh
# Checks that another project can rely on what the package proves. An importer proves it all again,
# and may assume less than this project does, so `stet prove` here doesn't show that.
set -eu

package=$PWD
project=$(mktemp -d)
trap 'rm -rf "$project"' EXIT
cd "$project"

stet new . tool empty > /dev/null
stet add "$package" numbers/posit > /dev/null
sed 's|^import posit|import numbers/posit|' "$package/test/probes/importer.stet" > src/main.stet
stet prove --thorough
