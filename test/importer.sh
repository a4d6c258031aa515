#!/bin/sh
# Checks that another project can rely on what the package proves. An importer proves it all again,
# and may assume less than this project does, so `stet prove` here doesn't show that.
set -eu

package=$PWD
program=$package/test/probes/importer.stet

functions=$(stet doc posit.stet --quiet | sed -En 's/^pub (inline )?fn ([A-Za-z]+\.)?([a-z0-9_]+).*/\3/p')
for name in ${functions:?were not found by stet doc}; do
  # `Format(…)` is how `new` is called.
  if [ "$name" != new ] && ! grep -qF ".$name(" "$program"; then
    echo "test/probes/importer.stet has to call $name." >&2
    exit 1
  fi
done

project=$(mktemp -d)
trap 'rm -rf "$project"' EXIT
cd "$project"

stet new . tool empty > /dev/null
stet add "$package" numbers/posit > /dev/null
sed 's|^import posit|import numbers/posit|' "$program" > src/main.stet
stet prove --thorough
