#!/bin/sh
# Checks the answers for texts of a hundred million digits, which a reader that put them all into
# one big number wouldn't finish.
set -eu

folder=$(mktemp -d)
trap 'rm -rf "$folder"' EXIT

stet build --quiet test/probes/long_texts.stet -o "$folder/read"
"$folder/read" 100000000 > "$folder/answers"
diff - "$folder/answers" <<END
1
1.125
3
1
16777216
5.960464477539063e-8
refused 100000001 bytes
END
