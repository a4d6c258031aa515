#!/bin/sh
# Checks the answers for texts of a hundred million digits, which a reader that put them all into
# one big number wouldn't finish, and that the refusal of so long a text is printed in full.
set -eu

folder=$(mktemp -d)
trap 'rm -rf "$folder"' EXIT

stet build --quiet test/probes/long_texts.stet -o "$folder/read"
"$folder/read" 100000000 > "$folder/answers"
diff - "$folder/answers" <<'END'
1
1.125
3
1
16777216
5.960464477539063e-8
refused 100000001 bytes in 100000039: 99999999x" is neither a decimal number nor NaR
refused 100000000 bytes in 200000038: r\r\r\r\r" is neither a decimal number nor NaR
refused 100000000 bytes in 225000038: \u{1d7cf}" is neither a decimal number nor NaR
END
