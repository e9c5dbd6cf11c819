#!/bin/sh
# The scenario in README.md prints what README.md says it does.
set -eu
readme=$(dirname "$0")/../README.md

sed -n "/^tmp\/main <<'END'$/,/^END$/p" "$readme" | sed '1d;$d' | "$PROGRAM" > out
sed -n '/^```text$/,/^```$/p' "$readme" | sed '1d;$d' | diff - out
