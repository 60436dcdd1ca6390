#!/bin/sh
# Tries the built program, $PROGRAM, on a real disk. It runs in an empty folder.
set -eu

mkdir -p farm/A farm/B farm/C
"$PROGRAM" farm correct --from 2026-04-15 A=B B=C C=A
"$PROGRAM" farm list | grep -F 'A=B B=C C=A'
