#!/bin/sh
# Plays the built program, $PROGRAM, through a pipe.
set -eu

expect_text() {
  grep -qF -- "$1" out || { echo "expected '$1', but got: $(cat out)"; exit 1; }
}

echo 'swatch R4 K7 Y / R2 K2 W8' | "$PROGRAM" > out
expect_text RRRRkkrrkkrrykrrkkrrRRRRRRRR

"$PROGRAM" --help > out
expect_text usage
