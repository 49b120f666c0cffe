#!/bin/sh
# Tries the built program, $PROGRAM. It runs in an empty folder.
set -eu

test "$("$PROGRAM" "L i2-3 c [p2] p3-m1")" = "L i2 i3 c [p2] p3 p4 m1"
