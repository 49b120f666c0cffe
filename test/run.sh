#!/bin/sh
# Tries the built program, $PROGRAM. It runs in an empty folder.
set -eu

test "$("$PROGRAM" p3-m1)" = "p3 p4 m1"
