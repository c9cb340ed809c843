#!/bin/sh
# Takes about a minute, so the gate doesn't run it. Run it in an empty folder, with $PROGRAM set.
exec python3 "$(dirname "$0")/../test/long_tables.py" all
