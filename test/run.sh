#!/bin/sh
# Tests the built program, $PROGRAM. It runs in an empty folder.
set -eu

mkdir empty
touch empty/journal
"$PROGRAM" manifest empty | grep -qx 'complete through record 0 of 0, with 0 parcels waiting'
