#!/bin/sh
# Runs a made-up ledger, which no code of the program's wrote, through the built program.
set -eu
example=$(dirname "$0")/../example

python3 "$example/make_ledger.py" 100000 > ledger 2> made
"$PROGRAM" compress "$example/ledger.layouts" ledger -o archive
"$PROGRAM" expand archive | cmp - ledger

# The ledger is 10,000,000 bytes.
test "$(wc -c < archive)" -lt 650000
