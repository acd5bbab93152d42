#!/bin/sh
# Runs a made-up ledger, which no code of the program's wrote, through the built program.
# flaws.py checks its archive's size.
set -eu
example=$(dirname "$0")/../example

python3 "$example/make_ledger.py" 100000 > ledger 2> made
"$PROGRAM" compress "$example/ledger.layouts" ledger -o archive 2> report
"$PROGRAM" expand archive | cmp - ledger

# Each record took the layout that it was made in, and the spoiled ones were stored as plain bytes.
records_in() { sed -n "s/^$1  *\([0-9,]*\) .*/\1/p" report | tr -d ,; }
found="$(records_in 'layout balance') balance, $(records_in 'layout customer') customer"
found="$found, $(records_in 'layout memo') memo, $(records_in 'layout payment') payment"
echo "made $found, $(records_in 'plain bytes') spoiled" | diff made -

grep -q 'its field record-type' report
