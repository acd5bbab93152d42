#!/bin/sh
# Runs the built program, $PROGRAM, on real files and pipes. It starts in an empty folder.
set -eu

printf 'record 7\nlayout a\nn packed 4\nlayout b\nt text 7\n' > layouts

# Any file comes back, even one that has no records in it. This one takes several blocks.
head -c 700000 "$PROGRAM" > in
"$PROGRAM" compress -q layouts in -o archive
"$PROGRAM" expand archive -o out
cmp in out

cat in | "$PROGRAM" compress -q layouts | "$PROGRAM" expand | cmp - in

: > empty
"$PROGRAM" compress -q layouts empty | "$PROGRAM" expand | cmp - empty

code=0
head -c 1000 archive | "$PROGRAM" expand > out 2> err || code=$?
test "$code" = 1
grep -q 'cut short' err

# The longest record, in layouts that are each one field.
printf 'record 32760\nlayout a\nx filler 32760\nlayout b\nx binary 32760\nlayout c\nx text 32760\n' > wide
"$PROGRAM" compress -q wide in | "$PROGRAM" expand | cmp - in

# The widest flawed fields, and the most flaws that a record can have.
printf 'record 32760\nlayout a\nx packed 32760\nlayout b\nx text 32760\n' > wide
"$PROGRAM" compress -q --flaws 1 wide in | "$PROGRAM" expand | cmp - in

{ echo 'record 32760'; echo 'layout a'; yes 'x packed 1' | head -n 32760; } > many
head -c 65520 /dev/zero | tr '\0' '\252' > flawed
"$PROGRAM" compress --flaws 32759 many flawed 2> err > archive
grep -q '^Plain: 2 records, first in record 1. With --flaws 32760 there would be none.$' err
"$PROGRAM" compress --flaws 32760 many flawed 2> err | "$PROGRAM" expand --large-layouts | cmp - flawed
test "$(grep -c '^Flawed field x of layout a .*: 2 records, first in record 1.$' err)" = 32760

# The most fields that a "Could be" line can name. The record is as flawed in either layout.
{ cat many; echo 'layout b'; yes 'y packed 1' | head -n 32760; } > twins
"$PROGRAM" compress --flaws 32760 twins flawed 2> err | "$PROGRAM" expand --large-layouts | cmp - flawed
grep '^Could be layout b: 2 records, first in record 1, with flaws in y, y, .*y\.$' err > line
test "$(grep -o ' y' line | wc -l)" = 32760
