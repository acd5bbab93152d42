# Notes

## Open questions
- SPEC.md doesn't say when a layout "can represent" a record. Here it can if every field holds what its kind allows, so one invalid digit rules a layout out. If no layout is left, the whole record is stored as plain bytes.
- "Cheapest" is taken to mean the fewest bits for this record, given what has been learned from those before it. It doesn't look ahead, so where two layouts both fit, the cheaper one may not be the one that the record's author meant.

## Rules that must always hold
1. I get my file back byte for byte, whatever is in it: invalid digits, unusual signs, rubbish in unused space, or a last record that's cut short.
2. Each record takes the cheapest of the layouts that can represent it.
3. A record that fits no layout is stored as plain bytes, and the run goes on. No other record is stored that way.
4. A damaged or incomplete archive is refused. It never gives me wrong records, and never crashes the program.
5. A longer file takes no more memory.
6. The report tells the truth: its bits add up to the archive's size, and each is charged to the field that spent it.
7. A run that fails leaves my files as they were.
