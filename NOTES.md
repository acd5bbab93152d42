# Notes

## Open questions
- SPEC.md sets no limit on layouts, but an archive carries its own, and a small forged one could exhaust memory. So `expand` refuses very large layouts unless it's given `--large-layouts`. README.md has the limits, which were picked to keep memory near 1 GB. Do any real layouts pass them?
- SPEC.md doesn't say when a layout "can represent" a record. Here it can if every field holds what its kind allows, so one invalid digit rules a layout out. If no layout is left, the whole record is stored as plain bytes. So a file doesn't shrink at all if each record has one such field, such as a number with a leading space, or an ASCII number that ends in a sign like `{` or `J`. Should those fit?
- A record has one overlaid area, which runs from the shared fields to its end. Fields after a COBOL REDEFINES have to be repeated in each layout, and two independent areas need a layout for each combination.
- "Cheapest" is taken to mean the fewest bits for this record, given what has been learned from those before it. It doesn't look ahead, so where two layouts both fit, the cheaper one may not be the one that the record's author meant. The layout that wins first learns first and can keep winning, even against a type code: with three layouts of text and zoned digits, one got none of its 20,000 records, and the archive was 13% larger. Should the layouts be able to name their type codes?
- A file that changes while it's compressed is refused only if it gets shorter. Records that are added are left out, and if it's rewritten in place, the archive has some of the old bytes and some of the new. Should any change be refused?
- Only an input that's named on the command line is protected from the output. `compress layouts -o f < f` replaces f with its archive, and `compress layouts f >> f` adds the archive to f. Should those be refused?
- A new output file gets the usual permissions, even if only its owner can read the input. Should it take the input's?

## Rules that must always hold
1. I get my file back byte for byte, whatever is in it: invalid digits, unusual signs, rubbish in unused space, or a last record that's cut short.
2. Each record takes the cheapest of the layouts that can represent it.
3. A record that fits no layout is stored as plain bytes, and the run goes on. No other record is stored that way.
4. A damaged or incomplete archive is refused. It never gives me wrong records, and never crashes the program.
5. Memory has a limit that the layouts set, however long the file is.
6. The report tells the truth: its bits add up to the archive's size, and each is charged to the field that spent it.
7. A run that fails leaves my files as they were.

## Other rules that a user would notice
- Fields that begin every layout alike (the same name, kind and size) count as shared, so they can be the clue to the layout.
- The clue is one whole shared field, or the layout of the last record that had one. It can change in the middle of a file, and the report names the one in use at the end.
- A field with more than a few thousand values may not be found as the clue.
- `compress` writes version 2 of the format, and `expand` reads versions 1 and 2.
- If two layouts cost the same, the likelier one is taken.
- Bytes after the last whole record are stored as plain bytes, and the report asks whether the record size is right.
- Plain bytes take 8 bits each, so a file with the wrong layouts doesn't shrink.
- `-o` won't name a file that the command line gives as an input, and `compress` won't write an archive to a terminal.
- If `expand` is writing to standard output when it meets damage, the blocks before the damage have already been written, and they're right.
