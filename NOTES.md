# Notes

## Open questions
None.

## Rules that must always hold
1. I get my file back byte for byte, whatever is in it: invalid digits, unusual signs, rubbish in unused space, or a last record that's cut short. That holds whatever `--flaws` is. Archives of earlier versions still expand.
2. A record that has no flaws in some layout takes the cheapest such layout. Any other takes the cheapest of those in which it has at most `--flaws` flaws, with the flaws in the price.
3. A record that has more flaws than that in every layout is stored as plain bytes, and the run goes on. No other whole record is stored that way.
4. A damaged or incomplete archive is refused. It never gives me wrong records, and never crashes the program.
5. Memory has a limit that the layouts set, however long the file is.
6. The report tells the truth: its bits add up to the archive's size, each is charged to the field that spent it, and it names exactly the flaws that were stored. It never shows what a field holds.
7. A run that fails or is refused leaves my files as they were. No system call replaces two files at once, so a kill between the archive's rename and the report's, or a failure there that can't be foreseen, may leave the whole new archive beside the old report.
8. `compress` never finishes an archive of a regular file whose size or modification time changed between its opening and the end of its reading.
9. A run never writes its output or its report over or onto a file that it reads, however either is named or redirected.
10. A new `-o` or `--report` file lets its owner read and write it. It never gives other users a permission that its input doesn't, even while it's being written. So on a disk that ignores modes, such as FAT, a run whose file would be more open than its input exits with 3.
11. With `--flaws 0`, the default, an archive is byte for byte what it was before there was such an option, except where rule 16 changes the clue.
12. A run with `--report FILE` that exits with 0 has left its whole report in FILE, and nothing else. That's exactly the text that standard error gets without the option.
13. The archive is byte for byte the same with `--report` as without it. So a run whose report would go where its archive does is refused, unless that's /dev/null.
14. A `compress` that exits with 0 has put nothing but the archive where the archive goes.
15. The report says so whenever a record could be another layout, and only then. A record that took a layout could be each other one in which it has no more flaws, and a plain record could be none.
16. A field with one value throughout is never named as the clue. Nor is one used as the clue unless it does clearly better than such a field would.

## Other rules that a user would notice
- `expand` refuses very large layouts unless it's given `--large-layouts`, since a small forged archive could otherwise exhaust memory. README.md has the limits, which keep it near 1 GB, with or without flaws.
- A field is flawed in a record if it holds what its kind doesn't allow. One invalid digit is enough, even a leading space. A record's flaws in a layout are its flawed fields there, shared ones included, each counted once.
- A record has one overlaid area, which runs from the shared fields to its end. Fields after a COBOL REDEFINES have to be repeated in each layout, and two independent areas need a layout for each combination.
- "Cheapest" means the fewest bits for this record, given what has been learned from those before it. It doesn't look ahead, and layouts don't name their type codes. So where two layouts fit, the one that wins first can keep winning, even if the record's author meant the other.
- Fields that begin every layout alike (the same name, kind and size) count as shared, so they can be the clue to the layout.
- The clue is one whole shared field, or the layout of the last record that had one. It can change in the middle of a file, and the report names the one in use at the end.
- Where layouts come in long runs, a field that gives only some of them away can be taken as the clue, though the last layout would cost less.
- A field with more than a few thousand values may not be found as the clue.
- `compress` writes version 4 of the format, or 7 if `--flaws` is above 0, even for a file that has none. `expand` reads versions 1, 2, 4 and 7. There's no 3, 5 or 6, which one flipped bit would turn into another version.
- If two layouts cost the same, the likelier one is taken.
- Bytes after the last whole record are stored as plain bytes, and the report asks whether the record size is right.
- A field remembers up to 4,096 recent flawed values, or 32 KB of them, and fewer if the layouts have over 256 fields. One that it has forgotten is spelled again.
- The report counts no flaws in a record that's stored as plain bytes.
- Plain bytes take 8 bits each, so a file with the wrong layouts doesn't shrink.
- `-o` won't name even a pipe or a device that the command line gives as an input, and `compress` won't write an archive to a terminal.
- Only the file of records that was opened is watched for changes. If another file takes its name during a run, the archive is of the first one.
- A new `-o` or `--report` file belongs to whoever ran the command, even root. The input's owner gets only what its group or everyone else does.
- A new `-o` or `--report` file takes its input's access list, or has none, whatever its folder would hand down.
- `--report` may name a pipe, a device or a stream such as /dev/stdout, as `-o` may. The report is then added to whatever that has already had, just before an `-o` archive takes its name.
- On a disk that ignores case, new `-o` and `--report` files whose names differ only in case are found to be one after the archive is saved. The run exits with 2, and the archive stays.
- `-o a 2> a` isn't refused. The archive replaces the file that standard error goes to, so it's sound, and the report is lost.
- The system's other devices that keep nothing, such as /dev/zero, count as /dev/null.
- If `--report` names the file that standard error goes to, a run that succeeds replaces that file.
- If `expand` is writing to standard output when it meets damage, the blocks before the damage have already been written, and they're right.
