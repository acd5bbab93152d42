# Notes

## Open questions
None.

## Rules that must always hold
1. I get my file back byte for byte, whatever is in it and whatever `--flaws` is. That includes invalid digits, unusual signs, rubbish in unused space and a last record that's cut short. Archives of earlier versions still expand.
2. A record that has no flaws in some layout takes the cheapest such layout. Any other takes the cheapest of those in which it has at most `--flaws` flaws, with the flaws in the price. Only if there's none of those either is a whole record stored as plain bytes, and the run then goes on.
3. A field is only used or named as the clue if it does clearly better than a field with one value throughout, so such a field never is.
4. A damaged or incomplete archive is refused. It never gives me wrong records, and never crashes the program.
5. Memory has a limit that the layouts set, however long the file is.
6. The report tells the truth, and never shows what a field holds. Its bits add up to the archive's size, and each is charged to the field that spent it. It names exactly the flaws that were stored, and exactly the other layouts that a record could be.
7. A `compress` that exits with 0 has put nothing but the archive where the archive goes, and that's the same archive with `--report` as without it. So a run whose report would go there too is refused, unless that's /dev/null.
8. A run with `--report FILE` that exits with 0 has left its whole report in FILE, and nothing else. That's exactly the text that standard error gets without the option.
9. A run that fails or is refused leaves my files as they were. No system call replaces two files at once, so a kill between the archive's rename and the report's, or a failure there that can't be foreseen, may leave the whole new archive beside the old report.
10. A run never writes its output or its report over or onto a file that it reads, however either is named or redirected.
11. `compress` never finishes an archive of a regular file whose size or modification time changed between its opening and the end of its reading.
12. A new `-o` or `--report` file lets its owner read and write it. It never gives other users a permission that its input doesn't, even while it's being written. So on a disk that ignores modes, such as FAT, a run whose file would be more open than its input exits with 3.

## Other rules that a user would notice
### Layouts and the clue
- A record has one overlaid area, which runs from the shared fields to its end. Fields after a COBOL REDEFINES have to be repeated in each layout, and two independent areas need a layout for each combination.
- Fields that begin every layout alike (the same name, kind and size) count as shared, so they can be the clue to the layout.
- "Cheapest" means the fewest bits for this record, given what has been learned from those before it. It doesn't look ahead, and layouts don't name their type codes. So where two layouts fit, the one that wins first can keep winning, even if the record's author meant the other.
- The clue is one whole shared field, or the layout of the last record that had one. It can change in the middle of a file, and the report names the one in use at the end.
- Where layouts come in long runs, a field that gives only some of them away can be taken as the clue, though the last layout would cost less.
- A field with more than a few thousand values may not be found as the clue.

### The archive and the report
- `compress` writes version 4 of the format, or 7 if `--flaws` is above 0, even for a file that has none. `expand` reads versions 1, 2, 4 and 7, and builds from before `--flaws` refuse 7.
- Bytes after the last whole record are stored as plain bytes, and the report asks whether the record size is right.
- Plain bytes take 8 bits each, so a file with the wrong layouts doesn't shrink. The report counts no flaws in them.
- A field remembers up to 4,096 recent flawed values, or 32 KB of them, and fewer if the layouts have over 256 fields, though always at least one. One that it has forgotten is spelled again.
- If `expand` is writing to standard output when it meets damage, the blocks before the damage have already been written, and they're right.

### Files that clash or change
- `f > f` is refused with 2 as any other output to an input is, though the shell has already emptied f.
- If standard error goes to an input, the run exits with 2 and prints nothing. A mistake in the command line itself is still printed there.
- `-o` won't name even a pipe or a device that the command line gives as an input.
- `compress` won't write an archive to a terminal, unless `-o` names that.
- When a report on standard error is refused because the archive goes there too, the message goes to that file. Two pipes that other programs join later can't be seen to clash.
- `-o a 2> a` isn't refused. The archive replaces the file that standard error goes to, so it's sound, and the report is lost.
- The system's other devices that keep nothing, such as /dev/zero, count as /dev/null.
- On a disk that ignores case, new `-o` and `--report` files whose names differ only in case are found to be one after the archive is saved. The run exits with 2, and the archive stays.
- If the records change during a run whose archive goes to standard output, `expand` refuses that archive. A change that keeps both the size and the time is missed, and a pipe isn't checked.
- Only the file of records that was opened is watched for changes. If another file takes its name during a run, the archive is of the first one.
- Redirected files are found through /dev/stdin, /dev/stdout and /dev/stderr, so on Linux these guards need /proc.

### Saving and permissions
- `--report` may name a pipe, a device, /dev/stdout or /dev/stderr, as `-o` may. The report is then added to whatever that has already had, just before an `-o` archive takes its name.
- If a report could be written but couldn't take its name, the run exits with 3 at the start. On Linux that's found for someone else's file in a sticky folder, a file that's mounted by itself, and a file or a folder that's append-only.
- A new `-o` or `--report` file's mode doesn't depend on the umask. It's 0600 if the file can't take its input's group, or if the input isn't a regular file. A file that the shell makes for `>` gets the shell's mode.
- A new `-o` or `--report` file belongs to whoever ran the command, even root. The input's owner gets only what its group or everyone else does.
- A new `-o` or `--report` file takes its input's access list, or has none, whatever its folder would hand down.
- Only root can replace an `-o` or `--report` file that's read-only.
