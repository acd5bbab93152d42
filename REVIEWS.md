# Reviews

## 2027-01-09, at cb14549
Three bugs were found. In the commands below, `L` is example/ledger.layouts, and `ledger` is from `python3 example/make_ledger.py 100000`.

### Bugs, worst first
**1. Without `--report`, the report can be written into the archive. The run exits with 0, and the archive is refused later.**

    overlaid compress L ledger > a 2>&1     # or, at a terminal: nohup overlaid compress L ledger > a
    overlaid compress L ledger > b 2> b

- Right: exit 2 before writing, or else a sound archive. README.md says that a run "exits with 2 if the report would go where the archive does", and that's what happens if `--report /dev/stderr` is added to the first command. `nohup` joins the two streams by itself, so an unattended job can meet this without asking for it.
- Seen: both exit with 0. `a` is 484,166 bytes, which is the 481,542 of the archive and then the report. `expand a -o back` exits with 1, "there's more data after the end of the archive", and makes no file, though `expand a` still prints the records before it fails. `2>&1 | cat > a` and `-o /dev/stdout &> a` add the report in the same way. In `b` the report overwrites the archive's start, so `expand b` says "this isn't an archive" and gives no records at all. With `-q` the archive is sound.

**2. When layouts come in runs, a field that never changes is taken as the clue to the layout.**

    printf 'record 6 ascii\nbank text 2\nlayout pay\namount zoned 4\nlayout note\nwords text 3\nflag packed 1\n' > l
    python3 -c "print(('XX0012'*100 + 'XXABC\x1c'*100) * 500, end='')" | overlaid compress l -o a

- Right: "No field was a clearly better clue to a record's layout than the layout before it." SPEC.md asks for the field that gives the layout away, and `bank` is `XX` in every record. The same records without `bank` get that line, spend 9,078 bits on the choice of layout, and take 1,328 bytes.
- Seen: "The best clue to a record's layout is its field bank." The choice of layout takes 96,542 bits, and the archive 12,312 bytes, nine times as many. Runs of 3 and of 10 name `bank` too.
- It can also beat a real type code. With `record 8 ascii`, `type text 2` after `bank`, and the input `''.join(('XX%02d' % c + ('0012' if c % 2 else 'ABC\x1c')) * 1000 for c in range(10))`, which is sorted by type, the report names `bank`.
- On the ledger, with each 1,000 records sorted by record-type and that field then blanked, the report names the blank field. There it costs at most 1.5% of the archive.

**3. A link to /dev/null can't be the report or the output** (minor).

    ln -s /dev/null night.txt; overlaid compress L ledger -o a --report night.txt

- Right: exit 0 and an archive, as with `--report /dev/null`. NOTES.md says that FILE may name a device, and links to a file, a pipe and /dev/stdout all work.
- Seen: exit 3, with `"/dev/null (it's a pipe or a device)": the path or the operation is invalid`. `-o night.txt` fails in the same way.

### Known gaps that could hurt, for the owner to decide
README.md or NOTES.md admits each of these. All were tried.
- **A pipe whose writer dies looks finished.** `false | overlaid compress -q L -o a` exits with 0, and replaces a good archive with an empty one. Should an empty input be allowed to do that?
- **A change that keeps the size and the time is missed.** A program that already had the records mapped into memory changed a byte near each end during a run. The run exited with 0, and the archive had the old first byte and the new second one, so it matched neither version.
- **`--report` can wipe the job's log.** `--report log 2>> log` exits with 0, and the log's earlier lines are gone. So does `-o a --report log >> log`, which the notes don't mention, and what the job prints afterward is lost too. Should these be refused?
- **A stale field is hidden if its records fit another layout.** With `UNKNOWN ` in every customer's `born`, and `--flaws 1`, all the customers are counted as memos and no line names `born`. The only sign is the counts in the table.
- **A failure between the two renames** (the open question in NOTES.md). If a folder takes the report's name during the run, the run fails but the old archive has been replaced.

### Also seen, and not counted as bugs
- A run that's stopped by a signal leaves hidden `.NAME.….saving~` files, until a later run saves to the same name. The old files stay whole.
- A layouts file with a Latin-1 byte in a comment exits with 3, not 2.
- A mistyped option's message is added to an input if standard error goes there.
- 2 MB of records that each fit all of 200 layouts took 18 s. README.md warns of that.

### What else was tried, and held
- 3,000 drawn sets of layouts and records, in both charsets, with every kind and date format, long numbers, blanks, rubbish, short last records and several `--flaws`. All came back exactly, and the `Plain` lines and the counts of flaws agreed with a separate model of README.md's table.
- 24,000 flipped, cut or overwritten archives, and 4,000 forged ones of all four versions. None crashed or gave wrong records.
- Records of 1 and of 32,760 bytes, 32,760 fields, `--flaws 32760`, and layouts with CR LF and a byte-order mark.
- Pipes, partly read and closed streams, files in /proc, links, long and non-UTF-8 names, a report on another disk, full outputs, six runs to the same files at once, records that grow or shrink during a run, and the program piped into itself.

Not tried: a disk that ignores modes or case, a report that's mounted by itself, and running as anyone but root.
